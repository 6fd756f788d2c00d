// What a site would take from one store, neighborhood by neighborhood.
import json { Json }
import time { Date }
import ./estimate { divisions_of }
import ./markets { Proposal }
import ./state { State }
import ./totals
import ./trade { Division, Share }

// A gain is a negative loss.
pub data NeighborhoodLoss {
  id: Text,
  name: Text,
  spending_yen: Int,
  unserved_before_yen: Int,
  unserved_after_yen: Int,
  shares: List<Share>,
  loss_yen: Int,
}

pub data Breakdown is Json { as_of: Date, neighborhoods: List<NeighborhoodLoss> }

// `owner` is the account that it's fit to be shown to. It assesses no store, which is most of an
// estimate's work.
pub fn breakdown_of(state: State, proposal: Proposal, store: Str, owner: Str) -> Breakdown {
  // No share is another owner's.
  claim every found in result.neighborhoods {
    every share in found.shares { not is_anothers(state, proposal, store, owner, share.id) }
  }

  divisions = divisions_of(state, proposal)
  shown = estimate.shops_in(divisions, store)
    .filter(shop => is_shown(state, proposal, store, owner, shop))
  Breakdown {
    as_of: proposal.day,
    neighborhoods: losses_in(divisions, proposal, store, Set.of(shown)),
  }
}

// `shown` has the ids of the shops whose shares are listed.
fn losses_in(
  divisions: [Division],
  proposal: Proposal,
  store: Str,
  shown: Set<Text>,
) -> List<NeighborhoodLoss> {
  proved require shown.has(store)

  // It has the neighborhoods in which the store has a share, or all of them if it moves.
  claim every id: Text {
    result.any(it => it.id == id) == divisions.any(division => {
      division.id == id
        and (proposal.plan.replaces == store or division.shares.any(share => share.id == store))
    })
  }

  claim every found in result {
    any division in divisions { found.is_from(division, proposal, store) }
  }

  claim every found in result { found.shares.all(share => shown.has(share.id)) }
  claim result.sum(it => it.loss_yen)
    == divisions.sum(division => totals.loss_in(division, proposal, store))

  // The largest loss is first, and ties go by id.
  claim every at in 1..result.size {
    (a, b) = (result[at - 1], result[at])
    a.loss_yen > b.loss_yen or (a.loss_yen == b.loss_yen and a.id <= b.id)
  }

  var losses = List<NeighborhoodLoss>()
  for at, division in divisions {
    invariant losses.sum(it => it.loss_yen)
      == divisions[..at].sum(it => totals.loss_in(it, proposal, store))

    if not is_listed(division, proposal, store) { continue }
    losses.push(NeighborhoodLoss {
      id: division.id,
      name: division.name,
      spending_yen: division.spending_yen,
      unserved_before_yen: division.unserved_before_yen,
      unserved_after_yen: division.unserved_after_yen,
      shares: division.shares.filter(share => shown.has(share.id)),
      loss_yen: loss_in(division, proposal, store),
    })
  }

  losses.sort_by(it => (-it.loss_yen, it.id[..]))
  losses
}

// Its figures are the division's, and the store's own share is among them.
spec fn NeighborhoodLoss.is_from(self, division: Division, proposal: Proposal, store: Str) -> Bool {
  (@id, @name, @spending_yen) == (division.id, division.name, division.spending_yen)
    and @unserved_before_yen == division.unserved_before_yen
    and @unserved_after_yen == division.unserved_after_yen
    and @loss_yen == totals.loss_in(division, proposal, store)
    and @shares.all(share => division.shares.has(share))
    and division.shares.all(share => share.id != store or @shares.has(share))
}

fn is_listed(division: Division, proposal: Proposal, store: Str) -> Bool {
  proposal.plan.replaces == store or division.shares.any(share => share.id == store)
}

// A store that moves has the site's sales afterwards.
fn loss_in(division: Division, proposal: Proposal, store: Str) -> Int {
  claim result == totals.loss_in(division, proposal, store)

  lost = division.shares.sum(it => if it.id == store { it.before_yen - it.after_yen } else { 0 })
  if proposal.plan.replaces == store { lost - division.takings_after(proposal.id) } else { lost }
}

// Another owner's shares add up to his figures, and so do those of the site that his store moves
// to. The chain's stores that have no owner are left out too, or the list would show which have
// one.
pub fn is_shown(state: State, proposal: Proposal, store: Str, owner: Str, shop: Str) -> Bool {
  claim if shop == store { result }
  claim if result { not is_anothers(state, proposal, store, owner, shop) }

  if shop == store { return true }
  id: Str = if shop == proposal.id { proposal.plan.replaces else return true } else { shop }
  found = state.stores.get(id) else return true  // It's an approved site.
  id == store or found.operator is :rival or found.contract_on(proposal.day)?.owner == owner
}

// Whether the shop's takings are the sales of another of the chain's stores, for which someone else
// has a contract in force.
spec fn is_anothers(state: State, proposal: Proposal, store: Str, owner: Str, shop: Str) -> Bool {
  opaque
  id = (if shop == proposal.id { proposal.plan.replaces } else { shop }) else return false
  row = state.stores.row(id) else return false
  shop != store and id != store and row.operator == :chain and any contract in row.contracts {
    contract.owner != owner and contract.starts_on <= proposal.day <= contract.ends_on
  }
}
