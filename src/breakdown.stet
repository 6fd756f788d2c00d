// What a site would take from one store, neighborhood by neighborhood.
import json { Json }
import time { Date }
import ./estimate
import ./markets { Proposal }
import ./state { State }
import ./trade { Division, Share }

// A gain is a negative loss.
pub data NeighborhoodLoss {
  id: Text,
  name: Text,
  spending_yen: Int,
  unserved_before_yen: Int,
  unserved_after_yen: Int,
  shares: List<Share>,
  loss_yen: Int,
}

pub data Breakdown is Json { as_of: Date, neighborhoods: List<NeighborhoodLoss> }

// `owner` is the account that it's fit to be shown to. It assesses no store, which is most of an
// estimate's work.
pub fn breakdown_of(state: State, proposal: Proposal, store: Str, owner: Str) -> Breakdown {
  var neighborhoods = estimate.divisions_of(state, proposal)
    .filter(division => is_listed(division, proposal, store))
    .map(division => NeighborhoodLoss {
      id: division.id,
      name: division.name,
      spending_yen: division.spending_yen,
      unserved_before_yen: division.unserved_before_yen,
      unserved_after_yen: division.unserved_after_yen,
      shares: division.shares.filter(share => is_shown(state, proposal, store, owner, share.id)),
      loss_yen: loss_in(division, proposal, store),
    })

  neighborhoods.sort_by(it => (-it.loss_yen, it.id[..]))
  Breakdown { as_of: proposal.day, neighborhoods }
}

fn is_listed(division: Division, proposal: Proposal, store: Str) -> Bool {
  proposal.plan.replaces == store or division.shares.any(share => share.id == store)
}

// A store that moves has the site's sales afterwards.
fn loss_in(division: Division, proposal: Proposal, store: Str) -> Int {
  lost = division.shares.sum(it => if it.id == store { it.before_yen - it.after_yen } else { 0 })
  if proposal.plan.replaces == store { lost - division.takings_after(proposal.id) } else { lost }
}

// Another owner's shares add up to his figures, and so do those of the site that his store moves
// to. The chain's stores that have no owner are left out too, or the list would show which have
// one.
fn is_shown(state: State, proposal: Proposal, store: Str, owner: Str, shop: Str) -> Bool {
  id: Str = if shop == proposal.id { proposal.plan.replaces else return true } else { shop }
  found = state.stores.get(id) else return true  // It's an approved site.
  id == store or found.operator is :rival or found.contract_on(proposal.day)?.owner == owner
}
