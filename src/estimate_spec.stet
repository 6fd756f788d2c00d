// Says what an estimate is, in terms of what's stored. `estimate_of` is proved to give just that.
// Nothing here runs.
import ./estimate { Estimate, estimate_of, has_contract, has_share }
import ./impact { Impact }
import ./markets { Proposal }
import ./state { State }
import ./trade { Divided, Division, Market }

// Whether working out the estimate on this map would give this one.
pub spec fn is_estimate_of(state: State, proposal: Proposal, estimate: Estimate) -> Bool {
  opaque
  estimate.as_of == proposal.day
    and if estimate_of(state, proposal) returns fresh { fresh == estimate }
}

// This fixes every part of an estimate, by what's stored.
pub spec fn is_worked_out(state: State, proposal: Proposal, estimate: Estimate) -> Bool {
  opaque
  Estimate { as_of, site_sales_yen, neighborhoods, impacts } = estimate
  assesses_each = every id: Text {
    impacts.any(impact => impact.store.id == id)
      == ((has_share(neighborhoods, id) or proposal.plan.replaces == id)
        and has_contract(state, id, proposal.day))
  }

  as_of == proposal.day
    and site_sales_yen == neighborhoods.sum(it => it.total_after(proposal.id))
    and markets.are_reached(state, proposal.plan, neighborhoods.map(it => it.id))
    and neighborhoods.all(division => is_divided(state, proposal, division))
    and assesses_each
    and impacts.strictly_sorted((a, b) => a.store.id < b.store.id)
    and impacts.all(impact => comes_from_markets(state, proposal, site_sales_yen, impact))
}

pub spec fn is_divided(state: State, proposal: Proposal, division: Division) -> Bool {
  any market: Market {
    markets.is_market_of(state, division.id, proposal, market) and division == market.division()
  }
}

pub spec fn is_near(state: State, proposal: Proposal, store: Str) -> Bool {
  row = state.stores.row(store) else return false
  proposal.plan.is_within(
    2,
    markets.position_of(row, markets.next_move_spec(state, store, proposal)),
  )
}

pub spec fn comes_from_markets(
  state: State,
  proposal: Proposal,
  site_sales_yen: Int,
  impact: Impact,
) -> Bool {
  opaque
  is_near(state, proposal, impact.store.id) and any served: List<Frozen<Divided>> {
    comes_from(state, proposal, site_sales_yen, impact, served)
  }
}

// `served` are the markets of the store's neighborhoods.
pub spec fn comes_from(
  state: State,
  proposal: Proposal,
  site_sales_yen: Int,
  found: Impact,
  served: [Frozen<Divided>],
) -> Bool {
  opaque
  store = state.stores.row(found.store.id) else return false
  ids = served.map(divided => divided.market.id)
  next_move = markets.next_move_spec(state, found.store.id, proposal)
  after_yen = if next_move is :proposed {
    site_sales_yen
  } else {
    impact.shares_in(served, found.store.id, :after)
  }

  store.name == found.store.name
    and store.contract_on(proposal.day) == found.contract
    and (found.is_entitled or next_move is not :proposed)
    and found.losses.to_this_site_yen
      == impact.shares_in(served, found.store.id, :before) - after_yen
    and markets.are_served(state, markets.position_of(store, next_move), ids)
    and (every divided in served {
      markets.is_market_of(state, divided.market.id, proposal, divided.market)
    })
    and found == impact.assess(
      found.store,
      found.contract,
      served,
      next_move,
      site_sales_yen,
      state.move_losses_of(found.store.id),
    )
}
