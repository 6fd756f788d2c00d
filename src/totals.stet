// Proves that a store's losses in an estimate's neighborhoods add up to its loss to the site,
// though its own figures are sums over other neighborhoods: all of those that it serves. Nothing
// here runs.
import ./breakdown { breakdown_of }
import ./estimate { Estimate, estimate_of }
import ./estimate_spec { comes_from, comes_from_markets, is_divided, is_worked_out }
import ./impact { Impact }
import ./markets { Proposal, is_market_of, is_reached, is_served }
import ./places
import ./state { State }
import ./trade { Divided, Division, Market, Scenario, share_of }

// A shop's `before_yen` less its `after_yen`.
spec fn fall_in(division: Division, shop: Str) -> Int {
  division.shares.sum(it => if it.id == shop { it.before_yen - it.after_yen } else { 0 })
}

spec fn fall_of(market: Market, shop: Str) -> Int {
  share_of(market, shop, :before) - share_of(market, shop, :after)
}

spec fn is_reviewed(state: State, proposal: Proposal) -> Bool {
  state.keeps_shops_apart() and state.sites.row(proposal.id)?.status == :under_review
}

// A store that moves has the site's sales afterwards.
pub spec fn loss_in(division: Division, proposal: Proposal, store: Str) -> Int {
  site_yen = division.total_after(proposal.id)
  fall_in(division, store) - if proposal.plan.replaces == store { site_yen } else { 0 }
}

pub proof fn losses_add_up(state: State, proposal: Proposal, store: Text, owner: Text) {
  require is_reviewed(state, proposal)
  claim if estimate_of(state, proposal) returns estimate
      and breakdown_of(state, proposal, store, owner) returns breakdown {
    every found in estimate.impacts {
      if found.store.id == store {
        breakdown.neighborhoods.sum(it => it.loss_yen) == found.losses.to_this_site_yen
      }
    }
  }

  prove every estimate: Estimate, found: Impact {
    if is_worked_out(state, proposal, estimate)
        and comes_from_markets(state, proposal, estimate.site_sales_yen, found) {
      found.losses.to_this_site_yen
        == estimate.neighborhoods.sum(it => loss_in(it, proposal, found.store.id))
    }
  } by {
    add_up(state, proposal, estimate, found)
  }
}

proof fn add_up(state: State, proposal: Proposal, estimate: Estimate, found: Impact) {
  require is_reviewed(state, proposal), is_worked_out(state, proposal, estimate)
  require comes_from_markets(state, proposal, estimate.site_sales_yen, found)
  claim found.losses.to_this_site_yen
    == estimate.neighborhoods.sum(it => loss_in(it, proposal, found.store.id))

  prove estimate.neighborhoods.sum(it => loss_in(it, proposal, found.store.id))
    == estimate.neighborhoods.sum(division => fall_in(division, found.store.id))
      - if proposal.plan.replaces == found.store.id { estimate.site_sales_yen } else { 0 }
  prove every served: List<Frozen<Divided>> {
    if comes_from(state, proposal, estimate.site_sales_yen, found, served) {
      found.losses.to_this_site_yen
        == estimate.neighborhoods.sum(division => fall_in(division, found.store.id))
          - if proposal.plan.replaces == found.store.id { estimate.site_sales_yen } else { 0 }
    }
  } by {
    loss_is_fall(state, proposal, estimate.site_sales_yen, found, served)
    same_falls(state, proposal, found.store.id, estimate.neighborhoods, served)
  }
}

proof fn loss_is_fall(
  state: State,
  proposal: Proposal,
  site_yen: Int,
  found: Impact,
  served: [Frozen<Divided>],
) {
  require is_reviewed(state, proposal), comes_from(state, proposal, site_yen, found, served)
  claim found.losses.to_this_site_yen
    == served.sum(it => fall_of(it.market, found.store.id))
      - if proposal.plan.replaces == found.store.id { site_yen } else { 0 }

  id = found.store.id
  if proposal.plan.replaces == id {
    prove every divided in served { share_of(divided.market, id, :after) == 0 } by {
      places.is_in_one_place(state, divided.market.id, proposal, divided.market, id, :after)
    }
  }
}

// Only a neighborhood that's in both lists adds anything to either.
proof fn same_falls(
  state: State,
  proposal: Proposal,
  store: Text,
  divisions: [Division],
  served: [Frozen<Divided>],
) {
  require is_reviewed(state, proposal)
  require markets.are_reached(state, proposal.plan, divisions.map(it => it.id))
  require every division in divisions { is_divided(state, proposal, division) }
  require state.stores.row(store) is some(row)
    and markets.are_served(
      state,
      markets.position_of(row, markets.next_move_spec(state, store, proposal)),
      served.map(it => it.market.id),
    )
  require every it in served { is_market_of(state, it.market.id, proposal, it.market) }
  claim divisions.sum(it => fall_in(it, store)) == served.sum(it => fall_of(it.market, store))

  xs = divisions.map(it => (it.id, fall_in(it, store)))
  ys = served.map(it => (it.market.id, fall_of(it.market, store)))
  prove every division in divisions {
    every divided in served {
      if divided.market.id == division.id {
        fall_in(division, store) == fall_of(divided.market, store)
      }
    }
  } by {
    same_fall(state, proposal, store, division, divided.market)
  }

  prove every division in divisions {
    fall_in(division, store) == 0 or served.map(it => it.market.id).has(division.id)
  } by {
    no_fall_unless_served(state, proposal, store, division)
  }

  prove every divided in served {
    if not is_reached(state, divided.market.id, proposal.plan) {
      fall_of(divided.market, store) == 0
    }
  } by {
    no_fall_out_of_reach(state, proposal, divided.market, store)
  }

  prove every y in ys {
    if y.1 != 0 { xs.has(y) }
  } by {
    prove divisions.map(it => it.id).has(y.0)
    prove any division in divisions { division.id == y.0 and fall_in(division, store) == y.1 }
  }

  same_total(xs, ys)
}

proof fn same_fall(
  state: State,
  proposal: Proposal,
  store: Text,
  division: Division,
  market: Market,
) {
  require is_reviewed(state, proposal), state.stores.row(store) is not none
  require is_divided(state, proposal, division), is_market_of(state, division.id, proposal, market)
  claim fall_in(division, store) == fall_of(market, store)

  prove every other: Market {
    if is_market_of(state, division.id, proposal, other) { identical(other, market) }
  } by {
    same_members_sorted(other.shops, market.shops, (p, q) => markets.comes_before(p, q))
  }

  // The store trades at most once in each figure, so its shares there add up to its one share.
  places.is_in_one_place(state, market.id, proposal, market, store, :before)
  places.is_in_one_place(state, market.id, proposal, market, store, :after)
  takes_its_share(market, store, :before)
  takes_its_share(market, store, :after)
}

proof fn takes_its_share(market: Market, id: Text, scenario: Scenario) {
  require every at, shop in market.shops {
    if shop.id == id and shop.trades_in(scenario) {
      every other in market.shops[..at] { other.id != id or not other.trades_in(scenario) }
    }
  }

  claim market.total_of(id, market.divide(scenario)) == share_of(market, id, scenario)
}

proof fn no_fall_unless_served(state: State, proposal: Proposal, store: Text, division: Division) {
  require is_reviewed(state, proposal), is_divided(state, proposal, division)
  claim if state.stores.row(store) is some(row)
      and not is_served(
        state,
        division.id,
        markets.position_of(row, markets.next_move_spec(state, store, proposal)),
      ) {
    fall_in(division, store) == 0
  }

  prove every market: Market {
    if state.stores.row(store) is some(row)
        and is_market_of(state, division.id, proposal, market)
        and not is_served(
          state,
          division.id,
          markets.position_of(row, markets.next_move_spec(state, store, proposal)),
        ) {
      fall_in(division, store) == 0
    }
  } by {
    same_fall(state, proposal, store, division, market)
    places.is_in_one_place(state, market.id, proposal, market, store, :before)
    places.is_in_one_place(state, market.id, proposal, market, store, :after)
  }
}

proof fn no_fall_out_of_reach(state: State, proposal: Proposal, market: Market, store: Text) {
  require is_market_of(state, market.id, proposal, market)
  require not is_reached(state, market.id, proposal.plan)
  claim fall_of(market, store) == 0

  // Neither the site nor a store that it replaces is in reach.
  prove every shop in market.shops { shop.trades_in(:before) == shop.trades_in(:after) }

  trade.same_shops_same_shares(market, store)
}

proof fn same_total(xs: [(Text, Int)], ys: [(Text, Int)]) {
  require xs.strictly_sorted((a, b) => a.0 < b.0), ys.strictly_sorted((a, b) => a.0 < b.0)
  require every x in xs { x.1 == 0 or ys.has(x) }
  require every y in ys { y.1 == 0 or xs.has(y) }
  claim xs.sum(x => x.1) == ys.sum(y => y.1)

  // Without their zeros, the two lists are the same.
  same_members_sorted(xs.filter(x => x.1 != 0), ys.filter(x => x.1 != 0), (a, b) => a.0 < b.0)
  filter_sum(xs, x => x.1 != 0, x => x.1)
  filter_sum(ys, x => x.1 != 0, x => x.1)
}
