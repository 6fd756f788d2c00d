// Proves that an estimate depends only on the map around its site. Nothing here runs.
import ./estimate { Estimate, estimate_of, has_contract, has_share }
import ./geo { Position }
import ./impact { Impact }
import ./markets { Proposal }
import ./sites { Plan }
import ./state { State }
import ./surroundings { agree_around, keeps_all_in, stores_agree, walks_agree }
import ./trade { Divided, Division, Market, Shop }

// Whether working out the estimate on this map would give this one.
pub spec fn is_estimate_of(state: State, proposal: Proposal, estimate: Estimate) -> Bool {
  opaque
  estimate.as_of == proposal.day
    and if estimate_of(state, proposal) returns fresh { fresh == estimate }
}

// This fixes every part of an estimate, by what's stored.
pub spec fn is_worked_out(state: State, proposal: Proposal, estimate: Estimate) -> Bool {
  opaque
  Estimate { as_of, site_sales_yen, neighborhoods, impacts } = estimate
  assesses_each = every id: Text {
    impacts.any(impact => impact.store.id == id)
      == ((has_share(neighborhoods, id) or proposal.plan.replaces == id)
        and has_contract(state, id, proposal.day))
  }

  as_of == proposal.day
    and site_sales_yen == neighborhoods.sum(it => it.total_after(proposal.id))
    and markets.are_reached(state, proposal.plan, neighborhoods.map(it => it.id))
    and neighborhoods.all(division => is_divided(state, proposal, division))
    and assesses_each
    and impacts.strictly_sorted((a, b) => a.store.id < b.store.id)
    and impacts.all(impact => comes_from_markets(state, proposal, site_sales_yen, impact))
}

pub spec fn is_divided(state: State, proposal: Proposal, division: Division) -> Bool {
  any market: Market {
    markets.is_market_of(state, division.id, proposal, market) and division == market.division()
  }
}

spec fn is_near(state: State, proposal: Proposal, store: Str) -> Bool {
  row = state.stores.row(store) else return false
  proposal.plan.is_within(
    2,
    markets.position_of(row, markets.next_move_spec(state, store, proposal)),
  )
}

pub spec fn comes_from_markets(
  state: State,
  proposal: Proposal,
  site_sales_yen: Int,
  impact: Impact,
) -> Bool {
  opaque
  is_near(state, proposal, impact.store.id) and any served: List<Frozen<Divided>> {
    comes_from(state, proposal, site_sales_yen, impact, served)
  }
}

// `served` are the markets of the store's neighborhoods.
pub spec fn comes_from(
  state: State,
  proposal: Proposal,
  site_sales_yen: Int,
  found: Impact,
  served: [Frozen<Divided>],
) -> Bool {
  opaque
  store = state.stores.row(found.store.id) else return false
  ids = served.map(divided => divided.market.id)
  next_move = markets.next_move_spec(state, found.store.id, proposal)
  after_yen = if next_move is :proposed {
    site_sales_yen
  } else {
    impact.shares_in(served, found.store.id, :after)
  }

  store.name == found.store.name
    and store.contract_on(proposal.day) == found.contract
    and (found.is_entitled or next_move is not :proposed)
    and found.losses.to_this_site_yen
      == impact.shares_in(served, found.store.id, :before) - after_yen
    and markets.are_served(state, markets.position_of(store, next_move), ids)
    and (every divided in served {
      markets.is_market_of(state, divided.market.id, proposal, divided.market)
    })
    and found == impact.assess(
      found.store,
      found.contract,
      served,
      next_move,
      site_sales_yen,
      state.move_losses_of(found.store.id),
    )
}

// The owner of the store that the site replaces is entitled, if it has a contract in force.
pub spec fn entitles_mover(state: State, proposal: Proposal, estimate: Estimate) -> Bool {
  id = proposal.plan.replaces else return true
  contract = state.stores.row(id)?.contract_on(proposal.day) else return true
  estimate.impacts.any(it => it.store.id == id and it.contract == contract and it.is_entitled)
}

pub proof fn mover_is_entitled(a: State, b: State, proposal: Proposal, known: Estimate) {
  require agree_around(a, b, proposal.plan), is_worked_out(a, proposal, known)
  claim entitles_mover(b, proposal, known)

  if proposal.plan.replaces is some(id) {
    same_store(a, b, proposal, id)
    prove every found in known.impacts {
      if found.store.id == id {
        found.is_entitled and a.stores.row(id)?.contract_on(proposal.day) == found.contract
      }
    }
  }
}

pub proof fn same_estimate(a: State, b: State, proposal: Proposal, known: Estimate) {
  require agree_around(a, b, proposal.plan), is_worked_out(a, proposal, known)
  claim is_estimate_of(b, proposal, known)

  prove every fresh: Estimate {
    if is_worked_out(b, proposal, fresh) { known == fresh }
  } by {
    same_parts(a, b, proposal, known, fresh)
  }
}

proof fn same_parts(a: State, b: State, proposal: Proposal, x: Estimate, y: Estimate) {
  require agree_around(a, b, proposal.plan)
  require is_worked_out(a, proposal, x), is_worked_out(b, proposal, y)
  claim x == y

  same_reached(
    a,
    b,
    proposal.plan,
    x.neighborhoods.map(it => it.id),
    y.neighborhoods.map(it => it.id),
  )
  prove every at, division in x.neighborhoods { division == y.neighborhoods[at] } by {
    same_division(a, b, proposal, division, y.neighborhoods[at])
  }

  (x_ids, y_ids) = (x.impacts.map(it => it.store.id), y.impacts.map(it => it.store.id))
  prove every found in x.impacts + y.impacts {
    a.stores.row(found.store.id) == b.stores.row(found.store.id)
  } by {
    same_store(a, b, proposal, found.store.id)
  }

  prove every id: Text { x_ids.has(id) == y_ids.has(id) }
  same_members_sorted(x_ids, y_ids, (p, q) => p < q)
  prove every at, found in x.impacts { found == y.impacts[at] } by {
    same_assessment(a, b, proposal, x.site_sales_yen, found, y.impacts[at])
  }
}

proof fn same_store(a: State, b: State, proposal: Proposal, id: Text) {
  require agree_around(a, b, proposal.plan), is_near(a, proposal, id) or is_near(b, proposal, id)
  claim stores_agree(a, b, id)
}

proof fn same_shop(a: State, b: State, proposal: Proposal, center: Position, shop: Shop) {
  require agree_around(a, b, proposal.plan), proposal.plan.is_within(3, center)
  require walks_agree(a, b, center), markets.is_available(a, center, proposal, shop)
  claim markets.is_available(b, center, proposal, shop)

  if markets.is_open_store(a, center, proposal, shop)
      and markets.premises_of(a, proposal, shop.id, shop.place()) is some((position, _)) {
    prove proposal.plan.is_within(4, position)
    prove keeps_all_in(a, b, position.cell())
    prove stores_agree(a, b, shop.id)
    prove markets.is_open_store(b, center, proposal, shop)
  }
}

proof fn same_reached(a: State, b: State, site: Plan, xs: [Text], ys: [Text]) {
  require agree_around(a, b, site)
  require markets.are_reached(a, site, xs), markets.are_reached(b, site, ys)
  claim xs == ys

  prove every id: Text {
    markets.is_reached(a, id, site) == markets.is_reached(b, id, site)
  }

  same_members_sorted(xs, ys, (x, y) => x < y)
}

proof fn same_served(a: State, b: State, site: Plan, position: Position, xs: [Text], ys: [Text]) {
  require agree_around(a, b, site), site.is_within(2, position)
  require markets.are_served(a, position, xs), markets.are_served(b, position, ys)
  claim xs == ys

  prove every id: Text {
    markets.is_served(a, id, position) == markets.is_served(b, id, position)
  }

  same_members_sorted(xs, ys, (x, y) => x < y)
}

proof fn same_division(a: State, b: State, proposal: Proposal, x: Division, y: Division) {
  require agree_around(a, b, proposal.plan), x.id == y.id
  require a.neighborhoods.row(x.id) is some(row) and proposal.plan.is_within(3, row.center)
  require is_divided(a, proposal, x), is_divided(b, proposal, y)
  claim x == y

  prove every p: Market, q: Market {
    if markets.is_market_of(a, x.id, proposal, p) and markets.is_market_of(b, x.id, proposal, q) {
      identical(p, q)
    }
  } by {
    same_market(a, b, proposal, x.id, p, q)
  }
}

proof fn same_market(a: State, b: State, proposal: Proposal, id: Text, x: Market, y: Market) {
  require agree_around(a, b, proposal.plan)
  require a.neighborhoods.row(id) is some(row) and proposal.plan.is_within(3, row.center)
  require markets.is_market_of(a, id, proposal, x), markets.is_market_of(b, id, proposal, y)
  claim x == y

  if a.neighborhoods.row(id) is some(row) {
    prove keeps_all_in(a, b, row.center.cell())
    prove every shop: Shop {
      markets.is_available(a, row.center, proposal, shop)
        == markets.is_available(b, row.center, proposal, shop)
    } by {
      // Each map's shops are in the other.
      if markets.is_available(a, row.center, proposal, shop) {
        same_shop(a, b, proposal, row.center, shop)
      }

      if markets.is_available(b, row.center, proposal, shop) {
        same_shop(b, a, proposal, row.center, shop)
      }
    }

    same_members_sorted(x.shops, y.shops, (p, q) => markets.comes_before(p, q))
  }
}

proof fn same_assessment(
  a: State,
  b: State,
  proposal: Proposal,
  site_yen: Int,
  x: Impact,
  y: Impact,
) {
  require agree_around(a, b, proposal.plan), x.store.id == y.store.id
  require comes_from_markets(a, proposal, site_yen, x), comes_from_markets(b, proposal, site_yen, y)
  claim x == y

  prove every xs: List<Frozen<Divided>>, ys: List<Frozen<Divided>> {
    if comes_from(a, proposal, site_yen, x, xs) and comes_from(b, proposal, site_yen, y, ys) {
      x == y
    }
  } by {
    same_impact(a, b, proposal, site_yen, x, y, xs, ys)
  }
}

proof fn same_impact(
  a: State,
  b: State,
  proposal: Proposal,
  site_yen: Int,
  x: Impact,
  y: Impact,
  xs: [Frozen<Divided>],
  ys: [Frozen<Divided>],
) {
  require agree_around(a, b, proposal.plan), x.store.id == y.store.id
  require is_near(a, proposal, x.store.id)
  require comes_from(a, proposal, site_yen, x, xs), comes_from(b, proposal, site_yen, y, ys)
  claim x == y

  same_store(a, b, proposal, x.store.id)
  if a.stores.row(x.store.id) is some(store) {
    position = markets.position_of(store, markets.next_move_spec(a, x.store.id, proposal))
    same_served(
      a,
      b,
      proposal.plan,
      position,
      xs.map(it => it.market.id),
      ys.map(it => it.market.id),
    )
    prove every at in 0..xs.size { xs[at].market == ys[at].market } by {
      prove xs.map(it => it.market.id)[at] == ys.map(it => it.market.id)[at]
      prove markets.is_served(a, xs[at].market.id, position)
      same_market(a, b, proposal, xs[at].market.id, xs[at].market, ys[at].market)
    }

    prove identical(xs, ys)
  }
}
