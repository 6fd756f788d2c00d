// Proves that an estimate depends only on the map around its site. Nothing here runs.
import ./estimate { Estimate }
import ./estimate_spec {
  comes_from, comes_from_markets, is_divided, is_estimate_of, is_near, is_worked_out,
}
import ./geo { Position }
import ./impact { Impact }
import ./markets { Proposal }
import ./moves { entitles_mover }
import ./sites { Plan }
import ./state { State }
import ./surroundings { agree_around, keeps_all_in, stores_agree, walks_agree }
import ./trade { Divided, Division, Market, Shop }

pub proof fn mover_is_entitled(a: State, b: State, proposal: Proposal, known: Estimate) {
  require agree_around(a, b, proposal.plan), is_worked_out(a, proposal, known)
  claim entitles_mover(b, proposal, known)

  if proposal.plan.replaces is some(id) {
    same_store(a, b, proposal, id)
    prove every found in known.impacts {
      if found.store.id == id {
        found.is_entitled and a.stores.row(id)?.contract_on(proposal.day) == found.contract
      }
    }
  }
}

pub proof fn same_estimate(a: State, b: State, proposal: Proposal, known: Estimate) {
  require agree_around(a, b, proposal.plan), is_worked_out(a, proposal, known)
  claim is_estimate_of(b, proposal, known)

  prove every fresh: Estimate {
    if is_worked_out(b, proposal, fresh) { known == fresh }
  } by {
    same_parts(a, b, proposal, known, fresh)
  }
}

proof fn same_parts(a: State, b: State, proposal: Proposal, x: Estimate, y: Estimate) {
  require agree_around(a, b, proposal.plan)
  require is_worked_out(a, proposal, x), is_worked_out(b, proposal, y)
  claim x == y

  same_reached(
    a,
    b,
    proposal.plan,
    x.neighborhoods.map(it => it.id),
    y.neighborhoods.map(it => it.id),
  )
  prove every at, division in x.neighborhoods { division == y.neighborhoods[at] } by {
    same_division(a, b, proposal, division, y.neighborhoods[at])
  }

  (x_ids, y_ids) = (x.impacts.map(it => it.store.id), y.impacts.map(it => it.store.id))
  prove every found in x.impacts + y.impacts {
    a.stores.row(found.store.id) == b.stores.row(found.store.id)
  } by {
    same_store(a, b, proposal, found.store.id)
  }

  prove every id: Text { x_ids.has(id) == y_ids.has(id) }
  same_members_sorted(x_ids, y_ids, (p, q) => p < q)
  prove every at, found in x.impacts { found == y.impacts[at] } by {
    same_assessment(a, b, proposal, x.site_sales_yen, found, y.impacts[at])
  }
}

proof fn same_store(a: State, b: State, proposal: Proposal, id: Text) {
  require agree_around(a, b, proposal.plan), is_near(a, proposal, id) or is_near(b, proposal, id)
  claim stores_agree(a, b, id)
}

proof fn same_shop(a: State, b: State, proposal: Proposal, center: Position, shop: Shop) {
  require agree_around(a, b, proposal.plan), proposal.plan.is_within(3, center)
  require walks_agree(a, b, center), markets.is_available(a, center, proposal, shop)
  claim markets.is_available(b, center, proposal, shop)

  if markets.is_open_store(a, center, proposal, shop)
      and markets.premises_of(a, proposal, shop.id, shop.place()) is some((position, _)) {
    prove proposal.plan.is_within(4, position)
    prove keeps_all_in(a, b, position.cell())
    prove stores_agree(a, b, shop.id)
    prove markets.is_open_store(b, center, proposal, shop)
  }
}

proof fn same_reached(a: State, b: State, site: Plan, xs: [Text], ys: [Text]) {
  require agree_around(a, b, site)
  require markets.are_reached(a, site, xs), markets.are_reached(b, site, ys)
  claim xs == ys

  prove every id: Text {
    markets.is_reached(a, id, site) == markets.is_reached(b, id, site)
  }

  same_members_sorted(xs, ys, (x, y) => x < y)
}

proof fn same_served(a: State, b: State, site: Plan, position: Position, xs: [Text], ys: [Text]) {
  require agree_around(a, b, site), site.is_within(2, position)
  require markets.are_served(a, position, xs), markets.are_served(b, position, ys)
  claim xs == ys

  prove every id: Text {
    markets.is_served(a, id, position) == markets.is_served(b, id, position)
  }

  same_members_sorted(xs, ys, (x, y) => x < y)
}

proof fn same_division(a: State, b: State, proposal: Proposal, x: Division, y: Division) {
  require agree_around(a, b, proposal.plan), x.id == y.id
  require a.neighborhoods.row(x.id) is some(row) and proposal.plan.is_within(3, row.center)
  require is_divided(a, proposal, x), is_divided(b, proposal, y)
  claim x == y

  prove every p: Market, q: Market {
    if markets.is_market_of(a, x.id, proposal, p) and markets.is_market_of(b, x.id, proposal, q) {
      identical(p, q)
    }
  } by {
    same_market(a, b, proposal, x.id, p, q)
  }
}

proof fn same_market(a: State, b: State, proposal: Proposal, id: Text, x: Market, y: Market) {
  require agree_around(a, b, proposal.plan)
  require a.neighborhoods.row(id) is some(row) and proposal.plan.is_within(3, row.center)
  require markets.is_market_of(a, id, proposal, x), markets.is_market_of(b, id, proposal, y)
  claim x == y

  if a.neighborhoods.row(id) is some(row) {
    prove keeps_all_in(a, b, row.center.cell())
    prove every shop: Shop {
      markets.is_available(a, row.center, proposal, shop)
        == markets.is_available(b, row.center, proposal, shop)
    } by {
      // Each map's shops are in the other.
      if markets.is_available(a, row.center, proposal, shop) {
        same_shop(a, b, proposal, row.center, shop)
      }

      if markets.is_available(b, row.center, proposal, shop) {
        same_shop(b, a, proposal, row.center, shop)
      }
    }

    same_members_sorted(x.shops, y.shops, (p, q) => markets.comes_before(p, q))
  }
}

proof fn same_assessment(
  a: State,
  b: State,
  proposal: Proposal,
  site_yen: Int,
  x: Impact,
  y: Impact,
) {
  require agree_around(a, b, proposal.plan), x.store.id == y.store.id
  require comes_from_markets(a, proposal, site_yen, x), comes_from_markets(b, proposal, site_yen, y)
  claim x == y

  prove every xs: List<Frozen<Divided>>, ys: List<Frozen<Divided>> {
    if comes_from(a, proposal, site_yen, x, xs) and comes_from(b, proposal, site_yen, y, ys) {
      x == y
    }
  } by {
    same_impact(a, b, proposal, site_yen, x, y, xs, ys)
  }
}

proof fn same_impact(
  a: State,
  b: State,
  proposal: Proposal,
  site_yen: Int,
  x: Impact,
  y: Impact,
  xs: [Frozen<Divided>],
  ys: [Frozen<Divided>],
) {
  require agree_around(a, b, proposal.plan), x.store.id == y.store.id
  require is_near(a, proposal, x.store.id)
  require comes_from(a, proposal, site_yen, x, xs), comes_from(b, proposal, site_yen, y, ys)
  claim x == y

  same_store(a, b, proposal, x.store.id)
  if a.stores.row(x.store.id) is some(store) {
    position = markets.position_of(store, markets.next_move_spec(a, x.store.id, proposal))
    same_served(
      a,
      b,
      proposal.plan,
      position,
      xs.map(it => it.market.id),
      ys.map(it => it.market.id),
    )
    prove every at in 0..xs.size { xs[at].market == ys[at].market } by {
      prove xs.map(it => it.market.id)[at] == ys.map(it => it.market.id)[at]
      prove markets.is_served(a, xs[at].market.id, position)
      same_market(a, b, proposal, xs[at].market.id, xs[at].market, ys[at].market)
    }

    prove identical(xs, ys)
  }
}
