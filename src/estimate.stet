// What a site would take in a year, and from whom.
import json { Json }
import time { Date }
import ./estimate_spec { comes_from, comes_from_markets, is_divided, is_worked_out }
import ./impact { Impact, Neighbor, lost_since }
import ./json_chunks { add_member, send_list }
import ./markets { Proposal }
import ./state { State }
import ./trade { Divided, Division, Scenario, share_of }

// `neighborhoods` are those in reach of the site, or of a store that it replaces. `impacts` has
// that store and each that serves one of them, if they're franchised.
pub data Estimate is Json {
  as_of: Date,
  site_sales_yen: Int,
  neighborhoods: List<Division>,
  impacts: List<Impact>,
}

// Writes the same JSON a neighborhood or a store at a time, for a site's file.
pub fn Estimate.write_json<E>(self, edit out: json.Encoder, send: fn([u8]) fails E) fails E {
  // A new field won't compile until it's listed here.
  Estimate { as_of, site_sales_yen, neighborhoods, impacts } = self
  out.open_object()
  add_member(edit out, "as_of", as_of)
  add_member(edit out, "site_sales_yen", site_sales_yen)
  send_list(edit out, "neighborhoods", neighborhoods, send)
  send_list(edit out, "impacts", impacts, send)
  out.close_object()
}

pub fn estimate_of(state: State, proposal: Proposal) -> Estimate {
  claim result.as_of == proposal.day
  claim result.neighborhoods == divisions_of(state, proposal)

  // It assesses each store that has a share in one of those or is replaced, and has a contract in
  // force, once.
  claim every id: Text {
    result.impacts.any(impact => impact.store.id == id)
      == ((has_share(result.neighborhoods, id) or proposal.plan.replaces == id)
        and has_contract(state, id, proposal.day))
  }

  claim result.impacts.all_distinct(impact => impact.store.id)
  claim every impact in result.impacts {
    is_assessed(state, proposal, result.site_sales_yen, impact)
  }

  // No other estimate would do for this map, which is how a saved one is known to be current.
  claim is_worked_out(state, proposal, result)

  neighborhoods = divisions_of(state, proposal)
  site_sales_yen = takings_after(neighborhoods, proposal.id)
  impacts =
    impacts_on(state, shops_in(neighborhoods, proposal.plan.replaces), proposal, site_sales_yen)
  Estimate { as_of: proposal.day, site_sales_yen, neighborhoods, impacts }
}

pub fn divisions_of(state: State, proposal: Proposal) -> List<Division> {
  claim markets.are_reached(state, proposal.plan, result.map(it => it.id))
  claim every division in result { is_divided(state, proposal, division) }

  // It divides each neighborhood in reach of either place, once, and no others.
  spec in_reach = markets.neighborhoods_reached(state, proposal.plan)
  claim result.size == in_reach.size
  claim every at, division in result {
    division == markets.market_of(state, in_reach[at], proposal).division()
  }

  // No yen of a neighborhood's stored spending is lost or made up.
  claim every division in result {
    state.neighborhoods.row(division.id)?.spending_yen == division.spending_yen
      and division.shares.sum(share => share.after_yen) + division.unserved_after_yen
        == division.spending_yen
      and (division.unserved_after_yen == 0 or proposal.plan.replaces is not none)
      and division.shares.sum(share => share.before_yen) + division.unserved_before_yen
        == division.spending_yen
  }

  // No open store that shares a neighborhood with the site is overlooked.
  claim every id: Text {
    if is_affected(state, proposal, id) { has_share(result, id) }
  }

  reached = markets.neighborhoods_reached(state, proposal.plan)
  divisions = reached.map(id => markets.market_of(state, id, proposal).division())
  prove every at, neighborhood in reached {
    every store: Text {
      if markets.is_open_to(state, neighborhood, store, proposal) {
        divisions[at].shares.any(share => share.id == store)
      }
    }
  }

  prove every at, division in divisions { is_divided(state, proposal, division) } by {
    prove markets.is_market_of(
      state,
      division.id,
      proposal,
      markets.market_of(state, reached[at], proposal),
    )
  }

  divisions
}

fn takings_after(divisions: [Division], shop: Str) -> Int {
  claim result == divisions.sum(division => division.total_after(shop))

  divisions.sum(division => division.takings_after(shop))
}

pub spec fn has_share(divisions: [Division], shop: Str) -> Bool {
  any division in divisions {
    any share in division.shares { share.id == shop }
  }
}

spec fn is_affected(state: State, proposal: Proposal, store: Str) -> Bool {
  any neighborhood: Text {
    markets.is_reached(state, neighborhood, proposal.plan)
      and markets.is_open_to(state, neighborhood, store, proposal)
  }
}

pub spec fn has_contract(state: State, id: Str, day: Date) -> Bool {
  state.stores.row(id) is some(store) and store.contract_on(day) is not none
}

// The impact is under the contract in force, and each of its figures for sales is the sum over all
// of the store's neighborhoods. A store that's replaced has the site's sales afterwards, and
// the baseline also has what the store's own moves have cost it under that contract.
spec fn is_assessed(state: State, proposal: Proposal, site_sales_yen: Int, impact: Impact) -> Bool {
  opaque
  id = impact.store.id
  store = state.stores.row(id) else return false
  next_move = markets.next_move_spec(state, id, proposal)
  served = markets.neighborhoods_served(state, markets.position_of(store, next_move))
  today_yen = if next_move is :approved(_) {
    sales_of(state, proposal, served, id, :today_for(id))
  } else {
    sales_of(state, proposal, served, id, :today)
  }

  baseline: Scenario = :baseline(id, impact.contract.starts_on)
  moves_yen = lost_since(state.move_losses_of(id), impact.contract.starts_on)
  is_replaced = proposal.plan.replaces == id
  store.contract_on(proposal.day) == impact.contract
    and impact.sales.baseline_yen
      == sales_of(state, proposal, served, id, baseline) + max(moves_yen, 0)
    and impact.sales.today_yen == today_yen
    and impact.sales.before_yen == sales_of(state, proposal, served, id, :before)
    and impact.sales.after_yen
      == (if is_replaced { site_sales_yen } else { sales_of(state, proposal, served, id, :after) })
    and impact.follows_from_sales(is_replaced)
}

spec fn sales_of(
  state: State,
  proposal: Proposal,
  served: [Text],
  store: Str,
  scenario: Scenario,
) -> Int {
  served.sum(id => share_of(markets.market_of(state, id, proposal), store, scenario))
}

// Each shop that has a share in one of these or is replaced, once, in the order of their ids.
pub fn shops_in(divisions: [Division], replaced: Text?) -> List<Text> {
  claim every id: Text {
    result.has(id) == (has_share(divisions, id) or replaced == id)
  }

  claim result.all_distinct(id => id)
  claim result.strictly_sorted((a, b) => a < b)

  var shops = Set<Text>()
  for at, division in divisions {
    invariant every id: Text { shops.has(id) == has_share(divisions[..at], id) }

    for done, share in division.shares {
      invariant every id: Text {
        shops.has(id)
          == (has_share(divisions[..at], id) or division.shares[..done].any(it => it.id == id))
      }

      shops.add(share.id)
    }
  }

  // Its owner has a say even if no neighborhood is in reach.
  if replaced is some(id) { shops.add(id) }
  shops.keys().sorted()
}

// Leaves out the shops that have no contract in force: sites, rivals, and stores that the chain
// runs.
fn impacts_on(
  state: State,
  shops: [Text],
  proposal: Proposal,
  site_sales_yen: Int,
) -> List<Impact> {
  proved require shops.all_distinct(id => id)
  proved require shops.strictly_sorted((a, b) => a < b)
  claim every id: Text {
    result.any(impact => impact.store.id == id)
      == (shops.has(id) and has_contract(state, id, proposal.day))
  }

  claim result.all_distinct(impact => impact.store.id)
  claim every impact in result { is_assessed(state, proposal, site_sales_yen, impact) }
  claim result.strictly_sorted((a, b) => a.store.id < b.store.id)
  claim every impact in result { comes_from_markets(state, proposal, site_sales_yen, impact) }

  var known = Map<Text, Frozen<Divided>>(), impacts = List<Impact>()
  for id in shops {
    // Without this, the proof takes a long search.
    invariant every impact in impacts {
      comes_from_markets(state, proposal, site_sales_yen, impact)
    }

    if impact_on(state, id, proposal, site_sales_yen, edit known) is some(impact) {
      impacts.push(impact)
    }
  }

  impacts
}

fn impact_on(
  state: State,
  id: Str,
  proposal: Proposal,
  site_sales_yen: Int,
  edit known: Map<Text, Frozen<Divided>>,
) -> Impact? {
  proved require is_current(state, proposal, known)
  claim is_current(state, proposal, known)
  claim (result is not none) == has_contract(state, id, proposal.day)
  claim if result is some(found) {
    found.store.id == id and is_assessed(state, proposal, site_sales_yen, found)
  }

  claim if result is some(found) { comes_from_markets(state, proposal, site_sales_yen, found) }

  store = try state.stores.get(id)
  next_move = markets.next_move_of(state, id, proposal)
  position = markets.position_of(store, next_move)
  if not proposal.plan.is_within(2, position) {
    panic("a store that shares a neighborhood with the site is near it")
  }

  contract = try store.contract_on(proposal.day)
  ids = markets.neighborhoods_served(state, position)
  served = divide_all(state, ids, proposal, edit known)
  found = impact.assess(
    Neighbor { id, name: store.name },
    contract,
    served,
    next_move,
    site_sales_yen,
    state.move_losses_of(id),
  )
  prove every scenario: Scenario {
    impact.shares_in(served, id, scenario) == sales_of(state, proposal, ids, id, scenario)
  }

  prove served.map(divided => divided.market.id) == ids
  prove comes_from(state, proposal, site_sales_yen, found, served)
  found
}

// Returns these neighborhoods' markets. `known` has those that were divided for earlier stores.
fn divide_all(
  state: State,
  ids: [Text],
  proposal: Proposal,
  edit known: Map<Text, Frozen<Divided>>,
) -> List<Frozen<Divided>> {
  proved require is_current(state, proposal, known)
  claim is_current(state, proposal, known)
  claim result.size == ids.size
  claim every at, divided in result {
    divided.market == markets.market_of(state, ids[at], proposal)
      and markets.is_market_of(state, ids[at], proposal, divided.market)
  }

  var served = List<Frozen<Divided>>()
  for id in ids {
    served.push(
      known.get_or_insert_by(id, () => Frozen.of(Divided(markets.market_of(state, id, proposal))))
    )
  }

  served
}

spec fn is_current(state: State, proposal: Proposal, known: Map<Text, Frozen<Divided>>) -> Bool {
  every id, divided in known {
    divided.market == markets.market_of(state, id, proposal)
      and markets.is_market_of(state, id, proposal, divided.market)
  }
}
