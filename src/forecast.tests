import ./decision { Decision }
import ./geo { Degrees, Position }
import ./samples { date, loss_of }
import ./sites { Plan, Site, Status }
import ./territory { Contract, FormerPlace, Neighborhood, Store }

// The site is at the top of its cell, so four steps of 990 m reach the fourth cell to the north.
fn north(steps: Int) -> Position {
  Position { latitude: Degrees.units(35_509_900 + 8_900 * steps), longitude: 139.5 }
}

fn plan_at(steps: Int) -> Plan {
  Plan { name: "Station", position: north(steps), floor_m2: 100 }
}

fn site_at(steps: Int, status: Status) -> Site {
  Site { developer: "dev", plan: plan_at(steps), status, history: [] }
}

fn neighborhood_at(steps: Int) -> Neighborhood {
  Neighborhood { name: "Honcho", center: north(steps), spending_yen: 1_000 }
}

fn store_at(steps: Int) -> Store {
  contract = Contract {
    owner: "ann",
    starts_on: date("2020-01-01"),
    ends_on: date("2034-12-31"),
    threshold_percent: 10.0,
  }

  Store {
    name: "Corner",
    position: north(steps),
    floor_m2: 100,
    operator: :chain,
    opened_on: date("2010-01-01"),
    contracts: [contract],
  }
}

// Going north: the site, a neighborhood, Ann's store, her other neighborhood, and another store.
fn long_street() -> State {
  var state = State {}
  state.neighborhoods.put("near", neighborhood_at(1))
  state.stores.put("ann's", store_at(2))
  state.neighborhoods.put("far", neighborhood_at(3))
  state.stores.put("last", store_at(4))
  for (center, shop) in [(1, 0), (1, 2), (3, 2), (3, 4)] {
    state.walks.put(north(center).route_to(north(shop)), 1_000)
  }

  state
}

const proposal = Proposal { id: "site", plan: plan_at(0), day: date("2027-03-01") }

fn a_forecast() -> Frozen<Forecast>? { Frozen.of(Forecast(Frozen.of(long_street()), proposal)) }

test "a forecast is refused after each kind of change to its estimate, however far off" {
  var state = long_street()
  match each(0..6) {
    0 => state.stores.put("last", Store { ..store_at(4), floor_m2: 200 })
    1 => state.stores.put("last", store_at(40))
    2 => state.sites.put("other", site_at(4, :approved))
    3 => state.walks.put(north(3).route_to(north(4)), 1_001)
    4 => state.neighborhoods.put("new", neighborhood_at(3))
    else => state.stores.put("ann's", Store { ..store_at(2), contracts: [] })
  }

  forecast = a_forecast()
  expect estimate_of(state, proposal) != estimate_of(long_street(), proposal)
  expect confirm(forecast, state, proposal) fails error.Error { status: 409, .. }
}

test "a move's forecast is refused after a change that's four steps from the store's old place" {
  var state = long_street()
  state.stores.put("moving", store_at(0))
  move = Proposal { ..proposal, plan: Plan { ..plan_at(-1), replaces: "moving" } }
  forecast: Frozen<Forecast>? = Frozen.of(Forecast(Frozen.of(copy state), move))
  expected = confirm(forecast, state, move)

  state.stores.put("last", Store { ..store_at(4), floor_m2: 200 })
  expect estimate_of(state, move) != expected.value
  expect confirm(forecast, state, move) fails error.Error { status: 409, .. }
}

// The decision on a move that took 10 yen from this store.
fn decision_to_move(store: Str) -> Decision {
  var own = loss_of(10)
  own.store.id = store
  estimate = Estimate { as_of: proposal.day, site_sales_yen: 0, neighborhoods: [], impacts: [own] }
  Decision { statement: "", estimate: Frozen.of(estimate) }
}

test "a forecast is refused once a store has lost something by a move of its own" {
  var state = long_street()
  move = Site { ..site_at(2, :opened), plan: Plan { ..plan_at(2), replaces: "ann's" } }
  state.sites.put("move", move)
  state.decisions.put("move", decision_to_move("ann's"))

  forecast = a_forecast()
  expect estimate_of(state, proposal) != estimate_of(long_street(), proposal)
  expect confirm(forecast, state, proposal) fails error.Error { status: 409, .. }
}

test "a forecast is refused after a change to a move that has just one end in its reach" {
  (from, to) = each((4, 5), (5, 4))
  move = Site { ..site_at(to, :approved), plan: Plan { ..plan_at(to), replaces: "last" } }
  var state = long_street()
  state.stores.put("last", store_at(from))
  state.sites.put("move", move)
  state.decisions.put("move", decision_to_move("last"))
  forecast: Frozen<Forecast>? = Frozen.of(Forecast(Frozen.of(copy state), proposal))
  expected = confirm(forecast, state, proposal)

  if from == 4 {
    state.sites.put("move", Site { ..move, status: :withdrawn })
  } else {
    state.stores.put("last", Store { ..store_at(from), opened_on: date("2027-03-02") })
  }

  expect estimate_of(state, proposal) != expected.value
  expect confirm(forecast, state, proposal) fails error.Error { status: 409, .. }
}

test "a forecast is refused after a change to a store that has moved out of its reach" {
  left = FormerPlace { position: north(4), floor_m2: 100, left_on: date("2025-01-01") }
  var state = long_street()
  state.stores.put("last", store_at(40))
  state.former_places.put("last", [left])
  forecast: Frozen<Forecast>? = Frozen.of(Forecast(Frozen.of(copy state), proposal))
  expected = confirm(forecast, state, proposal)

  state.stores.put("last", Store { ..store_at(40), closed_on: proposal.day })
  expect estimate_of(state, proposal) != expected.value
  expect confirm(forecast, state, proposal) fails error.Error { status: 409, .. }
}

test "a forecast is refused once its day is over" {
  (forecast, later) = (a_forecast(), Proposal { ..proposal, day: date("2027-03-02") })
  expect confirm(forecast, long_street(), later) fails error.Error { status: 409, .. }
}

test "a forecast outlasts changes across town, and sites that are only proposed" {
  var state = long_street()
  state.neighborhoods.put("new", neighborhood_at(6))
  state.stores.put("new", store_at(6))
  state.walks.put(north(6).route_to(north(6)), 10)
  state.sites.put("approved", site_at(6, :approved))
  state.sites.put("proposed", site_at(0, :under_review))
  forecast = a_forecast()
  expect confirm(forecast, state, proposal).value == estimate_of(state, proposal)
}
