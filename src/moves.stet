// A move is a site that takes the place of one of the chain's stores.
import error
import time { Date }
import ./estimate { Estimate }
import ./markets { Proposal }
import ./sites { Plan, Site }
import ./state { State }
import ./territory { FormerPlace, Store }

const longest_move_m = 1_000
const relying_within_m = 2_000

fn check_not_moving(state: State, store: Str) {
  if state.sites.find(it => it.moving, store) is not none {
    fail error.conflict("the store has a move under review or approved", code: "already_moving")
  }
}

pub fn check_plan(state: State, plan: Plan) {
  id = plan.replaces else return
  store = state.stores.get(id) else fail error.bad_request("replaces has to name a store")
  error.check(store.operator is :chain, "a rival's store can't be replaced")
  error.check(store.closed_on is none, "a store that has a closed_on can't be replaced")
  error.check(
    store.position.meters_to(plan.position) <= longest_move_m,
    "a store can't move more than 1,000 m",
  )
  check_not_moving(state, id)
}

// What `check_plan` found has to stay true until the move is over.
pub fn check_correction(state: State, id: Str, was: Store, new: Store) {
  if (new.position, new.operator, new.closed_on) != (was.position, was.operator, was.closed_on) {
    check_not_moving(state, id)
  }
}

// The owner of the store that the site replaces is entitled, if it has a contract in force.
pub spec fn entitles_mover(state: State, proposal: Proposal, estimate: Estimate) -> Bool {
  id = proposal.plan.replaces else return true
  contract = state.stores.row(id)?.contract_on(proposal.day) else return true
  estimate.impacts.any(it => it.store.id == id and it.contract == contract and it.is_entitled)
}

// Whether this is an approved move, and a site may have been approved because its store is leaving.
pub fn is_relied_on(state: State, id: Str, site: Site) -> Bool {
  claim result
    == (site.status == :approved and any other: Text { relies_on(state, other, id, site.plan) })

  if site.status is not :approved { return false }
  store =
    state.stores.get(site.plan.replaces else return false) else panic("stores are never removed")
  approved = state.sites.all_by(it => it.approved_in).to_list()
  approved.any(((other, later)) => {
    store.position.meters_to(later.plan.position) <= relying_within_m
      and order_of(state, id) < order_of(state, other)
  })
}

spec fn relies_on(state: State, other: Str, move: Str, plan: Plan) -> Bool {
  replaced = plan.replaces else return false
  store = state.stores.row(replaced) else return false
  later = state.sites.row(other) else return false
  (some(first), some(second)) =
    (state.decisions.row(move), state.decisions.row(other)) else return false
  later.status == :approved
    and first.order < second.order
    and store.position.meters_to(later.plan.position) <= 2_000
}

fn order_of(state: State, site: Str) -> Text {
  state.decisions.read(site, decision => decision.order)
    else panic("an approved site has a decision")
}

pub fn check_withdrawal(state: State, id: Str, site: Site) {
  if is_relied_on(state, id, site) {
    fail error.conflict(
      "a site nearby has since been approved, counting on this move",
      code: "relied_on",
    )
  }
}

// Moves the store to the site, and returns it.
pub fn make(edit state: State, id: Str, site: Plan, day: Date) -> Store {
  was = state.stores.get(id) else panic("stores are never removed")
  left = FormerPlace { position: was.position, floor_m2: was.floor_m2, left_on: day }
  state.former_places.put(id, state.former_places_of(id) + [left])
  moved = Store { ..was, position: site.position, floor_m2: site.floor_m2 }
  state.stores.put(id, moved)
  moved
}
