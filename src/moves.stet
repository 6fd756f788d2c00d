// A move is a site that takes the place of one of the chain's stores.
import error
import ./sites { Plan }
import ./state { State }
import ./territory { Store }

const longest_move_m = 1_000

fn check_not_moving(state: State, store: Str) {
  if state.sites.find(it => it.moving, store) is not none {
    fail error.conflict("the store has a move under review or approved", code: "already_moving")
  }
}

pub fn check_plan(state: State, plan: Plan) {
  id = plan.replaces else return
  store = state.stores.get(id) else fail error.bad_request("replaces has to name a store")
  error.check(store.operator is :chain, "a rival's store can't be replaced")
  error.check(store.closed_on is none, "a store that has a closed_on can't be replaced")
  error.check(
    store.position.meters_to(plan.position) <= longest_move_m,
    "a store can't move more than 1,000 m",
  )
  check_not_moving(state, id)
}

// What `check_plan` found has to stay true until the move is over.
pub fn check_correction(state: State, id: Str, was: Store, new: Store) {
  if (new.position, new.operator, new.closed_on) != (was.position, was.operator, was.closed_on) {
    check_not_moving(state, id)
  }
}
