// These tests break each rule in `State.rules` on purpose. The routes never do, so nothing else
// would notice if a rule were weakened or removed.
import time
import ./access { Role }
import ./geo { Position }

const here = Position { latitude: 35.0, longitude: 139.0 }

// Returns the name of the rule that this edit breaks, or "" if it breaks none.
fn broken_rule(before: State, user_id: Str, role: Role, make_edit: fn(edit State)) -> Text {
  var after = copy before, tx = saved_state.fake_tx(user_id, Moment.epoch(), role.rank)
  make_edit(edit after)
  saved_state.run_rules(before, after, edit tx)
  if tx.broken_rule is some(rule) { "{rule.text()}" } else { "" }
}

fn add_neighborhood(edit state: State) {
  state.neighborhoods.put("n", Neighborhood { name: "Honcho", center: here, spending_yen: 1 })
}

fn add_store(edit state: State) {
  opened_on = time.date(Moment.epoch())
  state.stores.put("s", Store {
    name: "Corner",
    position: here,
    floor_m2: 1,
    operator: :rival,
    opened_on,
  })
}

test "only headquarters changes the map" {
  expect broken_rule(State {}, "hq", :headquarters, add_store) == ""
  expect broken_rule(State {}, "dev", :developer, add_store) == "only headquarters changes the map"
  expect broken_rule(State {}, "hq", :headquarters, add_neighborhood) == ""
  expect broken_rule(State {}, "ann", :member, add_neighborhood)
    == "only headquarters changes the map"
}
