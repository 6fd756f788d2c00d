// A measured walk is kept by the positions of its ends, so a small correction has to carry it
// along. It stays at the old position too, for whatever else is there.
import error
import ./geo { Position, Route, ends_of }
import ./state { State }

const longest_correction_m = 100

pub spec fn is_small_correction(from: Position, to: Position) -> Bool {
  from != to and if from.meters_to(to) returns meters { meters <= 100 }
}

// If that route was measured, its walk is now the one between these ends, or else their straight
// line is.
pub spec fn keeps_walk(
  before: State,
  after: State,
  was: Route,
  center: Position,
  shop: Position,
) -> Bool {
  walk_m = before.walks.row(was) else return true
  if center.meters_to(shop) returns straight_m {
    after.walks.row(center.route_to(shop)) == max(walk_m, straight_m)
  }
}

fn is_small(from: Position, to: Position) -> Bool {
  from != to and from.meters_to(to) <= longest_correction_m
}

// Call this and the next before the correction is saved.
pub fn follow_center(edit state: State, from: Position, to: Position) {
  claim identical(state, State { ..old state, walks: state.walks })
  claim if succeeds and is_small_correction(from, to) {
    every shop: Position { keeps_walk(old state, state, from.route_to(shop), to, shop) }
  }

  if not is_small(from, to) { return }
  measured = state.walks.all().under(from.key()).to_list()
  prove every (route, walk_m) in measured {
    (route.0, route.1) == from.key() and state.walks.row(route) == walk_m
  }

  for at, (route, walk_m) in measured {
    invariant every shop: Position {
      if measured[..at].any(it => it.0 == from.route_to(shop)) {
        keeps_walk(old state, state, from.route_to(shop), to, shop)
      }
    }

    keep(edit state, to, ends_of(route).1, walk_m)
  }
}

pub fn follow_store(edit state: State, from: Position, to: Position) {
  claim identical(state, State { ..old state, walks: state.walks })
  claim if succeeds and is_small_correction(from, to) {
    every center: Position {
      keeps_walk(old state, state, center.route_to(from), center, to)
    }
  }

  if not is_small(from, to) { return }
  measured = state.walks.all_with_key(it => it.shop, from.key()).to_list()
  for at, (route, walk_m) in measured {
    invariant every center: Position {
      if measured[..at].any(it => it.0 == center.route_to(from)) {
        keeps_walk(old state, state, center.route_to(from), center, to)
      }
    }

    keep(edit state, ends_of(route).0, to, walk_m)
  }
}

// Two positions have only one walk between them, so this refuses to replace one that's in use.
fn keep(edit state: State, center: Position, shop: Position, measured_m: Int) {
  (route, walk_m) = (center.route_to(shop), max(measured_m, center.meters_to(shop)))
  if state.walks.get(route) is some(other_m)
      and other_m != walk_m
      and has_center_at(state, center)
      and has_shop_at(state, shop) {
    fail error.conflict(
      "something else at that very position has a different measured walk",
      code: "walks_differ",
    )
  }

  state.walks.put(route, walk_m)
}

fn has_center_at(state: State, position: Position) -> Bool {
  state.neighborhoods
    .all_with_key(it => it.cell, position.cell())
    .any(row => row.value().center == position)
}

// A baseline may still have a store at a former place.
fn has_shop_at(state: State, position: Position) -> Bool {
  cell = position.cell()
  state.stores.all_with_key(it => it.cell, cell).any(row => row.value().position == position)
    or state.stores_moved_from(cell)
      .any(id => state.former_places_of(id).any(it => it.position == position))
    or state.sites.count_by(it => it.planned_at, position.key()) > 0
}
