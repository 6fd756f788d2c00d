// The rules on who changes the map or gives roles, and on measured walks.
import server/saved_state { Tx }
import /src/access { Viewer }
import /src/geo { Position }
import /src/state { State }
import /src/walks { is_small_correction, keeps_walk }

pub fn enforce(before: State, after: State, writer: Viewer, edit tx: Tx) {
  kept = tx.keeps_rule(
    "only headquarters changes the map",
    is_same_map(before, after) or writer.may(:edit_map),
  )
  proved require kept

  tx.guard_rule(
    "only headquarters gives roles",
    tx.members.new_roles().all(_ => writer.may(:appoint)),
  )

  if not tx.skips_proof {
    proved require corrected_centers_keep_their_walks(before, after)
    proved require if before.keeps_shops_apart() {
      corrected_stores_keep_their_walks(before, after)
    }
  }
}

pub fn is_same_map(before: State, after: State) -> Bool {
  after.neighborhoods.all_changes(before.neighborhoods, (_, _, _) => false)
    and after.stores.all_changes(before.stores, (_, _, _) => false)
    and after.former_places.all_changes(before.former_places, (_, _, _) => false)
    and after.walks.all_changes(before.walks, (_, _, _) => false)
}

// A correction of at most 100 m keeps each walk from that center.
spec fn corrected_centers_keep_their_walks(before: State, after: State) -> Bool {
  every id: Text, shop: Position {
    if before.neighborhoods.row(id) is some(was)
        and after.neighborhoods.row(id) is some(new)
        and is_small_correction(was.center, new.center) {
      keeps_walk(before, after, was.center.route_to(shop), new.center, shop)
    }
  }
}

// A correction of at most 100 m keeps each walk to that store.
spec fn corrected_stores_keep_their_walks(before: State, after: State) -> Bool {
  every id: Text, center: Position {
    if before.stores.row(id) is some(was)
        and after.stores.row(id) is some(new)
        and is_small_correction(was.position, new.position)
        // It's no move.
        and after.former_places_of(id).size == before.former_places_of(id).size {
      keeps_walk(before, after, center.route_to(was.position), center, new.position)
    }
  }
}
