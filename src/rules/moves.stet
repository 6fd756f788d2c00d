// The rules on a move, from its proposal until it opens or is withdrawn.
import time { Date }
import server/saved_state { Tx }
import /src/calendar
import /src/moves { is_relied_on }
import /src/sites { Plan }
import /src/state { State }
import /src/territory { FormerPlace, Store }
import ./decisions { all_approvals }

pub fn enforce(before: State, after: State, edit tx: Tx) {
  today = calendar.day_of(tx.now)

  (are_short, stay_put) = (moves_are_short(before, after), movers_stay_put(before, after))
  tx.guard_rule(
    "a move is of the chain's own open store, which stays within 1,000 m",
    are_short and stay_put,
  )
  if not tx.skips_proof {
    proved require are_short
    proved require if before.keeps_shops_apart() { stay_put }
  }

  var kept = tx.keeps_rule(
    "no move is approved on its owner's silence",
    movers_have_spoken(before, after, today),
  )
  proved require kept

  kept = tx.keeps_rule(
    "opening a move changes just its store's position and floor",
    openings_move_their_stores(before, after),
  )
  proved require kept

  kept = tx.keeps_rule(
    "a store's former places are just those that it has moved from",
    openings_record_the_place_left(before, after, today)
      and only_openings_change_former_places(before, after),
  )
  proved require kept

  kept = tx.keeps_rule(
    "a move that's relied on isn't withdrawn",
    moves_relied_on_are_kept(before, after),
  )
  proved require kept
}

fn moves_are_short(before: State, after: State) -> Bool {
  after.sites.all_changes(before.sites, (_, earlier, later) => {
    (none, some(new)) = (earlier, later) else return true
    store = after.stores.get(new.plan.replaces else return true) else return false
    store.operator == :chain
      and store.closed_on is none
      and store.position.meters_to(new.plan.position) <= 1_000
  })
}

fn movers_stay_put(before: State, after: State) -> Bool {
  after.stores.all_changes(before.stores, (id, earlier, later) => {
    (some(was), some(new)) = (earlier, later) else return true
    (site, _) = before.sites.find(it => it.moving, id) else return true
    (new.position, new.operator, new.closed_on) == (was.position, was.operator, was.closed_on)
      or after.sites.get(site)?.status == :opened
  })
}

// This doesn't ask the estimate or `obstacles`, so that it would notice a slip there.
fn movers_have_spoken(before: State, after: State, today: Date) -> Bool {
  all_approvals(before, after, (id, site) => {
    store = site.plan.replaces else return true
    hers = after.cases_of(id).filter(case => case.store() == store)
    owner = after.stores.get(store)?.contract_on(today)?.owner
    hers.all(case => case.stage is :consented | :settled(_) | :dismissed | :awarded(_))
      and (owner is none or hers.any(case => owner == case.owner()))
  })
}

// Whether this holds for each move that the change opens, given its plan, its store's id, and that
// store as it was.
fn all_opened_moves(before: State, after: State, holds: fn(Plan, Str, Store) -> Bool) -> Bool {
  after.sites.all_changes(before.sites, (_, _, later) => {
    site = later else return true
    if site.status != :opened { return true }
    id = site.plan.replaces else return true
    was = before.stores.get(id) else return false
    holds(site.plan, id, was)
  })
}

fn openings_move_their_stores(before: State, after: State) -> Bool {
  all_opened_moves(before, after, (plan, id, was) => {
    after.stores.get(id) == Store { ..was, position: plan.position, floor_m2: plan.floor_m2 }
  })
}

fn openings_record_the_place_left(before: State, after: State, today: Date) -> Bool {
  all_opened_moves(before, after, (_, id, was) => {
    left = FormerPlace { position: was.position, floor_m2: was.floor_m2, left_on: today }
    after.former_places_of(id) == before.former_places_of(id) + [left]
  })
}

fn only_openings_change_former_places(before: State, after: State) -> Bool {
  after.former_places.all_changes(before.former_places, (id, _, _) => {
    (site, _) = before.sites.find(it => it.moving, id) else return false
    after.sites.get(site)?.status == :opened
  })
}

fn moves_relied_on_are_kept(before: State, after: State) -> Bool {
  after.sites.all_changes(before.sites, (id, earlier, later) => {
    (some(was), some(new)) = (earlier, later) else return true
    new.status != :withdrawn or not is_relied_on(before, id, was)
  })
}
