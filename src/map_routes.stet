// The routes by which headquarters keeps the map.
import error
import json { Json }
import server/http { Created, Reply, Request, Response, SignedIn }
import server/saved_state { Tx }
import server/verbs { Verbs }
import ./access { Role }
import ./calendar
import ./moves
import ./replies { Listing, Paging, WithId, listing, with_id }
import ./state { State, database }
import ./territory { Contracts, Neighborhood, Store }
import ./walks

pub fn add_routes(edit router: http.Router<Text>) {
  // allow(mass-assignment): headquarters sets every field of the map.
  router.write("POST /neighborhoods", add_neighborhood)

  // allow(mass-assignment): as above.
  router.write("PUT /neighborhoods/:id", correct_neighborhood)
  router.read("GET /neighborhoods", list_neighborhoods)
  router.write("PUT /neighborhoods/:id/walks/:shop", record_walk)

  // allow(mass-assignment): as above.
  router.write("POST /stores", add_store)
  router.write("PUT /stores/:id", correct_store)
  router.read("GET /stores", list_stores)
  router.read("GET /stores/:id", show_store)

  // allow(mass-assignment): as above.
  router.write("POST /sites/:id/opening", open_site)
}

fn add_neighborhood(caller: SignedIn<Text>, request: Request, new: Neighborhood) -> Response {
  database.write(request, caller, (state, tx) => {
    access.writer_for(state, tx).permit(:edit_map)
    id = tx.new_id()
    state.neighborhoods.insert(id, new)
    Created(with_id(id, new)).respond()
  })
}

fn correct_neighborhood(
  caller: SignedIn<Text>,
  request: Request,
  id: Str,
  new: Neighborhood,
) -> Response {
  database.write(request, caller, (state, tx) => {
    access.writer_for(state, tx).permit(:edit_map)
    was = error.found(state.neighborhoods.get(id))
    walks.follow_center(edit state, was.center, new.center)
    state.neighborhoods.put(id, new)
    http.json_of(200, with_id(id, new))
  })
}

fn list_neighborhoods(
  caller: SignedIn<Text>,
  request: Request,
  paging: Paging,
) -> Listing<WithId<Neighborhood>> {
  database.read(request, state => {
    access.viewer_for(state, caller).permit(:see_map)
    listing(
      state.neighborhoods.all().page(paging.from, paging.limit, (id, row) => with_id(id, row))
    )
  })
}

data MeasuredWalk is Json { walk_m: Int }

// `shop` is the id of a store or a site.
fn record_walk(
  caller: SignedIn<Text>,
  request: Request,
  id: Str,
  shop: Str,
  walk: MeasuredWalk,
) -> Response {
  database.write(request, caller, (state, tx) => {
    access.writer_for(state, tx).permit(:edit_map)
    center = error.found(state.neighborhoods.get(id)).center
    position =
      error.found(state.stores.get(shop)?.position else state.sites.get(shop)?.plan.position)
    error.check(
      walk.walk_m >= center.meters_to(position),
      "no walk is shorter than the straight line",
    )
    state.walks.put(center.route_to(position), walk.walk_m)
    http.json_of(200, walk)
  })
}

// A store that has yet to open would be left out of every estimate, so it has to be a site.
fn check_store(state: State, tx: Tx, store: Store) {
  error.check(store.opened_on <= calendar.day_of(tx.now), "opened_on can't be in the future")
  if store.closed_on is some(closed_on) {
    error.check(store.opened_on <= closed_on, "closed_on can't be before opened_on")
  }

  for contract in store.contracts {
    error.check(store.operator is :chain, "a rival's store can't have a contract")
    owner = tx.members.get(contract.owner)
      else fail error.bad_request("a contract's owner has no account")
    access.check_may_own(state, owner.id, owner.role)
  }
}

// An owner's role gives them nothing, so they can't get the replies to its writes again either.
fn save_store(edit state: State, edit tx: Tx, id: Str, store: Store) {
  check_store(state, tx, store)
  for contract in store.contracts {
    if tx.members.get(contract.owner)?.role != Role.member.rank {
      tx.withhold_stored_responses(contract.owner)
    }
  }

  state.stores.put(id, store)
}

fn add_store(caller: SignedIn<Text>, request: Request, new: Store) -> Response {
  database.write(request, caller, (state, tx) => {
    access.writer_for(state, tx).permit(:edit_map)
    id = state.new_shop_id(edit tx)
    save_store(edit state, edit tx, id, new)
    Created(with_id(id, new)).respond()
  })
}

// A field that's left out is kept. With its default, the store would lose its contracts or reopen.
fn correct_store(
  caller: SignedIn<Text>,
  request: Request,
  id: Str,
  changes: http.Patch<Store>,
) -> Response {
  database.write(request, caller, (state, tx) => {
    access.writer_for(state, tx).permit(:edit_map)
    was = error.found(state.stores.get(id))

    // allow(mass-assignment): headquarters sets every field of the map.
    new = changes.applied_to(was)
    moves.check_correction(state, id, was, new)
    walks.follow_store(edit state, was.position, new.position)
    save_store(edit state, edit tx, id, new)
    http.json_of(200, with_id(id, new))
  })
}

data Opening is Json { contracts: Contracts = [] }

// A new store keeps the site's id. One change makes both edits, so the shop is never counted twice,
// or left out.
fn open_site(caller: SignedIn<Text>, request: Request, id: Str, opening: Opening) -> Response {
  database.write(request, caller, (state, tx) => {
    access.writer_for(state, tx).permit(:edit_map)
    var site = error.found(state.sites.get(id))
    site.move_to(:opened, tx.user_id, tx.now)
    state.sites.put(id, site)
    if site.plan.replaces is some(replaced) {
      error.check(opening.contracts.is_empty(), "a store that moves keeps its contracts")
      moved = moves.make(edit state, replaced, site.plan, calendar.day_of(tx.now))
      return http.json_of(200, with_id(replaced, moved))
    }

    store = Store {
      name: site.plan.name,
      position: site.plan.position,
      floor_m2: site.plan.floor_m2,
      operator: :chain,
      opened_on: calendar.day_of(tx.now),
      contracts: opening.contracts,
    }

    save_store(edit state, edit tx, id, store)
    Created(with_id(id, store)).respond()
  })
}

fn list_stores(caller: SignedIn<Text>, request: Request, paging: Paging) -> Listing<WithId<Store>> {
  database.read(request, state => stores_for(state, caller, paging))
}

fn stores_for(state: State, caller: SignedIn<Text>, paging: Paging) -> Listing<WithId<Store>> {
  claim if caller.role == 0 or state.names_as_owner(caller.id) {
    every item in result.items {
      contracts = item.fields.value.contracts
      not contracts.is_empty() and contracts.all(contract => contract.owner == caller.id)
    }
  }

  viewer = access.viewer_for(state, caller)
  listing(
    if viewer.may(:see_map) {
      state.stores.all().page(paging.from, paging.limit, (id, row) => shown_to(viewer, id, row))
    } else {
      own = state.stores.all_with_key(it => it.owner, viewer.id)
      own.page(paging.from, paging.limit, (id, row) => shown_to(viewer, id, row))
    }
  )
}

fn show_store(caller: SignedIn<Text>, id: Str) -> WithId<Store> {
  store_for(database.state(), caller, id)
}

pub fn store_for(state: State, caller: SignedIn<Text>, id: Str) -> WithId<Store> {
  store = error.found(state.stores.get(id))
  error.found(shown_to(access.viewer_for(state, caller), id, store))
}

fn shown_to(viewer: access.Viewer, id: Str, store: Store) -> WithId<Store>? {
  with_id(id, try access.read_store(viewer, store))
}
