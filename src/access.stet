// Who may do what. Handlers ask these functions, and don't test the caller themselves.
import error
import time { Date }
import server/http
import server/saved_state { Tx }
import ./cases { Case, Party }
import ./sites { Site }
import ./state { State }
import ./territory { Store }

// `rank` is the number that an account stores. It only settles who may change whose role, so a
// higher rank doesn't include a lower one's rights. A store's owner needs no role, and is a
// `member` whom its contract names.
pub table Role  | rank: Int {
  member        | 0
  developer     | 1
  panel         | 2
  headquarters  | 3
  administrator | 4
}

pub fn Role.of_rank(rank: Int) -> Role {
  claim result.rank == rank

  Role.all.first_where(role => role.rank == rank) else panic("every account has a role's rank")
}

// Who is asking. Every role would show an owner their neighbors' figures, and let them act on a
// site that they have an interest in, so an owner's role gives them nothing.
pub check Viewer { pub readonly id: Text, role: Role, is_owner: Bool }

fn viewer_of(state: State, id: Str, rank: Int) -> Viewer {
  claim result.id == id and result.role.rank == rank
  claim result.is_owner == state.names_as_owner(id)

  is_owner =
    state.stores.count_by(it => it.owner, id) > 0 or state.cases.count_by(it => it.owner, id) > 0
  Viewer { id, role: Role.of_rank(rank), is_owner }
}

pub fn viewer_for(state: State, caller: http.SignedIn<Text>) -> Viewer {
  viewer_of(state, caller.id, caller.role)
}

pub fn staff_for(state: State, caller: http.Staff<Text>) -> Viewer {
  viewer_of(state, caller.id, caller.role)
}

// Who a change is for, which a handler can't set. `state` is as the change found it.
pub fn writer_for(state: State, tx: Tx) -> Viewer {
  claim result.id == tx.user_id

  viewer_of(state, tx.user_id, tx.role)
}

pub type Action = appoint | see_map | edit_map | propose | decide | rule

table may(role: Role, action: Action) -> Bool {
  :headquarters or :administrator | :appoint or :see_map or :edit_map or :decide => true
  :panel                          | :rule                => true
  :developer                      | :see_map or :propose => true
  _                               | _                    => false
}

pub fn Viewer.may(self, action: Action) -> Bool {
  // The stored rules and the routes both call this, so only these would notice a slip in the table.
  claim if @is_owner or @role is :member { not result }
  claim if action is :rule and not @is_owner { result == (@role is :panel) }
  claim if action is :propose and not @is_owner { result == (@role is :developer) }
  claim if action is :appoint | :decide | :edit_map and not @is_owner {
    result == (@role is :headquarters | :administrator)
  }

  may(@role, action) and not @is_owner
}

pub fn Viewer.permit(self, action: Action) {
  if @is_owner and @role is not :member {
    fail error.forbidden("a store's owner can't act for the chain or the panel", code: "is_owner")
  }

  if not @may(action) {
    fail error.forbidden("your role doesn't allow that", code: "not_allowed")
  }
}

// Nobody outranks an administrator, so another may change their role. None may change their own, so
// one is always left.
pub fn Viewer.administers(self, account: Str) -> Bool {
  @may(:appoint) and @role is :administrator and @id != account
}

// An administrator who became an owner might leave nobody who could correct the contract. One who
// is already an owner mustn't keep their store from being corrected.
pub fn check_may_own(state: State, id: Str, rank: Int) {
  account = viewer_of(state, id, rank)
  error.check(
    account.role is not :administrator or account.is_owner,
    "a contract can't name an administrator",
  )
}

// Returns the store with only the contracts that the viewer may see, or none if they may not see
// the store at all.
pub fn read_store(viewer: Viewer, store: Store) -> Store? {
  if viewer.may(:edit_map) { return store }
  contracts = store.contracts.filter(contract => contract.owner == viewer.id)
  if contracts.is_empty() and not viewer.may(:see_map) { return none }
  Store { ..store, contracts }
}

// Whether the viewer speaks for the chain about this site.
pub fn Viewer.handles(self, site: Site) -> Bool {
  @may(:decide) or (@may(:propose) and site.developer == @id)
}

// Anyone else gets 404, as if the site didn't exist.
pub fn site(state: State, viewer: Viewer, id: Str) -> Site {
  found = error.found(state.sites.get(id))
  if not viewer.handles(found) { fail error.not_found() }
  found
}

// The part that the viewer plays in a case. Its owner is only ever that, whatever their role, and
// nobody rules on a site that they proposed, or a case in which they spoke for the chain.
pub fn Viewer.party_to(self, case: Case, site: Site) -> Party? {
  if case.owner() == @id { return :owner }
  if @handles(site) { return :chain }
  took_a_side = site.developer == @id or case.has_chain_speaker(@id)
  if @may(:rule) and not took_a_side and case.stage.has_reached_panel() { return :panel }
  none
}

// Anyone who has no part in the case gets 404.
pub fn case(state: State, viewer: Viewer, id: Str) -> (Case, Party) {
  // An owner, or someone with no role, gets only a case that names them as its owner.
  claim if succeeds and (viewer.is_owner or viewer.role is :member) {
    result.0.notice.impact.contract.owner == viewer.id
  }

  found = error.found(state.cases.get(id))
  (found, error.found(viewer.party_to(found, state.site_of(found))))
}

// An owner keeps her case when the store changes hands, but its figures are then the new owner's.
pub fn check_sees_store_on(state: State, case: Case, party: Party, day: Date) {
  store = state.stores.get(case.store()) else panic("stores are never removed")
  if party is :owner
      and store.contract_on(day) is some(contract)
      and contract.owner != case.owner() {
    fail error.forbidden("the store now has another owner", code: "changed_hands")
  }
}
