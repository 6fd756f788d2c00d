// Proves that an owner's replies don't depend on another owner's case or contract, whatever role
// they've been given. Nothing calls this code. `GET /cases` and `GET /stores` walk an index, which
// this kind of proof can't follow, so they have claims of their own.
import error
import time { Date }
import server/http { Response, SignedIn }
import server/saved_state { Tx }
import ./breakdown { breakdown_of, is_shown }
import ./case_routes { NewEntry }
import ./cases { Case }
import ./decision { Decision }
import ./estimate { divisions_of }
import ./estimate_spec { is_divided }
import ./map_routes
import ./markets { Proposal }
import ./objections { are_earlier_objections, is_earlier_objection }
import ./replies { Paging }
import ./site_routes
import ./state { State }
import ./territory { Contracts, Store }
import ./trade { Division, Market, Shop }

// Each GET that reads a store, a site or a case. Add a case for each new one. A case's
// neighborhoods have a proof of their own, below.
pub type Get =
  | store(id: Text)
  | sites(Paging)
  | site(id: Text)
  | estimate(id: Text, day: Date)
  | file(id: Text, day: Date)
  | site_cases(id: Text, paging: Paging)
  | case(id: Text)
  | appeals(Paging)

// Something to save under an id. A case has its owner's figures, offers and compensation, a
// contract has their threshold, and a decision has every affected owner's figures.
pub type Secret = case(Case) | contracts(Contracts) | decision(Decision)

type Outcome = replied(Response) | refused(error.Error)

fn reply_to(state: State, caller: SignedIn<Text>, get: Get) -> Response {
  match get {
    :store(id) => http.json_of(200, map_routes.store_for(state, caller, id))
    :sites(paging) => http.json_of(200, site_routes.sites_for(state, caller, paging))
    :site(id) => http.json_of(200, site_routes.site_for(state, caller, id))
    :estimate(id, day) => http.json_of(200, site_routes.estimate_for(state, caller, id, day))
    :file(id, day) => http.json_of(200, site_routes.file_for(state, caller, id, day))
    :site_cases(id, paging) =>
      http.json_of(200, case_routes.site_cases_for(state, caller, id, paging))
    :case(id) => http.json_of(200, case_routes.case_for(state, caller, id))
    :appeals(paging) => http.json_of(200, case_routes.appeals_for(state, caller, paging))
  }
}

fn outcome_of(state: State, caller: SignedIn<Text>, get: Get) -> Outcome {
  :replied(reply_to(state, caller, get) catch refusal { return :refused(refusal) })
}

fn outcome_of_action(take state: State, tx: Tx, id: Str, new: NewEntry) -> Outcome {
  // allow(lost-edit): only the reply is compared.
  reply = case_routes.act_on(edit state, tx, id, new) catch refusal { return :refused(refusal) }
  :replied(http.json_of(200, reply))
}

// Saves the secret, unless that would change a case or a contract of this account's own.
fn change_secret(edit state: State, account: Str, id: Str, secret: Secret) {
  claim state.names_as_owner(account) == (old state).names_as_owner(account)
  claim every case: Case, was: List<Text>, now: List<Text> {
    if case.notice.impact.contract.owner == account
        and are_earlier_objections(old state, was, case)
        and are_earlier_objections(state, now, case) {
      identical(was, now)
    }
  } by {
    prove every other: Text {
      is_earlier_objection(old state, other, case) == is_earlier_objection(state, other, case)
    }

    same_members_sorted(was, now, (a, b) => a < b)
  }

  match secret {
    :case(new) => {
      was_own = state.cases.get(id) is some(was) and was.notice.impact.contract.owner == account
      if was_own or new.notice.impact.contract.owner == account { return }
      state.cases.put(id, new)
    }
    :contracts(new) => {
      var store = state.stores.get(id) else return
      own = store.contracts.filter(contract => contract.owner == account)
      if new.filter(contract => contract.owner == account) != own { return }
      store.contracts = new
      state.stores.put(id, store)
    }
    :decision(new) => state.decisions.put(id, new)
  }
}

// Neither a reply nor a refusal changes, for an owner or for someone with no role.
pub fn secret_changes_no_read(
  edit state: State,
  caller: SignedIn<Text>,
  get: Get,
  secret_id: Str,
  secret: Secret,
) -> ProofOnly<Bool> fails nothing {
  claim if caller.role == 0 or (old state).names_as_owner(caller.id) { result }

  before = outcome_of(state, caller, get)
  change_secret(edit state, caller.id, secret_id, secret)
  after = outcome_of(state, caller, get)
  proof_only(identical(before, after))
}

// The same for an action on any case, such as accepting a guess at another owner's offer.
pub fn secret_changes_no_action(
  edit state: State,
  tx: Tx,
  case_id: Str,
  new: NewEntry,
  secret_id: Str,
  secret: Secret,
) -> ProofOnly<Bool> fails nothing {
  claim if tx.role == 0 or (old state).names_as_owner(tx.user_id) { result }

  before = outcome_of_action(copy state, tx, case_id, new)
  change_secret(edit state, tx.user_id, secret_id, secret)
  after = outcome_of_action(copy state, tx, case_id, new)
  proof_only(identical(before, after))
}

// The same for a case's neighborhoods, though an owner can tell whether her store has changed
// hands.
pub fn secret_changes_no_neighborhoods(
  edit state: State,
  caller: SignedIn<Text>,
  id: Str,
  day: Date,
  secret_id: Str,
  secret: Secret,
) -> ProofOnly<Bool> fails nothing {
  claim if (caller.role == 0 or (old state).names_as_owner(caller.id))
      and has_changed_hands(old state, id, day) == has_changed_hands(state, id, day) {
    result
  }

  before = neighborhoods_outcome(state, caller, id, day)
  change_secret(edit state, caller.id, secret_id, secret)
  prove look_alike(old state, state, caller.id)
  prove every proposal: Proposal, store: Text {
    if breakdown_of(old state, proposal, store, caller.id) returns x
        and breakdown_of(state, proposal, store, caller.id) returns y {
      identical(x, y)
    }
  } by {
    same_breakdown(old state, state, caller.id, proposal, store)
  }

  after = neighborhoods_outcome(state, caller, id, day)
  proof_only(identical(before, after))
}

fn neighborhoods_outcome(state: State, caller: SignedIn<Text>, id: Str, day: Date) -> Outcome {
  reply = case_routes.neighborhoods_for(state, caller, id, day) catch refusal {
    return :refused(refusal)
  }

  :replied(http.json_of(200, reply))
}

spec fn has_changed_hands(state: State, id: Str, day: Date) -> Bool {
  case = state.cases.row(id) else return false
  contract = state.stores.row(case.store())?.contract_on(day) else return false
  contract.owner != case.owner()
}

// The two maps are the same, but for contracts that don't name this account.
spec fn look_alike(a: State, b: State, account: Str) -> Bool {
  identical(b, State { ..a, stores: b.stores, cases: b.cases, decisions: b.decisions })
    and every id: Text {
      match (a.stores.row(id), b.stores.row(id)) {
        (some(x), some(y)) => identical(y, Store { ..x, contracts: y.contracts })
          and x.contracts.filter(it => it.owner == account)
            == y.contracts.filter(it => it.owner == account)
        (none, none) => true
        else => false
      }
    }
}

proof fn same_market(
  a: State,
  b: State,
  account: Text,
  proposal: Proposal,
  id: Text,
  x: Market,
  y: Market,
) {
  require look_alike(a, b, account)
  require markets.is_market_of(a, id, proposal, x), markets.is_market_of(b, id, proposal, y)
  claim identical(x, y)

  same_members_sorted(x.shops, y.shops, (p, q) => markets.comes_before(p, q))
}

proof fn same_divisions(
  a: State,
  b: State,
  account: Text,
  proposal: Proposal,
  xs: [Division],
  ys: [Division],
) {
  require look_alike(a, b, account)
  require markets.are_reached(a, proposal.plan, xs.map(it => it.id)),
    markets.are_reached(b, proposal.plan, ys.map(it => it.id))
  require xs.all(it => is_divided(a, proposal, it)), ys.all(it => is_divided(b, proposal, it))
  claim identical(xs, ys)

  same_members_sorted(xs.map(it => it.id), ys.map(it => it.id), (x, y) => x < y)
  prove every id: Text, x: Market, y: Market {
    if markets.is_market_of(a, id, proposal, x) and markets.is_market_of(b, id, proposal, y) {
      identical(x, y)
    }
  } by {
    same_market(a, b, account, proposal, id, x, y)
  }

  prove every at, x in xs { identical(x, ys[at]) } by {
    prove xs.map(it => it.id)[at] == ys.map(it => it.id)[at]
  }
}

proof fn same_breakdown(a: State, b: State, account: Text, proposal: Proposal, store: Text) {
  require look_alike(a, b, account)
  claim if breakdown_of(a, proposal, store, account) returns x
      and breakdown_of(b, proposal, store, account) returns y {
    identical(x, y)
  }

  if divisions_of(a, proposal) returns xs and divisions_of(b, proposal) returns ys {
    same_divisions(a, b, account, proposal, xs, ys)
    prove every shop: Text {
      is_shown(a, proposal, store, account, shop) == is_shown(b, proposal, store, account, shop)
    }

    if estimate.shops_in(xs, store) returns shops {
      filter_same(
        shops,
        shop => is_shown(a, proposal, store, account, shop),
        shop => is_shown(b, proposal, store, account, shop),
      )
    }
  }
}
