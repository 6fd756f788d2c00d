// These tests break each rule in rules/ on purpose. The routes never do, so nothing else
// would notice if a rule were weakened or removed.
import time
import server/members
import ./access { Role }
import ./cases { Action, Entry, Offer, Party, Payment, Stage }
import ./estimate { Estimate }
import ./decision { Objection }
import ./geo { Position }
import ./samples { anns_case, date, loss_of }
import ./sites { Plan, Status }

const here = Position { latitude: 35.0, longitude: 139.0 }

// Returns the name of the rule that this edit breaks, or "" if it breaks none.
fn broken_rule(before: State, user_id: Str, role: Role, make_edit: fn(edit State)) -> Text {
  var after = copy before, tx = saved_state.fake_tx(user_id, Moment.epoch(), role.rank)
  make_edit(edit after)
  saved_state.run_rules(before, after, edit tx)
  if tx.broken_rule is some(rule) { "{rule.text()}" } else { "" }
}

fn add_neighborhood(edit state: State) {
  state.neighborhoods.put("n", Neighborhood { name: "Honcho", center: here, spending_yen: 1 })
}

const a_store = Store {
  name: "Corner",
  position: here,
  floor_m2: 1,
  operator: :rival,
  opened_on: time.date(Moment.epoch()),
}

fn add_store(edit state: State) { state.stores.put("s", a_store) }

fn add_walk(edit state: State) { state.walks.put(here.route_to(here), 10) }

test "only headquarters changes the map" {
  expect broken_rule(State {}, "dev", :developer, add_walk) == "only headquarters changes the map"
  expect broken_rule(State {}, "hq", :headquarters, add_store) == ""
  expect broken_rule(State {}, "dev", :developer, add_store) == "only headquarters changes the map"
  expect broken_rule(State {}, "hq", :headquarters, add_neighborhood) == ""
  expect broken_rule(State {}, "ann", :member, add_neighborhood)
    == "only headquarters changes the map"
}

const new_site =
  Site(Plan { name: "Station", position: here, floor_m2: 100 }, "dev", Moment.epoch())

fn with_site() -> State {
  var state = State {}
  state.sites.put("site", new_site)
  state
}

fn moved(site: Site, status: Status) -> Site {
  Site { ..site, status, history: site.history + site.history[..1] }
}

test "a site keeps its plan and history, and only moves forward" {
  withdrawn = moved(new_site, :withdrawn)
  expect broken_rule(with_site(), "hq", :headquarters, state => state.sites.put("site", withdrawn))
    == ""

  rule = "a site keeps its plan and history, and only moves forward"
  expect broken_rule(with_site(), "hq", :headquarters, state => state.sites.remove("site")) == rule
  expect broken_rule(State {}, "hq", :headquarters, state => state.sites.put("site", withdrawn))
    == rule
  bad = each(
    moved(new_site, :opened),
    Site { ..withdrawn, history: [] },
    Site { ..withdrawn, developer: "other" },
    Site { ..withdrawn, plan: Plan { ..new_site.plan, floor_m2: 200 } },
  )
  expect broken_rule(with_site(), "hq", :headquarters, state => state.sites.put("site", bad))
    == rule
}

test "a developer has at most 10,000 sites" {
  var full = State {}
  for i in 0..10_000 { full.sites.put("{i}", new_site) }
  expect broken_rule(
    full,
    "dev",
    :developer,
    state => state.sites.put("0", moved(new_site, :withdrawn)),
  ) == ""
  expect broken_rule(full, "dev", :developer, state => state.sites.put("site", new_site))
    == "You have too many sites."
}

fn with_case(take case: Case) -> State {
  var state = with_site()
  state.cases.put("case", case)
  state
}

fn add_case(edit state: State) { state.cases.put("case", anns_case()) }

fn broken_by_appointment(state: State, user_id: Str, role: Role) -> Text {
  var tx = saved_state.fake_tx(user_id, Moment.epoch(), role.rank)
  id = members.add_account(edit tx, "judge", members.no_password(), database).id
  members.set_role(edit tx, id, Role.panel.rank, members.allowed_by_app(), database)
  saved_state.run_rules(state, state, edit tx)
  if tx.broken_rule is some(rule) { "{rule.text()}" } else { "" }
}

test "only headquarters gives roles" {
  (state, rule) = (with_case(anns_case()), "only headquarters gives roles")
  expect broken_by_appointment(state, "hq", :headquarters) == ""
  expect broken_by_appointment(state, "dev", :developer) == rule
  expect broken_by_appointment(state, "ann", each(Role.all)) == rule
}

test "a case is never removed, and changes only while its site is under review" {
  rule = "a case is never removed, and changes only while its site is under review"
  var decided = with_site()
  decided.sites.put("site", moved(new_site, :approved))
  expect broken_rule(with_site(), "dev", :developer, add_case) == ""
  expect broken_rule(decided, "dev", :developer, add_case) == rule
  expect broken_rule(State {}, "dev", :developer, add_case) == rule
  expect broken_rule(
    with_case(anns_case()),
    "hq",
    :headquarters,
    state => state.cases.remove("case"),
  ) == rule
}

// Ann's case, one entry further on.
fn advanced(case: Case, stage: Stage) -> Case {
  did: Action = match stage {
    :notified | :consented => :consent
    :negotiating(offer) => :offer(Payment { yen: offer.yen })
    :appealed => :appeal
    :settled(payment) => :accept(payment)
    :dismissed => :dismiss
    :awarded(payment) => :award(payment)
    :upheld => :uphold
  }

  entry = Entry { by: "ann", party: :owner, at: Moment.epoch(), did, statement: "" }
  Case { ..case, stage, history: Frozen.of(case.history.value + [entry]) }
}

fn broken_by_case(user_id: Str, role: Role, was: Case, new: Case) -> Text {
  broken_rule(with_case(was), user_id, role, state => state.cases.put("case", new))
}

// The case, with its last entry in this name.
fn signed(take case: Case, by: Str, party: Party) -> Case {
  case.history.edit_value(history => {
    edit entry = history[history.size - 1]
    (entry.by, entry.party) = (by, party)
  })

  case
}

test "a case keeps its notice and history, and its outcome is final" {
  rule = "a case keeps its notice and history, and its outcome is final"
  appealed = advanced(anns_case(), :appealed)
  consented = advanced(appealed, :consented)
  var rewritten = copy consented
  rewritten.notice.edit_value(it => it.impact.sales.after_yen = 0)
  expect broken_by_case("ann", :member, appealed, consented) == ""
  expect broken_by_case("ann", :member, appealed, rewritten) == rule
  expect broken_by_case("ann", :member, appealed, Case { ..consented, history: Frozen.of([]) })
    == rule
  expect broken_by_case("ann", :member, consented, advanced(consented, :appealed)) == rule
  expect broken_rule(with_site(), "ann", :member, state => state.cases.put("case", consented))
    == rule
}

test "only the owner consents, and only the panel rules" {
  appealed = advanced(anns_case(), :appealed)
  dismissed = signed(advanced(appealed, :dismissed), "judge", :panel)
  expect broken_by_case("judge", :panel, appealed, dismissed) == ""
  expect broken_by_case("ann", :panel, appealed, advanced(appealed, :upheld))
    == "only the panel rules"
  (stage, rule) = each(
    (Stage.notified, "a case is unanswered only until someone acts in it"),
    (Stage.consented, "only the owner consents"),
    (Stage.dismissed, "only the panel rules"),
  )
  expect broken_by_case("hq", :headquarters, appealed, advanced(appealed, stage)) == rule
}

const referral_rule = "the chain refers only a negotiation, or a late silence that doesn't run out"

test "a silent owner's case is referred only after its last day, with an earlier objection" {
  (is_late, has_objection) = (each(false, true), each(false, true))
  var silent = anns_case()
  silent.notice.edit_value(
    it => it.answer_by = date(if is_late { "1969-12-31" } else { "1970-01-01" })
  )
  var state = with_case(silent)
  state.sites.put("other", new_site)
  stage: Stage = if has_objection { :upheld } else { :dismissed }
  state.cases.put("earlier", Case { ..anns_case(), site: "other", stage })

  referred = signed(advanced(silent, :appealed), "dev", :chain)
  expect broken_rule(state, "dev", :developer, after => after.cases.put("case", referred))
    == if is_late and has_objection { "" } else { referral_rule }
}

test "a settlement is for the amount that the other side offered" {
  rule = "a settlement is for the amount that the other side offered"
  offered = advanced(anns_case(), :negotiating(Offer { by: :chain, yen: 5 }))
  settled = advanced(offered, :settled(Payment { yen: 5 }))
  expect broken_by_case("ann", :member, offered, settled) == ""
  expect broken_by_case("dev", :developer, offered, settled) == rule
  expect broken_by_case("ann", :member, offered, advanced(offered, :settled(Payment { yen: 6 })))
    == rule

  forged = advanced(offered, :negotiating(Offer { by: :owner, yen: 1 }))
  expect broken_by_case("dev", :developer, offered, forged)
    == "an offer is in the name of the side that makes it"
}

test "only a party acts on a case, and in their own name" {
  rule = "only a party acts on a case, and in their own name"
  asked = advanced(anns_case(), :negotiating(Offer { by: :owner, yen: 5 }))
  settled = advanced(asked, :settled(Payment { yen: 5 }))
  expect broken_by_case("dev", :developer, asked, signed(settled, "dev", :chain)) == ""
  expect broken_by_case("dev", :developer, asked, signed(settled, "hq", :chain)) == rule
  expect broken_by_case("dev", :developer, asked, signed(settled, "dev", :owner)) == rule
  expect broken_by_case("other", :developer, asked, signed(settled, "other", :chain)) == rule
  expect broken_by_case("dev", :member, asked, signed(settled, "dev", :chain)) == rule
  expect broken_by_case("judge", :panel, asked, signed(settled, "judge", :panel)) == rule

  var backdated = signed(settled, "dev", :chain)
  backdated.history.edit_value(it => it[1].at = Moment.epoch() - 1s)
  expect broken_by_case("dev", :developer, asked, backdated) == rule

  appealed = advanced(anns_case(), :appealed)
  dismissed = signed(advanced(appealed, :dismissed), "dev", :panel)
  expect broken_by_case("dev", :panel, appealed, dismissed) == rule
}

test "nobody who spoke for the chain in a case rules on it" {
  offered = advanced(anns_case(), :negotiating(Offer { by: :chain, yen: 5 }))
  var appealed = advanced(signed(offered, "kei", :chain), :appealed)
  appealed.notice.edit_value(it => it.served_by = "mio")
  ruled = advanced(appealed, each(Stage.dismissed, :upheld, :awarded(Payment { yen: 5 })))
  expect broken_by_case("judge", :panel, appealed, signed(ruled, "judge", :panel)) == ""
  judge = each("kei", "mio")
  expect broken_by_case(judge, :panel, appealed, signed(ruled, judge, :panel))
    == "nobody who spoke for the chain in a case rules on it"
}

test "a referred negotiation waits for its owner's reasons, or for 14 days" {
  (has_offer, has_appeal, days_ago) = (each(false, true), each(false, true), each(14, 15))
  var referred = anns_case()
  if has_offer {
    referred = advanced(referred, :negotiating(Offer { by: :owner, yen: 5 }))
  }

  referred.stage = :appealed
  at = Moment.epoch() - 24h * days_ago
  referral = Entry { by: "dev", party: :chain, at, did: :refer, statement: "" }
  referred.history.edit_value(it => it.push(referral))
  if has_appeal { referred = advanced(referred, :appealed) }

  ruled = advanced(referred, each(Stage.dismissed, :upheld, :awarded(Payment { yen: 5 })))
  expect broken_by_case("judge", :panel, referred, signed(ruled, "judge", :panel))
    == if has_offer and not has_appeal and days_ago == 14 {
      "a referred negotiation waits for its owner's reasons, or for 14 days"
    } else {
      ""
    }
}

test "a case goes as its record says, and no offer ends an appeal" {
  rule = "a case goes as its record says, and no offer ends an appeal"
  appealed = advanced(anns_case(), :appealed)
  expect broken_by_case("ann", :member, anns_case(), appealed) == ""
  expect broken_by_case("ann", :member, anns_case(), Case { ..appealed, stage: :consented }) == rule

  awarded = signed(advanced(appealed, :awarded(Payment { yen: 5 })), "judge", :panel)
  stage: Stage = each(Stage.dismissed, :upheld, :awarded(Payment { yen: 1 }))
  expect broken_by_case("judge", :panel, appealed, awarded) == ""
  expect broken_by_case("judge", :panel, appealed, Case { ..awarded, stage }) == rule

  offered = signed(advanced(appealed, :negotiating(Offer { by: :chain, yen: 5 })), "dev", :chain)
  expect broken_by_case("dev", :developer, appealed, offered) == rule
}

test "an owner on the panel can't rule on a neighbor's appeal" {
  appealed = advanced(anns_case(), :appealed)
  var state = with_case(appealed), bos_case = anns_case()
  bos_case.notice.edit_value(it => it.impact.contract.owner = "bo")
  state.cases.put("bo's", bos_case)
  upheld = signed(advanced(appealed, :upheld), "bo", :panel)
  expect broken_rule(state, "bo", :panel, after => after.cases.put("case", upheld))
    == "only the panel rules"
}

const an_estimate = Estimate {
  as_of: time.date(Moment.epoch()),
  site_sales_yen: 0,
  neighborhoods: [],
  impacts: [],
}

fn approve(edit state: State) {
  state.sites.put("site", moved(new_site, :approved))
  state.decisions.put("site", Decision { statement: "", estimate: Frozen.of(an_estimate) })
}

test "no site is approved over an objection" {
  expect broken_rule(with_case(advanced(anns_case(), :dismissed)), "hq", :headquarters, approve)
    == ""
  objected = with_case(advanced(anns_case(), each(Stage.appealed, :upheld)))
  expect broken_rule(objected, "hq", :headquarters, approve)
    == "no site is approved over an objection"
}

test "only headquarters decides, and its decision is kept" {
  rule = "only headquarters decides, and its decision is kept"
  expect broken_rule(with_site(), "dev", :developer, approve) == rule
  rejected = moved(new_site, :rejected)
  expect broken_rule(with_site(), "hq", :headquarters, state => state.sites.put("site", rejected))
    == rule

  var approved = with_site()
  approve(edit approved)
  expect broken_rule(approved, "hq", :headquarters, state => state.decisions.remove("site")) == rule
}

test "a notice gives 30 days to answer" {
  var hurried = anns_case(), backdated = anns_case()
  hurried.notice.edit_value(it => it.answer_by = date("1970-01-30"))
  backdated.notice.edit_value(it => it.served_at = Moment.epoch() - 1s)
  bad = each(hurried, backdated)
  expect broken_rule(with_site(), "dev", :developer, state => state.cases.put("case", bad))
    == "a notice gives 30 days to answer"
}

fn approve_on(edit state: State, take estimate: Estimate) {
  approve(edit state)
  state.decisions.put("site", Decision { statement: "", estimate: Frozen.of(estimate) })
}

fn broken_by_approval(before: State, estimate: Estimate) -> Text {
  broken_rule(before, "hq", :headquarters, state => approve_on(edit state, estimate))
}

test "no site is approved until every entitled owner has had a say" {
  rule = "no site is approved until every entitled owner has had a say"
  consented = with_case(advanced(anns_case(), :consented))
  as_told = Estimate { ..an_estimate, impacts: [loss_of(10)] }
  expect broken_by_approval(consented, as_told) == ""
  expect broken_by_approval(with_site(), as_told) == rule
  expect broken_by_approval(with_case(anns_case()), as_told) == rule
  expect broken_by_approval(consented, Estimate { ..as_told, impacts: [loss_of(11)] }) == rule
  expect broken_by_approval(with_case(anns_case()), Estimate {
    ..as_told,
    as_of: date("1970-02-01"),
  }) == rule

  // The estimate wouldn't count a store or another site that the same change adds.
  expect broken_rule(with_site(), "hq", :headquarters, state => {
    approve(edit state)
    if each(true, false) { add_store(edit state) } else { state.sites.put("other", new_site) }
  }) == rule
}

test "no site is approved on the silence of an owner whose earlier objection is on its file" {
  var expired = anns_case()
  expired.notice.edit_value(it => it.answer_by = date("1969-12-31"))
  expect broken_by_approval(with_case(expired), an_estimate) == ""

  objection = Objection { case: "other", owner: "ann", store: "corner" }
  saved = Decision {
    statement: "",
    estimate: Frozen.of(an_estimate),
    earlier_objections: [objection],
  }

  expect broken_rule(with_case(expired), "hq", :headquarters, state => {
    approve(edit state)
    state.decisions.put("site", saved)
  }) == "no site is approved until every entitled owner has had a say"
}

test "only the chain moves a site on, or serves notice of it" {
  rule = "only the chain serves notice, and in its own name"
  (user_id, role) = each(("other", Role.developer), ("dev", Role.member), ("judge", Role.panel))
  withdrawn = moved(new_site, :withdrawn)
  expect broken_rule(with_site(), user_id, role, state => state.sites.put("site", withdrawn))
    == "only the chain proposes a site, or moves it on"
  expect broken_rule(with_site(), user_id, role, add_case) == rule

  // The notice is in the developer's name.
  expect broken_rule(with_site(), "hq", :headquarters, add_case) == rule
}

test "a site is a store just when it has opened" {
  rule = "a site is a store just when it has opened"
  var approved = with_site()
  approve(edit approved)
  opened = moved(moved(new_site, :approved), :opened)
  expect broken_rule(approved, "hq", :headquarters, state => state.sites.put("site", opened))
    == rule
  expect broken_rule(approved, "hq", :headquarters, state => state.stores.put("site", a_store))
    == rule
  expect broken_rule(approved, "hq", :headquarters, state => {
    state.sites.put("site", opened)
    state.stores.put("site", a_store)
  }) == ""
}

// A plan to move Ann's store by 1,000 m.
const new_move = Site {
  ..new_site,
  plan: Plan {
    ..new_site.plan,
    position: Position { ..here, latitude: 35.00899 },
    replaces: "corner",
  },
}

const anns_store = Store { ..a_store, operator: :chain, contracts: [loss_of(0).contract] }

fn with_store(take store: Store) -> State {
  var state = State {}
  state.stores.put("corner", store)
  state
}

fn add_move(edit state: State) { state.sites.put("site", new_move) }

test "a move is of the chain's own open store, which stays within 1,000 m" {
  rule = "a move is of the chain's own open store, which stays within 1,000 m"
  bad = each(
    Store { ..anns_store, operator: :rival },
    Store { ..anns_store, closed_on: date("2040-01-01") },
    Store { ..anns_store, position: Position { ..here, latitude: 34.99999 } },
  )
  expect broken_rule(with_store(anns_store), "dev", :developer, add_move) == ""
  expect broken_rule(with_store(bad), "dev", :developer, add_move) == rule
  expect broken_rule(State {}, "dev", :developer, add_move) == rule

  var moving = with_store(anns_store)
  expect broken_rule(moving, "hq", :headquarters, state => state.stores.put("corner", bad)) == ""
  add_move(edit moving)
  expect broken_rule(moving, "hq", :headquarters, state => state.stores.put("corner", bad)) == rule
}

// Ann's store has a move under review, and the last day of her notice is this one.
fn with_silent_mover(answer_by: Str) -> (State, Case) {
  var state = with_store(anns_store), silent = anns_case()
  silent.notice.edit_value(it => it.answer_by = date(answer_by))
  add_move(edit state)
  state.cases.put("case", silent)
  (state, silent)
}

fn approve_move(edit state: State) {
  approve(edit state)
  state.sites.put("site", moved(new_move, :approved))
}

test "the case of an owner who moves is referred only after its last day" {
  is_late = each(false, true)
  (state, silent) = with_silent_mover(if is_late { "1969-12-31" } else { "1970-01-01" })
  referred = signed(advanced(silent, :appealed), "dev", :chain)
  expect broken_rule(state, "dev", :developer, after => after.cases.put("case", referred))
    == if is_late { "" } else { referral_rule }
}

test "no move is approved on its owner's silence" {
  (expired, silent) = with_silent_mover("1969-12-31")
  expect broken_rule(expired, "hq", :headquarters, approve_move)
    == "no site is approved until every entitled owner has had a say"

  var state = copy expired, consented = advanced(silent, :consented)
  state.cases.put("case", consented)
  expect broken_rule(state, "hq", :headquarters, approve_move) == ""

  // The estimate leaves her out, and she has had no notice.
  consented.notice.edit_value(it => it.impact.contract.owner = "the owner before")
  if each(true, false) { state.cases.put("case", consented) } else { state.cases.remove("case") }
  expect broken_rule(state, "hq", :headquarters, approve_move)
    == "no move is approved on its owner's silence"
}

test "a move that's relied on isn't withdrawn" {
  var state = with_store(anns_store)
  (approved, other_order) = (moved(new_move, :approved), each("", "1", "3"))
  for (id, site, order) in [
    ("site", approved, "2"),
    ("other", moved(new_site, :approved), other_order),
  ] {
    state.sites.put(id, site)
    state.decisions.put(id, Decision { statement: "", estimate: Frozen.of(an_estimate), order })
  }

  withdrawn = moved(approved, :withdrawn)
  expect broken_rule(state, "dev", :developer, after => after.sites.put("site", withdrawn))
    == if other_order == "3" { "a move that's relied on isn't withdrawn" } else { "" }
}

const opened_move = moved(moved(new_move, :approved), :opened)
const moved_store = Store { ..anns_store, position: new_move.plan.position, floor_m2: 100 }
const old_place = FormerPlace { position: here, floor_m2: 1, left_on: date("1970-01-01") }

fn open_move(edit state: State) {
  state.sites.put("site", opened_move)
  state.stores.put("corner", moved_store)
  state.former_places.put("corner", [old_place])
}

// The rule that's broken by opening Ann's move, and then making this edit too.
fn broken_by_opening(make_edit: fn(edit State)) -> Text {
  var approved = with_store(anns_store)
  approve_move(edit approved)
  broken_rule(approved, "hq", :headquarters, state => {
    open_move(edit state)
    make_edit(edit state)
  })
}

test "opening a move changes just its store's position and floor" {
  expect broken_by_opening(_ => {}) == ""
  expect broken_by_opening(state => state.stores.put("site", moved_store))
    == "a site is a store just when it has opened"
  bad = each(
    anns_store,
    Store { ..moved_store, floor_m2: 1 },
    Store { ..moved_store, contracts: [] },
  )
  expect broken_by_opening(state => state.stores.put("corner", bad))
    == "opening a move changes just its store's position and floor"
}

test "a store's former places are just those that it has moved from" {
  rule = "a store's former places are just those that it has moved from"
  bad: List<FormerPlace> =
    each([], [old_place, old_place], [FormerPlace { ..old_place, floor_m2: 100 }])
  expect broken_by_opening(state => state.former_places.put("corner", bad)) == rule

  (unmoved, _) = with_silent_mover("1970-01-01")
  expect broken_rule(unmoved, "hq", :headquarters, state => state.former_places.put("corner", [
    old_place,
  ])) == rule
}
