// Compares estimates with a plain model, which looks at every row, uses no index, and works in
// floats. It shares only `meters_to` with the real code.
import ./breakdown { breakdown_of }
import ./decision { Decision }
import ./geo { Position }
import ./samples { date, loss_of }
import ./sites { Plan, Site, Status }
import ./territory { Contract, FormerPlace, Neighborhood, Store }

// Steps of some 400 m, across the edges of several cells.
type Step = Int where 0 <= it <= 5
data Spot { north: Step, east: Step }

fn Spot.position(self) -> Position {
  Position {
    latitude: geo.Degrees.units(35_495_000 + 3_500 * @north),
    longitude: geo.Degrees.units(139_495_000 + 4_100 * @east),
  }
}

type Kind =
  | franchise
  | recent_franchise
  | renewed_franchise
  | expired
  | rival
  | closed
  | site(Status)

type Floor = Int where 50 <= it <= 300
data Lot { spot: Spot, kind: Kind, floor_m2: Floor }

const today = date("2027-03-01")
const spending_yen = 100_000_000

fn Kind.opened_on(self) -> Date {
  date(if self is :recent_franchise | :rival | :closed { "2024-01-01" } else { "2010-01-01" })
}

fn Kind.contract(self) -> Contract {
  starts_on = date(if self is :renewed_franchise { "2025-01-01" } else { "2020-01-01" })
  ends_on = date(if self is :expired { "2027-02-28" } else { "2034-12-31" })
  Contract { owner: "ann", starts_on, ends_on, threshold_percent: 10.0 }
}

fn Lot.plan(self) -> Plan {
  Plan { name: "lot", position: @spot.position(), floor_m2: @floor_m2 }
}

// Every spot is a neighborhood.
fn all_spots() -> List<Spot> { List.filled_by(36, i => Spot { north: i / 6, east: i % 6 }) }

fn town(lots: [Lot]) -> State {
  var state = State {}
  for at, spot in all_spots() {
    state.neighborhoods.put("{at}", Neighborhood {
      name: "spot",
      center: spot.position(),
      spending_yen,
    })
  }

  for at, lot in lots {
    if lot.kind is :site(status) {
      state.sites.put("{at}", Site { developer: "dev", plan: lot.plan(), status, history: [] })
    } else {
      state.stores.put("{at}", Store {
        name: "lot",
        position: lot.spot.position(),
        floor_m2: lot.floor_m2,
        operator: if lot.kind is :rival { :rival } else { :chain },
        opened_on: lot.kind.opened_on(),
        closed_on: if lot.kind is :closed { today } else { none },
        contracts: if lot.kind is :rival { [] } else { [lot.kind.contract()] },
      })
    }
  }

  state
}

fn model_pull(lot: Lot, from: Spot) -> F64 {
  walk = (F64(from.position().meters_to(lot.spot.position()) * 13) / 10.0).ceil()
  if walk > 1000.0 { 0.0 } else { F64(lot.floor_m2) / max(walk, 50.0).powi(2) }
}

fn model_sales(own: Lot, others: [Lot]) -> F64 {
  all_spots().sum(spot => {
    pull = model_pull(own, spot)
    if pull == 0.0 {
      0.0
    } else {
      F64(spending_yen) * pull / (pull + others.sum(lot => model_pull(lot, spot)))
    }
  })
}

// Each neighborhood's share is rounded to a yen, and each pull to seven digits.
fn is_close(yen: Int, exact: F64) -> Bool { (F64(yen) - exact).abs() < 36.0 }

type Lots = List<Lot> where it.size <= 12

test "an estimate agrees with a plain model" (lots: Lots, spot: Spot, floor_m2: Floor) {
  site = Lot { spot, kind: :site(:under_review), floor_m2 }
  estimate = estimate_of(town(lots), Proposal { id: "site", plan: site.plan(), day: today })
  trading = lots.filter(lot => lot.kind is not :closed | :site(_) or lot.kind == :site(:approved))
  expect is_close(estimate.site_sales_yen, model_sales(site, trading))

  for at, own in lots {
    found = estimate.impacts.filter(impact => impact.store.id == "{at}")
    shares_a_neighborhood =
      all_spots().any(from => model_pull(own, from) > 0.0 and model_pull(site, from) > 0.0)
    is_affected =
      shares_a_neighborhood and own.kind is :franchise | :recent_franchise | :renewed_franchise
    expect found.size == if is_affected { 1 } else { 0 }
    impact = found.first() else continue

    others = lots[..at] + lots[at + 1..]
    open = others.filter(lot => lot.kind is not :closed | :site(_))
    older =
      open.filter(lot => lot.kind is :rival or lot.kind.opened_on() < own.kind.contract().starts_on)
    approved = others.filter(lot => lot.kind == :site(:approved))
    (baseline, after) = (model_sales(own, older), model_sales(own, open + approved + [site]))
    expect is_close(impact.sales.baseline_yen, baseline)
    expect is_close(impact.sales.today_yen, model_sales(own, open))
    expect is_close(impact.sales.before_yen, model_sales(own, open + approved))
    expect is_close(impact.sales.after_yen, after)
    if (after - baseline * 0.9).abs() > 72.0 {
      expect impact.is_entitled == (after < baseline * 0.9)
    }
  }
}

// ## Moves

data Premises { spot: Spot, floor_m2: Floor }

// Contracts begin in 2020 or 2025, and these days are on either side of each start.
const move_days = [date("2019-12-31"), date("2020-01-01"), date("2024-12-31"), date("2025-01-01")]

// When each of those moves was approved, and then a move that has yet to be made.
const approval_days = [
  date("2019-12-30"),
  date("2019-12-31"),
  date("2020-01-01"),
  date("2024-12-31"),
  today,
]

type Cost = Int where -30_000_000 <= it <= 30_000_000

// A lot, the place that it left on each of those days, and a move that has been planned for it.
// `costs` are its losses in those five moves' files, or none if it then had no contract.
data Story {
  lot: Lot,
  left: [Premises?; 4],
  planned: Premises?,
  is_withdrawn: Bool,
  costs: [Cost?; 5],
}

fn Story.is_open(self) -> Bool { @lot.kind is not :closed | :site(_) }

fn Story.at(self, premises: Premises) -> Lot {
  Lot { ..@lot, spot: premises.spot, floor_m2: premises.floor_m2 }
}

fn Story.can_move_to(self, spot: Spot) -> Bool {
  @is_open()
    and @lot.kind is not :rival
    and @lot.spot.position().meters_to(spot.position()) <= 1_000
}

fn Story.plan(self) -> Lot? {
  if @planned is some(to) and @can_move_to(to.spot) { @at(to) } else { none }
}

fn Story.approved_move(self) -> Lot? {
  if @is_withdrawn { none } else { @plan() }
}

// Where it stood before its first move from that day on.
fn Story.stood(self, since: Date) -> Lot? {
  for at, day in move_days {
    if day >= since and @left[at] is some(premises) { return @at(premises) }
  }

  none
}

// Each of these is the lot as it stands in one of a neighbor's figures, or none if it isn't there.
fn Story.in_baseline(self, since: Date) -> Lot? {
  is_recent = @lot.kind is not :rival and @lot.kind.opened_on() >= since
  if @is_open() and not is_recent { @stood(since) else @lot } else { none }
}

fn Story.today(self) -> Lot? {
  if @is_open() { @lot } else { none }
}

fn Story.before(self) -> Lot? {
  if @lot.kind == :site(:approved) { @lot } else { @approved_move() else @today() }
}

// What its own moves add to its baseline.
fn Story.cost_of_moves(self, since: Date) -> Int {
  var yen = 0
  for turn, day in approval_days {
    stands = if turn < 4 { @left[turn] is not none } else { @approved_move() is not none }
    if stands and day >= since { yen += @costs[turn] else 0 }
  }

  max(yen, 0)
}

// The file of the store's move at this turn, in which a neighbor loses something too.
fn Story.decision(self, id: Str, turn: Size) -> Decision {
  var impacts: List<Impact> = [loss_of(10)]
  if @costs[turn] is some(yen) {
    var own = loss_of(0)
    (own.store.id, own.losses.to_this_site_yen) = (id, yen)
    impacts.push(own)
  }

  estimate = Estimate { as_of: approval_days[turn], site_sales_yen: 0, neighborhoods: [], impacts }
  Decision { statement: "", estimate: Frozen.of(estimate) }
}

fn town_with_moves(stories: [Story]) -> State {
  var state = town(stories.map(story => story.lot))
  for at, story in stories {
    if story.lot.kind is :site(_) { continue }
    var places = List<FormerPlace>()
    for turn, left_on in move_days {
      Premises { spot, floor_m2 } = story.left[turn] else continue
      places.push(FormerPlace { position: spot.position(), floor_m2, left_on })
      plan = Plan { ..story.lot.plan(), replaces: "{at}" }
      state.sites.put("{at}.{turn}", Site { developer: "dev", plan, status: :opened, history: [] })
      state.decisions.put("{at}.{turn}", story.decision("{at}", turn))
    }

    if not places.is_empty() { state.former_places.put("{at}", places) }
    plan = Plan { ..(story.plan() else continue).plan(), replaces: "{at}" }
    status: Status = if story.is_withdrawn { :withdrawn } else { :approved }
    state.sites.put("move {at}", Site { developer: "dev", plan, status, history: [] })
    state.decisions.put("move {at}", story.decision("{at}", 4))
  }

  state
}

fn share_a_neighborhood(a: Lot, b: Lot?) -> Bool {
  b is some(other)
    and all_spots().any(from => model_pull(a, from) > 0.0 and model_pull(other, from) > 0.0)
}

// The ids of the recent openings and the approved sites of the store that stands at `own`.
fn model_lists(stories: [Story], own_at: Int, own: Lot) -> (List<Text>, List<Text>) {
  since = own.kind.contract().starts_on
  var recent = List<Text>(), approved = List<Text>()
  if stories[own_at].cost_of_moves(since) > 0 { recent.push("{own_at}") }
  for at, story in stories {
    if at == own_at { continue }
    (was, now) = (story.in_baseline(since), story.today())
    if (was is none or story.stood(since) is not none)
        and [was, now].any(it => share_a_neighborhood(own, it)) {
      recent.push("{at}")
    }

    is_near = [now, story.before()].any(it => share_a_neighborhood(own, it))
    if is_near and story.lot.kind == :site(:approved) { approved.push("{at}") }
    if is_near and story.approved_move() is not none { approved.push("move {at}") }
  }

  (recent.sorted(), approved.sorted())
}

// `replaced` is the position in `stories` of the store that the site replaces.
fn check_impact(impact: Impact, stories: [Story], own_at: Int, site: Lot, replaced: Int?) {
  own = stories[own_at].before() else panic("it's open")
  others = List.filled_by(stories.size, at => at).filter(at => at != own_at)
  staying = others.filter(at => replaced != at).filter_map(at => stories[at].before())
  since = own.kind.contract().starts_on
  baseline = model_sales(own, others.filter_map(at => stories[at].in_baseline(since)))
    + F64(stories[own_at].cost_of_moves(since))
  before = model_sales(own, others.filter_map(at => stories[at].before()))
  after = if replaced == own_at {
    model_sales(site, staying)
  } else {
    model_sales(own, staying + [site])
  }

  expect is_close(impact.sales.baseline_yen, baseline)
  expect is_close(
    impact.sales.today_yen,
    model_sales(own, others.filter_map(at => stories[at].today())),
  )
  expect is_close(impact.sales.before_yen, before) and is_close(impact.sales.after_yen, after)
  if replaced == own_at {
    expect impact.is_entitled
  } else if (after - baseline * 0.9).abs() > 72.0 and (after - before).abs() > 72.0 {
    expect impact.is_entitled == (after < before and after < baseline * 0.9)
  }

  (recent, approved) = model_lists(stories, own_at, own)
  expect impact.recent_openings.map(it => it.id).sorted() == recent
  expect impact.approved_sites.map(it => it.id).sorted() == approved
}

type Stories = List<Story> where it.size <= 10

test "an estimate among moves agrees with a plain model" (
  stories: Stories,
  premises: Premises,
  is_move: Bool,
) {
  site = Lot { spot: premises.spot, kind: :site(:under_review), floor_m2: premises.floor_m2 }
  replaced =
    stories.find_where(it => is_move and it.can_move_to(site.spot) and it.approved_move() is none)
  plan = Plan { ..site.plan(), replaces: replaced.map(at => "{at}") }
  estimate = estimate_of(town_with_moves(stories), Proposal { id: "site", plan, day: today })

  places: List<Lot> = [site] + if replaced is some(at) { [stories[at].lot] } else { [] }
  reached = all_spots().filter(from => places.any(lot => model_pull(lot, from) > 0.0))
  expect estimate.neighborhoods.size == reached.size
  for division in estimate.neighborhoods {
    expect division.shares.all(share => share.before_yen > 0 or share.after_yen > 0)
    expect division.shares.sum(share => share.after_yen) + division.unserved_after_yen
      == spending_yen
  }

  for at, story in stories {
    found = estimate.impacts.filter(impact => impact.store.id == "{at}")
    is_affected = story.lot.kind is :franchise | :recent_franchise | :renewed_franchise
      and places.any(place => share_a_neighborhood(place, story.before()))
    expect found.size == if is_affected { 1 } else { 0 }
    check_impact(found.first() else continue, stories, at, site, replaced)
  }
}

// ## One store's neighborhoods

fn model_share(own: Lot, others: [Lot], from: Spot) -> F64 {
  pull = model_pull(own, from)
  if pull == 0.0 { return 0.0 }
  F64(spending_yen) * pull / (pull + others.sum(lot => model_pull(lot, from)))
}

// The ids of the shops whose shares are left out. Every contract is Ann's.
fn model_hidden(stories: [Story], others: [Int], replaced: Int?, is_ann: Bool) -> List<Text> {
  stores = others.filter(at => match stories[at].lot.kind {
    :franchise | :recent_franchise | :renewed_franchise => not is_ann
    :expired | :closed => true
    :rival | :site(_) => false
  })

  var ids = stores.map(at => "{at}")
  if stores.any(at => replaced == at) { ids.push("site") }
  ids
}

test "a store's neighborhoods agree with a plain model, and add up to the estimate's loss" (
  stories: Stories,
  premises: Premises,
  is_move: Bool,
  is_ann: Bool,
) {
  site = Lot { spot: premises.spot, kind: :site(:under_review), floor_m2: premises.floor_m2 }
  replaced =
    stories.find_where(it => is_move and it.can_move_to(site.spot) and it.approved_move() is none)
  plan = Plan { ..site.plan(), replaces: replaced.map(at => "{at}") }
  (state, proposal) = (town_with_moves(stories), Proposal { id: "site", plan, day: today })
  (estimate, owner) = (estimate_of(state, proposal), if is_ann { "ann" } else { "bo" })

  for own_at, story in stories {
    if story.lot.kind is :site(_) { continue }
    listed = breakdown_of(state, proposal, "{own_at}", owner).neighborhoods
    own = story.before() else {
      expect listed.is_empty()
      continue
    }

    others = List.filled_by(stories.size, at => at).filter(at => at != own_at)
    before = others.filter_map(at => stories[at].before())
    staying = others.filter(at => replaced != at).filter_map(at => stories[at].before())
    hidden = model_hidden(stories, others, replaced, is_ann)
    var count = 0
    for division in estimate.neighborhoods {
      from = all_spots()[division.id.to_int() else panic("those are its ids")]
      if replaced != own_at and model_pull(own, from) == 0.0 { continue }
      count += 1
      found = listed.first_where(it => it.id == division.id) else panic("it's listed")
      after = if replaced == own_at {
        model_share(site, staying, from)
      } else {
        model_share(own, staying + [site], from)
      }

      expect is_close(found.loss_yen, model_share(own, before, from) - after)
      expect (found.unserved_before_yen, found.unserved_after_yen)
        == (division.unserved_before_yen, division.unserved_after_yen)
      expect found.shares == division.shares.filter(share => not hidden.has(share.id))
    }

    expect listed.size == count
    expect listed.map(it => (-it.loss_yen, copy it.id)).is_sorted()
    if estimate.impacts.first_where(it => it.store.id == "{own_at}") is some(impact) {
      expect listed.sum(it => it.loss_yen) == impact.losses.to_this_site_yen
    }
  }
}

test "neighborhoods with the same loss go by id, even where nothing is spent" {
  var state = town([Lot { spot: Spot { north: 0, east: 0 }, kind: :franchise, floor_m2: 100 }])
  for at, spot in all_spots() {
    state.neighborhoods.put("{at}", Neighborhood {
      name: "spot",
      center: spot.position(),
      spending_yen: if at == 6 or at == 7 { 1_000 } else { 0 },
    })
  }

  plan = Plan { name: "lot", position: Spot { north: 0, east: 0 }.position(), floor_m2: 100 }
  listed = breakdown_of(state, Proposal { id: "site", plan, day: today }, "0", "ann").neighborhoods
  expect listed.map(it => (copy it.id, it.loss_yen))
    == [("6", 500), ("7", 500), ("0", 0), ("1", 0), ("2", 0)]
}
