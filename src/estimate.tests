// Compares estimates with a plain model, which looks at every row, uses no index, and works in
// floats. It shares only `meters_to` with the real code.
import ./geo { Position }
import ./samples { date }
import ./sites { Plan, Site, Status }
import ./territory { Contract, Neighborhood, Store }

// Steps of some 400 m, across the edges of several cells.
type Step = Int where 0 <= it <= 5
data Spot { north: Step, east: Step }

fn Spot.position(self) -> Position {
  Position {
    latitude: geo.Degrees.units(35_495_000 + 3_500 * @north),
    longitude: geo.Degrees.units(139_495_000 + 4_100 * @east),
  }
}

type Kind =
  | franchise
  | recent_franchise
  | renewed_franchise
  | expired
  | rival
  | closed
  | site(Status)

type Floor = Int where 50 <= it <= 300
data Lot { spot: Spot, kind: Kind, floor_m2: Floor }

const today = date("2027-03-01")
const spending_yen = 100_000_000

fn Kind.opened_on(self) -> Date {
  date(if self is :recent_franchise | :rival | :closed { "2024-01-01" } else { "2010-01-01" })
}

fn Kind.contract(self) -> Contract {
  starts_on = date(if self is :renewed_franchise { "2025-01-01" } else { "2020-01-01" })
  ends_on = date(if self is :expired { "2027-02-28" } else { "2034-12-31" })
  Contract { owner: "ann", starts_on, ends_on, threshold_percent: 10.0 }
}

fn Lot.plan(self) -> Plan {
  Plan { name: "lot", position: @spot.position(), floor_m2: @floor_m2 }
}

// Every spot is a neighborhood.
fn all_spots() -> List<Spot> { List.filled_by(36, i => Spot { north: i / 6, east: i % 6 }) }

fn town(lots: [Lot]) -> State {
  var state = State {}
  for at, spot in all_spots() {
    state.neighborhoods.put("{at}", Neighborhood {
      name: "spot",
      center: spot.position(),
      spending_yen,
    })
  }

  for at, lot in lots {
    if lot.kind is :site(status) {
      state.sites.put("{at}", Site { developer: "dev", plan: lot.plan(), status, history: [] })
    } else {
      state.stores.put("{at}", Store {
        name: "lot",
        position: lot.spot.position(),
        floor_m2: lot.floor_m2,
        operator: if lot.kind is :rival { :rival } else { :chain },
        opened_on: lot.kind.opened_on(),
        closed_on: if lot.kind is :closed { today } else { none },
        contracts: if lot.kind is :rival { [] } else { [lot.kind.contract()] },
      })
    }
  }

  state
}

fn model_pull(lot: Lot, from: Spot) -> F64 {
  walk = (F64(from.position().meters_to(lot.spot.position()) * 13) / 10.0).ceil()
  if walk > 1000.0 { 0.0 } else { F64(lot.floor_m2) / max(walk, 50.0).powi(2) }
}

fn model_sales(own: Lot, others: [Lot]) -> F64 {
  all_spots().sum(spot => {
    pull = model_pull(own, spot)
    if pull == 0.0 {
      0.0
    } else {
      F64(spending_yen) * pull / (pull + others.sum(lot => model_pull(lot, spot)))
    }
  })
}

// Each neighborhood's share is rounded to a yen, and each pull to seven digits.
fn is_close(yen: Int, exact: F64) -> Bool { (F64(yen) - exact).abs() < 36.0 }

type Lots = List<Lot> where it.size <= 12

test "an estimate agrees with a plain model" (lots: Lots, spot: Spot, floor_m2: Floor) {
  site = Lot { spot, kind: :site(:under_review), floor_m2 }
  estimate = estimate_of(town(lots), Proposal { id: "site", plan: site.plan(), day: today })
  trading = lots.filter(lot => lot.kind is not :closed | :site(_) or lot.kind == :site(:approved))
  expect is_close(estimate.site_sales_yen, model_sales(site, trading))

  for at, own in lots {
    found = estimate.impacts.filter(impact => impact.store.id == "{at}")
    shares_a_neighborhood =
      all_spots().any(from => model_pull(own, from) > 0.0 and model_pull(site, from) > 0.0)
    is_affected =
      shares_a_neighborhood and own.kind is :franchise | :recent_franchise | :renewed_franchise
    expect found.size == if is_affected { 1 } else { 0 }
    impact = found.first() else continue

    others = lots[..at] + lots[at + 1..]
    open = others.filter(lot => lot.kind is not :closed | :site(_))
    older =
      open.filter(lot => lot.kind is :rival or lot.kind.opened_on() < own.kind.contract().starts_on)
    approved = others.filter(lot => lot.kind == :site(:approved))
    (baseline, after) = (model_sales(own, older), model_sales(own, open + approved + [site]))
    expect is_close(impact.sales.baseline_yen, baseline)
    expect is_close(impact.sales.today_yen, model_sales(own, open))
    expect is_close(impact.sales.before_yen, model_sales(own, open + approved))
    expect is_close(impact.sales.after_yen, after)
    if (after - baseline * 0.9).abs() > 72.0 {
      expect impact.is_entitled == (after < baseline * 0.9)
    }
  }
}
