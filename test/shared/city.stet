// A city center, and the sites that are proposed there.
import web
import ./review { Contract, Degrees, Position }

// A neighborhood every 100 m, and 100 franchised stores a square kilometer, whose contracts began
// on 2020-04-01. Returns the ids of the middle store and those due east of it.
pub fn load_city(
  hq: web.Client,
  owner: Str,
  opened_on: Str,
  store_name: fn(Int, Int) -> Text,
) -> List<Text> {
  for i in -25..=25 {
    for j in -25..=25 {
      center = position_at(900 * i, 1_100 * j)
      review.add_neighborhood(hq, "Block {i} {j}", center, spending_yen: 50_000_000)
    }
  }

  contract = Contract {
    owner,
    starts_on: "2020-04-01",
    ends_on: "2999-03-31",
    threshold_percent: 5,
  }

  var middle_row = List<Text>()
  for i in -30..=30 {
    for j in -30..=30 {
      position = position_at(300 + 900 * i, 400 + 1_100 * j)
      store =
        review.add_franchise(hq, store_name(i, j), position, floor_m2: 120, opened_on, contract)
      if i == 0 and j >= 0 { middle_row.push(store) }
    }
  }

  middle_row
}

// This many millionths of a degree from the middle of the city.
fn position_at(north: Int, east: Int) -> Position {
  Position {
    latitude: Degrees.units(34_700_000 + north),
    longitude: Degrees.units(135_500_000 + east),
  }
}

pub fn short_name(north: Int, east: Int) -> Text { "Store {north} {east}" }

pub fn propose(dev: web.Client) -> Text {
  review.propose(dev, "Station", position_at(0, 0), floor_m2: 150)
}

// The store's new place is 901 m away.
pub fn propose_move(dev: web.Client, store: Str) -> Text {
  review.propose(dev, "New corner", position_at(8_400, 0), floor_m2: 150, replaces: store)
}
