// Runs the built server on a town that's denser than central Tokyo, takes one site from proposal to
// approval, and kills the server to see that the decision is on the disk.
import json
import web
import ./shared/api { People, sign_everyone_in, start, stop }
import ./shared/review { Contract, Degrees, Position }

// The town is 6 km each way, with a neighborhood every 250 m and a franchised store every 150 m.
const neighborhoods_per_side = 24
const stores_per_side = 40

fn position_in_grid(at: Int, per_side: Int) -> Position {
  Position {
    latitude: Degrees.units(35_650_000 + at / per_side * 54_000 / per_side),
    longitude: Degrees.units(139_700_000 + at % per_side * 66_000 / per_side),
  }
}

fn load_town(hq: web.Client, owner: Str) {
  for at in 0..neighborhoods_per_side * neighborhoods_per_side {
    center = position_in_grid(at, neighborhoods_per_side)
    review.add_neighborhood(hq, "Block {at}", center, spending_yen: 1_000_000_000_000)
  }

  for at in 0..stores_per_side * stores_per_side {
    (position, opened_on) = (position_in_grid(at, stores_per_side), "{2000 + at % 23}-04-01")
    contract = Contract { owner, starts_on: opened_on, ends_on: "2999-03-31", threshold_percent: 0 }
    floor_m2 = 80 + at % 120
    _ = review.add_franchise(hq, "Store {at}", position, floor_m2, opened_on, contract)
  }
}

fn main() {
  var server = start()
  People { hq, dev, ann } = sign_everyone_in()
  load_town(hq.api, ann.id)

  site = review.propose(dev.api, "Station", position_in_grid(3, 2), floor_m2: 200)
  cases = review.serve_and_consent(dev.api, ann.api, site)
  if cases.size < 200 { panic("every owner around the site should have had notice") }

  review.approve_and_restart(edit server, hq.api, site)
  file = json.parse(review.file_of(hq.api, site))
  for division in file.at("estimate").at("neighborhoods").items() {
    var total = 0
    for share in division.at("shares").items() { total += share.at("after_yen").int() }
    if total != division.at("spending_yen").int() { panic("a neighborhood doesn't add up") }
  }

  stop(server)
}
