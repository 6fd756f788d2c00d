// Runs the built server on a town that's denser than central Tokyo, takes one site from proposal to
// approval, and kills the server to see that the decision is on the disk.
import exec
import json { Json }
import web
import ./shared/api { Contract, Degrees, Position, Row, appoint_developer, sign_in, start }

// The town is 6 km each way, with a neighborhood every 250 m and a franchised store every 150 m.
const neighborhoods_per_side = 24
const stores_per_side = 40

data Served is Json { served: List<Row> }

fn position_in_grid(at: Int, per_side: Int) -> Position {
  Position {
    latitude: Degrees.units(35_650_000 + at / per_side * 54_000 / per_side),
    longitude: Degrees.units(139_700_000 + at % per_side * 66_000 / per_side),
  }
}

fn load_town(hq: web.Client, owner: Str) {
  for at in 0..neighborhoods_per_side * neighborhoods_per_side {
    center = position_in_grid(at, neighborhoods_per_side)
    body = json.object()
      .put("name", "Block {at}")
      .put("center", center)
      .put("spending_yen", 1_000_000_000_000)
    _ = hq.post_json<Row>("/neighborhoods", body.finish())
  }

  for at in 0..stores_per_side * stores_per_side {
    opened_on = "{2000 + at % 23}-04-01"
    contracts: List<Contract> = [
      Contract { owner, starts_on: opened_on, ends_on: "2999-03-31", threshold_percent: 0 },
    ]
    body = json.object()
      .put("name", "Store {at}")
      .put("position", position_in_grid(at, stores_per_side))
      .put("floor_m2", 80 + at % 120)
      .put("operator", "chain")
      .put("opened_on", opened_on)
      .put("contracts", contracts)
    _ = hq.post_json<Row>("/stores", body.finish())
  }
}

fn main() {
  var server = start()
  (hq, ann) = (sign_in("/login", "admin"), sign_in("/join", "ann"))
  dev = appoint_developer(hq)
  load_town(hq.api, ann.id)

  plan = json.object()
    .put("name", "Station")
    .put("position", position_in_grid(3, 2))
    .put("floor_m2", 200)
  site = dev.api.post_json<Row>("/sites", plan.finish()).id
  cases = dev.api.post_json<Served>("/sites/{site}/notices", json.object().finish()).served
  if cases.size < 200 { panic("every owner around the site should have had notice") }
  for case in cases {
    _ = ann.api.post_json<Row>(
      "/cases/{case.id}/actions",
      json.object().put("action", "consent").finish(),
    )
  }

  _ = hq.api.post_json<Row>(
    "/sites/{site}/decision",
    json.object().put("verdict", "approve").finish(),
  )
  file = hq.api.get("/sites/{site}/file").body
  for division in json.parse(file).at("estimate").at("neighborhoods").items() {
    var total = 0
    for share in division.at("shares").items() { total += share.at("after_yen").int() }
    if total != division.at("spending_yen").int() { panic("a neighborhood doesn't add up") }
  }

  _ = exec.stop(server, :kill, 0s)
  server = start()
  if hq.api.get("/sites/{site}/file").body != file { panic("the decision is lost") }
  if exec.stop(server, :term, 10s) is not :exited(0) { panic("the server didn't stop cleanly") }
}
