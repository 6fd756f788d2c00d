// A city center, and the steps of a review there.
import exec
import json { Json }
import web
import ./api { Contract, Degrees, Position, Row, start }

// A neighborhood every 100 m, and 100 franchised stores a square kilometer, whose contracts began
// on 2020-04-01. Returns the ids of the middle store and those due east of it.
pub fn load_city(
  hq: web.Client,
  owner: Str,
  opened_on: Str,
  store_name: fn(Int, Int) -> Text,
) -> List<Text> {
  for i in -25..=25 {
    for j in -25..=25 {
      body = json.object()
        .put("name", "Block {i} {j}")
        .put("center", position_at(900 * i, 1_100 * j))
        .put("spending_yen", 50_000_000)
      _ = hq.post_json<Row>("/neighborhoods", body.finish())
    }
  }

  contracts: List<Contract> = [
    Contract { owner, starts_on: "2020-04-01", ends_on: "2999-03-31", threshold_percent: 5 },
  ]
  var middle_row = List<Text>()
  for i in -30..=30 {
    for j in -30..=30 {
      body = json.object()
        .put("name", store_name(i, j))
        .put("position", position_at(300 + 900 * i, 400 + 1_100 * j))
        .put("floor_m2", 120)
        .put("operator", "chain")
        .put("opened_on", opened_on)
        .put("contracts", contracts)
      store = hq.post_json<Row>("/stores", body.finish())
      if i == 0 and j >= 0 { middle_row.push(store.id) }
    }
  }

  middle_row
}

// This many millionths of a degree from the middle of the city.
fn position_at(north: Int, east: Int) -> Position {
  Position {
    latitude: Degrees.units(34_700_000 + north),
    longitude: Degrees.units(135_500_000 + east),
  }
}

pub fn short_name(north: Int, east: Int) -> Text { "Store {north} {east}" }

pub fn propose(dev: web.Client) -> Text {
  plan =
    json.object().put("name", "Station").put("position", position_at(0, 0)).put("floor_m2", 150)
  dev.post_json<Row>("/sites", plan.finish()).id
}

pub fn decide(hq: web.Client, site: Str, verdict: Str) {
  _ = hq.post_json<Row>("/sites/{site}/decision", json.object().put("verdict", verdict).finish())
}

// The store's new place is 901 m away.
pub fn propose_move(dev: web.Client, store: Str) -> Text {
  plan = json.object()
    .put("name", "New corner")
    .put("position", position_at(8_400, 0))
    .put("floor_m2", 150)
    .put("replaces", store)
  dev.post_json<Row>("/sites", plan.finish()).id
}

// For a reply that may be hundreds of megabytes.
fn call(client: web.Client, method: Str, path: Url) -> List<u8> {
  client.request(path, web.Request { method, timeout: 2m, max_body: 1 << 30 }).body
}

pub fn file_of(hq: web.Client, site: Str) -> List<u8> { call(hq, "GET", "/sites/{site}/file") }

data Served is Json { served: List<Row> }

// Serves notice, and has the owner consent to each. Returns the number of cases that it opened.
pub fn serve_and_consent(dev: web.Client, owner: web.Client, site: Str) -> Int {
  cases = json.decode<Served>(call(dev, "POST", "/sites/{site}/notices")).served
  for case in cases {
    consent = json.object().put("action", "consent").finish()
    _ = owner.post_json<Row>("/cases/{case.id}/actions", consent)
  }

  cases.size
}

data File is Json { obstacles: List<json.RawJson>, cases: List<Row> }

// The file has this many cases, and nothing is in the site's way.
pub fn check_file(hq: web.Client, site: Str, case_count: Int) {
  file = json.decode<File>(file_of(hq, site))
  if file.cases.size != case_count { panic("the file has every case") }
  if not file.obstacles.is_empty() { panic("everyone has consented") }
}

// Approves the site, and kills the server to see that its file is the same afterwards.
pub fn approve_and_restart(edit server: exec.Child, hq: web.Client, site: Str) {
  decide(hq, site, "approve")
  file = file_of(hq, site)
  _ = exec.stop(server, :kill, 0s)
  server = start()
  if file_of(hq, site) != file { panic("a restart doesn't change a decided file") }
}
