// Runs the built server on a city center, where an estimate takes longer than a write may. Notice
// is served there, one site is approved and another is rejected. So is a move, which reaches
// further. The owner who moves reads her neighborhoods.
import exec
import json
import web
import ./shared/api { Contract, Degrees, Position, Row, appoint_developer, sign_in, start }

// A neighborhood every 100 m, and 100 franchised stores a square kilometer. Returns the id of the
// middle one.
fn load_city(hq: web.Client, owner: Str) -> Text {
  for i in -25..=25 {
    for j in -25..=25 {
      body = json.object()
        .put("name", "Block {i} {j}")
        .put("center", position_at(900 * i, 1_100 * j))
        .put("spending_yen", 50_000_000)
      _ = hq.post_json<Row>("/neighborhoods", body.finish())
    }
  }

  contracts: List<Contract> = [
    Contract { owner, starts_on: "2020-04-01", ends_on: "2999-03-31", threshold_percent: 5 },
  ]
  var middle = ""
  for i in -30..=30 {
    for j in -30..=30 {
      body = json.object()
        .put("name", "Store {i} {j}")
        .put("position", position_at(300 + 900 * i, 400 + 1_100 * j))
        .put("floor_m2", 120)
        .put("operator", "chain")
        .put("opened_on", "2010-04-01")
        .put("contracts", contracts)
      store = hq.post_json<Row>("/stores", body.finish())
      if i == 0 and j == 0 { middle = store.id }
    }
  }

  middle
}

// This many millionths of a degree from the middle of the city.
fn position_at(north: Int, east: Int) -> Position {
  Position {
    latitude: Degrees.units(34_700_000 + north),
    longitude: Degrees.units(135_500_000 + east),
  }
}

fn propose(dev: web.Client) -> Text {
  plan =
    json.object().put("name", "Station").put("position", position_at(0, 0)).put("floor_m2", 150)
  dev.post_json<Row>("/sites", plan.finish()).id
}

fn decide(hq: web.Client, site: Str, verdict: Str) {
  _ = hq.post_json<Row>("/sites/{site}/decision", json.object().put("verdict", verdict).finish())
}

// The store's new place is 901 m away.
fn review_a_move(hq: web.Client, dev: web.Client, owner: web.Client, store: Str) {
  plan = json.object()
    .put("name", "New corner")
    .put("position", position_at(8_400, 0))
    .put("floor_m2", 150)
    .put("replaces", store)
  site = dev.post_json<Row>("/sites", plan.finish()).id
  _ = hq.get("/sites/{site}/file")
  notices = json.parse(dev.post("/sites/{site}/notices", :json(json.object().finish())).body)
  case = notices.at("served")
      .items()
      .first_where(it => it.at("notice").at("impact").at("store").at("id").as_text() == store)
    else panic("the owner who moves is served")

  // She has every store in the city, so no share is left out.
  listed = json.parse(owner.get("/cases/{case.at("id").text()}/neighborhoods").body)
  var loss_yen = 0
  for neighborhood in listed.at("neighborhoods").items() {
    loss_yen += neighborhood.at("loss_yen").int()
  }

  if loss_yen != case.at("notice").at("impact").at("losses").at("to_this_site_yen").int() {
    panic("her neighborhoods' losses add up to her notice's")
  }

  decide(hq, site, "reject")
}

fn main() {
  server = start()
  (hq, ann) = (sign_in("/login", "admin"), sign_in("/join", "ann"))
  dev = appoint_developer(hq)
  review_a_move(hq.api, dev.api, ann.api, load_city(hq.api, ann.id))

  site = propose(dev.api)
  file = json.parse(hq.api.get("/sites/{site}/file").body)
  if file.at("estimate").at("impacts").items().count() != 711 { panic("711 stores are affected") }

  notices = json.parse(dev.api.post("/sites/{site}/notices", :json(json.object().finish())).body)
  var losses = List<F64>()
  for case in notices.at("served").items() {
    losses.push(case.at("notice").at("impact").at("losses").at("combined_percent").float())
    consent = json.object().put("action", "consent").finish()
    _ = ann.api.post_json<Row>("/cases/{case.at("id").text()}/actions", consent)
  }

  if not (losses.size == 2 and losses.has(7.70) and losses.has(5.05)) {
    panic("two owners are entitled, at 7.70% and 5.05%")
  }

  decide(hq.api, site, "approve")
  decide(hq.api, propose(dev.api), "reject")
  if exec.stop(server, :term, 10s) is not :exited(0) { panic("the server didn't stop cleanly") }
}
