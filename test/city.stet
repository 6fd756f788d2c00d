// Runs the built server on a city center, where an estimate takes longer than a write may. Notice
// is served there, one site is approved and another is rejected. So is a move, which reaches
// further. The owner who moves reads her neighborhoods.
import exec
import json
import web
import ./shared/api { Row, appoint_developer, sign_in, start }
import ./shared/city { decide, load_city, propose, propose_move, short_name }

fn review_a_move(hq: web.Client, dev: web.Client, owner: web.Client, store: Str) {
  site = propose_move(dev, store)
  _ = hq.get("/sites/{site}/file")
  notices = json.parse(dev.post("/sites/{site}/notices", :json(json.object().finish())).body)
  case = notices.at("served")
      .items()
      .first_where(it => it.at("notice").at("impact").at("store").at("id").as_text() == store)
    else panic("the owner who moves is served")

  // She has every store in the city, so no share is left out.
  listed = json.parse(owner.get("/cases/{case.at("id").text()}/neighborhoods").body)
  var loss_yen = 0
  for neighborhood in listed.at("neighborhoods").items() {
    loss_yen += neighborhood.at("loss_yen").int()
  }

  if loss_yen != case.at("notice").at("impact").at("losses").at("to_this_site_yen").int() {
    panic("her neighborhoods' losses add up to her notice's")
  }

  decide(hq, site, "reject")
}

fn main() {
  server = start()
  (hq, ann) = (sign_in("/login", "admin"), sign_in("/join", "ann"))
  dev = appoint_developer(hq)
  stores = load_city(hq.api, ann.id, "2010-04-01", short_name)
  review_a_move(hq.api, dev.api, ann.api, stores[0])

  site = propose(dev.api)
  file = json.parse(hq.api.get("/sites/{site}/file").body)
  if file.at("estimate").at("impacts").items().count() != 711 { panic("711 stores are affected") }

  notices = json.parse(dev.api.post("/sites/{site}/notices", :json(json.object().finish())).body)
  var losses = List<F64>()
  for case in notices.at("served").items() {
    losses.push(case.at("notice").at("impact").at("losses").at("combined_percent").float())
    consent = json.object().put("action", "consent").finish()
    _ = ann.api.post_json<Row>("/cases/{case.at("id").text()}/actions", consent)
  }

  if not (losses.size == 2 and losses.has(7.70) and losses.has(5.05)) {
    panic("two owners are entitled, at 7.70% and 5.05%")
  }

  decide(hq.api, site, "approve")
  decide(hq.api, propose(dev.api), "reject")
  if exec.stop(server, :term, 10s) is not :exited(0) { panic("the server didn't stop cleanly") }
}
