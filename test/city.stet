// Runs the built server on a city center, where an estimate takes longer than a write may. Notice
// is served there, one site is approved and another is rejected. So is a move, which reaches
// further. The owner who moves reads her neighborhoods.
import json
import web
import ./shared/api { People, sign_everyone_in, start, stop }
import ./shared/city { load_city, propose, propose_move, short_name }
import ./shared/review { decide, file_of, serve, serve_and_consent }

fn review_a_move(hq: web.Client, dev: web.Client, owner: web.Client, store: Str) {
  site = propose_move(dev, store)
  _ = file_of(hq, site)
  case = serve(dev, site).first_where(it => it.notice.impact.store.id == store)
    else panic("the owner who moves is served")

  // She has every store in the city, so no share is left out.
  listed = json.parse(owner.get("/cases/{case.id}/neighborhoods").body)
  var loss_yen = 0
  for neighborhood in listed.at("neighborhoods").items() {
    loss_yen += neighborhood.at("loss_yen").int()
  }

  if loss_yen != case.notice.impact.losses.to_this_site_yen {
    panic("her neighborhoods' losses add up to her notice's")
  }

  decide(hq, site, "reject")
}

fn main() {
  server = start()
  People { hq, dev, ann } = sign_everyone_in()
  stores = load_city(hq.api, ann.id, "2010-04-01", short_name)
  review_a_move(hq.api, dev.api, ann.api, stores[0])

  site = propose(dev.api)
  file = json.parse(file_of(hq.api, site))
  if file.at("estimate").at("impacts").items().count() != 711 { panic("711 stores are affected") }

  cases = serve_and_consent(dev.api, ann.api, site)
  losses = cases.map(it => it.notice.impact.losses.combined_percent)
  if not (losses.size == 2 and losses.has(7.70) and losses.has(5.05)) {
    panic("two owners are entitled, at 7.70% and 5.05%")
  }

  decide(hq.api, site, "approve")
  decide(hq.api, propose(dev.api), "reject")
  stop(server)
}
