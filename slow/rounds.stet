// Runs the built server on a city center where every store is a recent opening. Thirteen
// corrections each take a new round of notices, and then the site is approved.
import exec
import json
import web
import /test/shared/api { appoint_developer, sign_in, start }
import /test/shared/city

fn main() {
  var server = start()
  (hq, ann) = (sign_in("/login", "admin"), sign_in("/join", "ann"))
  dev = appoint_developer(hq)
  stores = city.load_city(hq.api, ann.id, "2021-04-01", city.short_name)
  site = city.propose(dev.api)

  var counts = List<Int>()
  for round in 0..14 {
    if round > 0 {
      smaller = json.object().put("floor_m2", 119).finish()
      _ = hq.api.request("/stores/{stores[round - 1]}", web.Request {
        method: "PUT",
        body: :json(smaller),
      })
    }

    counts.push(city.serve_and_consent(dev.api, ann.api, site))
    city.check_file(hq.api, site, counts.sum())
  }

  if counts[..4] != [711, 411, 315, 282] {
    panic("each owner whose loss has grown is served again")
  }

  city.approve_and_restart(edit server, hq.api, site)
  if exec.stop(server, :term, 10s) is not :exited(0) { panic("the server didn't stop cleanly") }
}
