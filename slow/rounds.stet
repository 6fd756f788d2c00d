// Runs the built server on a city center where every store is a recent opening. Thirteen
// corrections each take a new round of notices, and then the site is approved.
import json
import web
import /test/shared/api { People, sign_everyone_in, start, stop }
import /test/shared/city
import /test/shared/review

fn main() {
  var server = start()
  People { hq, dev, ann } = sign_everyone_in()
  stores = city.load_city(hq.api, ann.id, "2021-04-01", city.short_name)
  site = city.propose(dev.api)

  var counts = List<Int>()
  for round in 0..14 {
    if round > 0 {
      smaller = json.object().put("floor_m2", 119).finish()
      _ = hq.api.request("/stores/{stores[round - 1]}", web.Request {
        method: "PUT",
        body: :json(smaller),
      })
    }

    counts.push(review.serve_and_consent(dev.api, ann.api, site).size)
    review.check_file(hq.api, site, counts.sum())
  }

  if counts[..4] != [711, 411, 315, 282] {
    panic("each owner whose loss has grown is served again")
  }

  review.approve_and_restart(edit server, hq.api, site)
  stop(server)
}
