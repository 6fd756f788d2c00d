// Runs the built server on a city center where every store is a recent opening, and has an ordinary
// Japanese name. A move and then a new site are served, approved and read.
import json
import ./shared/api { People, Row, sign_everyone_in, start, stop }
import ./shared/city
import ./shared/review

fn japanese_name(north: Int, east: Int) -> Text {
  "サンライズマート大阪中央区南本町{north + 31}丁目{east + 31}番店"
}

fn main() {
  var server = start()
  People { hq, dev, ann } = sign_everyone_in()
  stores = city.load_city(hq.api, ann.id, "2021-04-01", japanese_name)

  for (site, count) in [
    (city.propose_move(dev.api, stores[0]), 497),
    (city.propose(dev.api), 711),
  ] {
    if review.serve_and_consent(dev.api, ann.api, site).size != count {
      panic("each owner is served")
    }

    review.check_file(hq.api, site, count)
    review.approve_and_restart(edit server, hq.api, site)
    _ = dev.api.post_json<Row>("/sites/{site}/withdraw", json.object().finish())
  }

  stop(server)
}
