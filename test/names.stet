// Runs the built server on a city center where every store is a recent opening, and has an ordinary
// Japanese name. A move and then a new site are served, approved and read.
import exec
import json
import ./shared/api { Row, appoint_developer, sign_in, start }
import ./shared/city

fn japanese_name(north: Int, east: Int) -> Text {
  "サンライズマート大阪中央区南本町{north + 31}丁目{east + 31}番店"
}

fn main() {
  var server = start()
  (hq, ann) = (sign_in("/login", "admin"), sign_in("/join", "ann"))
  dev = appoint_developer(hq)
  stores = city.load_city(hq.api, ann.id, "2021-04-01", japanese_name)

  for (site, count) in [
    (city.propose_move(dev.api, stores[0]), 497),
    (city.propose(dev.api), 711),
  ] {
    if city.serve_and_consent(dev.api, ann.api, site) != count { panic("each owner is served") }
    city.check_file(hq.api, site, count)
    city.approve_and_restart(edit server, hq.api, site)
    _ = dev.api.post_json<Row>("/sites/{site}/withdraw", json.object().finish())
  }

  if exec.stop(server, :term, 10s) is not :exited(0) { panic("the server didn't stop cleanly") }
}
