// The steps of a review, from making the map to reading a decided file. Each takes and returns ids.
import exec
import json { Json }
import web
import ./api { Row, start }

pub type Degrees = Decimal(6)
pub data Position is Json { latitude: Degrees, longitude: Degrees }
pub data Contract is Json { owner: Text, starts_on: Text, ends_on: Text, threshold_percent: Int }

pub fn add_neighborhood(hq: web.Client, name: Str, center: Position, spending_yen: Int) {
  body = json.object().put("name", name).put("center", center).put("spending_yen", spending_yen)
  _ = hq.post_json<Row>("/neighborhoods", body.finish())
}

pub fn add_franchise(
  hq: web.Client,
  name: Str,
  position: Position,
  floor_m2: Int,
  opened_on: Str,
  contract: Contract,
) -> Text {
  contracts: List<Contract> = [contract]
  body = json.object()
    .put("name", name)
    .put("position", position)
    .put("floor_m2", floor_m2)
    .put("operator", "chain")
    .put("opened_on", opened_on)
    .put("contracts", contracts)
  hq.post_json<Row>("/stores", body.finish()).id
}

pub fn propose(
  dev: web.Client,
  name: Str,
  position: Position,
  floor_m2: Int,
  replaces: Str? = none,
) -> Text {
  var plan = json.object().put("name", name).put("position", position).put("floor_m2", floor_m2)
  if replaces is some(store) { plan = plan.put("replaces", store) }
  dev.post_json<Row>("/sites", plan.finish()).id
}

// For a reply that may be hundreds of megabytes.
fn call(client: web.Client, method: Str, path: Url) -> List<u8> {
  client.request(path, web.Request { method, timeout: 2m, max_body: 1 << 30 }).body
}

// The parts of a case that the scripts look at.
pub data Case { id: Text, notice: Notice }
pub data Notice { impact: Impact }
pub data Impact { store: Row, losses: Losses }
pub data Losses { to_this_site_yen: Int, combined_percent: F64 }

data Served is Json { served: List<Case> }

// This and the next return the cases that they opened.
pub fn serve(dev: web.Client, site: Str) -> List<Case> {
  json.decode<Served>(call(dev, "POST", "/sites/{site}/notices")).served
}

pub fn serve_and_consent(dev: web.Client, owner: web.Client, site: Str) -> List<Case> {
  cases = serve(dev, site)
  for case in cases {
    consent = json.object().put("action", "consent").finish()
    _ = owner.post_json<Row>("/cases/{case.id}/actions", consent)
  }

  cases
}

pub fn decide(hq: web.Client, site: Str, verdict: Str) {
  _ = hq.post_json<Row>("/sites/{site}/decision", json.object().put("verdict", verdict).finish())
}

pub fn file_of(hq: web.Client, site: Str) -> List<u8> { call(hq, "GET", "/sites/{site}/file") }

data File is Json { obstacles: List<json.RawJson>, cases: List<Row> }

// The file has this many cases, and nothing is in the site's way.
pub fn check_file(hq: web.Client, site: Str, case_count: Int) {
  file = json.decode<File>(file_of(hq, site))
  if file.cases.size != case_count { panic("the file has every case") }
  if not file.obstacles.is_empty() { panic("everyone has consented") }
}

// Approves the site, and kills the server to see that its file is the same afterwards.
pub fn approve_and_restart(edit server: exec.Child, hq: web.Client, site: Str) {
  decide(hq, site, "approve")
  file = file_of(hq, site)
  _ = exec.stop(server, :kill, 0s)
  server = start()
  if file_of(hq, site) != file { panic("a restart doesn't change a decided file") }
}
