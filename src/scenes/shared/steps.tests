// The steps that one person takes, in the tests of the running server. A site, a store or a case is
// named by its path, unless a comment says otherwise.
import json
import server/scenarios { Reply, TestClient, anonymous, as_user }
import ./bodies { LatLng, NewContract, here, plan_json }

pub fn restart() {
  scenarios.kill()
  scenarios.start([])
}

// ## Accounts

pub fn sign_up(name: Str) -> TestClient {
  as_user(name).with_login(anonymous().post("/join", "name={name}&password={name}+password", :form))
}

pub fn log_in(name: Str) -> TestClient {
  as_user(name)
    .with_login(anonymous().post("/login", "name={name}&password={name}+password", :form))
}

pub fn id_of(person: TestClient) -> Text { person.get("/me").text_at("id") }

pub fn set_role(by: TestClient, person: TestClient, role: Str) -> Reply {
  by.put("/people/{id_of(person)}/role", json.object().put("role", role).finish())
}

pub fn appoint(admin: TestClient, name: Str, role: Str) -> TestClient {
  person = sign_up(name)
  expect set_role(admin, person, role).status() == 200
  person
}

// ## The map

// By default, it's in force when a scene begins, on 2027-03-01.
pub fn contract_for(
  owner: TestClient,
  starts_on: Str = "2020-01-01",
  ends_on: Str = "2034-12-31",
  threshold_percent: Int = 10,
) -> NewContract {
  NewContract { owner: id_of(owner), starts_on, ends_on, threshold_percent }
}

// `neighborhood` is an id, and `shop` is the id of a store or a site.
pub fn measure_walk(client: TestClient, neighborhood: Str, shop: Str, walk_m: Int) -> Reply {
  body = json.object().put("walk_m", walk_m).finish()
  client.put("/neighborhoods/{neighborhood}/walks/{shop}", body)
}

// ## Sites

pub fn site_id(site: Str) -> Text { site.trim_prefix("/sites/") }

// Returns the path of a new site, which is next door to Ann's store unless it's given a position.
pub fn propose(developer: TestClient, name: Str, floor_m2: Int, position: LatLng = here) -> Text {
  "/sites/{developer.post("/sites", plan_json(name, floor_m2, position)).text_at("id")}"
}

// Asks to move the store at this path.
pub fn post_move(
  developer: TestClient,
  store: Str,
  floor_m2: Int,
  position: LatLng = here,
) -> Reply {
  plan = plan_json("New corner", floor_m2, position, replaces: store.trim_prefix("/stores/"))
  developer.post("/sites", plan)
}

// Returns the path of the move's site.
pub fn propose_move(
  developer: TestClient,
  store: Str,
  floor_m2: Int,
  position: LatLng = here,
) -> Text {
  "/sites/{post_move(developer, store, floor_m2, position).text_at("id")}"
}

pub fn approve(client: TestClient, site: Str) -> Reply {
  client.post("{site}/decision", `{"verdict":"approve"}`)
}

pub fn reject(client: TestClient, site: Str) -> Reply {
  client.post("{site}/decision", `{"verdict":"reject"}`)
}

pub fn withdraw(client: TestClient, site: Str) -> Reply { client.post("{site}/withdraw", "") }

pub fn open_site(client: TestClient, site: Str) -> Reply { client.post("{site}/opening", `{}`) }

// ## Cases

// Returns the paths of the cases that this opens, in the order that their stores were added.
pub fn serve_notices(client: TestClient, site: Str) -> List<Text> {
  reply = client.post("{site}/notices", "")
  List.filled_by(reply.int_at("served.size"), at => "/cases/{reply.text_at("served.{at}.id")}")
}

pub fn serve_notice(client: TestClient, site: Str) -> Text {
  [case] = serve_notices(client, site) else panic("one owner is served")
  case
}

pub fn serve_both(client: TestClient, site: Str) -> (Text, Text) {
  [first, second] = serve_notices(client, site) else panic("two owners are served")
  (first, second)
}

// Returns the paths of a new site of 150 square meters, and of the one case against it.
pub fn serve_at(developer: TestClient, position: LatLng) -> (Text, Text) {
  site = propose(developer, "Station", floor_m2: 150, position)
  (site, serve_notice(developer, site))
}

pub fn newest_case(owner: TestClient) -> Text {
  "/cases/{owner.get("/cases").text_at("items.0.id")}"
}

// The paths of the cases that a case or a file lists as earlier objections.
pub fn earlier_objections(reply: Reply) -> List<Text> {
  List.filled_by(
    reply.int_at("earlier_objections.size"),
    at => "/cases/{reply.text_at("earlier_objections.{at}")}",
  )
}

pub fn act(client: TestClient, case: Str, action: Str) -> Reply {
  client.post(
    "{case}/actions",
    json.object().put("action", action).put("statement", "My reasons").finish(),
  )
}

pub fn act_with_yen(client: TestClient, case: Str, action: Str, yen: Int) -> Reply {
  body = json.object().put("action", action).put("yen", yen).put("statement", "My reasons")
  client.post("{case}/actions", body.finish())
}
