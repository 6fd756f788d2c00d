// Steps that the tests of the running server share.
import json
import server/scenarios { Reply, TestClient, anonymous, as_user }
import ./scenes/shared/bodies {
  LatLng, NewContract, here, neighborhood_json, plan_json, store_json,
}

pub const server_settings = ["ADMIN_NAME=admin", "ADMIN_PASSWORD=admin password"]

pub fn sign_up(name: Str) -> TestClient {
  as_user(name).with_login(anonymous().post("/join", "name={name}&password={name}+password", :form))
}

pub fn log_in(name: Str) -> TestClient {
  as_user(name)
    .with_login(anonymous().post("/login", "name={name}&password={name}+password", :form))
}

pub fn id_of(person: TestClient) -> Text { person.get("/me").text_at("id") }

pub fn appoint(admin: TestClient, name: Str, role: Str) -> TestClient {
  person = sign_up(name)
  expect admin.put("/people/{id_of(person)}/role", json.object().put("role", role).finish())
      .status()
    == 200
  person
}

// By default, it's in force when a scene begins, on 2027-03-01.
pub fn contract_for(
  owner: TestClient,
  starts_on: Str = "2020-01-01",
  ends_on: Str = "2034-12-31",
  threshold_percent: Int = 10,
) -> NewContract {
  NewContract { owner: id_of(owner), starts_on, ends_on, threshold_percent }
}

// Returns the path of a new site, which is next door to Ann's store unless it's given a position.
pub fn propose(developer: TestClient, name: Str, floor_m2: Int, position: LatLng = here) -> Text {
  "/sites/{developer.post("/sites", plan_json(name, floor_m2, position)).text_at("id")}"
}

// Asks to move the store at this path.
pub fn post_move(
  developer: TestClient,
  store: Str,
  floor_m2: Int,
  position: LatLng = here,
) -> Reply {
  plan = plan_json("New corner", floor_m2, position, replaces: store.trim_prefix("/stores/"))
  developer.post("/sites", plan)
}

// Returns the path of the move's site.
pub fn propose_move(
  developer: TestClient,
  store: Str,
  floor_m2: Int,
  position: LatLng = here,
) -> Text {
  "/sites/{post_move(developer, store, floor_m2, position).text_at("id")}"
}

// One neighborhood, which spends 1,000,000 yen, all of it at Ann's store. Her threshold is 10%.
pub data Town { hq: TestClient, dev: TestClient, ann: TestClient, judge: TestClient, store: Text }

pub fn set_up_town() -> Town {
  (hq, ann) = (log_in("admin"), sign_up("ann"))
  expect hq.post("/neighborhoods", neighborhood_json(spending_yen: 1_000_000)).status() == 201
  id = hq.post("/stores", store_json("Corner", [contract_for(ann)])).text_at("id")
  Town {
    hq,
    dev: appoint(hq, "dev", "developer"),
    ann,
    judge: appoint(hq, "judge", "panel"),
    store: "/stores/{id}",
  }
}

// Returns the path of the one case that this opens.
pub fn serve_notice(client: TestClient, site: Str) -> Text {
  reply = client.post("{site}/notices", "")
  expect reply.int_at("served.size") == 1
  "/cases/{reply.text_at("served.0.id")}"
}

// The paths of the cases that a case or a file lists as earlier objections.
pub fn earlier_objections(reply: Reply) -> List<Text> {
  List.filled_by(
    reply.int_at("earlier_objections.size"),
    at => "/cases/{reply.text_at("earlier_objections.{at}")}",
  )
}

pub fn act(client: TestClient, case: Str, action: Str) -> Reply {
  client.post(
    "{case}/actions",
    json.object().put("action", action).put("statement", "My reasons").finish(),
  )
}

pub fn act_with_yen(client: TestClient, case: Str, action: Str, yen: Int) -> Reply {
  body = json.object().put("action", action).put("yen", yen).put("statement", "My reasons")
  client.post("{case}/actions", body.finish())
}

pub fn approve(client: TestClient, site: Str) -> Reply {
  client.post("{site}/decision", `{"verdict":"approve"}`)
}
