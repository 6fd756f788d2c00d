// Steps that the tests of the running server share.
import json
import server/scenarios { TestClient, anonymous, as_user }

pub const server_settings = ["ADMIN_NAME=admin", "ADMIN_PASSWORD=admin password"]

pub fn sign_up(name: Str) -> TestClient {
  as_user(name).with_login(anonymous().post("/join", "name={name}&password={name}+password", :form))
}

pub fn log_in(name: Str) -> TestClient {
  as_user(name)
    .with_login(anonymous().post("/login", "name={name}&password={name}+password", :form))
}

pub fn id_of(person: TestClient) -> Text { person.get("/me").text_at("id") }

pub fn appoint(admin: TestClient, name: Str, role: Str) -> TestClient {
  person = sign_up(name)
  expect admin.put("/people/{id_of(person)}/role", json.object().put("role", role).finish())
      .status()
    == 200
  person
}
