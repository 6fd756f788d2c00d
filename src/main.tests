// Runs the real server on a simulated network, disk and clock. The tests here try every route, and
// each file in scenes/ has those of one subject.
import json
import server/access_test { Customer }
import server/request_search
import server/scenarios
import ./scenes/shared/bodies { LatLng, contracts_json, neighborhood_json, store_json }
import ./scenes/shared/steps {
  act, act_with_yen, appoint, approve, contract_for, log_in, measure_walk, propose, propose_move,
  serve_notice, sign_up,
}

with scenarios

pub fn with_server(scene: fn()) {
  scenarios.run(main, settings: ["ADMIN_NAME=admin", "ADMIN_PASSWORD=admin password"], scene)
}

// A customer is an owner, in a town of their own, with a case at each open stage. The store's
// earlier owner now works at headquarters. The next two tests find each route by themselves.
fn set_up_customer(name: Str) -> Customer {
  passwords =
    json.object().put("old_password", "{name} password").put("new_password", "{name} password")
  _ = sign_up(name).put("/me/password", passwords.finish())
  (admin, owner, spare) = (log_in("admin"), log_in(name), log_in(name))
  (dev, judge) =
    (appoint(admin, "dev-{name}", "developer"), appoint(admin, "judge-{name}", "panel"))
  turn = access_test.names.find(name) else panic("those are all the customers")
  position = LatLng(30.5 + F64(turn), 139.5)
  center = admin.post("/neighborhoods", neighborhood_json(center: position)).text_at("id")
  retired = appoint(admin, "retired-{name}", "headquarters")
  expired = contract_for(retired, starts_on: "2015-01-01", ends_on: "2019-12-31")
  store = store_json("{name}'s store", [expired, contract_for(owner)], position)
  store_id = admin.post("/stores", store).text_at("id")
  rival = store_json("Rival", position: position, operator: "rival")
  _ = admin.put("/stores/{admin.post("/stores", rival).text_at("id")}", rival)
  _ = measure_walk(admin, center, store_id, walk_m: 10)

  sites = List.filled_by(4, _ => propose(dev, "Station", floor_m2: 25, position))
  cases = sites.map(site => serve_notice(dev, site))
  _ = act_with_yen(owner, cases[1], "offer", 900)
  _ = act(owner, cases[2], "appeal")
  _ = act(owner, cases[3], "consent")
  _ = approve(admin, sites[3])
  renewal = contract_for(owner, starts_on: "2035-01-01", ends_on: "2049-12-31")
  _ = admin.post("{sites[3]}/opening", contracts_json([contract_for(owner), renewal]))

  // The owner has yet to answer a move of one store, and the other's is approved.
  move_of = [store_id, dev.get(sites[3]).text_at("id")].map(
    id => propose_move(dev, id, floor_m2: 25, position)
  )
  _ = act(owner, serve_notice(dev, move_of[1]), "consent")
  expect approve(admin, move_of[1]).status() == 200
  _ = serve_notice(dev, move_of[0])
  Customer {
    people: [owner],
    staff: [admin, dev, judge],
    staff_only: ["/people/*", "/neighborhoods/*", "POST PUT /stores/*", "/sites/*", "/appeals"],
    refused: [
      (retired, "/* except /join /login /logout /me/* /healthz /stores/* /cases/*"),
      (retired, "POST PUT /stores/*"),
    ],
    leavers: [(spare, spare.new_request("POST", "/logout", ""))],
  }
}

test "each route keeps owners apart" {
  set_time_limit(5m)
  access_test.run(with_server, set_up_customer)
}

test "no sequence of requests breaks a rule" (seed: request_search.Seed) {
  set_time_limit(5m)
  request_search.run(with_server, seed, set_up_customer)
}
