// These tests run the real server on a simulated network, disk and clock.
import server/scenarios { anonymous }
import ./scenes { log_in, server_settings, sign_up }

with scenarios

fn with_server(scene: fn()) { scenarios.run(main, settings: server_settings, scene) }

// ## The map

const honcho = `{"name":"Honcho","center":{"latitude":35.5,"longitude":139.5},"spending_yen":1000}`

test "only headquarters adds a neighborhood, and only in Japan" {
  with_server(() => {
    hq = log_in("admin")
    expect hq.post("/neighborhoods", honcho).int_at("spending_yen") == 1000
    expect hq.post("/neighborhoods", honcho.replace("35.5", "139.5")).status() == 400
    expect hq.post("/neighborhoods", honcho.replace("1000", "-1")).status() == 400
    expect sign_up("ann").post("/neighborhoods", honcho).status() == 403
    expect anonymous().post("/neighborhoods", honcho).status() == 401
  })
}
