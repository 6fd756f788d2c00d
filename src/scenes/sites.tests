// Proposing and withdrawing a site, and reading its estimate.
import server/scenarios
import /src/main { with_server }
import ./shared/bodies { LatLng, neighborhood_json, store_json }
import ./shared/steps { appoint, id_of, log_in, propose, withdraw }

with scenarios

test "a site is handled by its developer and headquarters, and withdrawn once" {
  with_server(() => {
    hq = log_in("admin")
    (dev, other) = (appoint(hq, "dev", "developer"), appoint(hq, "other", "developer"))
    site = propose(dev, "Station", floor_m2: 100)
    expect hq.post("/sites", dev.get(site).json_at("plan")).status() == 403
    expect dev.get("/sites").int_at("items.size") == 1
      and hq.get("/sites").int_at("items.size") == 1
    expect other.get("/sites").int_at("items.size") == 0
    expect other.get(site).status() == 404 and withdraw(other, site).status() == 404

    expect withdraw(dev, site).text_at("status") == "withdrawn"
    expect withdraw(hq, site).text_at("error") == "wrong_status"
    expect hq.get(site).text_at("history.1.by") == id_of(dev)
  })
}

test "an estimate divides each neighborhood in reach among the stores that are open" {
  with_server(() => {
    hq = log_in("admin")
    dev = appoint(hq, "dev", "developer")

    // One is 334 m south. The other is 778 m north, which is a walk of 1,012.
    _ = hq.post("/neighborhoods", neighborhood_json(center: LatLng(35.497, 139.5)))
    _ = hq.post("/neighborhoods", neighborhood_json(center: LatLng(35.507, 139.5)))
    _ = hq.post("/stores", store_json("Corner"))
    _ = hq.post("/stores", store_json("Far", position: LatLng(35.51, 139.5)))
    _ = hq.post("/stores", store_json("Shut", closed_on: "2027-03-01"))
    _ = propose(dev, "Only proposed", floor_m2: 100)
    site = propose(dev, "Station", floor_m2: 300)

    estimate = dev.get("{site}/estimate")
    expect estimate.int_at("site_sales_yen") == 750
    expect estimate.int_at("neighborhoods.size") == 1
    expect estimate.int_at("neighborhoods.0.unserved_after_yen") == 0
    expect estimate.int_at("neighborhoods.0.shares.size") == 2
    expect estimate.json_at("neighborhoods.0.shares.0")
      .ends_with(`"name":"Corner","walk_m":435,"before_yen":1000,"after_yen":250}`)

    _ = withdraw(dev, site)
    expect dev.get("{site}/estimate").text_at("error") == "review_over"
  })
}
