// Keeping the map of neighborhoods, stores and contracts.
import json
import server/scenarios { anonymous }
import /src/main { with_server }
import ./shared/bodies { LatLng, NewContract, neighborhood_json, store_json, without_field }
import ./shared/steps { appoint, approve, contract_for, log_in, propose, sign_up }
import ./shared/towns { Town, set_up_town }

with scenarios

test "only headquarters adds a neighborhood, and only in Japan" {
  with_server(() => {
    hq = log_in("admin")
    expect hq.post("/neighborhoods", neighborhood_json(spending_yen: 1_000)).int_at("spending_yen")
      == 1000
    expect hq.post("/neighborhoods", neighborhood_json(center: LatLng(139.5, 139.5))).status()
      == 400
    expect hq.post("/neighborhoods", neighborhood_json(spending_yen: -1)).status() == 400
    expect sign_up("ann").post("/neighborhoods", neighborhood_json()).status() == 403
    expect anonymous().post("/neighborhoods", neighborhood_json()).status() == 401
  })
}

test "neighborhoods are corrected, and listed a page at a time" {
  with_server(() => {
    hq = log_in("admin")
    ids = List.filled_by(3, _ => hq.post("/neighborhoods", neighborhood_json()).text_at("id"))
    expect hq.put("/neighborhoods/{ids[2]}", neighborhood_json(spending_yen: 7)).status() == 200
    expect hq.put("/neighborhoods/nowhere", neighborhood_json()).status() == 404

    next = hq.get("/neighborhoods?limit=2").text_at("next")
    rest = hq.get("/neighborhoods?from={next}")
    expect rest.int_at("items.size") == 1 and rest.int_at("items.0.spending_yen") == 7
  })
}

test "a store's dates and contracts have to make sense" {
  with_server(() => {
    (hq, ann) = (log_in("admin"), sign_up("ann"))
    contract = contract_for(ann)
    good = store_json("Corner", [contract])
    id = hq.post("/stores", good).text_at("id")
    for bad in [
      store_json("Corner", [contract], opened_on: "2027-03-02"),
      store_json("Corner", [contract], opened_on: "2015-01-01", closed_on: "2014-12-31"),
      store_json("Corner", [NewContract { ..contract, ends_on: "2019-12-31" }]),
      store_json("Corner", [contract], operator: "rival"),
      store_json("Corner", [NewContract { ..contract, owner: "nobody" }]),
      store_json("Corner", [contract, contract]),
      store_json("Corner", [NewContract { ..contract, threshold_percent: 101 }]),
    ] {
      expect hq.post("/stores", bad).status() == 400
      expect hq.put("/stores/{id}", bad).status() == 400
    }

    expect ann.put("/stores/{id}", good).status() == 403
    expect hq.put("/stores/nowhere", good).status() == 404
  })
}

test "a correction that leaves out a store's contracts doesn't cost its owner their say" {
  with_server(() => {
    Town { hq, dev, ann, store, .. } = set_up_town()
    renamed = without_field(store_json("Renamed"), "contracts")
    expect hq.put(store, renamed).text_at("name") == "Renamed"
    expect approve(hq, propose(dev, "Station", floor_m2: 100)).status() == 409
    expect ann.get(store).int_at("contracts.size") == 1
  })
}

test "a field that's left out of a correction is kept, or the correction is refused" {
  with_server(() => {
    (hq, ann) = (log_in("admin"), sign_up("ann"))
    closing = store_json("Corner", [contract_for(ann)], closed_on: "2030-01-01")
    for (path, whole) in [("/neighborhoods", neighborhood_json()), ("/stores", closing)] {
      id = hq.post(path, whole).text_at("id")
      saved = hq.get(path).body
      fields = json.parse(whole)
      for left_out in fields.root().entries() {
        _ = hq.put("{path}/{id}", without_field(whole, left_out.name))
        expect hq.get(path).body == saved
      }
    }
  })
}

test "a store reopens, or loses its contracts, when a correction says so" {
  with_server(() => {
    Town { hq, ann, store, .. } = set_up_town()
    expect hq.put(store, `{"closed_on":"2027-03-01"}`).text_at("closed_on") == "2027-03-01"
    expect hq.put(store, `{"operator":"rival"}`).status() == 400
    expect hq.put(store, `{"contract":[]}`).status() == 400
    expect hq.put(store, `{"closed_on":null,"contracts":[]}`).status() == 200
    expect not hq.get(store).contains("closed_on") and ann.get(store).status() == 404
  })
}

test "a store's record shows a contract only to its owner and headquarters" {
  with_server(() => {
    (hq, ann, bo) = (log_in("admin"), sign_up("ann"), sign_up("bo"))
    dev = appoint(hq, "dev", "developer")
    id = hq.post("/stores", store_json("Corner", [contract_for(ann)])).text_at("id")
    expect hq.get("/stores").int_at("items.0.contracts.size") == 1
    expect dev.get("/stores").int_at("items.0.contracts.size") == 0
    expect bo.get("/stores").int_at("items.size") == 0
    expect bo.get("/stores/{id}").status() == 404

    renewal =
      contract_for(ann, starts_on: "2035-01-01", ends_on: "2049-12-31", threshold_percent: 5)
    earlier = contract_for(bo, starts_on: "2015-01-01", ends_on: "2019-12-31", threshold_percent: 5)
    contracts: List<NewContract> = [earlier, contract_for(ann), renewal]
    expect hq.put("/stores/{id}", store_json("Corner", contracts)).status() == 200
    expect ann.get("/stores").int_at("items.size") == 1
    expect ann.get("/stores/{id}").int_at("contracts.size") == 2
    expect bo.get("/stores/{id}").int_at("contracts.size") == 1
  })
}
