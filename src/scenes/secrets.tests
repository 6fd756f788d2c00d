// Each of these runs in two worlds, and another owner has to get the same replies in both.
import server/scenarios { TestClient, anonymous }
import server/two_worlds
import /src/main { with_server }
import ./shared/bodies { store_json }
import ./shared/steps {
  act, act_with_yen, appoint, approve, contract_for, newest_case, propose, serve_both,
  serve_notices, sign_up,
}
import ./shared/towns { Town, set_up_town }

with scenarios

// Bo owns the store next to Ann's, and sits on the panel.
fn set_up_neighbor(hq: TestClient) -> TestClient {
  bo = appoint(hq, "bo", "panel")
  expect hq.post("/stores", store_json("Next door", [contract_for(bo)])).status() == 201
  bo
}

test "another owner can't tell that Ann has appealed" {
  two_worlds.run(with_server, worlds => {
    Town { hq, dev, ann, .. } = set_up_town()
    (bo, cy) = (set_up_neighbor(hq), sign_up("cy"))
    _ = hq.post("/stores", store_json("Across the road", [contract_for(cy)]))
    case = serve_notices(dev, propose(dev, "Station", floor_m2: 100))[0]
    _ = worlds.secretly(
      owner: ann,
      outsiders: [bo, cy, anonymous()],
      () => act(ann, case, "appeal"),
    )
  })
}

test "another owner can't tell Ann's threshold, even by whether it got her a notice" {
  two_worlds.run(with_server, worlds => {
    Town { hq, dev, ann, store, .. } = set_up_town()
    (bo, site) = (set_up_neighbor(hq), propose(dev, "Station", floor_m2: 100))
    (low, high) =
      (contract_for(ann, threshold_percent: 5), contract_for(ann, threshold_percent: 50))
    _ = worlds.secretly_either(
      owner: ann,
      outsiders: [bo],
      () => hq.put(store, store_json("Corner", [low])),
      () => hq.put(store, store_json("Corner", [high])),
    )
    expect dev.post("{site}/notices", "").status() == 200
    expect bo.get("/cases").int_at("items.size") == 1
  })
}

test "another owner can't tell what Ann has asked for or been offered" {
  is_counteroffer = each(false, true)
  two_worlds.run(with_server, worlds => {
    Town { hq, dev, ann, .. } = set_up_town()
    bo = set_up_neighbor(hq)
    _ = serve_both(dev, propose(dev, "Station", floor_m2: 100))
    case = newest_case(ann)
    expect act_with_yen(ann, case, "offer", 900).status() == 200
    side = if is_counteroffer { dev } else { ann }
    _ = worlds.secretly_either(
      owner: ann,
      outsiders: [bo],
      () => act_with_yen(side, case, "offer", 800),
      () => act_with_yen(side, case, "offer", 700),
    )

    // A right guess at the amount has to be refused as a wrong one is.
    _ = act_with_yen(bo, case, "accept", 800)
  })
}

test "another owner can't tell Ann's compensation, even once the site is approved" {
  two_worlds.run(with_server, worlds => {
    Town { hq, dev, ann, judge, .. } = set_up_town()
    bo = set_up_neighbor(hq)
    _ = serve_both(dev, propose(dev, "Station", floor_m2: 100))
    case = newest_case(ann)
    expect act_with_yen(ann, case, "offer", 900).status() == 200
    _ = worlds.secretly_either(
      owner: ann,
      outsiders: [bo],
      () => act_with_yen(dev, case, "accept", 900),
      () => {
        _ = act(dev, case, "refer")
        _ = act(ann, case, "appeal")
        act_with_yen(judge, case, "award", 500)
      },
    )

    own = bo.get("/cases")
    expect act(bo, "/cases/{own.text_at("items.0.id")}", "consent").status() == 200
    expect approve(hq, "/sites/{own.text_at("items.0.site.id")}").status() == 200
  })
}
