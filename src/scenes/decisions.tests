// What holds up a site's approval, and what its file shows.
import json
import server/scenarios { day, move_clock }
import /src/main { with_server }
import ./shared/bodies { LatLng, neighborhood_json, store_json }
import ./shared/steps {
  act, act_with_yen, approve, contract_for, log_in, open_site, propose, reject, serve_notice,
  serve_notices, withdraw,
}
import ./shared/towns { Town, set_up_town }

with scenarios

test "a site isn't approved until the owner has had notice, and their say is over" {
  with_server(() => {
    Town { hq, dev, ann, judge, .. } = set_up_town()
    site = propose(dev, "Station", floor_m2: 25)
    expect approve(hq, site).text_at("error") == "blocked"
    case = serve_notice(dev, site)
    expect approve(hq, site).text_at("error") == "blocked"
    _ = act_with_yen(ann, case, "offer", 900)
    expect approve(hq, site).text_at("error") == "blocked"
    _ = act(ann, case, "appeal")
    expect approve(hq, site).text_at("error") == "blocked"

    _ = act(judge, case, "dismiss")
    expect approve(dev, site).status() == 403 and approve(judge, site).status() == 403
    expect approve(hq, site).text_at("status") == "approved"
    expect approve(hq, site).text_at("error") == "review_over"
  })
}

test "an objection outlasts a raised threshold, and one that's upheld stops the site" {
  with_server(() => {
    Town { hq, dev, ann, judge, store } = set_up_town()
    site = propose(dev, "Station", floor_m2: 25)
    case = serve_notice(dev, site)
    _ = act(ann, case, "appeal")
    expect hq.put(store, store_json("Corner", [contract_for(ann, threshold_percent: 99)])).status()
      == 200
    expect approve(hq, site).text_at("error") == "blocked"
    _ = act(judge, case, "uphold")
    expect approve(hq, site).text_at("error") == "blocked"
    expect reject(hq, site).text_at("status") == "rejected"
  })
}

test "silence holds up a site for 30 days, and a late appeal still counts" {
  with_server(() => {
    Town { dev, .. } = set_up_town()
    first = propose(dev, "First", floor_m2: 25)
    second = propose(dev, "Second", floor_m2: 700, LatLng(35.5018, 139.5))  // 200 m off
    (first_case, second_case) = (serve_notice(dev, first), serve_notice(dev, second))

    move_clock(day * 30 + 5h + 50m)  // to ten minutes before midnight in Japan
    (hq, ann) = (log_in("admin"), log_in("ann"))
    expect approve(hq, first).text_at("error") == "blocked"
    move_clock(20m)
    expect act(ann, second_case, "appeal").status() == 200
    expect approve(hq, second).text_at("error") == "blocked"
    expect approve(hq, first).status() == 200
    expect act(ann, first_case, "appeal").text_at("error") == "review_over"
  })
}

test "two small sites together give the owner a say, unless one is withdrawn" {
  with_server(() => {
    Town { hq, dev, .. } = set_up_town()
    (first, second) = (propose(dev, "First", floor_m2: 6), propose(dev, "Second", floor_m2: 6))
    expect serve_notices(dev, second).size == 0
    expect approve(hq, first).status() == 200
    expect approve(hq, second).text_at("error") == "blocked"
    expect withdraw(hq, first).status() == 200
    expect approve(hq, second).status() == 200
  })
}

test "consent doesn't cover a loss that has grown since" {
  with_server(() => {
    Town { hq, dev, ann, .. } = set_up_town()
    (first, second) = (propose(dev, "First", floor_m2: 25), propose(dev, "Second", floor_m2: 25))
    for site in [first, second] { _ = act(ann, serve_notice(dev, site), "consent") }
    expect approve(hq, first).status() == 200
    expect approve(hq, second).text_at("error") == "blocked"

    again = act(ann, serve_notice(dev, second), "consent")
    expect again.json_at("notice.impact.losses.combined_percent") == "33.34"
    expect approve(hq, second).status() == 200
  })
}

test "consent doesn't cover a site that takes more once another is withdrawn" {
  with_server(() => {
    Town { hq, dev, ann, .. } = set_up_town()
    large = propose(dev, "Large", floor_m2: 900)
    _ = act(ann, serve_notice(dev, large), "consent")
    expect approve(hq, large).status() == 200

    site = propose(dev, "Station", floor_m2: 100)
    told = act(ann, serve_notice(dev, site), "consent")
    expect told.int_at("notice.impact.losses.to_this_site_yen") == 9_091
    expect withdraw(dev, large).status() == 200
    expect approve(hq, site).status() == 409

    again = act(ann, serve_notice(dev, site), "consent")
    expect again.int_at("notice.impact.losses.to_this_site_yen") == 500_000
    expect approve(hq, site).status() == 200
  })
}

test "consent doesn't cover the same share of more spending" {
  with_server(() => {
    Town { hq, dev, ann, .. } = set_up_town()
    site = propose(dev, "Station", floor_m2: 100)
    _ = act(ann, serve_notice(dev, site), "consent")
    neighborhood = "/neighborhoods/{hq.get("/neighborhoods").text_at("items.0.id")}"
    expect hq.put(neighborhood, neighborhood_json(spending_yen: 100_000_000)).status() == 200
    expect approve(hq, site).status() == 409

    _ = act(ann, serve_notice(dev, site), "consent")
    expect approve(hq, site).status() == 200
  })
}

test "the file shows the combined effect and what's in the way, and is kept as it was decided" {
  with_server(() => {
    Town { hq, dev, ann, store, .. } = set_up_town()
    _ = hq.post("/stores", store_json("Recent", opened_on: "2025-01-01"))
    approved = propose(dev, "Approved", floor_m2: 50)
    _ = act(ann, serve_notice(dev, approved), "consent")
    _ = approve(hq, approved)

    site = propose(dev, "Station", floor_m2: 150)
    file = hq.get("{site}/file")
    expect file.json_at("estimate.impacts.0.sales")
      == `{"baseline_yen":1000000,"today_yen":500000,"before_yen":400000,"after_yen":250000}`
    expect file.text_at("estimate.impacts.0.recent_openings.0.name") == "Recent"
    expect file.text_at("estimate.impacts.0.approved_sites.0.name") == "Approved"
    expect file.text_at("obstacles.0.reason") == "needs_notice"
    expect ann.get("{site}/file").status() == 404

    case = serve_notice(dev, site)
    _ = act_with_yen(ann, case, "offer", 900)
    expect hq.get("{site}/file").text_at("obstacles.0.reason") == "negotiating"
    expect hq.get("{site}/file").int_at("compensation_yen") == 0
    _ = act_with_yen(dev, case, "accept", 900)
    _ = hq.post("{site}/decision", `{"verdict":"approve","statement":"A good corner"}`)

    decided = hq.get("{site}/file")
    expect decided.int_at("compensation_yen") == 900 and decided.int_at("obstacles.size") == 0
    expect decided.text_at("statement") == "A good corner"
    expect decided.json_at("estimate") == file.json_at("estimate")
    expect hq.put(store, store_json("Corner")).status() == 200
    move_clock(day)
    expect hq.get("{site}/file").body == decided.body
  })
}

test "the file adds up what was settled and awarded in each of the site's own cases" {
  with_server(() => {
    Town { hq, dev, ann, judge, .. } = set_up_town()
    (first, second) = (propose(dev, "First", floor_m2: 25), propose(dev, "Second", floor_m2: 25))
    for (site, yen) in [(first, 7), (second, 900)] {
      case = serve_notice(dev, site)
      _ = act_with_yen(ann, case, "offer", yen)
      _ = act_with_yen(dev, case, "accept", yen)
    }

    expect approve(hq, first).status() == 200
    again = serve_notice(dev, second)
    _ = act(ann, again, "appeal")
    _ = act_with_yen(judge, again, "award", 50)
    expect hq.get("{first}/file").int_at("compensation_yen") == 7
    expect hq.get("{second}/file").int_at("compensation_yen") == 950
  })
}

test "an approved site opens once, and counts as a recent opening until the contract is renewed" {
  with_server(() => {
    Town { hq, dev, ann, store, .. } = set_up_town()
    (first, second) = (propose(dev, "First", floor_m2: 6), propose(dev, "Second", floor_m2: 6))
    expect open_site(hq, first).text_at("error") == "wrong_status"
    _ = approve(hq, first)
    before = dev.get("{second}/estimate")
    expect open_site(dev, first).status() == 403
    expect open_site(hq, first).text_at("opened_on") == "2027-03-01"
    expect open_site(hq, first).status() == 409

    after = dev.get("{second}/estimate")
    expect after.json_at("neighborhoods") == before.json_at("neighborhoods")
    expect before.int_at("impacts.0.losses.to_approved_sites_yen") == 56_604
    expect after.int_at("impacts.0.losses.to_recent_openings_yen") == 56_604
    expect after.int_at("impacts.0.losses.to_approved_sites_yen") == 0

    ending = contract_for(ann, ends_on: "2027-03-01")
    renewal = contract_for(ann, starts_on: "2027-03-02")
    expect hq.put(store, store_json("Corner", [ending, renewal])).status() == 200
    expect approve(hq, second).text_at("error") == "blocked"
    move_clock(day)
    expect approve(hq, second).status() == 200
  })
}

test "the largest inputs that the limits allow go through a review" {
  with_server(() => {
    Town { hq, dev, ann, store, .. } = set_up_town()
    (name, yen) = ("𠮷".repeat(200), 1_000_000_000_000)
    _ = hq.post("/neighborhoods", neighborhood_json(name, spending_yen: yen))
    contracts = List.filled_by(50, i => {
      year = 2000 + i
      contract_for(ann, starts_on: "{year}-01-01", ends_on: "{year}-12-31", threshold_percent: 0)
    })

    expect hq.put(store, store_json(name, contracts)).status() == 200
    site = propose(dev, name, floor_m2: 10_000)
    case = serve_notice(dev, site)

    offer = json.object()
      .put("action", "offer")
      .put("yen", yen)
      .put("statement", "𠮷".repeat(4_000))
      .finish()
    for _ in 0..50 {
      for side in [ann, dev] { expect side.post("{case}/actions", offer).status() == 200 }
    }

    expect act_with_yen(ann, case, "accept", yen).status() == 200
    expect approve(hq, site).status() == 200
    expect hq.get("{site}/file").int_at("compensation_yen") == yen
  })
}
