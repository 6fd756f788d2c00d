// An objection follows the plan, so proposing it again doesn't get around an appeal.
import server/scenarios { day, move_clock }
import /src/main { with_server }
import ./shared/bodies { LatLng, neighborhood_json, store_json }
import ./shared/steps {
  act, act_with_yen, appoint, approve, contract_for, earlier_objections, log_in, propose, reject,
  restart, serve_at, serve_both, serve_notice, serve_notices, set_role, withdraw,
}
import ./shared/towns { Town, set_up_town }

with scenarios

test "a case lists its earlier objections as they stand, oldest notice first, and opens none" {
  with_server(() => {
    Town { hq, dev, ann, judge, .. } = set_up_town()
    (older, newer) = (propose(dev, "Older", floor_m2: 25), propose(dev, "Newer", floor_m2: 25))
    (first, second) = (serve_notice(dev, newer), serve_notice(dev, older))
    other = appoint(hq, "other", "developer")
    case = serve_notice(other, propose(other, "Again", floor_m2: 50))
    for appealed in [second, first] { _ = act(ann, appealed, "appeal") }
    expect earlier_objections(other.get(case)) == [first, second]
    expect other.get(first).status() == 404 and judge.get(case).status() == 404

    _ = act(ann, first, "consent")
    expect earlier_objections(ann.get(case)) == [second]
    expect earlier_objections(ann.get(second)) == []
  })
}

test "an earlier objection keeps only that owner's silence for that store from running out" {
  with_server(() => {
    Town { hq, dev, ann, .. } = set_up_town()
    _ = hq.post("/stores", store_json("Ann's other", [contract_for(ann)]))
    (first, second) = (propose(dev, "First", floor_m2: 100), propose(dev, "Second", floor_m2: 100))
    appealed = serve_notices(dev, first)[0]
    silent = serve_notices(dev, second)[0]
    _ = act(ann, appealed, "appeal")
    expect withdraw(dev, first).status() == 200

    move_clock(day * 400)
    (admin, owner) = (log_in("admin"), log_in("ann"))
    file = admin.get("{second}/file")
    expect file.int_at("obstacles.size") == 1 and file.text_at("obstacles.0.store.name") == "Corner"
    expect file.text_at("obstacles.0.reason") == "awaiting_answer"
    expect approve(admin, second).text_at("error") == "blocked"
    expect act(owner, silent, "consent").status() == 200
    expect approve(admin, second).status() == 200
  })
}

test "a file lists each earlier objection of its cases once, oldest notice first" {
  with_server(() => {
    Town { hq, dev, ann, .. } = set_up_town()
    _ = hq.post("/stores", store_json("Ann's other", [contract_for(ann)]))
    var appeals = List<Text>()
    for name in ["First", "Second"] {
      (one, other) = serve_both(dev, propose(dev, name, floor_m2: 100))
      appeals += [one, other]
    }

    for case in appeals.reversed() { _ = act(ann, case, "appeal") }
    site = propose(dev, "Station", floor_m2: 100)
    expect earlier_objections(hq.get("{site}/file")) == []

    // More spending means a second case for each store.
    for _ in 0..2 {
      _ = hq.post("/neighborhoods", neighborhood_json())
      expect serve_notices(dev, site).size == 2
    }

    expect earlier_objections(hq.get("{site}/file")) == appeals
  })
}

test "a rejected site's file keeps its earlier objections and obstacles once the appeal is over" {
  with_server(() => {
    Town { dev, ann, .. } = set_up_town()
    (appealed, site) =
      (serve_notice(dev, propose(dev, "First", floor_m2: 25)), propose(dev, "Second", floor_m2: 25))
    case = serve_notice(dev, site)
    _ = act(ann, appealed, "appeal")

    move_clock(day * 31)
    hq = log_in("admin")
    expect reject(hq, site).status() == 200
    decided = hq.get("{site}/file")
    expect earlier_objections(decided) == [appealed]
    expect decided.text_at("obstacles.0.reason") == "awaiting_answer"

    expect act(log_in("judge"), appealed, "dismiss").status() == 200
    expect hq.get("{site}/file").body == decided.body and earlier_objections(hq.get(case)) == []
  })
}

test "an earlier objection entitles nobody" {
  with_server(() => {
    Town { hq, dev, ann, .. } = set_up_town()
    _ = act(ann, serve_notice(dev, propose(dev, "Station", floor_m2: 25)), "appeal")
    small = propose(dev, "Kiosk", floor_m2: 11)
    expect serve_notices(dev, small).size == 0
    expect approve(hq, small).status() == 200
  })
}

// ## One plan, proposed again and again

fn Town.objections_to(self, site: Str) -> List<Text> { earlier_objections(@hq.get("{site}/file")) }

// Returns the path of the appeal, which is upheld.
fn Town.appeal_one_of_two(edit self) -> Text {
  (a, a_case) = serve_at(@dev, LatLng(35.678, 139.701))
  (b, b_case) = serve_at(@dev, LatLng(35.678, 139.701))
  for case in [a_case, b_case] {
    expect @loss_in(case, "to_this_site_yen") == "42517609"
    expect @loss_in(case, "combined_percent") == "21.26"
  }

  _ = act(@ann, a_case, "appeal")
  expect earlier_objections(@ann.get(b_case)) == [a_case] and @objections_to(b) == [a_case]
  expect earlier_objections(@ann.get(a_case)) == [] and @objections_to(a) == []
  self = @after_days(30)
  expect act(@dev, b_case, "refer").text_at("error") == "wrong_stage"
  self = @after_days(1)
  expect approve(@hq, b).text_at("error") == "blocked" and @obstacles_to(b) == ["awaiting_answer"]

  expect act(@judge, a_case, "uphold").status() == 200
  @withdraw([a])
  expect approve(@hq, b).text_at("error") == "blocked"
  expect act(@dev, b_case, "refer").status() == 200 and @obstacles_to(b) == ["awaiting_ruling"]
  expect act_with_yen(@judge, b_case, "award", 2_000_000).status() == 200
  expect approve(@hq, b).status() == 200 and @objections_to(b) == [a_case]
  @withdraw([b])
  a_case
}

fn Town.move_100_m_and_101_m(edit self, upheld: Text) {
  (c, c_case) = serve_at(@dev, LatLng(35.6771, 139.701))
  (d, d_case) = serve_at(@dev, LatLng(35.67709, 139.701))
  expect @loss_in(c_case, "combined_percent") == "12.15"
  expect @loss_in(d_case, "combined_percent") == "12.10"

  self = @after_days(31)
  expect @objections_to(c) == [upheld] and approve(@hq, c).text_at("error") == "blocked"
  expect @objections_to(d) == [] and act(@dev, d_case, "refer").text_at("error") == "wrong_stage"
  expect approve(@hq, d).status() == 200
  @withdraw([c, d])
}

fn Town.appeal_after_an_approval(edit self) {
  (e, _) = serve_at(@dev, LatLng(35.678, 139.699))
  (f, f_case) = serve_at(@dev, LatLng(35.678, 139.699))
  self = @after_days(31)
  expect approve(@hq, e).status() == 200 and act(@ann, f_case, "appeal").status() == 200
  expect @objections_to(e) == [] and @obstacles_to(e) == []

  restart()
  expect @objections_to(e) == [] and @obstacles_to(e) == []
  @withdraw([e, f])
}

fn Town.move_the_negotiator_to_the_panel(edit self) {
  (_, g_case) = serve_at(@dev, LatLng(35.682, 139.702))
  (h, _) = serve_at(@dev, LatLng(35.682, 139.702))
  kei = appoint(@hq, "kei", "headquarters")
  _ = act_with_yen(@ann, g_case, "offer", 3_000_000)
  _ = act_with_yen(kei, g_case, "offer", 1_000_000)
  _ = act(@ann, g_case, "appeal")
  expect set_role(@hq, kei, "panel").status() == 200
  expect kei.get("/appeals").int_at("items.size") == 0
  expect kei.get(g_case).status() == 404 and act(kei, g_case, "dismiss").status() == 404

  self = @after_days(31)
  expect approve(@hq, h).text_at("error") == "blocked"
  expect act(@judge, g_case, "dismiss").status() == 200
  expect @objections_to(h) == [] and approve(@hq, h).status() == 200
}

test "an objection follows the plan, from one site to the next" {
  with_server(() => {
    var town = set_up_town()
    _ = town.add_neighborhood("Honcho", LatLng(35.68, 139.70), spending_yen: 200_000_000)
    _ = town.add_franchise("Honcho", town.ann, LatLng(35.681, 139.70), opened_on: "2020-04-01")

    upheld = town.appeal_one_of_two()
    town.move_100_m_and_101_m(upheld)
    town.appeal_after_an_approval()
    town.move_the_negotiator_to_the_panel()
  })
}
