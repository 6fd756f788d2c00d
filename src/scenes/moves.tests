// Sites that replace a store.
import json
import server/scenarios
import /src/geo { Position }
import /src/impact { Impact, Neighbor }
import /src/main { with_server }
import /src/replies { WithId, with_id }
import /src/territory { Store }
import /src/trade { Division }
import ./shared/bodies { LatLng, contracts_json, neighborhood_json, position_json, store_json }
import ./shared/steps {
  act, act_with_yen, approve, contract_for, log_in, open_site, post_move, propose, propose_move,
  reject, restart, serve_both, serve_notice, site_id, withdraw,
}
import ./shared/towns {
  Street, Town, franchise_contract, impact_on, sales_of, set_up_street, set_up_town,
}

with scenarios

test "a move names one of the chain's open stores within 1,000 m, and its plan shows that" {
  with_server(() => {
    Town { hq, dev, store, .. } = set_up_town()
    site = propose(dev, "Station", floor_m2: 100)
    expect dev.get(site).json_at("plan.replaces") == "null"
    rival = hq.post("/stores", store_json("Other", operator: "rival")).text_at("id")
    closing = store_json("Other", closed_on: "2030-01-01")
    for bad in [
      "",
      "nowhere",
      dev.get(site).text_at("id"),
      rival,
      hq.post("/stores", closing).text_at("id"),
    ] {
      expect post_move(dev, bad, floor_m2: 100).status() == 400
    }

    expect post_move(dev, store, floor_m2: 100, LatLng(35.509, 139.5)).status() == 400
    move = propose_move(dev, store, floor_m2: 100, LatLng(35.50899, 139.5))
    expect "/stores/{hq.get(move).text_at("plan.replaces")}" == store
  })
}

test "a store has one move at a time, and stays as it is until that's over" {
  correction = each(
    `{"position":{"latitude":35.500001,"longitude":139.5}}`,
    `{"operator":"rival","contracts":[]}`,
    `{"closed_on":"2030-01-01"}`,
  )
  with_server(() => {
    Town { hq, dev, ann, store, .. } = set_up_town()
    rejected = propose_move(dev, store, floor_m2: 100)
    expect post_move(dev, store, floor_m2: 100).text_at("error") == "already_moving"
    expect hq.put(store, correction).text_at("error") == "already_moving"
    expect hq.put(store, store_json("Renamed")).status() == 200
    expect reject(hq, rejected).status() == 200

    approved = propose_move(dev, store, floor_m2: 100)
    expect approve(hq, approved).status() == 200
    expect post_move(dev, store, floor_m2: 100).text_at("error") == "already_moving"
    expect hq.put(store, correction).text_at("error") == "already_moving"
    expect hq.put(store, store_json("Corner", [contract_for(ann)])).status() == 200
    expect withdraw(dev, approved).status() == 200
    expect hq.put(store, correction).status() == 200
  })
}

test "the owner who moves is entitled, even with no neighborhood in reach of either place" {
  with_server(() => {
    Town { hq, dev, ann, store, .. } = set_up_town()
    remote = LatLng(35.6, 139.5)
    expect hq.put(store, position_json(remote)).status() == 200
    move = propose_move(dev, store, floor_m2: 100, remote)
    expect dev.get("{move}/estimate").int_at("neighborhoods.size") == 0
    expect approve(hq, move).text_at("error") == "blocked"
    expect act(ann, serve_notice(dev, move), "consent").status() == 200
    expect approve(hq, move).status() == 200
  })
}

test "a mover's silence holds up the site for good, even once her contract is gone" {
  with_server(() => {
    var town = set_up_town()
    move = propose_move(town.dev, town.store, floor_m2: 100)
    case = serve_notice(town.dev, move)
    expect town.hq.put(town.store, `{"contracts":[]}`).status() == 200
    town = town.after_days(400)
    expect approve(town.hq, move).text_at("error") == "blocked"
    expect town.obstacles_to(move) == ["awaiting_answer"]
    expect act(town.dev, case, "refer").status() == 200
    expect act(town.judge, case, "dismiss").status() == 200
    expect approve(town.hq, move).status() == 200
  })
}

test "only a later approval within 2,000 m of the old place keeps a move from being withdrawn" {
  with_server(() => {
    Town { hq, dev, store, .. } = set_up_town()
    expect hq.put(store, `{"contracts":[]}`).status() == 200
    (later, earlier) = (
      propose(dev, "2,000 m", floor_m2: 1, LatLng(35.48201, 139.5)),
      propose(dev, "Next door", floor_m2: 1),
    )
    move = propose_move(dev, store, floor_m2: 100, LatLng(35.508, 139.5))
    beyond = propose(dev, "2,001 m", floor_m2: 1, LatLng(35.518, 139.5))
    for site in [earlier, move, beyond, later] { expect approve(hq, site).status() == 200 }
    expect withdraw(hq, move).text_at("error") == "relied_on"

    expect open_site(hq, later).status() == 201
    expect withdraw(hq, move).status() == 200
  })
}

test "a correction neither makes a move nor undoes one" {
  with_server(() => {
    Town { hq, dev, .. } = set_up_town()
    other = "/stores/{hq.post("/stores", store_json("Other")).text_at("id")}"
    estimate = "{propose(dev, "Kiosk", floor_m2: 1)}/estimate"
    expect hq.put(other, `{"floor_m2":300}`).status() == 200
    expect dev.get(estimate).int_at("impacts.0.sales.baseline_yen") == 250_000

    move = propose_move(dev, other, floor_m2: 100)
    expect approve(hq, move).status() == 200
    expect hq.post("{move}/opening", `{"contracts":[]}`).status() == 200
    far_rival = json.object().put("position", LatLng(36.5, 139.5)).put("operator", "rival").finish()
    expect hq.put(other, far_rival).status() == 200
    expect dev.get(estimate).int_at("impacts.0.sales.baseline_yen") == 250_000
    expect dev.get(estimate).int_at("impacts.0.losses.to_recent_openings_yen") == -750_000
    expect dev.get(estimate).text_at("impacts.0.recent_openings.0.name") == "Other"
    expect dev.get(estimate).int_at("neighborhoods.0.shares.size") == 2

    expect hq.put(other, `{"closed_on":"2027-03-01"}`).status() == 200
    expect dev.get(estimate).int_at("impacts.0.sales.baseline_yen") == 1_000_000
  })
}

test "the largest inputs that the limits allow go through a move" {
  with_server(() => {
    Town { hq, dev, ann, store, .. } = set_up_town()
    expect post_move(dev, "x".repeat(65_000), floor_m2: 100).status() == 400

    // Her sales go from one yen to a trillion.
    (old_one, north) = (hq.get("/neighborhoods").text_at("items.0.id"), LatLng(35.50899, 139.5))
    _ = hq.put("/neighborhoods/{old_one}", neighborhood_json(spending_yen: 1))
    _ = hq.post("/neighborhoods", neighborhood_json(center: north, spending_yen: 1_000_000_000_000))
    move = propose_move(dev, store, floor_m2: 10_000, north)
    told = act(ann, serve_notice(dev, move), "consent")
    expect told.json_at("notice.impact.losses.combined_percent") == "-99999999999900.00"
    expect approve(hq, move).status() == 200
    expect open_site(hq, move).int_at("floor_m2") == 10_000
  })
}

// ## One store, moved again and again

fn Street.move_ann(self, position: LatLng, floor_m2: Int) -> Text {
  propose_move(@town.dev, @anns, floor_m2, position)
}

// Each share's id, and its yen before and after.
fn shares_of(division: Division) -> List<(Text, Int, Int)> {
  division.shares.map(share => (copy share.id, share.before_yen, share.after_yen))
}

fn Street.move_a_few_meters(self) {
  Town { hq, dev, ann, .. } = @town
  expect post_move(dev, @anns, floor_m2: 120, LatLng(36.01, 139.999)).status() == 400
  expect post_move(dev, "unknown", floor_m2: 120, LatLng(36.001, 139.999)).status() == 400
  farthest = post_move(dev, @anns, floor_m2: 120, LatLng(36.00999, 139.999))
  expect farthest.status() == 201
  @town.withdraw(["/sites/{farthest.text_at("id")}"])

  s = @move_ann(LatLng(36.0011, 139.999), floor_m2: 120)
  (anns, bobs) = (impact_on(@town.estimate(s), @anns), impact_on(@town.estimate(s), @bobs))
  expect (anns.losses.combined_yen, bobs.losses.combined_yen) == (3_011_930, -3_011_930)
  expect anns.losses.combined_percent == 1.28 and anns.is_entitled
  expect bobs.losses.combined_percent == -1.40 and not bobs.is_entitled

  store = "/stores/{@anns}"
  again = post_move(dev, @anns, floor_m2: 120, LatLng(36.001, 139.999))
  for refused in [again, hq.put(store, `{"closed_on":"2030-01-01"}`)] {
    expect refused.status() == 409 and refused.text_at("error") == "already_moving"
  }

  renamed = hq.put(store, `{"name":"Ann's corner"}`)
  expect renamed.status() == 200
  expect act(ann, serve_notice(dev, s), "consent").status() == 200
  expect approve(hq, s).status() == 200
  @town.withdraw([s])
  expect hq.get(store).body == renamed.body
}

fn Street.check_the_move_east(self, m: Str) {
  (estimate, site) = (@town.estimate(m), site_id(m))
  expect estimate.neighborhoods.map(it => it.name) == ["West", "Middle", "East"]
  expect estimate.neighborhoods.map(it => it.unserved_after_yen) == [50_000_000, 0, 0]
  expect shares_of(estimate.neighborhoods[0]) == [(@anns, 50_000_000, 0)]
  expect shares_of(estimate.neighborhoods[1])
    == [(@anns, 174_901_062, 0), (@bobs, 25_098_938, 40_355_233), (site, 0, 159_644_767)]
  expect estimate.site_sales_yen == 210_946_651

  (anns, bobs) = (impact_on(estimate, @anns), impact_on(estimate, @bobs))
  expect sales_of(anns) == [235_867_890, 235_867_890, 235_867_890, 210_946_651]
  expect sales_of(bobs) == [214_132_110, 214_132_110, 214_132_110, 189_053_349]
  expect anns.losses.combined_percent == 10.57 and bobs.losses.combined_percent == 11.72
}

fn Street.after_days(self, days: Int) -> Street {
  town = @town.after_days(days)
  Street { ..self, town, bob: log_in("bob") }
}

fn Street.approve_after_silence(edit self, m: Str) {
  (anns_case, bobs_case) = serve_both(@town.dev, m)
  self = @after_days(30)
  early = act(@town.dev, anns_case, "refer")
  expect early.status() == 409 and early.text_at("error") == "wrong_stage"

  self = @after_days(1)
  Town { hq, dev, judge, .. } = @town
  expect approve(hq, m).text_at("error") == "blocked"
    and @town.obstacles_to(m) == ["awaiting_answer"]
  expect hq.get("{m}/file").text_at("obstacles.0.store.id") == @anns
  expect act(dev, bobs_case, "refer").status() == 409
    and act(dev, anns_case, "refer").status() == 200
  expect act_with_yen(judge, anns_case, "award", 2_000_000).status() == 200
  expect approve(hq, m).status() == 200
}

fn Street.propose_to_the_south(self) -> Text {
  propose(@town.dev, "South", floor_m2: 150, LatLng(35.996, 140.002))
}

fn Street.approve_with_consent(self, site: Str) {
  (anns_case, bobs_case) = serve_both(@town.dev, site)
  expect act(@town.ann, anns_case, "consent").status() == 200
  expect act(@bob, bobs_case, "consent").status() == 200
  expect approve(@town.hq, site).status() == 200
}

fn Street.count_on_the_move(self, m: Str) {
  x = @propose_to_the_south()
  (estimate, site) = (@town.estimate(x), Neighbor { id: site_id(m), name: "New corner" })
  expect estimate.neighborhoods.map(it => it.name) == ["Middle", "East"]
  middle = estimate.neighborhoods[0]
  expect middle.shares.map(it => it.name) == ["Ann's corner", "Bob's", "South"]
  expect shares_of(middle)[0] == (@anns, 159_644_767, 138_081_732)
  expect not middle.shares.any(it => it.id == site.id)

  (anns, bobs) = (impact_on(estimate, @anns), impact_on(estimate, @bobs))
  expect sales_of(anns) == [235_867_890, 210_946_651, 210_946_651, 186_932_179]
  expect sales_of(bobs) == [214_132_110, 214_132_110, 189_053_349, 176_497_139]
  expect anns.losses.combined_percent == 20.75 and bobs.losses.combined_percent == 17.58
  expect anns.approved_sites == [] and bobs.approved_sites == [site]
  expect anns.recent_openings == [anns.store] and bobs.recent_openings == []

  @approve_with_consent(x)
  refused = withdraw(@town.dev, m)
  expect refused.status() == 409 and refused.text_at("error") == "relied_on"
  @town.withdraw([x])
}

fn Street.open_the_move_east(self, m: Str) {
  (hq, store) = (@town.hq, "/stores/{@anns}")
  was = json.decode<WithId<Store>>(hq.get(store).body).fields.value
  contract = franchise_contract(@town.ann, starts_on: "2020-04-01")
  expect hq.post("{m}/opening", contracts_json([contract])).status() == 400
  opened = open_site(hq, m)
  expect opened.status() == 200 and hq.get(m).text_at("status") == "opened"

  position = Position { latitude: 36.001, longitude: 140.002 }
  expect opened.body == json.encode(with_id(@anns, Store { ..was, position, floor_m2: 150 }))
  expect hq.get(store).body == opened.body
  expect hq.get("/stores/{site_id(m)}").status() == 404
  expect open_site(hq, m).text_at("error") == "wrong_status"
}

// Returns the path of a site like the one that counted on the move.
fn Street.propose_again_after_a_restart(self, m: Str) -> Text {
  restart()
  y = @propose_to_the_south()
  (anns, bobs) = (impact_on(@town.estimate(y), @anns), impact_on(@town.estimate(y), @bobs))
  expect sales_of(anns) == [235_867_890, 210_946_651, 210_946_651, 186_932_179]
  expect sales_of(bobs) == [214_132_110, 189_053_349, 189_053_349, 176_497_139]
  expect bobs.recent_openings == [Neighbor { id: @anns, name: "Ann's corner" }]
  expect bobs.approved_sites == [] and anns.recent_openings == [anns.store]
  @check_the_move_east(m)
  y
}

// It opens on 2027-04-02.
fn Street.move_again(edit self, y: Str) {
  self = @after_days(1)
  n = @move_ann(LatLng(36.0005, 140), floor_m2: 200)
  (anns, bobs) = (impact_on(@town.estimate(n), @anns), impact_on(@town.estimate(n), @bobs))
  expect sales_of(anns) == [235_867_890, 210_946_651, 210_946_651, 274_366_598]
  expect anns.losses.combined_percent == -16.32 and anns.is_entitled
  expect anns.recent_openings == [anns.store]
  expect sales_of(bobs) == [214_132_110, 189_053_349, 189_053_349, 175_633_402]
  expect bobs.losses.combined_percent == 17.98

  @approve_with_consent(n)
  expect open_site(@town.hq, n).status() == 200
  later = impact_on(@town.estimate(y), @bobs)
  expect sales_of(later) == [214_132_110, 175_633_402, 175_633_402, 166_062_239]
  expect later.losses.combined_percent == 22.45
}

// Corrects the day that his contract starts, and returns what the site would then cost him.
fn Street.impact_on_bob_from(self, starts_on: Str, site: Str) -> Impact {
  @town.start_contract_on(@bobs, @bob, starts_on)
  impact_on(@town.estimate(site), @bobs)
}

fn Street.start_bobs_contract_later(edit self, y: Str) {
  same_day = @impact_on_bob_from("2027-04-02", y)
  expect same_day.sales.baseline_yen == 189_053_349 and same_day.losses.combined_percent == 12.17

  self = @after_days(1)
  next_day = @impact_on_bob_from("2027-04-03", y)
  expect next_day.sales.baseline_yen == 175_633_402 and next_day.losses.combined_percent == 5.45
  expect next_day.recent_openings == [] and not next_day.is_entitled
}

test "a move counts for what it changes, from its proposal until a contract begins after it" {
  with_server(() => {
    var street = set_up_street()
    street.move_a_few_meters()
    m = street.move_ann(LatLng(36.001, 140.002), floor_m2: 150)
    street.check_the_move_east(m)
    street.approve_after_silence(m)
    street.count_on_the_move(m)
    street.open_the_move_east(m)
    y = street.propose_again_after_a_restart(m)
    street.move_again(y)
    street.start_bobs_contract_later(y)
  })
}
