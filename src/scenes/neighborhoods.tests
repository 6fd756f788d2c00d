// A case's neighborhoods, which show where its store would lose its trade.
import json
import server/scenarios { TestClient, anonymous }
import /src/breakdown { Breakdown, NeighborhoodLoss }
import /src/main { with_server }
import ./shared/bodies { LatLng, store_json }
import ./shared/steps {
  act, appoint, approve, contract_for, log_in, measure_walk, propose, propose_move, reject, restart,
  serve_at, serve_both, serve_notice, sign_up, site_id,
}
import ./shared/towns { Street, Town, set_up_street, set_up_town }

with scenarios

// Four neighborhoods around Ann's store and a rival's. `anns` and `rivals` are the stores' ids.
data Crossroads { town: Town, anns: Text, rivals: Text }

fn set_up_crossroads() -> Crossroads {
  town = set_up_town()
  _ = town.add_neighborhood("West", LatLng(37, 139.992), spending_yen: 60_000_000)
  _ = town.add_neighborhood("Middle", LatLng(37, 140), spending_yen: 200_000_000)
  _ = town.add_neighborhood("East", LatLng(37, 140.01), spending_yen: 100_000_000)
  _ = town.add_neighborhood("North", LatLng(37.006, 140), spending_yen: 80_000_000)
  anns = town.add_franchise("Ann's", town.ann, LatLng(37.001, 139.999))
  rivals = town.add_rival(LatLng(36.998, 140.002), floor_m2: 150)
  Crossroads { town, anns, rivals }
}

fn neighborhoods_of(client: TestClient, case: Str) -> List<NeighborhoodLoss> {
  json.decode<Breakdown>(client.get("{case}/neighborhoods").body).neighborhoods
}

fn losses_in(neighborhoods: [NeighborhoodLoss]) -> List<(Text, Int)> {
  neighborhoods.map(it => (copy it.name, it.loss_yen))
}

// Each share's id, its walk, and its yen before and after.
fn walks_in(neighborhood: NeighborhoodLoss) -> List<(Text, Int, Int, Int)> {
  neighborhood.shares.map(it => (copy it.id, it.walk_m, it.before_yen, it.after_yen))
}

fn is_review_over(client: TestClient, case: Str) -> Bool {
  reply = client.get("{case}/neighborhoods")
  reply.status() == 409 and reply.text_at("error") == "review_over"
}

fn Crossroads.check_first_reading(self, site: Str, case: Str) {
  expect @town.loss_in(case, "to_this_site_yen") == "68685210"
  expect @town.ann.get("{case}/neighborhoods").text_at("as_of") == "2027-03-01"
  listed = neighborhoods_of(@town.ann, case)
  expect losses_in(listed) == [("North", 47_668_799), ("Middle", 21_016_411)]
  expect listed.map(it => it.spending_yen) == [80_000_000, 200_000_000]
  expect walks_in(listed[1]) == [
    (@anns, 185, 152_576_525, 131_560_114),
    (@rivals, 371, 47_423_475, 40_891_203),
    (site, 452, 0, 27_548_683),
  ]
}

fn Crossroads.check_readers(self, case: Str, member: TestClient) {
  Town { hq, dev, ann, judge, .. } = @town
  path = "{case}/neighborhoods"
  hers = ann.get(path).body
  expect dev.get(path).body == hers and hq.get(path).body == hers
  for stranger in [member, appoint(hq, "other", "developer"), judge] {
    expect stranger.get(path).status() == 404
    expect stranger.get(path).text_at("error") == stranger.get(case).text_at("error")
  }

  expect ann.get("/cases/unknown/neighborhoods").status() == 404
  expect anonymous().get(path).status() == 401
  expect act(ann, case, "appeal").status() == 200
  expect judge.get(path).body == hers and ann.get(path).body == hers
}

fn Crossroads.measure_walks(self, site: Str, case: Str) {
  Town { hq, ann, .. } = @town
  [north, middle] = neighborhoods_of(ann, case) else panic("two are listed")
  expect measure_walk(hq, middle.id, site, walk_m: 900).status() == 200
  listed = neighborhoods_of(ann, case)
  expect listed[0] == north and losses_in(listed[1..]) == [("Middle", 5_909_603)]
  expect walks_in(listed[1])[2] == (site, 900, 0, 7_746_413)
  expect @town.loss_in(case, "to_this_site_yen") == "68685210"
  restart()
  expect neighborhoods_of(ann, case) == listed

  expect measure_walk(hq, north.id, @anns, walk_m: 1001).status() == 200
  expect neighborhoods_of(ann, case) == listed[1..]
  expect hq.get("/sites/{site}/estimate").json_at("impacts.0.is_entitled") == "false"
}

fn Crossroads.move_ann(self) {
  Town { hq, dev, ann, .. } = @town
  m = propose_move(dev, @anns, floor_m2: 150, LatLng(37.001, 140.004))
  case = serve_notice(dev, m)
  listed = neighborhoods_of(ann, case)
  expect losses_in(listed)
    == [("Middle", 78_555_492), ("West", 60_000_000), ("East", -65_148_566), ("North", -80_000_000)]
  expect listed.sum(it => it.loss_yen) == -6_593_074
  expect @town.loss_in(case, "to_this_site_yen") == "-6593074"
  expect listed[1].unserved_after_yen == 60_000_000 and listed[3].unserved_before_yen == 80_000_000
  expect walks_in(listed[3]) == [(site_id(m), 858, 0, 80_000_000)]

  expect act(ann, case, "consent").status() == 200
  expect neighborhoods_of(ann, case) == listed
  expect approve(hq, m).status() == 200 and is_review_over(ann, case)
}

test "a case's neighborhoods follow today's map until the review is over" {
  with_server(() => {
    (crossroads, member) = (set_up_crossroads(), sign_up("member"))
    (s, case) = serve_at(crossroads.town.dev, LatLng(37.002, 140.003))
    crossroads.check_first_reading(site_id(s), case)
    crossroads.check_readers(case, member)
    crossroads.measure_walks(site_id(s), case)
    crossroads.town.withdraw([s])
    expect is_review_over(crossroads.town.ann, case)
    expect member.get("{case}/neighborhoods").status() == 404
    crossroads.move_ann()
  })
}

test "a case's neighborhoods have no other owner's share, even at the site that he moves to" {
  with_server(() => {
    Street { town, bob, anns, bobs } = set_up_street()
    move = propose_move(town.dev, bobs, floor_m2: 300, LatLng(36, 140.001))
    (anns_case, bobs_case) = serve_both(town.dev, move)
    for reader in [town.ann, town.dev, town.hq] {
      listed = neighborhoods_of(reader, anns_case)
      expect listed.map(it => it.shares.map(share => copy share.id)) == [[anns], [anns]]
    }

    site = site_id(move)
    listed = neighborhoods_of(bob, bobs_case)
    expect listed.map(it => it.shares.map(share => copy share.id)) == [[bobs, site], [bobs, site]]
    expect bob.get("{anns_case}/neighborhoods").status() == 404
  })
}

test "an owner doesn't see her former store's neighborhoods while it's someone else's" {
  with_server(() => {
    Town { hq, dev, ann, judge, store } = set_up_town()
    site = propose(dev, "Station", floor_m2: 25)
    case = serve_notice(dev, site)
    _ = act(ann, case, "appeal")
    listed = neighborhoods_of(ann, case)

    // Her contract ends today, and Bo's begins the day after tomorrow.
    hers = contract_for(ann, ends_on: "2027-03-01")
    his = contract_for(sign_up("bo"), starts_on: "2027-03-03")
    expect hq.put(store, store_json("Corner", [hers, his])).status() == 200
    var town = Town { hq, dev, ann, judge, store }.after_days(1)
    expect neighborhoods_of(town.ann, case) == listed
    expect town.ann.get("{case}/neighborhoods").text_at("as_of") == "2027-03-02"

    town = town.after_days(1)
    refused = town.ann.get("{case}/neighborhoods")
    expect refused.status() == 403 and refused.text_at("error") == "changed_hands"
    for reader in [town.dev, town.judge] { expect neighborhoods_of(reader, case) == listed }
    expect neighborhoods_of(log_in("bo"), serve_notice(town.dev, site)) == listed

    expect reject(town.hq, site).status() == 200
    expect is_review_over(town.ann, case)
  })
}

test "a store that has closed has no neighborhoods, and reading them changes nothing" {
  with_server(() => {
    Town { hq, dev, ann, store, .. } = set_up_town()
    site = propose(dev, "Station", floor_m2: 25)
    case = serve_notice(dev, site)
    file = hq.get("{site}/file").body
    expect losses_in(neighborhoods_of(ann, case)) == [("Honcho", 200_000)]
    expect hq.get("{site}/file").body == file

    expect hq.put(store, `{"closed_on":"2027-03-01"}`).status() == 200
    expect ann.get("{case}/neighborhoods").body == `{"as_of":"2027-03-01","neighborhoods":[]}`
  })
}
