// One day on one block, in which corrections, a move and three sites each build on the last.
import server/scenarios { Reply }
import /src/main { with_server }
import ./shared/bodies { LatLng, neighborhood_json, without_field }
import ./shared/steps {
  act, act_with_yen, approve, measure_walk, newest_case, open_site, propose, propose_move,
  serve_notice, sign_up, site_id,
}
import ./shared/towns { Block, Town, impact_on, sales_of, set_up_block }

with scenarios

fn Block.propose_to_the_east(self, name: Str) -> Text {
  propose(@town.dev, name, floor_m2: 150, LatLng(38, 140.005))
}

// The walk to the shop with this id from each of the site's neighborhoods, oldest first.
fn Block.walks_to(self, shop: Str, site: Str) -> List<Int?> {
  neighborhoods = @town.estimate(site).neighborhoods
  neighborhoods.map(it => it.shares.first_where(share => share.id == shop)?.walk_m)
}

fn Block.correct_the_rival_and_back(self, s: Str) {
  @measure_rival(walk_m: 900)
  expect @walk_and_loss(s) == (900, 22.56)
  @correct_rival(latitude: 37.997)
  expect @walk_and_loss(s) == (435, 18.23)
  @correct_rival(latitude: 37.999)
  expect @walk_and_loss(s) == (900, 22.56)
}

fn Block.correct_b(self, b: Str, center: LatLng) -> Reply {
  @town.hq.put("/neighborhoods/{b}", neighborhood_json("B", center, spending_yen: 200_000_000))
}

fn Block.correct_one_center_onto_another(self, s: Str) {
  b = @town.add_neighborhood("B", LatLng(38.0005, 140), spending_yen: 200_000_000)
  expect measure_walk(@town.hq, b, @rivals, walk_m: 400).status() == 200
  before = @town.estimate(s)
  refused = @correct_b(b, center: LatLng(38, 140))
  expect refused.status() == 409 and refused.text_at("error") == "walks_differ"
  expect @town.estimate(s) == before

  expect @correct_b(b, center: LatLng(38.000001, 140)).status() == 200
  expect @walks_to(@rivals, s) == [900, 400]
  expect @impact_on_ann(s).losses.combined_percent == 20.41
}

// Returns the path of Ann's case against her move.
fn Block.move_ann_by_11_m(self, s: Str) -> Text {
  Town { hq, dev, ann, .. } = @town
  expect measure_walk(hq, @neighborhood, @anns, walk_m: 600).status() == 200
  m = propose_move(dev, @anns, floor_m2: 120, LatLng(38.0021, 140))
  expect @walks_to(@anns, m)[0] == 600 and @walks_to(site_id(m), m)[0] == 305
  expect measure_walk(hq, @neighborhood, site_id(m), walk_m: 500).status() == 200
  expect @impact_on_ann(m).losses.combined_percent == -3.72

  case = serve_notice(dev, m)
  expect act(ann, case, "consent").status() == 200
  expect approve(hq, m).status() == 200 and open_site(hq, m).status() == 200
  expect @walks_to(@anns, s)[0] == 500
  impact = @impact_on_ann(s)
  expect sales_of(impact) == [279_910_635, 279_910_635, 279_910_635, 191_874_087]
  expect impact.losses.combined_percent == 31.46
  case
}

// Returns the path of her case.
fn Town.consent_after_a_referral(self, s: Str) -> Text {
  case = serve_notice(@dev, s)
  expect act_with_yen(@ann, case, "offer", 3_000_000).status() == 200
  expect act_with_yen(@dev, case, "offer", 1_000_000).status() == 200
  expect act(@dev, case, "refer").status() == 200
  late = act_with_yen(@ann, case, "accept", 1_000_000)
  expect late.status() == 409 and late.text_at("error") == "wrong_stage"

  consented = act(@ann, case, "consent")
  expect consented.status() == 200 and consented.text_at("stage.name") == "consented"
  expect @judge.get("/appeals").int_at("items.size") == 0
  expect act(@judge, case, "dismiss").status() == 404
  expect approve(@hq, s).status() == 200
  expect @hq.get("{s}/file").int_at("compensation_yen") == 0
  case
}

fn Town.withdraw_after_the_decision(self, s: Str) {
  decided = @hq.get("{s}/file")
  @withdraw([s])
  file = @hq.get("{s}/file")
  expect file.status() == 200 and file.text_at("site.status") == "withdrawn"
  expect without_field(file.body, "site") == without_field(decided.body, "site")
}

// Returns the path of Ann's case.
fn Town.withdraw_before_a_decision(self, t: Str) -> Text {
  case = serve_notice(@dev, t)
  @withdraw([t])
  file = @hq.get("{t}/file")
  expect file.status() == 409 and file.text_at("error") == "review_over"
  expect @ann.get(case).text_at("stage.name") == "notified"
  case
}

fn cases_in(page: Reply) -> List<Text> {
  List.filled_by(page.int_at("items.size"), at => "/cases/{page.text_at("items.{at}.id")}")
}

fn Town.page_through(self, newest_first: [Text]) {
  first = @ann.get("/cases?limit=2")
  last = @ann.get("/cases?limit=2&from={first.text_at("next")}")
  expect cases_in(first) == newest_first[..2] and cases_in(last) == newest_first[2..]
  expect last.json_at("next") == "null"
  expect [200, 0, 201].map(limit => @ann.get("/cases?limit={limit}").status()) == [200, 400, 400]
}

fn Block.start_bobs_contract_a_day_sooner(self) {
  bob = sign_up("bob")
  bobs = @town.add_franchise("Bob's", bob, LatLng(38, 139.998), starts_on: "2027-03-02")
  u = @propose_to_the_east("U")
  expect @walks_to(bobs, u)[0] == 228
  expect @town.estimate(u).impacts.map(it => it.store.id) == [@anns]
  expect serve_notice(@town.dev, u) == newest_case(@town.ann)

  @town.start_contract_on(bobs, bob, starts_on: "2027-03-01")
  his = impact_on(@town.estimate(u), bobs)
  expect sales_of(his) == [268_189_741, 262_976_133, 262_976_133, 231_501_636]
  expect his.losses.combined_percent == 13.68
  expect serve_notice(@town.dev, u) == newest_case(bob)
}

test "walks, a move, cases and files all follow a day's changes to one block" {
  with_server(() => {
    block = set_up_block(center: 38, anns: 38.002, rivals: 37.999)
    s = block.propose_to_the_east("S")
    block.correct_the_rival_and_back(s)
    block.correct_one_center_onto_another(s)
    m_case = block.move_ann_by_11_m(s)
    s_case = block.town.consent_after_a_referral(s)
    block.town.withdraw_after_the_decision(s)
    t_case = block.town.withdraw_before_a_decision(block.propose_to_the_east("T"))
    block.town.page_through([t_case, s_case, m_case])
    block.start_bobs_contract_a_day_sooner()
  })
}
