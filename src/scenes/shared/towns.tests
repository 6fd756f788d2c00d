// The towns that the tests of the running server share, and how to change and read them.
import json
import server/scenarios { TestClient, day, move_clock }
import /src/estimate { Estimate }
import /src/impact { Impact, Sales }
import /src/territory { Percent }
import ./bodies {
  LatLng, NewContract, contracts_json, neighborhood_json, position_json, store_json,
}
import ./steps { appoint, contract_for, log_in, measure_walk, sign_up, withdraw }

// One neighborhood, which spends 1,000,000 yen, all of it at Ann's store. Her threshold is 10%.
pub data Town { hq: TestClient, dev: TestClient, ann: TestClient, judge: TestClient, store: Text }

pub fn set_up_town() -> Town {
  (hq, ann) = (log_in("admin"), sign_up("ann"))
  expect hq.post("/neighborhoods", neighborhood_json(spending_yen: 1_000_000)).status() == 201
  id = hq.post("/stores", store_json("Corner", [contract_for(ann)])).text_at("id")
  Town {
    hq,
    dev: appoint(hq, "dev", "developer"),
    ann,
    judge: appoint(hq, "judge", "panel"),
    store: "/stores/{id}",
  }
}

// Lets the days pass, and signs everyone in again.
pub fn Town.after_days(self, days: Int) -> Town {
  move_clock(day * days)
  Town {
    ..self,
    hq: log_in("admin"),
    dev: log_in("dev"),
    ann: log_in("ann"),
    judge: log_in("judge"),
  }
}

pub fn Town.withdraw(self, sites: [Text]) {
  for site in sites { expect withdraw(@dev, site).status() == 200 }
}

// ## Adding to the map

// This and the next two return the new row's id.
pub fn Town.add_neighborhood(self, name: Str, center: LatLng, spending_yen: Int) -> Text {
  reply = @hq.post("/neighborhoods", neighborhood_json(name, center, spending_yen))
  expect reply.status() == 201
  reply.text_at("id")
}

pub fn Town.add_franchise(
  self,
  name: Str,
  owner: TestClient,
  position: LatLng,
  opened_on: Str = "2010-04-01",
  starts_on: Str = "2020-04-01",
) -> Text {
  contract = franchise_contract(owner, starts_on)
  reply =
    @hq.post("/stores", store_json(name, [contract], position, floor_m2: 120, opened_on: opened_on))
  expect reply.status() == 201
  reply.text_at("id")
}

pub fn Town.add_rival(self, position: LatLng, floor_m2: Int) -> Text {
  store = store_json(
    "Rival",
    contracts: [],
    position,
    floor_m2,
    operator: "rival",
    opened_on: "2010-04-01",
  )
  @hq.post("/stores", store).text_at("id")
}

pub fn franchise_contract(owner: TestClient, starts_on: Str) -> NewContract {
  contract_for(owner, starts_on, ends_on: "2035-03-31")
}

// Corrects the first day of the contract for the franchise with this id.
pub fn Town.start_contract_on(self, store: Str, owner: TestClient, starts_on: Str) {
  body = contracts_json([franchise_contract(owner, starts_on)])
  expect @hq.put("/stores/{store}", body).status() == 200
}

// ## Reading a review

// The estimate in the site's file. Until the site is decided, `/estimate` has to give the same.
pub fn Town.estimate(self, site: Str) -> Estimate {
  file = @hq.get("{site}/file")
  estimate = json.decode<Estimate>(file.json_at("estimate"))
  if file.text_at("site.status") == "under_review" {
    expect json.decode<Estimate>(@hq.get("{site}/estimate").body) == estimate
  }

  estimate
}

// `store` is an id.
pub fn impact_on(estimate: Estimate, store: Str) -> Impact {
  estimate.impacts.first_where(it => it.store.id == store) else panic("the store is assessed")
}

pub fn sales_of(impact: Impact) -> List<Int> {
  Sales { baseline_yen, today_yen, before_yen, after_yen } = impact.sales
  [baseline_yen, today_yen, before_yen, after_yen]
}

pub fn Town.obstacles_to(self, site: Str) -> List<Text> {
  file = @hq.get("{site}/file")
  List.filled_by(file.int_at("obstacles.size"), at => file.text_at("obstacles.{at}.reason"))
}

// One of the losses that Ann's notice tells her of.
pub fn Town.loss_in(self, case: Str, figure: Str) -> Text {
  @ann.get(case).json_at("notice.impact.losses.{figure}")
}

// ## A street

// Three neighborhoods in a row, with Ann's store and Bob's. `anns` and `bobs` are the stores' ids.
pub data Street { town: Town, bob: TestClient, anns: Text, bobs: Text }

pub fn set_up_street() -> Street {
  (town, bob) = (set_up_town(), sign_up("bob"))
  _ = town.add_neighborhood("West", LatLng(36, 139.992), spending_yen: 50_000_000)
  _ = town.add_neighborhood("Middle", LatLng(36, 140), spending_yen: 200_000_000)
  _ = town.add_neighborhood("East", LatLng(36, 140.004), spending_yen: 200_000_000)
  anns = town.add_franchise("Ann's", town.ann, LatLng(36.001, 139.999))
  bobs = town.add_franchise("Bob's", bob, LatLng(35.999, 140.004))
  Street { town, bob, anns, bobs }
}

// ## A block

// One neighborhood, with Ann's store to its north and a rival's to its south. Each of the three
// fields after `town` is an id.
pub data Block { town: Town, neighborhood: Text, anns: Text, rivals: Text }

// These are their latitudes. All three are at longitude 140.
pub fn set_up_block(center: F64, anns: F64, rivals: F64) -> Block {
  town = set_up_town()
  Block {
    neighborhood: town.add_neighborhood("Honcho", LatLng(center, 140), spending_yen: 200_000_000),
    anns: town.add_franchise("Ann's", town.ann, LatLng(anns, 140)),
    rivals: town.add_rival(LatLng(rivals, 140), floor_m2: 120),
    town,
  }
}

pub fn Block.impact_on_ann(self, site: Str) -> Impact { impact_on(@town.estimate(site), @anns) }

// The rival's walk, and Ann's combined loss.
pub fn Block.walk_and_loss(self, site: Str) -> (Int?, Percent) {
  estimate = @town.estimate(site)
  (
    estimate.neighborhoods[0].shares.first_where(it => it.id == @rivals)?.walk_m,
    impact_on(estimate, @anns).losses.combined_percent,
  )
}

pub fn Block.measure_rival(self, walk_m: Int) {
  expect measure_walk(@town.hq, @neighborhood, @rivals, walk_m).status() == 200
}

pub fn Block.correct_rival(self, latitude: F64) {
  body = position_json(LatLng(latitude, 140))
  expect @town.hq.put("/stores/{@rivals}", body).status() == 200
}
