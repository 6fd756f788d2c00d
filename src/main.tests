// These tests run the real server on a simulated network, disk and clock.
import json
import tasks
import server/access_test { Customer }
import server/request_search
import server/scenarios { Reply, TestClient, anonymous, day, move_clock }
import server/two_worlds
import ./access { Role }
import ./breakdown { Breakdown, NeighborhoodLoss }
import ./geo { Position }
import ./replies { WithId, with_id }
import ./territory { Percent, Store }
import ./impact { Impact, Neighbor, Sales }
import ./trade { Division }
import ./scenes/shared/steps {
  act, act_with_yen, appoint, approve, contract_for, earlier_objections, id_of, log_in,
  measure_walk, newest_case, open_site, post_move, propose, propose_move, reject, restart, serve_at,
  serve_both, serve_notice, serve_notices, set_role, sign_up, site_id, withdraw,
}
import ./scenes/shared/towns {
  Block, Street, Town, franchise_contract, impact_on, sales_of, set_up_block, set_up_street,
  set_up_town,
}
import ./scenes/shared/bodies {
  LatLng, NewContract, contracts_json, here, neighborhood_json, position_json, store_json,
}

with scenarios

pub fn with_server(scene: fn()) {
  scenarios.run(main, settings: ["ADMIN_NAME=admin", "ADMIN_PASSWORD=admin password"], scene)
}

// ## Accounts

test "headquarters gives and takes away roles, but not its own" {
  with_server(() => {
    admin = log_in("admin")
    (hq, ann) = (appoint(admin, "hq", "headquarters"), sign_up("ann"))
    expect set_role(ann, ann, "developer").status() == 403
    expect ann.get("/people").status() == 403
    expect hq.get("/people").text_at("items.2.role") == "member"

    expect set_role(hq, ann, "developer").text_at("role") == "developer"
    expect ann.get("/neighborhoods").status() == 200
    expect set_role(hq, ann, "member").status() == 200
    expect ann.get("/neighborhoods").status() == 403

    expect set_role(hq, hq, "panel").status() == 403
    expect set_role(hq, ann, "administrator").status() == 403
    expect hq.put("/people/nobody/role", `{"role":"panel"}`).status() == 404
  })
}

test "an administrator takes away another's access, from their next request" {
  with_server(() => {
    Town { hq: first, dev, .. } = set_up_town()
    (kei, hq) = (appoint(first, "kei", "administrator"), appoint(first, "hq", "headquarters"))
    file = "{propose(dev, "Station", floor_m2: 25)}/file"
    for refused in [set_role(kei, kei, "member"), set_role(hq, kei, "member")] {
      expect refused.status() == 403 and refused.text_at("error") == "outranked"
    }

    expect first.get(file).status() == 200
    expect set_role(kei, first, "member").status() == 200
    expect first.get("/people").status() == 403 and first.get(file).status() == 404

    restart()
    expect first.get("/me").text_at("role") == "member"
    expect log_in("admin").get("/people").status() == 403
  })
}

test "each role can be taken away by someone, and nobody changes their own" {
  (own, theirs) = (each(Role.all), each(Role.all))
  with_server(() => {
    admin = log_in("admin")
    (kei, mio) = (appoint(admin, "kei", own.name), appoint(admin, "mio", theirs.name))
    for new in Role.all {
      is_allowed = own is :administrator
        or (own is :headquarters
          and theirs is not :headquarters | :administrator
          and new is not :administrator)
      expect set_role(kei, kei, new.name).status() == 403
      expect set_role(kei, mio, new.name).status() == if is_allowed { 200 } else { 403 }
      expect mio.get("/me").text_at("role") == if is_allowed { new.name } else { theirs.name }
      expect set_role(admin, mio, theirs.name).status() == 200
    }
  })
}

test "a new password ends the old sessions" {
  with_server(() => {
    ann = sign_up("ann")
    changed =
      ann.put("/me/password", `{"old_password":"ann password","new_password":"another one"}`)
    expect ann.get("/me").status() == 401
    expect anonymous().with_login(changed).get("/me").text_at("name") == "ann"
  })
}

// ## The map

test "only headquarters adds a neighborhood, and only in Japan" {
  with_server(() => {
    hq = log_in("admin")
    expect hq.post("/neighborhoods", neighborhood_json(spending_yen: 1_000)).int_at("spending_yen")
      == 1000
    expect hq.post("/neighborhoods", neighborhood_json(center: LatLng(139.5, 139.5))).status()
      == 400
    expect hq.post("/neighborhoods", neighborhood_json(spending_yen: -1)).status() == 400
    expect sign_up("ann").post("/neighborhoods", neighborhood_json()).status() == 403
    expect anonymous().post("/neighborhoods", neighborhood_json()).status() == 401
  })
}

test "neighborhoods are corrected, and listed a page at a time" {
  with_server(() => {
    hq = log_in("admin")
    ids = List.filled_by(3, _ => hq.post("/neighborhoods", neighborhood_json()).text_at("id"))
    expect hq.put("/neighborhoods/{ids[2]}", neighborhood_json(spending_yen: 7)).status() == 200
    expect hq.put("/neighborhoods/nowhere", neighborhood_json()).status() == 404

    next = hq.get("/neighborhoods?limit=2").text_at("next")
    rest = hq.get("/neighborhoods?from={next}")
    expect rest.int_at("items.size") == 1 and rest.int_at("items.0.spending_yen") == 7
  })
}

test "a store's dates and contracts have to make sense" {
  with_server(() => {
    (hq, ann) = (log_in("admin"), sign_up("ann"))
    contract = contract_for(ann)
    good = store_json("Corner", [contract])
    id = hq.post("/stores", good).text_at("id")
    for bad in [
      store_json("Corner", [contract], opened_on: "2027-03-02"),
      store_json("Corner", [contract], opened_on: "2015-01-01", closed_on: "2014-12-31"),
      store_json("Corner", [NewContract { ..contract, ends_on: "2019-12-31" }]),
      store_json("Corner", [contract], operator: "rival"),
      store_json("Corner", [NewContract { ..contract, owner: "nobody" }]),
      store_json("Corner", [contract, contract]),
      store_json("Corner", [NewContract { ..contract, threshold_percent: 101 }]),
    ] {
      expect hq.post("/stores", bad).status() == 400
      expect hq.put("/stores/{id}", bad).status() == 400
    }

    expect ann.put("/stores/{id}", good).status() == 403
    expect hq.put("/stores/nowhere", good).status() == 404
  })
}

fn without_field(body: Str, name: Str) -> Text {
  fields = json.parse(body)
  rest = fields.root().entries().filter(it => it.name != name)
  "\{{rest.map(it => "{json.quote(it.name)}:{it.value.json()}").join(",")}}"
}

test "a correction that leaves out a store's contracts doesn't cost its owner their say" {
  with_server(() => {
    Town { hq, dev, ann, store, .. } = set_up_town()
    renamed = without_field(store_json("Renamed"), "contracts")
    expect hq.put(store, renamed).text_at("name") == "Renamed"
    expect approve(hq, propose(dev, "Station", floor_m2: 100)).status() == 409
    expect ann.get(store).int_at("contracts.size") == 1
  })
}

test "a field that's left out of a correction is kept, or the correction is refused" {
  with_server(() => {
    (hq, ann) = (log_in("admin"), sign_up("ann"))
    closing = store_json("Corner", [contract_for(ann)], closed_on: "2030-01-01")
    for (path, whole) in [("/neighborhoods", neighborhood_json()), ("/stores", closing)] {
      id = hq.post(path, whole).text_at("id")
      saved = hq.get(path).body
      fields = json.parse(whole)
      for left_out in fields.root().entries() {
        _ = hq.put("{path}/{id}", without_field(whole, left_out.name))
        expect hq.get(path).body == saved
      }
    }
  })
}

test "a store reopens, or loses its contracts, when a correction says so" {
  with_server(() => {
    Town { hq, ann, store, .. } = set_up_town()
    expect hq.put(store, `{"closed_on":"2027-03-01"}`).text_at("closed_on") == "2027-03-01"
    expect hq.put(store, `{"operator":"rival"}`).status() == 400
    expect hq.put(store, `{"contract":[]}`).status() == 400
    expect hq.put(store, `{"closed_on":null,"contracts":[]}`).status() == 200
    expect not hq.get(store).contains("closed_on") and ann.get(store).status() == 404
  })
}

test "a store's record shows a contract only to its owner and headquarters" {
  with_server(() => {
    (hq, ann, bo) = (log_in("admin"), sign_up("ann"), sign_up("bo"))
    dev = appoint(hq, "dev", "developer")
    id = hq.post("/stores", store_json("Corner", [contract_for(ann)])).text_at("id")
    expect hq.get("/stores").int_at("items.0.contracts.size") == 1
    expect dev.get("/stores").int_at("items.0.contracts.size") == 0
    expect bo.get("/stores").int_at("items.size") == 0
    expect bo.get("/stores/{id}").status() == 404

    renewal =
      contract_for(ann, starts_on: "2035-01-01", ends_on: "2049-12-31", threshold_percent: 5)
    earlier = contract_for(bo, starts_on: "2015-01-01", ends_on: "2019-12-31", threshold_percent: 5)
    contracts: List<NewContract> = [earlier, contract_for(ann), renewal]
    expect hq.put("/stores/{id}", store_json("Corner", contracts)).status() == 200
    expect ann.get("/stores").int_at("items.size") == 1
    expect ann.get("/stores/{id}").int_at("contracts.size") == 2
    expect bo.get("/stores/{id}").int_at("contracts.size") == 1
  })
}

// ## Sites

test "a site is handled by its developer and headquarters, and withdrawn once" {
  with_server(() => {
    hq = log_in("admin")
    (dev, other) = (appoint(hq, "dev", "developer"), appoint(hq, "other", "developer"))
    site = propose(dev, "Station", floor_m2: 100)
    expect hq.post("/sites", dev.get(site).json_at("plan")).status() == 403
    expect dev.get("/sites").int_at("items.size") == 1
      and hq.get("/sites").int_at("items.size") == 1
    expect other.get("/sites").int_at("items.size") == 0
    expect other.get(site).status() == 404 and withdraw(other, site).status() == 404

    expect withdraw(dev, site).text_at("status") == "withdrawn"
    expect withdraw(hq, site).text_at("error") == "wrong_status"
    expect hq.get(site).text_at("history.1.by") == id_of(dev)
  })
}

test "an estimate divides each neighborhood in reach among the stores that are open" {
  with_server(() => {
    hq = log_in("admin")
    dev = appoint(hq, "dev", "developer")

    // One is 334 m south. The other is 778 m north, which is a walk of 1,012.
    _ = hq.post("/neighborhoods", neighborhood_json(center: LatLng(35.497, 139.5)))
    _ = hq.post("/neighborhoods", neighborhood_json(center: LatLng(35.507, 139.5)))
    _ = hq.post("/stores", store_json("Corner"))
    _ = hq.post("/stores", store_json("Far", position: LatLng(35.51, 139.5)))
    _ = hq.post("/stores", store_json("Shut", closed_on: "2027-03-01"))
    _ = propose(dev, "Only proposed", floor_m2: 100)
    site = propose(dev, "Station", floor_m2: 300)

    estimate = dev.get("{site}/estimate")
    expect estimate.int_at("site_sales_yen") == 750
    expect estimate.int_at("neighborhoods.size") == 1
    expect estimate.int_at("neighborhoods.0.unserved_after_yen") == 0
    expect estimate.int_at("neighborhoods.0.shares.size") == 2
    expect estimate.json_at("neighborhoods.0.shares.0")
      .ends_with(`"name":"Corner","walk_m":435,"before_yen":1000,"after_yen":250}`)

    _ = withdraw(dev, site)
    expect dev.get("{site}/estimate").text_at("error") == "review_over"
  })
}

test "a measured walk takes the place of the estimated one, until an end moves" {
  with_server(() => {
    hq = log_in("admin")
    dev = appoint(hq, "dev", "developer")
    id = hq.post("/neighborhoods", neighborhood_json(center: LatLng(35.507, 139.5))).text_at("id")
    site = propose(dev, "Station", floor_m2: 100)
    expect measure_walk(dev, id, site_id(site), walk_m: 800).status() == 403
    expect measure_walk(hq, id, site_id(site), walk_m: 777).status() == 400
    expect measure_walk(hq, id, "nowhere", walk_m: 800).status() == 404

    expect measure_walk(hq, id, site_id(site), walk_m: 1000).status() == 200
    expect dev.get("{site}/estimate").int_at("neighborhoods.0.shares.0.walk_m") == 1000
    expect measure_walk(hq, id, site_id(site), walk_m: 1001).status() == 200
    expect dev.get("{site}/estimate").int_at("neighborhoods.size") == 0

    _ = hq.put("/neighborhoods/{id}", neighborhood_json(center: LatLng(35.497, 139.5)))
    expect dev.get("{site}/estimate").int_at("neighborhoods.0.shares.0.walk_m") == 435
  })
}

// ## Cases

test "notice is served once, and only on an owner whose loss passes the threshold" {
  with_server(() => {
    Town { dev, ann, .. } = set_up_town()
    small = propose(dev, "Kiosk", floor_m2: 11)
    expect serve_notices(dev, small).size == 0
    expect ann.get("/cases").int_at("items.size") == 0

    site = propose(dev, "Station", floor_m2: 25)
    case = serve_notice(dev, site)
    expect serve_notices(dev, site).size == 0
    expect dev.get("{site}/cases").int_at("items.size") == 1
    expect ann.get("/cases").text_at("items.0.site.plan.name") == "Station"
    expect ann.get(case).int_at("notice.impact.losses.combined_yen") == 200_000
    expect ann.get(case).text_at("notice.answer_by") == "2027-03-31"
    expect ann.get("{site}/estimate").status() == 404
    expect sign_up("bo").get(case).status() == 404

    _ = serve_notice(dev, propose(dev, "Later", floor_m2: 25))
    expect ann.get("/cases").text_at("items.0.site.plan.name") == "Later"
  })
}

test "only the owner consents, and consent is final" {
  with_server(() => {
    Town { hq, dev, ann, .. } = set_up_town()
    case = serve_notice(dev, propose(dev, "Station", floor_m2: 25))
    expect act(hq, case, "consent").status() == 403 and act(dev, case, "consent").status() == 403
    expect act(ann, case, "consent").text_at("stage.name") == "consented"
    expect act(ann, case, "appeal").text_at("error") == "wrong_stage"
    expect hq.get(case).text_at("history.0.by") == id_of(ann)
  })
}

test "the panel sees a case once it's appealed, and rules on it once" {
  with_server(() => {
    Town { hq, dev, ann, judge, .. } = set_up_town()
    case = serve_notice(dev, propose(dev, "Station", floor_m2: 25))
    expect judge.get(case).status() == 404
    expect ann.post("{case}/actions", `{"action":"appeal"}`).status() == 400
    expect act(ann, case, "appeal").text_at("stage.name") == "appealed"
    expect judge.get("/appeals").text_at("items.0.history.0.statement") == "My reasons"
    expect ann.get("/appeals").status() == 403

    expect act(hq, case, "dismiss").status() == 403 and act(ann, case, "uphold").status() == 403
    expect act_with_yen(judge, case, "award", 0).status() == 400
    expect act_with_yen(judge, case, "award", 500).json_at("stage")
      == `{"name":"awarded","yen":500}`
    expect act(judge, case, "dismiss").status() == 409
    expect judge.get("/appeals").int_at("items.size") == 0
  })
}

test "nobody rules on their own case or site, or on a site that's withdrawn" {
  with_server(() => {
    Town { hq, dev, ann, judge, .. } = set_up_town()
    site = propose(dev, "Station", floor_m2: 25)
    case = serve_notice(dev, site)
    _ = act(ann, case, "appeal")
    for person in [ann, dev] { _ = set_role(hq, person, "panel") }

    expect ann.get("/appeals").text_at("error") == "is_owner"
    expect dev.get("/appeals").int_at("items.size") == 0

    expect act(ann, case, "uphold").status() == 403 and act(dev, case, "dismiss").status() == 404
    _ = withdraw(hq, site)
    expect judge.get("/appeals").int_at("items.size") == 0
    expect act(judge, case, "uphold").text_at("error") == "review_over"
  })
}

test "whoever served a case's notice or acted in it for the chain can't judge it" {
  part = each("serve", "offer", "refer")
  with_server(() => {
    Town { hq, dev, ann, judge, .. } = set_up_town()
    kei = appoint(hq, "kei", "headquarters")
    case =
      serve_notice(if part == "serve" { kei } else { dev }, propose(dev, "Station", floor_m2: 25))
    _ = act_with_yen(ann, case, "offer", 3_000_000)
    if part == "offer" {
      expect act_with_yen(kei, case, "offer", 1_000_000).status() == 200
    }

    expect act(if part == "refer" { kei } else { dev }, case, "refer").status() == 200
    expect act(ann, case, "appeal").status() == 200
    other = serve_notice(dev, propose(dev, "Other", floor_m2: 25))
    _ = act(ann, other, "appeal")

    expect set_role(hq, kei, "panel").status() == 200
    appeals = kei.get("/appeals")
    expect appeals.int_at("items.size") == 1 and "/cases/{appeals.text_at("items.0.id")}" == other
    expect kei.get(case).status() == 404 and act(kei, case, "dismiss").status() == 404
    expect act(judge, case, "dismiss").status() == 200 and kei.get(case).status() == 404
    expect act(kei, other, "dismiss").status() == 200 and kei.get(other).status() == 200
  })
}

test "an owner can't use any role to read or end another owner's case" {
  role = each("panel", "developer", "headquarters")
  with_server(() => {
    Town { hq, dev, ann, judge, store } = set_up_town()
    (site, bo) = (propose(dev, "Station", floor_m2: 100), appoint(hq, "bo", role))
    bos_site = if role == "developer" { propose(bo, "Bo's own", floor_m2: 100) } else { site }
    bos_store = hq.post("/stores", store_json("Next door", [contract_for(bo)])).text_at("id")
    expect serve_notices(dev, site).size == 2
    case = newest_case(ann)
    expect act(ann, case, "appeal").status() == 200

    // Bo's case outlasts his contract, and so does his interest in the site.
    for has_contract in [true, false] {
      contracts: List<NewContract> = if has_contract { [contract_for(bo)] } else { [] }
      expect hq.put("/stores/{bos_store}", store_json("Next door", contracts)).status() == 200
      expect bo.get(case).status() == 404 and act(bo, case, "uphold").status() == 404
      expect bo.get("/appeals").text_at("error") == "is_owner"
      expect bo.get(store).status() == 404
      for part in ["estimate", "cases", "file"] {
        expect bo.get("{bos_site}/{part}").status() == 404
      }

      expect reject(bo, site).status() == 403
    }

    bos_case = newest_case(bo)
    expect act(bo, bos_case, "consent").status() == 200
    expect act(judge, case, "dismiss").status() == 200
  })
}

test "an owner at headquarters can't choose who sits on the panel" {
  with_server(() => {
    Town { hq, dev, ann, judge, .. } = set_up_town()
    case = serve_notice(dev, propose(dev, "Station", floor_m2: 25))
    _ = act(ann, case, "appeal")
    (bo, alias) = (appoint(hq, "bo", "headquarters"), sign_up("alias"))
    expect hq.post("/stores", store_json("Next door", [contract_for(bo)])).status() == 201

    expect set_role(bo, alias, "panel").status() == 403
    expect set_role(bo, judge, "member").status() == 403
    expect bo.get("/people").text_at("error") == "is_owner"
    expect alias.get(case).status() == 404 and judge.get(case).status() == 200
  })
}

test "a contract suspends its owner's role before any notice, until it's corrected" {
  with_server(() => {
    Town { hq, dev, ann, judge, .. } = set_up_town()
    case = serve_notice(dev, propose(dev, "Station", floor_m2: 25))
    _ = act(ann, case, "appeal")
    keyed = judge.with_header("idempotency-key", "ruling")
    expect act(keyed, case, "dismiss").status() == 200

    id = hq.post("/stores", store_json("Next door", [contract_for(judge)])).text_at("id")
    expect judge.get(case).status() == 404
    expect act(keyed, case, "dismiss").text_at("error") == "already_done"
    expect hq.put("/stores/{id}", store_json("Next door")).status() == 200
    expect judge.get(case).status() == 200
  })
}

test "no contract makes an administrator an owner, so someone can always correct one" {
  with_server(() => {
    Town { hq: admin, dev, store, .. } = set_up_town()
    (deputy, site) = (appoint(admin, "deputy", "headquarters"), propose(dev, "Kiosk", floor_m2: 1))
    expect approve(admin, site).status() == 200
    contracts: List<NewContract> = [contract_for(admin)]
    for sender in [admin, deputy] {
      expect sender.put(store, store_json("Corner", contracts)).status() == 400
      expect sender.post("/stores", store_json("Next door", contracts)).status() == 400
      expect sender.post("{site}/opening", contracts_json(contracts)).status() == 400
    }

    expect deputy.put(store, store_json("Corner", [contract_for(deputy)])).status() == 200
    expect deputy.put(store, store_json("Corner")).text_at("error") == "is_owner"
    expect admin.put(store, store_json("Corner")).status() == 200
    expect deputy.get("/neighborhoods").status() == 200
  })
}

test "an owner who is made an administrator gains nothing, and keeps their contract" {
  with_server(() => {
    Town { hq, ann, store, .. } = set_up_town()
    expect set_role(hq, ann, "administrator").status() == 200
    expect ann.get("/people").text_at("error") == "is_owner"
    expect hq.put(store, store_json("Corner", [contract_for(ann, threshold_percent: 5)])).status()
      == 200
  })
}

test "each side can accept only the other's latest offer" {
  with_server(() => {
    Town { hq, dev, ann, .. } = set_up_town()
    case = serve_notice(dev, propose(dev, "Station", floor_m2: 25))
    expect act_with_yen(dev, case, "offer", 100).status() == 409  // The owner speaks first.
    expect act_with_yen(ann, case, "offer", 900).text_at("stage.by") == "owner"
    expect act_with_yen(ann, case, "accept", 900).status() == 409
    expect act_with_yen(dev, case, "offer", 500).status() == 200
    expect act_with_yen(hq, case, "offer", 400).status() == 200
    expect act_with_yen(dev, case, "accept", 400).status() == 409
    expect act_with_yen(ann, case, "accept", 500).status() == 409
    expect act_with_yen(ann, case, "accept", 400).json_at("stage") == `{"name":"settled","yen":400}`
    expect act_with_yen(dev, case, "offer", 1).status() == 409
  })
}

test "either side can take a negotiation to the panel" {
  with_server(() => {
    Town { dev, ann, judge, .. } = set_up_town()
    for (party, action) in [(ann, "appeal"), (dev, "refer")] {
      case = serve_notice(dev, propose(dev, "Station", floor_m2: 25))
      expect act(dev, case, "refer").status() == 409
      _ = act_with_yen(ann, case, "offer", 900)
      expect act(party, case, action).text_at("stage.name") == "appealed"
      expect act(ann, case, "appeal").status() == if action == "refer" { 200 } else { 409 }
      expect act(judge, case, "dismiss").text_at("stage.name") == "dismissed"
    }
  })
}

// Returns the path of a new case of Ann's, which is referred as soon as she makes an offer.
fn Town.refer_at_once(self) -> Text {
  case = serve_notice(@dev, propose(@dev, "Station", floor_m2: 25))
  expect act_with_yen(@ann, case, "offer", 3_000_000).status() == 200
  expect act(@dev, case, "refer").text_at("stage.name") == "appealed"
  case
}

fn Town.check_that_the_panel_waits(self, case: Str) {
  for refused in [
    act(@judge, case, "dismiss"),
    act_with_yen(@judge, case, "award", 500),
    act(@judge, case, "uphold"),
  ] {
    expect refused.status() == 409 and refused.text_at("error") == "awaiting_owner"
  }
}

test "the panel doesn't rule on a referred negotiation until it has heard the owner" {
  with_server(() => {
    town = set_up_town()
    case = town.refer_at_once()
    town.check_that_the_panel_waits(case)

    expect town.ann.post("{case}/actions", `{"action":"appeal"}`).status() == 400
    heard = town.ann.post("{case}/actions", `{"action":"appeal","statement":"It's my corner"}`)
    expect heard.status() == 200 and heard.text_at("stage.name") == "appealed"
    expect town.judge.get(case).text_at("history.2.statement") == "It's my corner"
    again = act(town.ann, case, "appeal")
    expect again.status() == 409 and again.text_at("error") == "wrong_stage"
    expect act(town.judge, case, "dismiss").status() == 200
  })
}

test "the panel waits 14 days for an owner who says nothing after a referral" {
  with_server(() => {
    var town = set_up_town().after_days(3)
    case = town.refer_at_once()
    move_clock(5h + 50m)  // to ten minutes before midnight in Japan
    town = town.after_days(14)
    town.check_that_the_panel_waits(case)
    move_clock(20m)
    expect act(town.judge, case, "dismiss").status() == 200
  })
}

// ## Decisions

test "a site isn't approved until the owner has had notice, and their say is over" {
  with_server(() => {
    Town { hq, dev, ann, judge, .. } = set_up_town()
    site = propose(dev, "Station", floor_m2: 25)
    expect approve(hq, site).text_at("error") == "blocked"
    case = serve_notice(dev, site)
    expect approve(hq, site).text_at("error") == "blocked"
    _ = act_with_yen(ann, case, "offer", 900)
    expect approve(hq, site).text_at("error") == "blocked"
    _ = act(ann, case, "appeal")
    expect approve(hq, site).text_at("error") == "blocked"

    _ = act(judge, case, "dismiss")
    expect approve(dev, site).status() == 403 and approve(judge, site).status() == 403
    expect approve(hq, site).text_at("status") == "approved"
    expect approve(hq, site).text_at("error") == "review_over"
  })
}

test "an objection outlasts a raised threshold, and one that's upheld stops the site" {
  with_server(() => {
    Town { hq, dev, ann, judge, store } = set_up_town()
    site = propose(dev, "Station", floor_m2: 25)
    case = serve_notice(dev, site)
    _ = act(ann, case, "appeal")
    expect hq.put(store, store_json("Corner", [contract_for(ann, threshold_percent: 99)])).status()
      == 200
    expect approve(hq, site).text_at("error") == "blocked"
    _ = act(judge, case, "uphold")
    expect approve(hq, site).text_at("error") == "blocked"
    expect reject(hq, site).text_at("status") == "rejected"
  })
}

test "silence holds up a site for 30 days, and a late appeal still counts" {
  with_server(() => {
    Town { dev, .. } = set_up_town()
    first = propose(dev, "First", floor_m2: 25)
    second = propose(dev, "Second", floor_m2: 700, LatLng(35.5018, 139.5))  // 200 m off
    (first_case, second_case) = (serve_notice(dev, first), serve_notice(dev, second))

    move_clock(day * 30 + 5h + 50m)  // to ten minutes before midnight in Japan
    (hq, ann) = (log_in("admin"), log_in("ann"))
    expect approve(hq, first).text_at("error") == "blocked"
    move_clock(20m)
    expect act(ann, second_case, "appeal").status() == 200
    expect approve(hq, second).text_at("error") == "blocked"
    expect approve(hq, first).status() == 200
    expect act(ann, first_case, "appeal").text_at("error") == "review_over"
  })
}

test "two small sites together give the owner a say, unless one is withdrawn" {
  with_server(() => {
    Town { hq, dev, .. } = set_up_town()
    (first, second) = (propose(dev, "First", floor_m2: 6), propose(dev, "Second", floor_m2: 6))
    expect serve_notices(dev, second).size == 0
    expect approve(hq, first).status() == 200
    expect approve(hq, second).text_at("error") == "blocked"
    expect withdraw(hq, first).status() == 200
    expect approve(hq, second).status() == 200
  })
}

test "consent doesn't cover a loss that has grown since" {
  with_server(() => {
    Town { hq, dev, ann, .. } = set_up_town()
    (first, second) = (propose(dev, "First", floor_m2: 25), propose(dev, "Second", floor_m2: 25))
    for site in [first, second] { _ = act(ann, serve_notice(dev, site), "consent") }
    expect approve(hq, first).status() == 200
    expect approve(hq, second).text_at("error") == "blocked"

    again = act(ann, serve_notice(dev, second), "consent")
    expect again.json_at("notice.impact.losses.combined_percent") == "33.34"
    expect approve(hq, second).status() == 200
  })
}

test "consent doesn't cover a site that takes more once another is withdrawn" {
  with_server(() => {
    Town { hq, dev, ann, .. } = set_up_town()
    large = propose(dev, "Large", floor_m2: 900)
    _ = act(ann, serve_notice(dev, large), "consent")
    expect approve(hq, large).status() == 200

    site = propose(dev, "Station", floor_m2: 100)
    told = act(ann, serve_notice(dev, site), "consent")
    expect told.int_at("notice.impact.losses.to_this_site_yen") == 9_091
    expect withdraw(dev, large).status() == 200
    expect approve(hq, site).status() == 409

    again = act(ann, serve_notice(dev, site), "consent")
    expect again.int_at("notice.impact.losses.to_this_site_yen") == 500_000
    expect approve(hq, site).status() == 200
  })
}

test "consent doesn't cover the same share of more spending" {
  with_server(() => {
    Town { hq, dev, ann, .. } = set_up_town()
    site = propose(dev, "Station", floor_m2: 100)
    _ = act(ann, serve_notice(dev, site), "consent")
    neighborhood = "/neighborhoods/{hq.get("/neighborhoods").text_at("items.0.id")}"
    expect hq.put(neighborhood, neighborhood_json(spending_yen: 100_000_000)).status() == 200
    expect approve(hq, site).status() == 409

    _ = act(ann, serve_notice(dev, site), "consent")
    expect approve(hq, site).status() == 200
  })
}

test "the file shows the combined effect and what's in the way, and is kept as it was decided" {
  with_server(() => {
    Town { hq, dev, ann, store, .. } = set_up_town()
    _ = hq.post("/stores", store_json("Recent", opened_on: "2025-01-01"))
    approved = propose(dev, "Approved", floor_m2: 50)
    _ = act(ann, serve_notice(dev, approved), "consent")
    _ = approve(hq, approved)

    site = propose(dev, "Station", floor_m2: 150)
    file = hq.get("{site}/file")
    expect file.json_at("estimate.impacts.0.sales")
      == `{"baseline_yen":1000000,"today_yen":500000,"before_yen":400000,"after_yen":250000}`
    expect file.text_at("estimate.impacts.0.recent_openings.0.name") == "Recent"
    expect file.text_at("estimate.impacts.0.approved_sites.0.name") == "Approved"
    expect file.text_at("obstacles.0.reason") == "needs_notice"
    expect ann.get("{site}/file").status() == 404

    case = serve_notice(dev, site)
    _ = act_with_yen(ann, case, "offer", 900)
    expect hq.get("{site}/file").text_at("obstacles.0.reason") == "negotiating"
    expect hq.get("{site}/file").int_at("compensation_yen") == 0
    _ = act_with_yen(dev, case, "accept", 900)
    _ = hq.post("{site}/decision", `{"verdict":"approve","statement":"A good corner"}`)

    decided = hq.get("{site}/file")
    expect decided.int_at("compensation_yen") == 900 and decided.int_at("obstacles.size") == 0
    expect decided.text_at("statement") == "A good corner"
    expect decided.json_at("estimate") == file.json_at("estimate")
    expect hq.put(store, store_json("Corner")).status() == 200
    move_clock(day)
    expect hq.get("{site}/file").body == decided.body
  })
}

test "the file adds up what was settled and awarded in each of the site's own cases" {
  with_server(() => {
    Town { hq, dev, ann, judge, .. } = set_up_town()
    (first, second) = (propose(dev, "First", floor_m2: 25), propose(dev, "Second", floor_m2: 25))
    for (site, yen) in [(first, 7), (second, 900)] {
      case = serve_notice(dev, site)
      _ = act_with_yen(ann, case, "offer", yen)
      _ = act_with_yen(dev, case, "accept", yen)
    }

    expect approve(hq, first).status() == 200
    again = serve_notice(dev, second)
    _ = act(ann, again, "appeal")
    _ = act_with_yen(judge, again, "award", 50)
    expect hq.get("{first}/file").int_at("compensation_yen") == 7
    expect hq.get("{second}/file").int_at("compensation_yen") == 950
  })
}

test "an approved site opens once, and counts as a recent opening until the contract is renewed" {
  with_server(() => {
    Town { hq, dev, ann, store, .. } = set_up_town()
    (first, second) = (propose(dev, "First", floor_m2: 6), propose(dev, "Second", floor_m2: 6))
    expect open_site(hq, first).text_at("error") == "wrong_status"
    _ = approve(hq, first)
    before = dev.get("{second}/estimate")
    expect open_site(dev, first).status() == 403
    expect open_site(hq, first).text_at("opened_on") == "2027-03-01"
    expect open_site(hq, first).status() == 409

    after = dev.get("{second}/estimate")
    expect after.json_at("neighborhoods") == before.json_at("neighborhoods")
    expect before.int_at("impacts.0.losses.to_approved_sites_yen") == 56_604
    expect after.int_at("impacts.0.losses.to_recent_openings_yen") == 56_604
    expect after.int_at("impacts.0.losses.to_approved_sites_yen") == 0

    ending = contract_for(ann, ends_on: "2027-03-01")
    renewal = contract_for(ann, starts_on: "2027-03-02")
    expect hq.put(store, store_json("Corner", [ending, renewal])).status() == 200
    expect approve(hq, second).text_at("error") == "blocked"
    move_clock(day)
    expect approve(hq, second).status() == 200
  })
}

test "the largest inputs that the limits allow go through a review" {
  with_server(() => {
    Town { hq, dev, ann, store, .. } = set_up_town()
    (name, yen) = ("𠮷".repeat(200), 1_000_000_000_000)
    _ = hq.post("/neighborhoods", neighborhood_json(name, spending_yen: yen))
    contracts = List.filled_by(50, i => {
      year = 2000 + i
      contract_for(ann, starts_on: "{year}-01-01", ends_on: "{year}-12-31", threshold_percent: 0)
    })

    expect hq.put(store, store_json(name, contracts)).status() == 200
    site = propose(dev, name, floor_m2: 10_000)
    case = serve_notice(dev, site)

    offer = json.object()
      .put("action", "offer")
      .put("yen", yen)
      .put("statement", "𠮷".repeat(4_000))
      .finish()
    for _ in 0..50 {
      for side in [ann, dev] { expect side.post("{case}/actions", offer).status() == 200 }
    }

    expect act_with_yen(ann, case, "accept", yen).status() == 200
    expect approve(hq, site).status() == 200
    expect hq.get("{site}/file").int_at("compensation_yen") == yen
  })
}

// ## Earlier objections

test "a case lists its earlier objections as they stand, oldest notice first, and opens none" {
  with_server(() => {
    Town { hq, dev, ann, judge, .. } = set_up_town()
    (older, newer) = (propose(dev, "Older", floor_m2: 25), propose(dev, "Newer", floor_m2: 25))
    (first, second) = (serve_notice(dev, newer), serve_notice(dev, older))
    other = appoint(hq, "other", "developer")
    case = serve_notice(other, propose(other, "Again", floor_m2: 50))
    for appealed in [second, first] { _ = act(ann, appealed, "appeal") }
    expect earlier_objections(other.get(case)) == [first, second]
    expect other.get(first).status() == 404 and judge.get(case).status() == 404

    _ = act(ann, first, "consent")
    expect earlier_objections(ann.get(case)) == [second]
    expect earlier_objections(ann.get(second)) == []
  })
}

test "an earlier objection keeps only that owner's silence for that store from running out" {
  with_server(() => {
    Town { hq, dev, ann, .. } = set_up_town()
    _ = hq.post("/stores", store_json("Ann's other", [contract_for(ann)]))
    (first, second) = (propose(dev, "First", floor_m2: 100), propose(dev, "Second", floor_m2: 100))
    appealed = serve_notices(dev, first)[0]
    silent = serve_notices(dev, second)[0]
    _ = act(ann, appealed, "appeal")
    expect withdraw(dev, first).status() == 200

    move_clock(day * 400)
    (admin, owner) = (log_in("admin"), log_in("ann"))
    file = admin.get("{second}/file")
    expect file.int_at("obstacles.size") == 1 and file.text_at("obstacles.0.store.name") == "Corner"
    expect file.text_at("obstacles.0.reason") == "awaiting_answer"
    expect approve(admin, second).text_at("error") == "blocked"
    expect act(owner, silent, "consent").status() == 200
    expect approve(admin, second).status() == 200
  })
}

test "a file lists each earlier objection of its cases once, oldest notice first" {
  with_server(() => {
    Town { hq, dev, ann, .. } = set_up_town()
    _ = hq.post("/stores", store_json("Ann's other", [contract_for(ann)]))
    var appeals = List<Text>()
    for name in ["First", "Second"] {
      (one, other) = serve_both(dev, propose(dev, name, floor_m2: 100))
      appeals += [one, other]
    }

    for case in appeals.reversed() { _ = act(ann, case, "appeal") }
    site = propose(dev, "Station", floor_m2: 100)
    expect earlier_objections(hq.get("{site}/file")) == []

    // More spending means a second case for each store.
    for _ in 0..2 {
      _ = hq.post("/neighborhoods", neighborhood_json())
      expect serve_notices(dev, site).size == 2
    }

    expect earlier_objections(hq.get("{site}/file")) == appeals
  })
}

test "a rejected site's file keeps its earlier objections and obstacles once the appeal is over" {
  with_server(() => {
    Town { dev, ann, .. } = set_up_town()
    (appealed, site) =
      (serve_notice(dev, propose(dev, "First", floor_m2: 25)), propose(dev, "Second", floor_m2: 25))
    case = serve_notice(dev, site)
    _ = act(ann, appealed, "appeal")

    move_clock(day * 31)
    hq = log_in("admin")
    expect reject(hq, site).status() == 200
    decided = hq.get("{site}/file")
    expect earlier_objections(decided) == [appealed]
    expect decided.text_at("obstacles.0.reason") == "awaiting_answer"

    expect act(log_in("judge"), appealed, "dismiss").status() == 200
    expect hq.get("{site}/file").body == decided.body and earlier_objections(hq.get(case)) == []
  })
}

test "an earlier objection entitles nobody" {
  with_server(() => {
    Town { hq, dev, ann, .. } = set_up_town()
    _ = act(ann, serve_notice(dev, propose(dev, "Station", floor_m2: 25)), "appeal")
    small = propose(dev, "Kiosk", floor_m2: 11)
    expect serve_notices(dev, small).size == 0
    expect approve(hq, small).status() == 200
  })
}

// ## One plan, proposed again and again

fn Town.objections_to(self, site: Str) -> List<Text> { earlier_objections(@hq.get("{site}/file")) }

// Returns the path of the appeal, which is upheld.
fn Town.appeal_one_of_two(edit self) -> Text {
  (a, a_case) = serve_at(@dev, LatLng(35.678, 139.701))
  (b, b_case) = serve_at(@dev, LatLng(35.678, 139.701))
  for case in [a_case, b_case] {
    expect @loss_in(case, "to_this_site_yen") == "42517609"
    expect @loss_in(case, "combined_percent") == "21.26"
  }

  _ = act(@ann, a_case, "appeal")
  expect earlier_objections(@ann.get(b_case)) == [a_case] and @objections_to(b) == [a_case]
  expect earlier_objections(@ann.get(a_case)) == [] and @objections_to(a) == []
  self = @after_days(30)
  expect act(@dev, b_case, "refer").text_at("error") == "wrong_stage"
  self = @after_days(1)
  expect approve(@hq, b).text_at("error") == "blocked" and @obstacles_to(b) == ["awaiting_answer"]

  expect act(@judge, a_case, "uphold").status() == 200
  @withdraw([a])
  expect approve(@hq, b).text_at("error") == "blocked"
  expect act(@dev, b_case, "refer").status() == 200 and @obstacles_to(b) == ["awaiting_ruling"]
  expect act_with_yen(@judge, b_case, "award", 2_000_000).status() == 200
  expect approve(@hq, b).status() == 200 and @objections_to(b) == [a_case]
  @withdraw([b])
  a_case
}

fn Town.move_100_m_and_101_m(edit self, upheld: Text) {
  (c, c_case) = serve_at(@dev, LatLng(35.6771, 139.701))
  (d, d_case) = serve_at(@dev, LatLng(35.67709, 139.701))
  expect @loss_in(c_case, "combined_percent") == "12.15"
  expect @loss_in(d_case, "combined_percent") == "12.10"

  self = @after_days(31)
  expect @objections_to(c) == [upheld] and approve(@hq, c).text_at("error") == "blocked"
  expect @objections_to(d) == [] and act(@dev, d_case, "refer").text_at("error") == "wrong_stage"
  expect approve(@hq, d).status() == 200
  @withdraw([c, d])
}

fn Town.appeal_after_an_approval(edit self) {
  (e, _) = serve_at(@dev, LatLng(35.678, 139.699))
  (f, f_case) = serve_at(@dev, LatLng(35.678, 139.699))
  self = @after_days(31)
  expect approve(@hq, e).status() == 200 and act(@ann, f_case, "appeal").status() == 200
  expect @objections_to(e) == [] and @obstacles_to(e) == []

  restart()
  expect @objections_to(e) == [] and @obstacles_to(e) == []
  @withdraw([e, f])
}

fn Town.move_the_negotiator_to_the_panel(edit self) {
  (_, g_case) = serve_at(@dev, LatLng(35.682, 139.702))
  (h, _) = serve_at(@dev, LatLng(35.682, 139.702))
  kei = appoint(@hq, "kei", "headquarters")
  _ = act_with_yen(@ann, g_case, "offer", 3_000_000)
  _ = act_with_yen(kei, g_case, "offer", 1_000_000)
  _ = act(@ann, g_case, "appeal")
  expect set_role(@hq, kei, "panel").status() == 200
  expect kei.get("/appeals").int_at("items.size") == 0
  expect kei.get(g_case).status() == 404 and act(kei, g_case, "dismiss").status() == 404

  self = @after_days(31)
  expect approve(@hq, h).text_at("error") == "blocked"
  expect act(@judge, g_case, "dismiss").status() == 200
  expect @objections_to(h) == [] and approve(@hq, h).status() == 200
}

test "an objection follows the plan, from one site to the next" {
  with_server(() => {
    var town = set_up_town()
    _ = town.add_neighborhood("Honcho", LatLng(35.68, 139.70), spending_yen: 200_000_000)
    _ = town.add_franchise("Honcho", town.ann, LatLng(35.681, 139.70), opened_on: "2020-04-01")

    upheld = town.appeal_one_of_two()
    town.move_100_m_and_101_m(upheld)
    town.appeal_after_an_approval()
    town.move_the_negotiator_to_the_panel()
  })
}

// ## Moves

test "a move names one of the chain's open stores within 1,000 m, and its plan shows that" {
  with_server(() => {
    Town { hq, dev, store, .. } = set_up_town()
    site = propose(dev, "Station", floor_m2: 100)
    expect dev.get(site).json_at("plan.replaces") == "null"
    rival = hq.post("/stores", store_json("Other", operator: "rival")).text_at("id")
    closing = store_json("Other", closed_on: "2030-01-01")
    for bad in [
      "",
      "nowhere",
      dev.get(site).text_at("id"),
      rival,
      hq.post("/stores", closing).text_at("id"),
    ] {
      expect post_move(dev, bad, floor_m2: 100).status() == 400
    }

    expect post_move(dev, store, floor_m2: 100, LatLng(35.509, 139.5)).status() == 400
    move = propose_move(dev, store, floor_m2: 100, LatLng(35.50899, 139.5))
    expect "/stores/{hq.get(move).text_at("plan.replaces")}" == store
  })
}

test "a store has one move at a time, and stays as it is until that's over" {
  correction = each(
    `{"position":{"latitude":35.500001,"longitude":139.5}}`,
    `{"operator":"rival","contracts":[]}`,
    `{"closed_on":"2030-01-01"}`,
  )
  with_server(() => {
    Town { hq, dev, ann, store, .. } = set_up_town()
    rejected = propose_move(dev, store, floor_m2: 100)
    expect post_move(dev, store, floor_m2: 100).text_at("error") == "already_moving"
    expect hq.put(store, correction).text_at("error") == "already_moving"
    expect hq.put(store, store_json("Renamed")).status() == 200
    expect reject(hq, rejected).status() == 200

    approved = propose_move(dev, store, floor_m2: 100)
    expect approve(hq, approved).status() == 200
    expect post_move(dev, store, floor_m2: 100).text_at("error") == "already_moving"
    expect hq.put(store, correction).text_at("error") == "already_moving"
    expect hq.put(store, store_json("Corner", [contract_for(ann)])).status() == 200
    expect withdraw(dev, approved).status() == 200
    expect hq.put(store, correction).status() == 200
  })
}

test "the owner who moves is entitled, even with no neighborhood in reach of either place" {
  with_server(() => {
    Town { hq, dev, ann, store, .. } = set_up_town()
    remote = LatLng(35.6, 139.5)
    expect hq.put(store, position_json(remote)).status() == 200
    move = propose_move(dev, store, floor_m2: 100, remote)
    expect dev.get("{move}/estimate").int_at("neighborhoods.size") == 0
    expect approve(hq, move).text_at("error") == "blocked"
    expect act(ann, serve_notice(dev, move), "consent").status() == 200
    expect approve(hq, move).status() == 200
  })
}

test "a mover's silence holds up the site for good, even once her contract is gone" {
  with_server(() => {
    var town = set_up_town()
    move = propose_move(town.dev, town.store, floor_m2: 100)
    case = serve_notice(town.dev, move)
    expect town.hq.put(town.store, `{"contracts":[]}`).status() == 200
    town = town.after_days(400)
    expect approve(town.hq, move).text_at("error") == "blocked"
    expect town.obstacles_to(move) == ["awaiting_answer"]
    expect act(town.dev, case, "refer").status() == 200
    expect act(town.judge, case, "dismiss").status() == 200
    expect approve(town.hq, move).status() == 200
  })
}

test "only a later approval within 2,000 m of the old place keeps a move from being withdrawn" {
  with_server(() => {
    Town { hq, dev, store, .. } = set_up_town()
    expect hq.put(store, `{"contracts":[]}`).status() == 200
    (later, earlier) = (
      propose(dev, "2,000 m", floor_m2: 1, LatLng(35.48201, 139.5)),
      propose(dev, "Next door", floor_m2: 1),
    )
    move = propose_move(dev, store, floor_m2: 100, LatLng(35.508, 139.5))
    beyond = propose(dev, "2,001 m", floor_m2: 1, LatLng(35.518, 139.5))
    for site in [earlier, move, beyond, later] { expect approve(hq, site).status() == 200 }
    expect withdraw(hq, move).text_at("error") == "relied_on"

    expect open_site(hq, later).status() == 201
    expect withdraw(hq, move).status() == 200
  })
}

test "a correction neither makes a move nor undoes one" {
  with_server(() => {
    Town { hq, dev, .. } = set_up_town()
    other = "/stores/{hq.post("/stores", store_json("Other")).text_at("id")}"
    estimate = "{propose(dev, "Kiosk", floor_m2: 1)}/estimate"
    expect hq.put(other, `{"floor_m2":300}`).status() == 200
    expect dev.get(estimate).int_at("impacts.0.sales.baseline_yen") == 250_000

    move = propose_move(dev, other, floor_m2: 100)
    expect approve(hq, move).status() == 200
    expect hq.post("{move}/opening", `{"contracts":[]}`).status() == 200
    far_rival = json.object().put("position", LatLng(36.5, 139.5)).put("operator", "rival").finish()
    expect hq.put(other, far_rival).status() == 200
    expect dev.get(estimate).int_at("impacts.0.sales.baseline_yen") == 250_000
    expect dev.get(estimate).int_at("impacts.0.losses.to_recent_openings_yen") == -750_000
    expect dev.get(estimate).text_at("impacts.0.recent_openings.0.name") == "Other"
    expect dev.get(estimate).int_at("neighborhoods.0.shares.size") == 2

    expect hq.put(other, `{"closed_on":"2027-03-01"}`).status() == 200
    expect dev.get(estimate).int_at("impacts.0.sales.baseline_yen") == 1_000_000
  })
}

test "the largest inputs that the limits allow go through a move" {
  with_server(() => {
    Town { hq, dev, ann, store, .. } = set_up_town()
    expect post_move(dev, "x".repeat(65_000), floor_m2: 100).status() == 400

    // Her sales go from one yen to a trillion.
    (old_one, north) = (hq.get("/neighborhoods").text_at("items.0.id"), LatLng(35.50899, 139.5))
    _ = hq.put("/neighborhoods/{old_one}", neighborhood_json(spending_yen: 1))
    _ = hq.post("/neighborhoods", neighborhood_json(center: north, spending_yen: 1_000_000_000_000))
    move = propose_move(dev, store, floor_m2: 10_000, north)
    told = act(ann, serve_notice(dev, move), "consent")
    expect told.json_at("notice.impact.losses.combined_percent") == "-99999999999900.00"
    expect approve(hq, move).status() == 200
    expect open_site(hq, move).int_at("floor_m2") == 10_000
  })
}

// ### One store, moved again and again

fn Street.move_ann(self, position: LatLng, floor_m2: Int) -> Text {
  propose_move(@town.dev, @anns, floor_m2, position)
}

// Each share's id, and its yen before and after.
fn shares_of(division: Division) -> List<(Text, Int, Int)> {
  division.shares.map(share => (copy share.id, share.before_yen, share.after_yen))
}

fn Street.move_a_few_meters(self) {
  Town { hq, dev, ann, .. } = @town
  expect post_move(dev, @anns, floor_m2: 120, LatLng(36.01, 139.999)).status() == 400
  expect post_move(dev, "unknown", floor_m2: 120, LatLng(36.001, 139.999)).status() == 400
  farthest = post_move(dev, @anns, floor_m2: 120, LatLng(36.00999, 139.999))
  expect farthest.status() == 201
  @town.withdraw(["/sites/{farthest.text_at("id")}"])

  s = @move_ann(LatLng(36.0011, 139.999), floor_m2: 120)
  (anns, bobs) = (impact_on(@town.estimate(s), @anns), impact_on(@town.estimate(s), @bobs))
  expect (anns.losses.combined_yen, bobs.losses.combined_yen) == (3_011_930, -3_011_930)
  expect anns.losses.combined_percent == 1.28 and anns.is_entitled
  expect bobs.losses.combined_percent == -1.40 and not bobs.is_entitled

  store = "/stores/{@anns}"
  again = post_move(dev, @anns, floor_m2: 120, LatLng(36.001, 139.999))
  for refused in [again, hq.put(store, `{"closed_on":"2030-01-01"}`)] {
    expect refused.status() == 409 and refused.text_at("error") == "already_moving"
  }

  renamed = hq.put(store, `{"name":"Ann's corner"}`)
  expect renamed.status() == 200
  expect act(ann, serve_notice(dev, s), "consent").status() == 200
  expect approve(hq, s).status() == 200
  @town.withdraw([s])
  expect hq.get(store).body == renamed.body
}

fn Street.check_the_move_east(self, m: Str) {
  (estimate, site) = (@town.estimate(m), site_id(m))
  expect estimate.neighborhoods.map(it => it.name) == ["West", "Middle", "East"]
  expect estimate.neighborhoods.map(it => it.unserved_after_yen) == [50_000_000, 0, 0]
  expect shares_of(estimate.neighborhoods[0]) == [(@anns, 50_000_000, 0)]
  expect shares_of(estimate.neighborhoods[1])
    == [(@anns, 174_901_062, 0), (@bobs, 25_098_938, 40_355_233), (site, 0, 159_644_767)]
  expect estimate.site_sales_yen == 210_946_651

  (anns, bobs) = (impact_on(estimate, @anns), impact_on(estimate, @bobs))
  expect sales_of(anns) == [235_867_890, 235_867_890, 235_867_890, 210_946_651]
  expect sales_of(bobs) == [214_132_110, 214_132_110, 214_132_110, 189_053_349]
  expect anns.losses.combined_percent == 10.57 and bobs.losses.combined_percent == 11.72
}

fn Street.after_days(self, days: Int) -> Street {
  town = @town.after_days(days)
  Street { ..self, town, bob: log_in("bob") }
}

fn Street.approve_after_silence(edit self, m: Str) {
  (anns_case, bobs_case) = serve_both(@town.dev, m)
  self = @after_days(30)
  early = act(@town.dev, anns_case, "refer")
  expect early.status() == 409 and early.text_at("error") == "wrong_stage"

  self = @after_days(1)
  Town { hq, dev, judge, .. } = @town
  expect approve(hq, m).text_at("error") == "blocked"
    and @town.obstacles_to(m) == ["awaiting_answer"]
  expect hq.get("{m}/file").text_at("obstacles.0.store.id") == @anns
  expect act(dev, bobs_case, "refer").status() == 409
    and act(dev, anns_case, "refer").status() == 200
  expect act_with_yen(judge, anns_case, "award", 2_000_000).status() == 200
  expect approve(hq, m).status() == 200
}

fn Street.propose_to_the_south(self) -> Text {
  propose(@town.dev, "South", floor_m2: 150, LatLng(35.996, 140.002))
}

fn Street.approve_with_consent(self, site: Str) {
  (anns_case, bobs_case) = serve_both(@town.dev, site)
  expect act(@town.ann, anns_case, "consent").status() == 200
  expect act(@bob, bobs_case, "consent").status() == 200
  expect approve(@town.hq, site).status() == 200
}

fn Street.count_on_the_move(self, m: Str) {
  x = @propose_to_the_south()
  (estimate, site) = (@town.estimate(x), Neighbor { id: site_id(m), name: "New corner" })
  expect estimate.neighborhoods.map(it => it.name) == ["Middle", "East"]
  middle = estimate.neighborhoods[0]
  expect middle.shares.map(it => it.name) == ["Ann's corner", "Bob's", "South"]
  expect shares_of(middle)[0] == (@anns, 159_644_767, 138_081_732)
  expect not middle.shares.any(it => it.id == site.id)

  (anns, bobs) = (impact_on(estimate, @anns), impact_on(estimate, @bobs))
  expect sales_of(anns) == [235_867_890, 210_946_651, 210_946_651, 186_932_179]
  expect sales_of(bobs) == [214_132_110, 214_132_110, 189_053_349, 176_497_139]
  expect anns.losses.combined_percent == 20.75 and bobs.losses.combined_percent == 17.58
  expect anns.approved_sites == [] and bobs.approved_sites == [site]
  expect anns.recent_openings == [anns.store] and bobs.recent_openings == []

  @approve_with_consent(x)
  refused = withdraw(@town.dev, m)
  expect refused.status() == 409 and refused.text_at("error") == "relied_on"
  @town.withdraw([x])
}

fn Street.open_the_move_east(self, m: Str) {
  (hq, store) = (@town.hq, "/stores/{@anns}")
  was = json.decode<WithId<Store>>(hq.get(store).body).fields.value
  contract = franchise_contract(@town.ann, starts_on: "2020-04-01")
  expect hq.post("{m}/opening", contracts_json([contract])).status() == 400
  opened = open_site(hq, m)
  expect opened.status() == 200 and hq.get(m).text_at("status") == "opened"

  position = Position { latitude: 36.001, longitude: 140.002 }
  expect opened.body == json.encode(with_id(@anns, Store { ..was, position, floor_m2: 150 }))
  expect hq.get(store).body == opened.body
  expect hq.get("/stores/{site_id(m)}").status() == 404
  expect open_site(hq, m).text_at("error") == "wrong_status"
}

// Returns the path of a site like the one that counted on the move.
fn Street.propose_again_after_a_restart(self, m: Str) -> Text {
  restart()
  y = @propose_to_the_south()
  (anns, bobs) = (impact_on(@town.estimate(y), @anns), impact_on(@town.estimate(y), @bobs))
  expect sales_of(anns) == [235_867_890, 210_946_651, 210_946_651, 186_932_179]
  expect sales_of(bobs) == [214_132_110, 189_053_349, 189_053_349, 176_497_139]
  expect bobs.recent_openings == [Neighbor { id: @anns, name: "Ann's corner" }]
  expect bobs.approved_sites == [] and anns.recent_openings == [anns.store]
  @check_the_move_east(m)
  y
}

// It opens on 2027-04-02.
fn Street.move_again(edit self, y: Str) {
  self = @after_days(1)
  n = @move_ann(LatLng(36.0005, 140), floor_m2: 200)
  (anns, bobs) = (impact_on(@town.estimate(n), @anns), impact_on(@town.estimate(n), @bobs))
  expect sales_of(anns) == [235_867_890, 210_946_651, 210_946_651, 274_366_598]
  expect anns.losses.combined_percent == -16.32 and anns.is_entitled
  expect anns.recent_openings == [anns.store]
  expect sales_of(bobs) == [214_132_110, 189_053_349, 189_053_349, 175_633_402]
  expect bobs.losses.combined_percent == 17.98

  @approve_with_consent(n)
  expect open_site(@town.hq, n).status() == 200
  later = impact_on(@town.estimate(y), @bobs)
  expect sales_of(later) == [214_132_110, 175_633_402, 175_633_402, 166_062_239]
  expect later.losses.combined_percent == 22.45
}

// Corrects the day that his contract starts, and returns what the site would then cost him.
fn Street.impact_on_bob_from(self, starts_on: Str, site: Str) -> Impact {
  @town.start_contract_on(@bobs, @bob, starts_on)
  impact_on(@town.estimate(site), @bobs)
}

fn Street.start_bobs_contract_later(edit self, y: Str) {
  same_day = @impact_on_bob_from("2027-04-02", y)
  expect same_day.sales.baseline_yen == 189_053_349 and same_day.losses.combined_percent == 12.17

  self = @after_days(1)
  next_day = @impact_on_bob_from("2027-04-03", y)
  expect next_day.sales.baseline_yen == 175_633_402 and next_day.losses.combined_percent == 5.45
  expect next_day.recent_openings == [] and not next_day.is_entitled
}

test "a move counts for what it changes, from its proposal until a contract begins after it" {
  with_server(() => {
    var street = set_up_street()
    street.move_a_few_meters()
    m = street.move_ann(LatLng(36.001, 140.002), floor_m2: 150)
    street.check_the_move_east(m)
    street.approve_after_silence(m)
    street.count_on_the_move(m)
    street.open_the_move_east(m)
    y = street.propose_again_after_a_restart(m)
    street.move_again(y)
    street.start_bobs_contract_later(y)
  })
}

// ### What an owner loses by her own moves

// Returns the path of the move, which is approved with Ann's consent.
fn Block.approve_move(self, latitude: F64, loss_yen: Int) -> Text {
  move = propose_move(@town.dev, @anns, floor_m2: 120, LatLng(latitude, 140))
  expect @impact_on_ann(move).losses.to_this_site_yen == loss_yen
  expect act(@town.ann, serve_notice(@town.dev, move), "consent").status() == 200
  expect approve(@town.hq, move).status() == 200
  move
}

fn Block.check_that_her_move_counts(self, site: Str) {
  impact = @impact_on_ann(site)
  expect sales_of(impact) == [100_000_000, 91_406_652, 91_406_652, 84_283_780]
  expect impact.losses.to_recent_openings_yen == 8_593_348
  expect impact.losses.combined_percent == 15.72 and impact.is_entitled
  expect impact.recent_openings == [Neighbor { id: @anns, name: "Ann's" }]
  refused = approve(@town.hq, site)
  expect refused.status() == 409 and refused.text_at("error") == "blocked"
}

test "what an owner loses by her own move counts with her later losses" {
  with_server(() => {
    var block = set_up_block(center: 36, anns: 36.002, rivals: 35.998)
    m = block.approve_move(latitude: 36.00218, loss_yen: 8_593_348)
    decided = block.town.hq.get("{m}/file").json_at("estimate")
    x = propose(block.town.dev, "X", floor_m2: 150, LatLng(36, 140.007))
    block.check_that_her_move_counts(x)
    expect open_site(block.town.hq, m).status() == 200
    block.check_that_her_move_counts(x)
    restart()
    block.check_that_her_move_counts(x)

    block.town = block.town.after_days(1)
    block.town.start_contract_on(block.anns, block.town.ann, "2027-03-01")
    block.check_that_her_move_counts(x)
    block.town.start_contract_on(block.anns, block.town.ann, "2027-03-02")
    afresh = block.impact_on_ann(x)
    expect afresh.sales.baseline_yen == 91_406_652 and afresh.losses.combined_percent == 7.80
    expect afresh.recent_openings == [] and not afresh.is_entitled

    block.town.start_contract_on(block.anns, block.town.ann, "2020-04-01")
    n = block.approve_move(latitude: 36.0018, loss_yen: -19_128_614)
    better = block.impact_on_ann(x)
    expect sales_of(better) == [110_535_266, 110_535_266, 110_535_266, 103_340_289]
    expect better.losses.combined_percent == 6.51 and better.recent_openings == []
    block.town.withdraw([n])
    block.check_that_her_move_counts(x)
    expect block.town.hq.get("{m}/file").json_at("estimate") == decided
  })
}

type Corner = Int where 1 <= it <= 40  // in steps of 11 m north of the neighborhood
type Floor = Int where 50 <= it <= 200
type Ending = rejected | withdrawn | opened
data Move { corner: Corner, floor_m2: Floor, ending: Ending }
type Moves = List<Move> where it.size <= 4

// Nothing else changes on her block, so this needs no formula.
test "however an owner moves, her baseline is her first sales, or today's if they're higher" (
  moves: Moves,
) {
  with_server(() => {
    block = set_up_block(center: 36, anns: 36.002, rivals: 35.998)
    Town { hq, dev, ann, .. } = block.town
    site = propose(dev, "Station", floor_m2: 150, LatLng(36, 140.007))
    first_yen = block.impact_on_ann(site).sales.today_yen
    for Move { corner, floor_m2, ending } in moves {
      position = LatLng(F64(360_000 + corner) / 10_000.0, 140)
      move = propose_move(dev, block.anns, floor_m2, position)
      expect act(ann, serve_notice(dev, move), "consent").status() == 200
      decided = if ending is :rejected { reject(hq, move) } else { approve(hq, move) }
      expect decided.status() == 200
      block.check_baseline(site, first_yen)

      if ending is :withdrawn { block.town.withdraw([move]) }
      if ending is :opened { expect open_site(hq, move).status() == 200 }
      block.check_baseline(site, first_yen)
    }
  })
}

fn Block.check_baseline(self, site: Str, first_yen: Int) {
  sales = @impact_on_ann(site).sales
  expect sales.baseline_yen == max(first_yen, sales.today_yen)
}

// ## Corrections and measured walks

// The rival's walk, and Ann's combined loss.
fn Block.walk_and_loss(self, site: Str) -> (Int?, Percent) {
  estimate = @town.estimate(site)
  (
    estimate.neighborhoods[0].shares.first_where(it => it.id == @rivals)?.walk_m,
    impact_on(estimate, @anns).losses.combined_percent,
  )
}

fn Block.measure_rival(self, walk_m: Int) {
  expect measure_walk(@town.hq, @neighborhood, @rivals, walk_m).status() == 200
}

fn Block.correct_rival(self, latitude: F64) {
  body = position_json(LatLng(latitude, 140))
  expect @town.hq.put("/stores/{@rivals}", body).status() == 200
}

test "a correction of up to 100 m keeps the measured walks, and a larger one drops them" {
  with_server(() => {
    block = set_up_block(center: 37, anns: 37.002, rivals: 36.999)
    block.measure_rival(walk_m: 900)
    s = propose(block.town.dev, "S", floor_m2: 150, LatLng(37, 140.005))
    expect block.walk_and_loss(s) == (900, 22.08)

    corrected = neighborhood_json(center: LatLng(37.000001, 140), spending_yen: 200_000_000)
    expect block.town.hq.put("/neighborhoods/{block.neighborhood}", corrected).status() == 200
    expect block.walk_and_loss(s) == (900, 22.08)
    block.correct_rival(latitude: 36.9981)
    expect block.walk_and_loss(s) == (900, 22.08)
    restart()
    expect block.walk_and_loss(s) == (900, 22.08)

    block.measure_rival(walk_m: 220)
    block.correct_rival(latitude: 36.9975)
    expect block.walk_and_loss(s) == (278, 13.06)
    block.correct_rival(latitude: 36.99659)
    expect block.walk_and_loss(s) == (493, 18.87)
  })
}

test "a store that's corrected back takes its latest walk, unless that would cost another its own" {
  other = each("nothing", "withdrawn site", "site", "store", "former place")
  with_server(() => {
    block = set_up_block(center: 37, anns: 37.002, rivals: 36.999)
    Town { hq, dev, .. } = block.town
    (s, spot) = (propose(dev, "S", floor_m2: 150, LatLng(37, 140.005)), LatLng(36.999, 140))
    block.measure_rival(walk_m: 900)
    block.correct_rival(latitude: 36.9989)
    block.measure_rival(walk_m: 220)
    if other.ends_with("site") {
      site = propose(dev, "Other", floor_m2: 100, spot)
      if other == "withdrawn site" { block.town.withdraw([site]) }
    } else if other != "nothing" {
      store = hq.post("/stores", store_json("Other", position: spot)).text_at("id")
      if other == "former place" {
        move = propose_move(dev, store, floor_m2: 100, LatLng(36.991, 140))
        expect serve_notices(hq, move).size == 0
        expect approve(hq, move).status() == 200 and open_site(hq, move).status() == 200
      }
    }

    back = hq.put("/stores/{block.rivals}", position_json(spot))
    expect back.status() == if other == "nothing" or other == "withdrawn site" { 200 } else { 409 }
    expect block.walk_and_loss(s).0 == 220

    // Once the two agree, nothing is lost.
    block.measure_rival(walk_m: 900)
    block.correct_rival(latitude: 36.999)
    expect block.walk_and_loss(s).0 == 900
  })
}

test "a walk that's out of reach is kept too, since corrections may bring it into reach" {
  with_server(() => {
    block = set_up_block(center: 37, anns: 37.002, rivals: 36.9895)  // 1,168 m
    block.measure_rival(walk_m: 1_200)
    for latitude in [36.9903, 36.9911, 36.9919, 36.9927, 36.9935] { block.correct_rival(latitude) }

    s = propose(block.town.dev, "S", floor_m2: 150, LatLng(37, 140.005))
    expect block.walk_and_loss(s).0 is none  // Unmeasured, it would be 940 m.
  })
}

// Two neighborhoods, two stores and a site, each at one of a few spots that are 50 m apart, so
// that they often share one. `measured` has the walks that must be kept, by neighborhood and shop.
data Lane { town: Town, ids: List<Text>, spots: List<Spot>, measured: Map<(Int, Int), Int> = Map() }

type Spot = Int where 0 <= it <= 3
type Center = Int where 0 <= it <= 1
type Shop = Int where 2 <= it <= 4     // The site is last.
type Movable = Int where 0 <= it <= 3  // A plan is never corrected.
type Detour = Int where 0 <= it <= 2   // in steps of 40 m beyond the straight line
type Survey = measure(Center, Shop, Detour) | correct(Movable, Spot)
type Surveys = List<Survey> where it.size <= 16

// The neighborhoods' spots are south of the shops'.
fn lane_position(end: Int, spot: Spot) -> Position {
  north = 450 * spot + if end < 2 { 0 } else { 2_000 }
  Position { latitude: geo.Degrees.units(36_000_000 + north), longitude: 140.0 }
}

fn lat_lng_of(position: Position) -> LatLng { json.decode<LatLng>(json.encode(position)) }

fn set_up_lane() -> Lane {
  town = set_up_town()
  spots: List<Spot> = [0, 1, 0, 1, 1]
  ids = List.filled_by(5, end => {
    position = lat_lng_of(lane_position(end, spots[end]))
    match end {
      0..=1 => town.add_neighborhood("Honcho", position, spending_yen: 1_000)
      2..=3 => town.add_franchise("Corner", town.ann, position)
      else => site_id(propose(town.dev, "Station", floor_m2: 100, position))
    }
  })

  Lane { town, ids, spots }
}

fn Lane.position(self, end: Int) -> Position { lane_position(end, @spots[end]) }

fn Lane.straight_m(self, center: Int, shop: Int) -> Int {
  @position(center).meters_to(@position(shop))
}

// A measurement holds for whatever else is at the same two spots.
fn Lane.measure(edit self, center: Center, shop: Shop, detour: Detour) {
  walk_m = @straight_m(center, shop) + 40 * detour
  expect measure_walk(@town.hq, @ids[center], @ids[shop], walk_m).status() == 200
  for from in 0..2 {
    for to in 2..5 {
      if (@spots[from], @spots[to]) == (@spots[center], @spots[shop]) {
        @measured[(from, to)] = walk_m
      }
    }
  }
}

fn Lane.correct(edit self, end: Movable, spot: Spot) {
  (from, to) = (@position(end), lane_position(end, spot))
  reply = if end < 2 {
    @town.hq.put("/neighborhoods/{@ids[end]}", neighborhood_json(center: lat_lng_of(to)))
  } else {
    @town.hq.put("/stores/{@ids[end]}", position_json(lat_lng_of(to)))
  }

  // Two ends at one spot can't have different walks, so keeping both may mean a refusal.
  if reply.status() == 409 {
    expect reply.text_at("error") == "walks_differ" and 0 < from.meters_to(to) <= 100
    expect [0, 1, 2, 3, 4].any(other => @position(other) == to)
    return
  }

  expect reply.status() == 200
  @spots[end] = spot
  if from.meters_to(to) > 100 {
    @measured.retain((ends, _) => ends.0 != end and ends.1 != end)
  }

  for ends in @measured.keys() {
    @measured[ends] = max(@measured.get(ends) else panic("it's a key"), @straight_m(ends.0, ends.1))
  }
}

fn Lane.check_walks(self) {
  estimate = @town.estimate("/sites/{@ids[4]}")
  for (center, shop), walk_m in @measured {
    shares = estimate.neighborhoods[center].shares
    expect shares.first_where(it => it.id == @ids[shop])?.walk_m == walk_m
  }
}

test "no run of small corrections loses anyone's measured walk" (surveys: Surveys) {
  with_server(() => {
    var lane = set_up_lane()
    for survey in surveys {
      match survey {
        :measure(center, shop, detour) => lane.measure(center, shop, detour)
        :correct(end, spot) => lane.correct(end, spot)
      }

      lane.check_walks()
    }
  })
}

// ## A case's neighborhoods

// Four neighborhoods around Ann's store and a rival's. `anns` and `rivals` are the stores' ids.
data Crossroads { town: Town, anns: Text, rivals: Text }

fn set_up_crossroads() -> Crossroads {
  town = set_up_town()
  _ = town.add_neighborhood("West", LatLng(37, 139.992), spending_yen: 60_000_000)
  _ = town.add_neighborhood("Middle", LatLng(37, 140), spending_yen: 200_000_000)
  _ = town.add_neighborhood("East", LatLng(37, 140.01), spending_yen: 100_000_000)
  _ = town.add_neighborhood("North", LatLng(37.006, 140), spending_yen: 80_000_000)
  anns = town.add_franchise("Ann's", town.ann, LatLng(37.001, 139.999))
  rivals = town.add_rival(LatLng(36.998, 140.002), floor_m2: 150)
  Crossroads { town, anns, rivals }
}

fn neighborhoods_of(client: TestClient, case: Str) -> List<NeighborhoodLoss> {
  json.decode<Breakdown>(client.get("{case}/neighborhoods").body).neighborhoods
}

fn losses_in(neighborhoods: [NeighborhoodLoss]) -> List<(Text, Int)> {
  neighborhoods.map(it => (copy it.name, it.loss_yen))
}

// Each share's id, its walk, and its yen before and after.
fn walks_in(neighborhood: NeighborhoodLoss) -> List<(Text, Int, Int, Int)> {
  neighborhood.shares.map(it => (copy it.id, it.walk_m, it.before_yen, it.after_yen))
}

fn is_review_over(client: TestClient, case: Str) -> Bool {
  reply = client.get("{case}/neighborhoods")
  reply.status() == 409 and reply.text_at("error") == "review_over"
}

fn Crossroads.check_first_reading(self, site: Str, case: Str) {
  expect @town.loss_in(case, "to_this_site_yen") == "68685210"
  expect @town.ann.get("{case}/neighborhoods").text_at("as_of") == "2027-03-01"
  listed = neighborhoods_of(@town.ann, case)
  expect losses_in(listed) == [("North", 47_668_799), ("Middle", 21_016_411)]
  expect listed.map(it => it.spending_yen) == [80_000_000, 200_000_000]
  expect walks_in(listed[1]) == [
    (@anns, 185, 152_576_525, 131_560_114),
    (@rivals, 371, 47_423_475, 40_891_203),
    (site, 452, 0, 27_548_683),
  ]
}

fn Crossroads.check_readers(self, case: Str, member: TestClient) {
  Town { hq, dev, ann, judge, .. } = @town
  path = "{case}/neighborhoods"
  hers = ann.get(path).body
  expect dev.get(path).body == hers and hq.get(path).body == hers
  for stranger in [member, appoint(hq, "other", "developer"), judge] {
    expect stranger.get(path).status() == 404
    expect stranger.get(path).text_at("error") == stranger.get(case).text_at("error")
  }

  expect ann.get("/cases/unknown/neighborhoods").status() == 404
  expect anonymous().get(path).status() == 401
  expect act(ann, case, "appeal").status() == 200
  expect judge.get(path).body == hers and ann.get(path).body == hers
}

fn Crossroads.measure_walks(self, site: Str, case: Str) {
  Town { hq, ann, .. } = @town
  [north, middle] = neighborhoods_of(ann, case) else panic("two are listed")
  expect measure_walk(hq, middle.id, site, walk_m: 900).status() == 200
  listed = neighborhoods_of(ann, case)
  expect listed[0] == north and losses_in(listed[1..]) == [("Middle", 5_909_603)]
  expect walks_in(listed[1])[2] == (site, 900, 0, 7_746_413)
  expect @town.loss_in(case, "to_this_site_yen") == "68685210"
  restart()
  expect neighborhoods_of(ann, case) == listed

  expect measure_walk(hq, north.id, @anns, walk_m: 1001).status() == 200
  expect neighborhoods_of(ann, case) == listed[1..]
  expect hq.get("/sites/{site}/estimate").json_at("impacts.0.is_entitled") == "false"
}

fn Crossroads.move_ann(self) {
  Town { hq, dev, ann, .. } = @town
  m = propose_move(dev, @anns, floor_m2: 150, LatLng(37.001, 140.004))
  case = serve_notice(dev, m)
  listed = neighborhoods_of(ann, case)
  expect losses_in(listed)
    == [("Middle", 78_555_492), ("West", 60_000_000), ("East", -65_148_566), ("North", -80_000_000)]
  expect listed.sum(it => it.loss_yen) == -6_593_074
  expect @town.loss_in(case, "to_this_site_yen") == "-6593074"
  expect listed[1].unserved_after_yen == 60_000_000 and listed[3].unserved_before_yen == 80_000_000
  expect walks_in(listed[3]) == [(site_id(m), 858, 0, 80_000_000)]

  expect act(ann, case, "consent").status() == 200
  expect neighborhoods_of(ann, case) == listed
  expect approve(hq, m).status() == 200 and is_review_over(ann, case)
}

test "a case's neighborhoods follow today's map until the review is over" {
  with_server(() => {
    (crossroads, member) = (set_up_crossroads(), sign_up("member"))
    (s, case) = serve_at(crossroads.town.dev, LatLng(37.002, 140.003))
    crossroads.check_first_reading(site_id(s), case)
    crossroads.check_readers(case, member)
    crossroads.measure_walks(site_id(s), case)
    crossroads.town.withdraw([s])
    expect is_review_over(crossroads.town.ann, case)
    expect member.get("{case}/neighborhoods").status() == 404
    crossroads.move_ann()
  })
}

test "a case's neighborhoods have no other owner's share, even at the site that he moves to" {
  with_server(() => {
    Street { town, bob, anns, bobs } = set_up_street()
    move = propose_move(town.dev, bobs, floor_m2: 300, LatLng(36, 140.001))
    (anns_case, bobs_case) = serve_both(town.dev, move)
    for reader in [town.ann, town.dev, town.hq] {
      listed = neighborhoods_of(reader, anns_case)
      expect listed.map(it => it.shares.map(share => copy share.id)) == [[anns], [anns]]
    }

    site = site_id(move)
    listed = neighborhoods_of(bob, bobs_case)
    expect listed.map(it => it.shares.map(share => copy share.id)) == [[bobs, site], [bobs, site]]
    expect bob.get("{anns_case}/neighborhoods").status() == 404
  })
}

test "an owner doesn't see her former store's neighborhoods while it's someone else's" {
  with_server(() => {
    Town { hq, dev, ann, judge, store } = set_up_town()
    site = propose(dev, "Station", floor_m2: 25)
    case = serve_notice(dev, site)
    _ = act(ann, case, "appeal")
    listed = neighborhoods_of(ann, case)

    // Her contract ends today, and Bo's begins the day after tomorrow.
    hers = contract_for(ann, ends_on: "2027-03-01")
    his = contract_for(sign_up("bo"), starts_on: "2027-03-03")
    expect hq.put(store, store_json("Corner", [hers, his])).status() == 200
    var town = Town { hq, dev, ann, judge, store }.after_days(1)
    expect neighborhoods_of(town.ann, case) == listed
    expect town.ann.get("{case}/neighborhoods").text_at("as_of") == "2027-03-02"

    town = town.after_days(1)
    refused = town.ann.get("{case}/neighborhoods")
    expect refused.status() == 403 and refused.text_at("error") == "changed_hands"
    for reader in [town.dev, town.judge] { expect neighborhoods_of(reader, case) == listed }
    expect neighborhoods_of(log_in("bo"), serve_notice(town.dev, site)) == listed

    expect reject(town.hq, site).status() == 200
    expect is_review_over(town.ann, case)
  })
}

test "a store that has closed has no neighborhoods, and reading them changes nothing" {
  with_server(() => {
    Town { hq, dev, ann, store, .. } = set_up_town()
    site = propose(dev, "Station", floor_m2: 25)
    case = serve_notice(dev, site)
    file = hq.get("{site}/file").body
    expect losses_in(neighborhoods_of(ann, case)) == [("Honcho", 200_000)]
    expect hq.get("{site}/file").body == file

    expect hq.put(store, `{"closed_on":"2027-03-01"}`).status() == 200
    expect ann.get("{case}/neighborhoods").body == `{"as_of":"2027-03-01","neighborhoods":[]}`
  })
}

// ## Races and failures

test "when two administrators each take away the other's role, one is left" {
  with_server(() => {
    first = log_in("admin")
    both = [first, appoint(first, "kei", "administrator")]
    paths = both.map(person => "/people/{id_of(person)}/role")
    replies = simulate(
      only: [],
      () => tasks.map_index(2, i => both[i].put(paths[1 - i], `{"role":"member"}`)),
    )

    expect replies.map(reply => reply.status()).sorted() == [200, 403]
    expect both.map(it => it.get("/me").text_at("role")).sorted() == ["administrator", "member"]
  })
}

test "of two moves of one store and its closing, all at once, only one is saved" {
  with_server(() => {
    Town { hq, dev, store, .. } = set_up_town()
    replies = simulate(only: [], () => tasks.map_index(3, i => if i == 0 {
      hq.put(store, `{"closed_on":"2030-01-01"}`)
    } else {
      post_move(dev, store, floor_m2: 100)
    }))

    statuses = replies.map(reply => reply.status()).sorted()
    expect statuses == [200, 400, 400] or statuses == [201, 409, 409]
  })
}

test "when a move's withdrawal races an approval that needs it, only one of them counts" {
  with_server(() => {
    Town { hq, dev, ann, store, .. } = set_up_town()
    move = propose_move(dev, store, floor_m2: 100, LatLng(35.508, 139.5))
    _ = act(ann, serve_notice(dev, move), "consent")
    expect approve(hq, move).status() == 200

    // It takes half of Ann's sales if she stays.
    site = propose(dev, "Station", floor_m2: 100)
    (withdrawal, approval) =
      simulate(only: [], () => tasks.all(() => withdraw(dev, move), () => approve(hq, site)))
    expect [withdrawal.status(), approval.status()].sorted() == [200, 409]
  })
}

test "of two small sites approved at once, only one gets through without the owner's say" {
  with_server(() => {
    Town { hq, dev, .. } = set_up_town()
    sites = [propose(dev, "First", floor_m2: 6), propose(dev, "Second", floor_m2: 6)]
    statuses = simulate(only: [], () => tasks.map_index(2, i => approve(hq, sites[i]).status()))
    expect statuses.sorted() == [200, 409]
  })
}

test "when a late appeal races an approval, only one of them counts" {
  with_server(() => {
    Town { dev, .. } = set_up_town()
    site = propose(dev, "Station", floor_m2: 25)
    case = serve_notice(dev, site)
    move_clock(day * 31)
    (hq, ann) = (log_in("admin"), log_in("ann"))
    replies = simulate(only: [], () => tasks.map_index(2, i => if i == 0 {
      act(ann, case, "appeal")
    } else {
      approve(hq, site)
    }))

    expect replies.map(reply => reply.status()).sorted() == [200, 409]
    expect (hq.get(site).text_at("status") == "approved")
      == (hq.get(case).text_at("stage.name") == "notified")
  })
}

test "when an appeal races the approval of the same plan, the file says which came first" {
  with_server(() => {
    Town { dev, .. } = set_up_town()
    (first, second) = (propose(dev, "First", floor_m2: 25), propose(dev, "Second", floor_m2: 25))
    (case, _) = (serve_notice(dev, first), serve_notice(dev, second))
    move_clock(day * 31)
    (hq, ann) = (log_in("admin"), log_in("ann"))
    (appeal, approval) =
      simulate(only: [], () => tasks.all(() => act(ann, case, "appeal"), () => approve(hq, second)))

    expect appeal.status() == 200
    if approval.status() == 200 {
      expect approval.text_at("history.1.at") <= appeal.text_at("history.0.at")
      expect earlier_objections(hq.get("{second}/file")) == []
    } else {
      expect approval.text_at("error") == "blocked"
      expect earlier_objections(hq.get("{second}/file")) == [case]
    }
  })
}

test "a notice that races a change to the map is refused, or tells of the loss as it's saved" {
  with_server(() => {
    Town { hq, dev, ann, .. } = set_up_town()
    site = propose(dev, "Station", floor_m2: 25)
    (added, notices) = simulate(
      only: [],
      () => tasks.all(
        () => hq.post("/stores", store_json("Recent", opened_on: "2025-01-01")),
        () => dev.post("{site}/notices", ""),
      ),
    )

    if notices.status() == 409 {
      expect notices.text_at("error") == "map_changed"
        and ann.get("/cases").int_at("items.size") == 0
    } else {
      // Ids are in the order that changes were saved.
      was_added_first = added.text_at("id") < notices.text_at("served.0.id")
      expect notices.int_at("served.0.notice.impact.sales.today_yen")
        == if was_added_first { 500_000 } else { 1_000_000 }
    }
  })
}

test "a change in another town doesn't get a decision refused" {
  with_server(() => {
    Town { hq, dev, .. } = set_up_town()
    site = propose(dev, "Kiosk", floor_m2: 1)
    (added, decided) = simulate(
      only: [],
      () => tasks.all(
        () => hq.post("/neighborhoods", neighborhood_json(center: LatLng(35.6, 139.5))),
        () => approve(hq, site),
      ),
    )

    expect added.status() == 201 and decided.status() == 200
  })
}

test "a repeated notice or decision gets its first reply, even once the review is over" {
  with_server(() => {
    Town { hq, dev, ann, .. } = set_up_town()
    site = propose(dev, "Station", floor_m2: 25)
    (server, decider) =
      (dev.with_header("idempotency-key", "1"), hq.with_header("idempotency-key", "2"))
    case = serve_notice(server, site)
    _ = act(ann, case, "consent")
    decided = approve(decider, site)
    expect decided.status() == 200 and approve(decider, site).body == decided.body
    expect serve_notice(server, site) == case
  })
}

// This runs many times, with a crash, a power loss or a bad disk at each write and sync in turn.
test "whatever fails, an acknowledged appeal is kept, and a retry doesn't record it twice" {
  with_server(() => {
    Town { hq, dev, ann, .. } = set_up_town()
    site = propose(dev, "Station", floor_m2: 25)
    case = serve_notice(dev, site)
    keyed = ann.with_header("idempotency-key", "appeal")
    reply = simulate(() => act(keyed, case, "appeal"))
    if reply.end is :status(200) { expect ann.get(case).text_at("stage.name") == "appealed" }

    expect act(keyed, case, "appeal").status() == 200
    expect ann.get(case).int_at("history.size") == 1
    expect approve(hq, site).text_at("error") == "blocked"
  })
}

// ## Every route

// A customer is an owner, in a town of their own, with a case at each open stage. The store's
// earlier owner now works at headquarters. The next two tests find each route by themselves.
fn set_up_customer(name: Str) -> Customer {
  passwords =
    json.object().put("old_password", "{name} password").put("new_password", "{name} password")
  _ = sign_up(name).put("/me/password", passwords.finish())
  (admin, owner, spare) = (log_in("admin"), log_in(name), log_in(name))
  (dev, judge) =
    (appoint(admin, "dev-{name}", "developer"), appoint(admin, "judge-{name}", "panel"))
  turn = access_test.names.find(name) else panic("those are all the customers")
  position = LatLng(30.5 + F64(turn), 139.5)
  center = admin.post("/neighborhoods", neighborhood_json(center: position)).text_at("id")
  retired = appoint(admin, "retired-{name}", "headquarters")
  expired = contract_for(retired, starts_on: "2015-01-01", ends_on: "2019-12-31")
  store = store_json("{name}'s store", [expired, contract_for(owner)], position)
  store_id = admin.post("/stores", store).text_at("id")
  rival = store_json("Rival", position: position, operator: "rival")
  _ = admin.put("/stores/{admin.post("/stores", rival).text_at("id")}", rival)
  _ = measure_walk(admin, center, store_id, walk_m: 10)

  sites = List.filled_by(4, _ => propose(dev, "Station", floor_m2: 25, position))
  cases = sites.map(site => serve_notice(dev, site))
  _ = act_with_yen(owner, cases[1], "offer", 900)
  _ = act(owner, cases[2], "appeal")
  _ = act(owner, cases[3], "consent")
  _ = approve(admin, sites[3])
  renewal = contract_for(owner, starts_on: "2035-01-01", ends_on: "2049-12-31")
  _ = admin.post("{sites[3]}/opening", contracts_json([contract_for(owner), renewal]))

  // The owner has yet to answer a move of one store, and the other's is approved.
  move_of = [store_id, dev.get(sites[3]).text_at("id")].map(
    id => propose_move(dev, id, floor_m2: 25, position)
  )
  _ = act(owner, serve_notice(dev, move_of[1]), "consent")
  expect approve(admin, move_of[1]).status() == 200
  _ = serve_notice(dev, move_of[0])
  Customer {
    people: [owner],
    staff: [admin, dev, judge],
    staff_only: ["/people/*", "/neighborhoods/*", "POST PUT /stores/*", "/sites/*", "/appeals"],
    refused: [
      (retired, "/* except /join /login /logout /me/* /healthz /stores/* /cases/*"),
      (retired, "POST PUT /stores/*"),
    ],
    leavers: [(spare, spare.new_request("POST", "/logout", ""))],
  }
}

test "each route keeps owners apart" {
  set_time_limit(5m)
  access_test.run(with_server, set_up_customer)
}

test "no sequence of requests breaks a rule" (seed: request_search.Seed) {
  set_time_limit(5m)
  request_search.run(with_server, seed, set_up_customer)
}

// ## Secrets

// Bo owns the store next to Ann's, and sits on the panel.
fn set_up_neighbor(hq: TestClient) -> TestClient {
  bo = appoint(hq, "bo", "panel")
  expect hq.post("/stores", store_json("Next door", [contract_for(bo)])).status() == 201
  bo
}

test "another owner can't tell that Ann has appealed" {
  two_worlds.run(with_server, worlds => {
    Town { hq, dev, ann, .. } = set_up_town()
    (bo, cy) = (set_up_neighbor(hq), sign_up("cy"))
    _ = hq.post("/stores", store_json("Across the road", [contract_for(cy)]))
    case = serve_notices(dev, propose(dev, "Station", floor_m2: 100))[0]
    _ = worlds.secretly(
      owner: ann,
      outsiders: [bo, cy, anonymous()],
      () => act(ann, case, "appeal"),
    )
  })
}

test "another owner can't tell Ann's threshold, even by whether it got her a notice" {
  two_worlds.run(with_server, worlds => {
    Town { hq, dev, ann, store, .. } = set_up_town()
    (bo, site) = (set_up_neighbor(hq), propose(dev, "Station", floor_m2: 100))
    (low, high) =
      (contract_for(ann, threshold_percent: 5), contract_for(ann, threshold_percent: 50))
    _ = worlds.secretly_either(
      owner: ann,
      outsiders: [bo],
      () => hq.put(store, store_json("Corner", [low])),
      () => hq.put(store, store_json("Corner", [high])),
    )
    expect dev.post("{site}/notices", "").status() == 200
    expect bo.get("/cases").int_at("items.size") == 1
  })
}

test "another owner can't tell what Ann has asked for or been offered" {
  is_counteroffer = each(false, true)
  two_worlds.run(with_server, worlds => {
    Town { hq, dev, ann, .. } = set_up_town()
    bo = set_up_neighbor(hq)
    (case, _) = serve_both(dev, propose(dev, "Station", floor_m2: 100))
    expect act_with_yen(ann, case, "offer", 900).status() == 200
    side = if is_counteroffer { dev } else { ann }
    _ = worlds.secretly_either(
      owner: ann,
      outsiders: [bo],
      () => act_with_yen(side, case, "offer", 800),
      () => act_with_yen(side, case, "offer", 700),
    )

    // A right guess at the amount has to be refused as a wrong one is.
    _ = act_with_yen(bo, case, "accept", 800)
  })
}

test "another owner can't tell Ann's compensation, even once the site is approved" {
  two_worlds.run(with_server, worlds => {
    Town { hq, dev, ann, judge, .. } = set_up_town()
    bo = set_up_neighbor(hq)
    (case, _) = serve_both(dev, propose(dev, "Station", floor_m2: 100))
    expect act_with_yen(ann, case, "offer", 900).status() == 200
    _ = worlds.secretly_either(
      owner: ann,
      outsiders: [bo],
      () => act_with_yen(dev, case, "accept", 900),
      () => {
        _ = act(dev, case, "refer")
        _ = act(ann, case, "appeal")
        act_with_yen(judge, case, "award", 500)
      },
    )

    own = bo.get("/cases")
    expect act(bo, "/cases/{own.text_at("items.0.id")}", "consent").status() == 200
    expect approve(hq, "/sites/{own.text_at("items.0.site.id")}").status() == 200
  })
}
