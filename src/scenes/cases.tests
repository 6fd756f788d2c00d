// Notices, and what each party can do in a case.
import server/scenarios { move_clock }
import /src/main { with_server }
import ./shared/steps {
  act, act_with_yen, appoint, id_of, propose, serve_notice, serve_notices, set_role, sign_up,
  withdraw,
}
import ./shared/towns { Town, set_up_town }

with scenarios

test "notice is served once, and only on an owner whose loss passes the threshold" {
  with_server(() => {
    Town { dev, ann, .. } = set_up_town()
    small = propose(dev, "Kiosk", floor_m2: 11)
    expect serve_notices(dev, small).size == 0
    expect ann.get("/cases").int_at("items.size") == 0

    site = propose(dev, "Station", floor_m2: 25)
    case = serve_notice(dev, site)
    expect serve_notices(dev, site).size == 0
    expect dev.get("{site}/cases").int_at("items.size") == 1
    expect ann.get("/cases").text_at("items.0.site.plan.name") == "Station"
    expect ann.get(case).int_at("notice.impact.losses.combined_yen") == 200_000
    expect ann.get(case).text_at("notice.answer_by") == "2027-03-31"
    expect ann.get("{site}/estimate").status() == 404
    expect sign_up("bo").get(case).status() == 404

    _ = serve_notice(dev, propose(dev, "Later", floor_m2: 25))
    expect ann.get("/cases").text_at("items.0.site.plan.name") == "Later"
  })
}

test "only the owner consents, and consent is final" {
  with_server(() => {
    Town { hq, dev, ann, .. } = set_up_town()
    case = serve_notice(dev, propose(dev, "Station", floor_m2: 25))
    expect act(hq, case, "consent").status() == 403 and act(dev, case, "consent").status() == 403
    expect act(ann, case, "consent").text_at("stage.name") == "consented"
    expect act(ann, case, "appeal").text_at("error") == "wrong_stage"
    expect hq.get(case).text_at("history.0.by") == id_of(ann)
  })
}

test "the panel sees a case once it's appealed, and rules on it once" {
  with_server(() => {
    Town { hq, dev, ann, judge, .. } = set_up_town()
    case = serve_notice(dev, propose(dev, "Station", floor_m2: 25))
    expect judge.get(case).status() == 404
    expect ann.post("{case}/actions", `{"action":"appeal"}`).status() == 400
    expect act(ann, case, "appeal").text_at("stage.name") == "appealed"
    expect judge.get("/appeals").text_at("items.0.history.0.statement") == "My reasons"
    expect ann.get("/appeals").status() == 403

    expect act(hq, case, "dismiss").status() == 403 and act(ann, case, "uphold").status() == 403
    expect act_with_yen(judge, case, "award", 0).status() == 400
    expect act_with_yen(judge, case, "award", 500).json_at("stage")
      == `{"name":"awarded","yen":500}`
    expect act(judge, case, "dismiss").status() == 409
    expect judge.get("/appeals").int_at("items.size") == 0
  })
}

test "nobody rules on their own case or site, or on a site that's withdrawn" {
  with_server(() => {
    Town { hq, dev, ann, judge, .. } = set_up_town()
    site = propose(dev, "Station", floor_m2: 25)
    case = serve_notice(dev, site)
    _ = act(ann, case, "appeal")
    for person in [ann, dev] { _ = set_role(hq, person, "panel") }

    expect ann.get("/appeals").text_at("error") == "is_owner"
    expect dev.get("/appeals").int_at("items.size") == 0

    expect act(ann, case, "uphold").status() == 403 and act(dev, case, "dismiss").status() == 404
    _ = withdraw(hq, site)
    expect judge.get("/appeals").int_at("items.size") == 0
    expect act(judge, case, "uphold").text_at("error") == "review_over"
  })
}

test "whoever served a case's notice or acted in it for the chain can't judge it" {
  part = each("serve", "offer", "refer")
  with_server(() => {
    Town { hq, dev, ann, judge, .. } = set_up_town()
    kei = appoint(hq, "kei", "headquarters")
    case =
      serve_notice(if part == "serve" { kei } else { dev }, propose(dev, "Station", floor_m2: 25))
    _ = act_with_yen(ann, case, "offer", 3_000_000)
    if part == "offer" {
      expect act_with_yen(kei, case, "offer", 1_000_000).status() == 200
    }

    expect act(if part == "refer" { kei } else { dev }, case, "refer").status() == 200
    expect act(ann, case, "appeal").status() == 200
    other = serve_notice(dev, propose(dev, "Other", floor_m2: 25))
    _ = act(ann, other, "appeal")

    expect set_role(hq, kei, "panel").status() == 200
    appeals = kei.get("/appeals")
    expect appeals.int_at("items.size") == 1 and "/cases/{appeals.text_at("items.0.id")}" == other
    expect kei.get(case).status() == 404 and act(kei, case, "dismiss").status() == 404
    expect act(judge, case, "dismiss").status() == 200 and kei.get(case).status() == 404
    expect act(kei, other, "dismiss").status() == 200 and kei.get(other).status() == 200
  })
}

test "each side can accept only the other's latest offer" {
  with_server(() => {
    Town { hq, dev, ann, .. } = set_up_town()
    case = serve_notice(dev, propose(dev, "Station", floor_m2: 25))
    expect act_with_yen(dev, case, "offer", 100).status() == 409  // The owner speaks first.
    expect act_with_yen(ann, case, "offer", 900).text_at("stage.by") == "owner"
    expect act_with_yen(ann, case, "accept", 900).status() == 409
    expect act_with_yen(dev, case, "offer", 500).status() == 200
    expect act_with_yen(hq, case, "offer", 400).status() == 200
    expect act_with_yen(dev, case, "accept", 400).status() == 409
    expect act_with_yen(ann, case, "accept", 500).status() == 409
    expect act_with_yen(ann, case, "accept", 400).json_at("stage") == `{"name":"settled","yen":400}`
    expect act_with_yen(dev, case, "offer", 1).status() == 409
  })
}

test "either side can take a negotiation to the panel" {
  with_server(() => {
    Town { dev, ann, judge, .. } = set_up_town()
    for (party, action) in [(ann, "appeal"), (dev, "refer")] {
      case = serve_notice(dev, propose(dev, "Station", floor_m2: 25))
      expect act(dev, case, "refer").status() == 409
      _ = act_with_yen(ann, case, "offer", 900)
      expect act(party, case, action).text_at("stage.name") == "appealed"
      expect act(ann, case, "appeal").status() == if action == "refer" { 200 } else { 409 }
      expect act(judge, case, "dismiss").text_at("stage.name") == "dismissed"
    }
  })
}

// Returns the path of a new case of Ann's, which is referred as soon as she makes an offer.
fn Town.refer_at_once(self) -> Text {
  case = serve_notice(@dev, propose(@dev, "Station", floor_m2: 25))
  expect act_with_yen(@ann, case, "offer", 3_000_000).status() == 200
  expect act(@dev, case, "refer").text_at("stage.name") == "appealed"
  case
}

fn Town.check_that_the_panel_waits(self, case: Str) {
  for refused in [
    act(@judge, case, "dismiss"),
    act_with_yen(@judge, case, "award", 500),
    act(@judge, case, "uphold"),
  ] {
    expect refused.status() == 409 and refused.text_at("error") == "awaiting_owner"
  }
}

test "the panel doesn't rule on a referred negotiation until it has heard the owner" {
  with_server(() => {
    town = set_up_town()
    case = town.refer_at_once()
    town.check_that_the_panel_waits(case)

    expect town.ann.post("{case}/actions", `{"action":"appeal"}`).status() == 400
    heard = town.ann.post("{case}/actions", `{"action":"appeal","statement":"It's my corner"}`)
    expect heard.status() == 200 and heard.text_at("stage.name") == "appealed"
    expect town.judge.get(case).text_at("history.2.statement") == "It's my corner"
    again = act(town.ann, case, "appeal")
    expect again.status() == 409 and again.text_at("error") == "wrong_stage"
    expect act(town.judge, case, "dismiss").status() == 200
  })
}

test "the panel waits 14 days for an owner who says nothing after a referral" {
  with_server(() => {
    var town = set_up_town().after_days(3)
    case = town.refer_at_once()
    move_clock(5h + 50m)  // to ten minutes before midnight in Japan
    town = town.after_days(14)
    town.check_that_the_panel_waits(case)
    move_clock(20m)
    expect act(town.judge, case, "dismiss").status() == 200
  })
}
