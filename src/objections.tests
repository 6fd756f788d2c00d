import ./cases { Offer, Payment, Stage }
import ./geo { Latitude, Position }
import ./samples { anns_case }
import ./sites { Plan, Site, Status }

fn site_at(latitude: Latitude, status: Status) -> Site {
  plan = Plan {
    name: "Station",
    position: Position { latitude, longitude: 139.701 },
    floor_m2: 150,
  }

  Site { developer: "dev", plan, status, history: [] }
}

fn anns_appeal() -> Case { Case { ..anns_case(), site: "other", stage: :appealed } }

// What Ann's case finds, when these are the other site and the other case.
fn found(take site: Site, take case: Case) -> List<Text> {
  var state = State {}
  state.sites.put("site", site_at(35.678, :under_review))
  state.sites.put("other", site)
  state.cases.put("other's", case)
  of_case(state, anns_case())
}

test "an objection counts within 100 m, whatever has become of its site" {
  (status, appeal) =
    (each(Status.all), Case { ..anns_appeal(), stage: each(Stage.appealed, :upheld) })
  expect found(site_at(35.678, status), appeal) == ["other's"]
  expect found(site_at(35.6771, status), appeal) == ["other's"]
  expect found(site_at(35.67709, status), appeal) == []
}

test "a case that's at any other stage doesn't count" {
  payment = Payment { yen: 5 }
  stage = each(
    Stage.notified,
    :negotiating(Offer { by: :owner, yen: 5 }),
    :consented,
    :settled(payment),
    :dismissed,
    :awarded(payment),
  )
  expect found(site_at(35.678, :under_review), Case { ..anns_appeal(), stage }) == []
}

test "nor does one of another owner, for another store, or against the same site" {
  var sold = anns_appeal(), second_store = anns_appeal()
  sold.notice.edit_value(it => it.impact.contract.owner = "bo")
  second_store.notice.edit_value(it => it.impact.store.id = "second")
  appeal = each(sold, second_store, Case { ..anns_appeal(), site: "site" })
  expect found(site_at(35.678, :under_review), appeal) == []
}
