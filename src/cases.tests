import ./decision { Objection }
import ./samples { anns_case, loss_of }
import ./silence { silence_in }

test "a notice is needed until this owner has been told of this much for this store" {
  expect needs_notice(loss_of(10), []) and not needs_notice(loss_of(5), [])

  told = [anns_case()]
  expect not needs_notice(loss_of(10), told) and not needs_notice(loss_of(9), told)
  expect needs_notice(loss_of(11), told)

  var takes_more = loss_of(10)
  takes_more.losses.to_this_site_yen += 1
  expect needs_notice(takes_more, told)

  var sold = loss_of(10), second_store = loss_of(10)
  sold.contract.owner = "bo"
  second_store.store.id = "second"
  expect needs_notice(sold, told) and needs_notice(second_store, told)
}

fn entry(party: Party, did: Action) -> Entry {
  Entry { by: "", party, at: Moment.epoch(), did, statement: "My reasons" }
}

test "a side that has run out of offers can still end the case" {
  var case = anns_case()
  offer: Action = :offer(Payment { yen: 5 })
  for _ in 0..50 { case.record(entry(:owner, offer), :in_time) }
  expect case.record(entry(:owner, offer), :in_time) fails error.Error { status: 409, .. }
  case.record(entry(:chain, offer), :in_time)
  expect case.record(
    entry(:owner, each(Action.consent, :appeal, :accept(Payment { yen: 5 }))),
    :in_time,
  ) succeeds
}

test "the chain refers a silence only after its last day, and only if it doesn't run out" {
  last_moment = Moment.epoch() + 24h * 31 - 9h - 1ms  // of 1970-01-31, in Japan
  (is_late, has_objected, is_moving) = (each(false, true), each(false, true), each(false, true))
  referral = Entry {
    ..entry(:chain, :refer),
    at: if is_late { last_moment + 1ms } else { last_moment },
  }

  var case = anns_case()
  objection = Objection { case: "other", owner: "ann", store: "corner" }
  earlier: List<Objection> = if has_objected { [objection] } else { [] }
  replaced: Text? = if is_moving { "corner" } else { none }
  silence = silence_in(case, calendar.day_of(referral.at), earlier, replaced)
  if is_late and (has_objected or is_moving) {
    expect case.record(Entry { ..referral, statement: "" }, silence) fails error.Error {
      status: 400,
      ..,
    }

    case.record(referral, silence)
    expect case.stage == :appealed
  } else {
    expect case.record(referral, silence) fails error.Error { status: 409, .. }
  }
}

test "an owner whose silence is referred may appeal once, and the panel needn't wait for that" {
  var case = anns_case()
  later = Moment.epoch() + 24h * 31
  case.record(Entry { ..entry(:chain, :refer), at: later }, :stalling)
  if each(false, true) {
    appeal = Entry { ..entry(:owner, :appeal), at: later }
    case.record(appeal, :stalling)
    expect case.stage == :appealed
    expect case.record(appeal, :stalling) fails error.Error { status: 409, .. }
  }

  case.record(Entry { ..entry(:panel, :dismiss), at: later }, :stalling)
  expect case.stage == :dismissed
}
