// The rules on a case's notice and its record. parties.stet has those on who may do what in it.
import time { Date }
import server/saved_state { Tx }
import /src/access { Viewer }
import /src/calendar
import /src/cases { Case }
import /src/estimate { Estimate }
import /src/estimate_spec { is_estimate_of }
import /src/markets { Proposal }
import /src/state { State }
import ./sites { adds_one, speaks_for_chain }

pub fn enforce(before: State, after: State, writer: Viewer, edit tx: Tx) {
  var kept = tx.keeps_rule(
    "a case is never removed, and changes only while its site is under review",
    cases_change_only_under_review(before, after),
  )
  proved require kept

  kept = tx.keeps_rule(
    "a case keeps its notice and history, and its outcome is final",
    records_are_kept(before, after),
  )
  proved require kept

  kept = tx.keeps_rule(
    "a case is unanswered only until someone acts in it",
    unanswered_cases_have_no_history(before, after),
  )
  proved require kept

  kept = tx.keeps_rule(
    "a case goes as its record says, and no offer ends an appeal",
    stages_follow_the_record(before, after),
  )
  proved require kept

  kept = tx.keeps_rule(
    "a notice gives 30 days to answer",
    notices_give_time_to_answer(before, after, tx.now),
  )
  proved require kept

  kept = tx.keeps_rule(
    "only the chain serves notice, and in its own name",
    chain_serves_notices(before, after, writer),
  )
  proved require kept

  // Checking this would mean working out the estimate twice, so it's only proved.
  if not tx.skips_proof {
    proved require notices_come_from_the_days_estimate(before, after, calendar.day_of(tx.now))
  }
}

// Whether this holds for each case that the change edits, as it was and as it is now.
pub fn all_edited_cases(before: State, after: State, holds: fn(Case, Case) -> Bool) -> Bool {
  after.cases.all_changes(before.cases, (_, earlier, later) => {
    (some(was), some(case)) = (earlier, later) else return true
    holds(was, case)
  })
}

fn all_new_cases(before: State, after: State, holds: fn(Case) -> Bool) -> Bool {
  after.cases.all_changes(before.cases, (_, earlier, later) => {
    (none, some(case)) = (earlier, later) else return true
    holds(case)
  })
}

fn cases_change_only_under_review(before: State, after: State) -> Bool {
  after.cases.all_changes(before.cases, (_, _, later) => {
    later is some(case) and after.sites.get(case.site)?.status == :under_review
  })
}

fn records_are_kept(before: State, after: State) -> Bool {
  after.cases.all_changes(before.cases, (_, earlier, later) => match (earlier, later) {
    (some(was), some(new)) => new.site == was.site
      and new.notice == was.notice
      and was.stage is :notified | :negotiating(_) | :appealed
      and adds_one(was.history, new.history)
    else => later?.stage == :notified
  })
}

fn unanswered_cases_have_no_history(before: State, after: State) -> Bool {
  after.cases.all_changes(before.cases, (_, _, later) => {
    case = later else return true
    case.stage != :notified or case.history.is_empty()
  })
}

fn stages_follow_the_record(before: State, after: State) -> Bool {
  all_edited_cases(before, after, (was, case) => {
    entry = case.history.last() else return false
    match (entry.did, case.stage) {
      (:consent, :consented) | (:appeal | :refer, :appealed) => true
      (:dismiss, :dismissed) | (:uphold, :upheld) => true
      (:accept(named), :settled(paid)) | (:award(named), :awarded(paid)) => named == paid
      (:offer(named), :negotiating(offer)) => named.yen == offer.yen and was.stage != :appealed
      else => false
    }
  })
}

fn notices_give_time_to_answer(before: State, after: State, now: Moment) -> Bool {
  all_new_cases(before, after, case => {
    case.notice.served_at == now
      and case.notice.answer_by.day_number() == calendar.day_of(now).day_number() + 30
  })
}

fn chain_serves_notices(before: State, after: State, writer: Viewer) -> Bool {
  all_new_cases(before, after, case => {
    after.sites.get(case.site) is some(site)
      and speaks_for_chain(writer, site)
      and case.notice.served_by == writer.id
  })
}

spec fn notices_come_from_the_days_estimate(before: State, after: State, day: Date) -> Bool {
  every id: Text {
    if before.cases.row(id) is none and after.cases.row(id) is some(case) {
      before.sites.row(case.site) is some(site) and any estimate: Estimate {
        is_estimate_of(before, Proposal { id: case.site, plan: site.plan, day }, estimate)
          and estimate.impacts.has(case.notice.impact)
      }
    }
  }
}
