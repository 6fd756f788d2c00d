// Serves notice of a site, and decides it.
import error
import server/saved_state { Tx }
import ./calendar
import ./cases { Case, Statement }
import ./decision { Decision, everyone_has_had_a_say }
import ./estimate { Estimate }
import ./estimate_spec { is_estimate_of }
import ./forecast { Forecast, confirm }
import ./markets { Proposal }
import ./objections
import ./sites { Site }
import ./state { State }

// Opens a case for each entitled owner who hasn't been told of their loss as it now stands, and
// returns those cases with their ids.
pub fn serve_notices(
  edit state: State,
  edit tx: Tx,
  id: Str,
  site: Site,
  forecast: Frozen<Forecast>?,
) -> List<(Text, Case)> {
  spec proposal = Proposal { id, plan: site.plan, day: calendar.day_of(old tx.now) }
  claim if succeeds {
    any estimate: Estimate {
      is_estimate_of(old state, proposal, estimate)
        and only_adds_notices(old state, state, id, estimate, old tx.user_id, old tx.now)
    }
  }

  site.check_under_review()
  estimate =
    confirm(forecast, state, Proposal { id, plan: site.plan, day: calendar.day_of(tx.now) })
  earlier = state.cases_of(id)

  // Ids from `new_id` count up, so one for each case would tell an owner how many of their
  // neighbors had passed their thresholds.
  round = tx.new_id()
  var served = List<(Text, Case)>()
  for impact in estimate.impacts {
    invariant only_adds_notices(old state, state, id, estimate, old tx.user_id, old tx.now)

    if not cases.needs_notice(impact, earlier) { continue }
    (case_id, case) = ("{round}-{impact.store.id}", Case(id, impact, tx.user_id, tx.now))
    state.cases.insert(case_id, case)
    served.push((case_id, case))
  }

  served
}

// All that's new is unanswered notices of losses in this estimate, each with 30 days to answer.
spec fn only_adds_notices(
  before: State,
  after: State,
  site: Str,
  estimate: Estimate,
  by: Str,
  now: Moment,
) -> Bool {
  identical(after, State { ..before, cases: after.cases }) and every id: Text {
    if before.cases.row(id) is none and after.cases.row(id) is some(case) {
      case.site == site
        and case.stage == :notified
        and case.history.is_empty()
        and estimate.impacts.has(case.notice.impact)
        and case.notice.served_by == by
        and case.notice.served_at == now
        and calendar.days_between(calendar.day_of(now), case.notice.answer_by) == 30
    } else {
      identical(after.cases.row(id), before.cases.row(id))
    }
  }
}

pub type Verdict = approve | reject

pub fn decide(
  edit state: State,
  edit tx: Tx,
  id: Str,
  verdict: Verdict,
  statement: Statement,
  forecast: Frozen<Forecast>?,
) -> Site {
  // What's saved is that day's estimate. Each owner whom it entitles was told of at least that
  // loss, and every owner who had notice has finished their say or let the time pass.
  spec day = calendar.day_of(old tx.now)
  claim if succeeds and verdict is :approve {
    state.decisions.row(id) is some(saved)
      and saved.estimate.as_of == day
      and is_estimate_of(old state, Proposal { id, plan: result.plan, day }, saved.estimate)
      and everyone_has_had_a_say(
        saved.estimate,
        (old state).cases_of(id),
        saved.earlier_objections,
        result.plan.replaces,
      )
  }

  // So are the earlier objections of its cases, whatever the verdict.
  claim if succeeds {
    state.decisions.row(id)?.earlier_objections
      == objections.of_cases(old state, (old state).cases_of(id))
  }

  // No owner who stayed silent has one, if the site is approved.
  claim if succeeds and verdict is :approve {
    every case_id: Text, other: Text {
      if (old state).cases.row(case_id) is some(case)
          and case.site == id
          and case.stage == :notified {
        not objections.is_earlier_objection(old state, other, case)
      }
    }
  }

  var site = error.found(state.sites.get(id))
  site.check_under_review()
  estimate =
    confirm(forecast, state, Proposal { id, plan: site.plan, day: calendar.day_of(tx.now) })
  site_cases = state.cases_of(id)
  earlier_objections = objections.of_cases(state, site_cases)
  if verdict is :approve
      and not decision.obstacles(estimate, site_cases, earlier_objections, site.plan.replaces)
        .is_empty() {
    fail error.conflict(
      "an owner's say stands in the way, as the site's file shows",
      code: "blocked",
    )
  }

  site.move_to(if verdict is :approve { :approved } else { :rejected }, tx.user_id, tx.now)
  state.sites.put(id, site)
  state.decisions.insert(id, Decision {
    statement,
    estimate,
    earlier_objections,
    order: tx.new_id(),
  })

  site
}
