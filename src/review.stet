// The steps of a site's review that need both its estimate and its cases.
import error
import json { Json }
import time { Date }
import server/saved_state { Tx }
import ./calendar
import ./cases { Case, Statement }
import ./decision { Decision, Obstacle, everyone_has_had_a_say }
import ./estimate { Estimate, estimate_of }
import ./forecast { Forecast, confirm }
import ./locality { is_estimate_of }
import ./markets { Proposal }
import ./objections
import ./replies { WithId, with_id }
import ./sites { Site }
import ./state { State }

// Opens a case for each entitled owner who hasn't been told of their loss as it now stands, and
// returns those cases with their ids.
pub fn serve_notices(
  edit state: State,
  edit tx: Tx,
  id: Str,
  site: Site,
  forecast: Frozen<Forecast>?,
) -> List<(Text, Case)> {
  spec proposal = Proposal { id, plan: site.plan, day: calendar.day_of(old tx.now) }
  claim if succeeds {
    any estimate: Estimate {
      is_estimate_of(old state, proposal, estimate)
        and only_adds_notices(old state, state, id, estimate, old tx.user_id, old tx.now)
    }
  }

  site.check_under_review()
  estimate =
    confirm(forecast, state, Proposal { id, plan: site.plan, day: calendar.day_of(tx.now) })
  earlier = state.cases_of(id)

  // Ids from `new_id` count up, so one for each case would tell an owner how many of their
  // neighbors had passed their thresholds.
  round = tx.new_id()
  var served = List<(Text, Case)>()
  for impact in estimate.impacts {
    invariant only_adds_notices(old state, state, id, estimate, old tx.user_id, old tx.now)

    if not cases.needs_notice(impact, earlier) { continue }
    (case_id, case) = ("{round}-{impact.store.id}", Case(id, impact, tx.user_id, tx.now))
    state.cases.insert(case_id, case)
    served.push((case_id, case))
  }

  served
}

// All that's new is unanswered notices of losses in this estimate, each with 30 days to answer.
spec fn only_adds_notices(
  before: State,
  after: State,
  site: Str,
  estimate: Estimate,
  by: Str,
  now: Moment,
) -> Bool {
  identical(after, State { ..before, cases: after.cases }) and every id: Text {
    if before.cases.row(id) is none and after.cases.row(id) is some(case) {
      case.site == site
        and case.stage == :notified
        and case.history.is_empty()
        and estimate.impacts.has(case.notice.impact)
        and case.notice.served_by == by
        and case.notice.served_at == now
        and calendar.days_between(calendar.day_of(now), case.notice.answer_by) == 30
    } else {
      identical(after.cases.row(id), before.cases.row(id))
    }
  }
}

pub type Verdict = approve | reject

pub fn decide(
  edit state: State,
  edit tx: Tx,
  id: Str,
  verdict: Verdict,
  statement: Statement,
  forecast: Frozen<Forecast>?,
) -> Site {
  // What's saved is that day's estimate. Each owner whom it entitles was told of at least that
  // loss, and every owner who had notice has finished their say or let the time pass.
  spec day = calendar.day_of(old tx.now)
  claim if succeeds and verdict is :approve {
    state.decisions.row(id) is some(saved)
      and saved.estimate.as_of == day
      and is_estimate_of(old state, Proposal { id, plan: result.plan, day }, saved.estimate)
      and everyone_has_had_a_say(
        saved.estimate,
        (old state).cases_of(id),
        saved.earlier_objections,
        result.plan.replaces,
      )
  }

  // So are the earlier objections of its cases, whatever the verdict.
  claim if succeeds {
    state.decisions.row(id)?.earlier_objections
      == objections.of_cases(old state, (old state).cases_of(id))
  }

  // No owner who stayed silent has one, if the site is approved.
  claim if succeeds and verdict is :approve {
    every case_id: Text, other: Text {
      if (old state).cases.row(case_id) is some(case)
          and case.site == id
          and case.stage == :notified {
        not objections.is_earlier_objection(old state, other, case)
      }
    }
  }

  var site = error.found(state.sites.get(id))
  site.check_under_review()
  estimate =
    confirm(forecast, state, Proposal { id, plan: site.plan, day: calendar.day_of(tx.now) })
  site_cases = state.cases_of(id)
  earlier_objections = objections.of_cases(state, site_cases)
  if verdict is :approve
      and not decision.obstacles(estimate, site_cases, earlier_objections, site.plan.replaces)
        .is_empty() {
    fail error.conflict(
      "an owner's say stands in the way, as the site's file shows",
      code: "blocked",
    )
  }

  site.move_to(if verdict is :approve { :approved } else { :rejected }, tx.user_id, tx.now)
  state.sites.put(id, site)
  state.decisions.insert(id, Decision {
    statement,
    estimate,
    earlier_objections,
    order: tx.new_id(),
  })

  site
}

// `statement` is the one that headquarters gave with its decision.
pub data DecisionFile is Json {
  site: WithId<Site>,
  statement: Text?,
  obstacles: List<Obstacle>,
  earlier_objections: List<Text>,
  compensation_yen: Int,
  cases: List<WithId<Case>>,
  estimate: Frozen<Estimate>,
}

// Gives `add` the file's JSON a case or a store at a time. Each round of notices adds to a file, so
// no limit on memory would hold all of it.
pub fn DecisionFile.write_json<E>(self, add: fn([u8]) fails E) fails E {
  var out = json.Encoder.new()
  out.open_object()
  add_member(edit out, "site", @site)
  if @statement is some(statement) { add_member(edit out, "statement", statement) }
  add_member(edit out, "obstacles", @obstacles)
  add_member(edit out, "earlier_objections", @earlier_objections)
  add_member(edit out, "compensation_yen", @compensation_yen)
  send_list(edit out, "cases", @cases, add)

  out.add_name("estimate")
  out.open_object()
  add_member(edit out, "as_of", @estimate.as_of)
  add_member(edit out, "site_sales_yen", @estimate.site_sales_yen)
  send_list(edit out, "neighborhoods", @estimate.neighborhoods, add)
  send_list(edit out, "impacts", @estimate.impacts, add)
  out.close_object()
  out.close_object()
  add(out.finish())
}

fn add_member<T: Json>(edit out: json.Encoder, name: Str, value: T) {
  out.add_name(name)
  out.add_value(value, json.encode_to<T>)
}

fn send_list<T: Json, E>(edit out: json.Encoder, name: Str, items: [T], add: fn([u8]) fails E)
    fails E {
  out.add_name(name)
  out.open_list()
  for item in items {
    out.add_value(item, json.encode_to<T>)
    add(out.take_written())
  }

  out.close_list()
}

// The file follows the map and other sites' cases until the site is decided, and then stays as it
// was.
pub fn file_of(state: State, id: Str, site: Site, day: Date) -> DecisionFile {
  // It has the estimate that was saved with the decision, or until then that day's.
  claim if succeeds {
    if state.decisions.row(id) is some(saved) {
      result.estimate == saved.estimate
    } else {
      result.estimate == estimate_of(state, Proposal { id, plan: site.plan, day })
    }
  }

  // The same goes for its earlier objections, and its obstacles follow from those.
  spec objected =
    state.decisions.row(id)?.earlier_objections else objections.of_cases(state, state.cases_of(id))
  claim if succeeds {
    result.earlier_objections == objected.map(it => it.case)
      and result.obstacles.is_empty()
        == everyone_has_had_a_say(result.estimate, state.cases_of(id), objected, site.plan.replaces)
  }

  decided = state.decisions.get(id)
  if decided is none { site.check_under_review() }
  estimate =
    decided?.estimate else Frozen.of(estimate_of(state, Proposal { id, plan: site.plan, day }))
  site_cases = state.cases_of(id)
  earlier = decided?.earlier_objections else objections.of_cases(state, site_cases)
  DecisionFile {
    site: with_id(id, site),
    statement: decided?.statement,
    obstacles: decision.obstacles(estimate, site_cases, earlier, site.plan.replaces),
    earlier_objections: earlier.map(it => it.case),
    compensation_yen: decision.compensation_yen(site_cases),
    cases: state.cases.all_with_key(it => it.site, id).map(row => with_id(row.key(), row.value())),
    estimate,
  }
}
