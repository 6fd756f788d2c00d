// The rules on who decides a site, on what estimate, and when it may be approved.
import time { Date }
import server/saved_state { Tx }
import /src/access { Viewer }
import /src/calendar
import /src/decision
import /src/estimate_spec { is_estimate_of }
import /src/markets { Proposal }
import /src/objections { is_earlier_objection }
import /src/sites { Site }
import /src/state { State }
import ./map { is_same_map }

pub fn enforce(before: State, after: State, writer: Viewer, edit tx: Tx) {
  today = calendar.day_of(tx.now)

  var kept = tx.keeps_rule(
    "no site is approved over an objection",
    approvals_have_no_open_objection(before, after),
  )
  proved require kept

  kept = tx.keeps_rule(
    "only headquarters decides, and its decision is kept",
    headquarters_decides_on_the_record(before, after, writer),
  )
  proved require kept

  kept = tx.keeps_rule(
    "no site is approved until every entitled owner has had a say",
    entitled_owners_have_had_a_say(before, after, today),
  )
  proved require kept

  // Checking these would mean working out the estimate and the earlier objections twice, so they're
  // only proved.
  if not tx.skips_proof {
    proved require decisions_save_the_days_estimate(before, after, today)
    proved require no_approval_on_an_objectors_silence(before, after)
  }
}

// Whether this holds for each site that the change approves, given its id and its row.
pub fn all_approvals(before: State, after: State, holds: fn(Str, Site) -> Bool) -> Bool {
  after.sites.all_changes(before.sites, (id, _, later) => {
    site = later else return true
    site.status != :approved or holds(id, site)
  })
}

fn approvals_have_no_open_objection(before: State, after: State) -> Bool {
  all_approvals(before, after, (id, _) => {
    after.cases_of(id).all(case => case.stage is not :appealed | :upheld)
  })
}

fn headquarters_decides_on_the_record(before: State, after: State, writer: Viewer) -> Bool {
  after.decisions.all_old_rows(before.decisions, _ => false)
    and after.sites.all_changes(before.sites, (id, _, later) => {
      later?.status is not some(:approved | :rejected)
        or (writer.may(:decide) and after.decisions.has(id))
    })
}

fn entitled_owners_have_had_a_say(before: State, after: State, today: Date) -> Bool {
  all_approvals(before, after, (id, site) => {
    saved = after.decisions.get(id) else return false

    // The estimate is of the map as the change found it, so nothing else on that may change.
    is_same_map(before, after)
      and after.sites.all_changes(before.sites, (other, _, _) => other == id)
      and not before.decisions.has(id)
      and saved.estimate.as_of == today
      and decision.obstacles(
        saved.estimate,
        after.cases_of(id),
        saved.earlier_objections,
        site.plan.replaces,
      ).is_empty()
  })
}

spec fn decisions_save_the_days_estimate(before: State, after: State, day: Date) -> Bool {
  every id: Text {
    if before.decisions.row(id) is none and after.decisions.row(id) is some(saved) {
      before.sites.row(id) is some(site)
        and is_estimate_of(before, Proposal { id, plan: site.plan, day }, saved.estimate)
    }
  }
}

// No site is approved on the silence of an owner who has an earlier objection.
spec fn no_approval_on_an_objectors_silence(before: State, after: State) -> Bool {
  every id: Text, other: Text {
    if after.cases.row(id) is some(case)
        and case.stage == :notified
        and before.sites.row(case.site)?.status != :approved
        and after.sites.row(case.site)?.status == :approved {
      not is_earlier_objection(before, other, case)
    }
  }
}
