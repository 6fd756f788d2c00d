// What stands between a site and its approval, and the record of how it was decided.
part saved_decision

import json { Json }
import time { Date }
import ./cases { Case, Statement }
import ./estimate { Estimate }
import ./impact { Impact, Neighbor }
import ./silence { silence_in }

pub type Reason = needs_notice | awaiting_answer | negotiating | awaiting_ruling | objection_upheld

pub data Obstacle is Json { reason: Reason, store: Neighbor }

// An earlier objection. `case` is its id, and the rest says whose silence it keeps from running
// out.
pub data Objection { case: Text, owner: Text, store: Text }

// Returns none if the case doesn't hold up its site on that day. Here and below, `replaced` is the
// store that the site would move.
fn reason_to_wait(case: Case, day: Date, earlier: [Objection], replaced: Text?) -> Reason? {
  match case.stage {
    :notified => match silence_in(case, day, earlier, replaced) {
      :in_time | :stalling => :awaiting_answer
      :run_out => none
    }
    :negotiating(_) => :negotiating
    :appealed => :awaiting_ruling
    :upheld => :objection_upheld
    :consented | :settled(_) | :dismissed | :awarded(_) => none
  }
}

pub spec fn everyone_has_had_a_say(
  estimate: Estimate,
  site_cases: [Case],
  earlier: [Objection],
  replaced: Text?,
) -> Bool {
  all_were_told = every impact in estimate.impacts {
    not impact.is_entitled or any case in site_cases {
      told = case.notice.impact
      told.store.id == impact.store.id
        and told.contract.owner == impact.contract.owner
        and told.losses.combined_percent >= impact.losses.combined_percent
        and told.losses.to_this_site_yen >= impact.losses.to_this_site_yen
    }
  }

  all_are_over = every case in site_cases {
    case.stage is :consented | :settled(_) | :dismissed | :awarded(_)
      or (case.stage is :notified
        and case.notice.answer_by < estimate.as_of
        and replaced != case.notice.impact.store.id
        and every objection in earlier {
          objection.owner != case.notice.impact.contract.owner
            or objection.store != case.notice.impact.store.id
        })
  }

  all_were_told and all_are_over
}

// A case counts even if the estimate has since fallen below its owner's threshold, so that no edit
// to the map can silence an objection.
pub fn obstacles(
  estimate: Estimate,
  site_cases: [Case],
  earlier: [Objection],
  replaced: Text?,
) -> List<Obstacle> {
  claim result.is_empty() == everyone_has_had_a_say(estimate, site_cases, earlier, replaced)

  unserved = estimate.impacts.filter(impact => cases.needs_notice(impact, site_cases))
  open = site_cases.filter_map(case => {
    Obstacle {
      reason: try reason_to_wait(case, estimate.as_of, earlier, replaced),
      store: case.notice.impact.store,
    }
  })

  unserved.map(impact => Obstacle { reason: :needs_notice, store: impact.store }) + open
}

// What the chain owes if the site opens.
pub fn compensation_yen(site_cases: [Case]) -> Int {
  site_cases.sum(case => if case.stage is :settled(payment) | :awarded(payment) {
    payment.yen
  } else {
    0
  })
}

// Why headquarters approved or rejected a site, and the estimate and earlier objections as they
// stood then. The site's own history says who decided, and when. Times can tie or go back, so
// `order` is a new id, which sorts after all earlier ones. It's empty if it was made before there
// were moves. A copy shares the estimate, which can be 100 MB.
pub data Decision {
  statement: Statement,
  estimate: Frozen<Estimate>,
  earlier_objections: List<Objection> = [],
  order: Text = "",
}
