// What stands between a site and its approval.
import json { Json }
import time { Date }
import ./cases { Case, Statement }
import ./estimate { Estimate }
import ./impact { Neighbor }

pub type Reason = needs_notice | awaiting_answer | negotiating | awaiting_ruling | objection_upheld

pub data Obstacle is Json { reason: Reason, store: Neighbor }

// Returns none if the case doesn't hold up its site on that day.
fn reason_to_wait(case: Case, day: Date) -> Reason? {
  match case.stage {
    :notified => if day <= case.notice.answer_by { :awaiting_answer } else { none }
    :negotiating(_) => :negotiating
    :appealed => :awaiting_ruling
    :upheld => :objection_upheld
    :consented | :settled(_) | :dismissed | :awarded(_) => none
  }
}

// A case counts even if the estimate has since fallen below its owner's threshold, so that no edit
// to the map can silence an objection.
pub fn obstacles(estimate: Estimate, site_cases: [Case]) -> List<Obstacle> {
  unserved = estimate.impacts.filter(impact => cases.needs_notice(impact, site_cases))
  open = site_cases.filter_map(case => {
    Obstacle { reason: try reason_to_wait(case, estimate.as_of), store: case.notice.impact.store }
  })

  unserved.map(impact => Obstacle { reason: :needs_notice, store: impact.store }) + open
}

// What the chain owes if the site opens.
pub fn compensation_yen(site_cases: [Case]) -> Int {
  site_cases.sum(case => if case.stage is :settled(payment) | :awarded(payment) {
    payment.yen
  } else {
    0
  })
}

// Why headquarters approved or rejected a site, and the estimate as it stood then. The site's own
// history says who decided, and when.
pub data Decision { statement: Statement, estimate: Estimate }
