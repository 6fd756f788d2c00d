// The steps of a site's review that need both its estimate and its cases.
import server/saved_state { Tx }
import ./calendar
import ./cases { Case }
import ./estimate { estimate_of }
import ./markets { Proposal }
import ./sites { Site }
import ./state { State }

// Opens a case for each entitled owner who hasn't been told of their loss as it now stands, and
// returns those cases with their ids.
pub fn serve_notices(edit state: State, edit tx: Tx, id: Str, site: Site) -> List<(Text, Case)> {
  site.check_under_review()
  estimate = estimate_of(state, Proposal { id, plan: site.plan, day: calendar.day_of(tx.now) })
  earlier = state.cases.all_with_key(it => it.site, id).values()
  var served = List<(Text, Case)>()
  for impact in estimate.impacts {
    if not cases.needs_notice(impact, earlier) { continue }
    (case_id, case) = (tx.new_id(), Case(id, impact, tx.user_id, tx.now))
    state.cases.insert(case_id, case)
    served.push((case_id, case))
  }

  served
}
