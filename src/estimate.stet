// What a site would take in a year, and from whom.
import json { Json }
import time { Date }
import ./markets { Proposal }
import ./state { State }
import ./trade { Division }

// `neighborhoods` are those in the site's reach.
pub data Estimate is Json { as_of: Date, site_sales_yen: Int, neighborhoods: List<Division> }

pub fn estimate_of(state: State, proposal: Proposal) -> Estimate {
  served = markets.neighborhoods_served(state, proposal.plan.position)
  neighborhoods = served.map(id => markets.market_of(state, id, proposal).division())
  site_sales_yen = neighborhoods.sum(division => {
    division.shares.sum(share => if share.id == proposal.id { share.after_yen } else { 0 })
  })

  Estimate { as_of: proposal.day, site_sales_yen, neighborhoods }
}
