// What a site would take in a year, and from whom.
import json { Json }
import time { Date }
import ./impact { Impact, Neighbor }
import ./markets { Proposal }
import ./state { State }
import ./trade { Divided, Division }

// `neighborhoods` are those in the site's reach, and `impacts` has each franchised store that
// serves one of them.
pub data Estimate is Json {
  as_of: Date,
  site_sales_yen: Int,
  neighborhoods: List<Division>,
  impacts: List<Impact>,
}

pub fn estimate_of(state: State, proposal: Proposal) -> Estimate {
  claim result.as_of == proposal.day

  served = markets.neighborhoods_served(state, proposal.plan.position)
  neighborhoods = served.map(id => markets.market_of(state, id, proposal).division())
  site_sales_yen = neighborhoods.sum(division => {
    division.shares.sum(share => if share.id == proposal.id { share.after_yen } else { 0 })
  })

  shops = Set.of(neighborhoods.flat_map(division => division.shares.map(share => share.id)))
  impacts = impacts_on(state, shops.keys().sorted(), proposal)
  Estimate { as_of: proposal.day, site_sales_yen, neighborhoods, impacts }
}

// Leaves out the shops that have no contract in force: sites, rivals, and stores that the chain
// runs.
fn impacts_on(state: State, shops: [Text], proposal: Proposal) -> List<Impact> {
  var known = Map<Text, Frozen<Divided>>(), impacts = List<Impact>()
  for id in shops {
    store = state.stores.get(id) else continue
    contract = store.contract_on(proposal.day) else continue
    var served = List<Frozen<Divided>>()
    for neighborhood in markets.neighborhoods_served(state, store.position) {
      served.push(
        known.get_or_insert_by(
          neighborhood,
          () => Frozen.of(Divided(markets.market_of(state, neighborhood, proposal))),
        )
      )
    }

    impacts.push(impact.assess(Neighbor { id, name: store.name }, contract, served))
  }

  impacts
}
