// An estimate that's worked out before the write that saves it, since a city center's takes longer
// than other writes should wait. The write then only has to see that the map around the site hasn't
// changed.
import error
import server/http { Request, SignedIn }
import server/saved_state
import ./access
import ./calendar
import ./estimate { Estimate, estimate_of }
import ./estimate_spec { is_estimate_of, is_worked_out }
import ./locality
import ./markets { Proposal }
import ./moves { entitles_mover }
import ./state { State, database }
import ./surroundings

pub type Forecast { map: Frozen<State>, proposal: Proposal, estimate: Frozen<Estimate> }
  claim is_worked_out(@map, @proposal, @estimate)

fn Forecast.new(map: Frozen<State>, proposal: Proposal) -> Forecast {
  Forecast { map, proposal, estimate: Frozen.of(estimate_of(map, proposal)) }
}

// Returns none if the caller has no such site under review. It's for the write to refuse them,
// since a repeat of a request has to get its first reply.
pub fn forecast_for(request: Request, caller: SignedIn<Text>, id: Str) -> Frozen<Forecast>? {
  (map, day) = (database.state(), calendar.day_of(Clock.now()))
  site = try map.sites.get(id)
  if site.status is not :under_review or not access.viewer_for(map, caller).handles(site) {
    return none
  }

  saved_state.read(request, map, _ => Frozen.of(Forecast(map, Proposal {
    id,
    plan: site.plan,
    day,
  })))
}

fn Forecast.holds_for(self, state: State, proposal: Proposal) -> Bool {
  claim if result { is_estimate_of(state, proposal, @estimate) } by {
    locality.same_estimate(@map, state, @proposal, @estimate)
  }

  claim if result { entitles_mover(state, proposal, @estimate) } by {
    locality.mover_is_entitled(@map, state, @proposal, @estimate)
  }

  @proposal == proposal and surroundings.is_same_around(@map, state, proposal.plan)
}

// Returns the forecast's estimate, if working it out again now would give the same.
pub fn confirm(forecast: Frozen<Forecast>?, state: State, proposal: Proposal) -> Frozen<Estimate> {
  claim if succeeds { is_estimate_of(state, proposal, result) }
  claim if succeeds { entitles_mover(state, proposal, result) }

  if forecast is some(found) and found.holds_for(state, proposal) { return found.estimate }
  fail error.conflict(
    "the day or the map around the site has just changed, so try again",
    code: "map_changed",
  )
}
