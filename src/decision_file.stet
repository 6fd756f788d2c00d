// A site's file, which has all that headquarters decides from.
import json { Json }
import time { Date }
import ./cases { Case }
import ./decision { Obstacle, everyone_has_had_a_say }
import ./estimate { Estimate, estimate_of }
import ./json_chunks { add_member, send_list }
import ./markets { Proposal }
import ./objections
import ./replies { WithId, with_id }
import ./sites { Site }
import ./state { State }

// `statement` is the one that headquarters gave with its decision.
pub data DecisionFile is Json {
  site: WithId<Site>,
  statement: Text?,
  obstacles: List<Obstacle>,
  earlier_objections: List<Text>,
  compensation_yen: Int,
  cases: List<WithId<Case>>,
  estimate: Frozen<Estimate>,
}

// Gives `send` the file's JSON a case or a store at a time. Each round of notices adds to a file,
// so no limit on memory would hold all of it.
pub fn DecisionFile.write_json<E>(self, send: fn([u8]) fails E) fails E {
  // A new field won't compile until it's listed here.
  DecisionFile {
    site,
    statement,
    obstacles,
    earlier_objections,
    compensation_yen,
    cases,
    estimate,
  } = self

  var out = json.Encoder.new()
  out.open_object()
  add_member(edit out, "site", site)
  if statement is some(given) { add_member(edit out, "statement", given) }
  add_member(edit out, "obstacles", obstacles)
  add_member(edit out, "earlier_objections", earlier_objections)
  add_member(edit out, "compensation_yen", compensation_yen)
  send_list(edit out, "cases", cases, send)
  out.add_name("estimate")
  estimate.write_json(edit out, send)
  out.close_object()
  send(out.finish())
}

// The file follows the map and other sites' cases until the site is decided, and then stays as it
// was.
pub fn file_of(state: State, id: Str, site: Site, day: Date) -> DecisionFile {
  // It has the estimate that was saved with the decision, or until then that day's.
  claim if succeeds {
    if state.decisions.row(id) is some(saved) {
      result.estimate == saved.estimate
    } else {
      result.estimate == estimate_of(state, Proposal { id, plan: site.plan, day })
    }
  }

  // The same goes for its earlier objections, and its obstacles follow from those.
  spec objected =
    state.decisions.row(id)?.earlier_objections else objections.of_cases(state, state.cases_of(id))
  claim if succeeds {
    result.earlier_objections == objected.map(it => it.case)
      and result.obstacles.is_empty()
        == everyone_has_had_a_say(result.estimate, state.cases_of(id), objected, site.plan.replaces)
  }

  decided = state.decisions.get(id)
  if decided is none { site.check_under_review() }
  estimate =
    decided?.estimate else Frozen.of(estimate_of(state, Proposal { id, plan: site.plan, day }))
  site_cases = state.cases_of(id)
  earlier = decided?.earlier_objections else objections.of_cases(state, site_cases)
  DecisionFile {
    site: with_id(id, site),
    statement: decided?.statement,
    obstacles: decision.obstacles(estimate, site_cases, earlier, site.plan.replaces),
    earlier_objections: earlier.map(it => it.case),
    compensation_yen: decision.compensation_yen(site_cases),
    cases: state.cases.all_with_key(it => it.site, id).map(row => with_id(row.key(), row.value())),
    estimate,
  }
}
