// An owner's objection follows the plan, so that proposing it again doesn't get around an appeal.
import ./cases { Case }
import ./decision { Objection }
import ./state { State }

const same_plan_m = 100

// The ids of the case's earlier objections, oldest notice first, which is the order of their ids.
pub fn of_case(state: State, case: Case) -> List<Text> {
  position = state.site_of(case).plan.position
  var ids = List<Text>()
  for row in state.cases.all_with_key(it => it.objecting, (case.owner(), case.store())) {
    other = row.value()
    if other.site != case.site
        and position.meters_to(state.site_of(other).plan.position) <= same_plan_m {
      ids.push(row.key())
    }
  }

  ids
}

// The earlier objections of all of a site's cases, each once, oldest notice first.
pub fn of_cases(state: State, site_cases: [Case]) -> List<Objection> {
  var found = Set<Objection>()
  for case in site_cases {
    for id in of_case(state, case) {
      found.add(Objection { case: id, owner: case.owner(), store: case.store() })
    }
  }

  found.keys().sorted_by(objection => objection.case[..])
}
