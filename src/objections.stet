// An owner's objection follows the plan, so that proposing it again doesn't get around an appeal.
import ./cases { Case }
import ./decision { Objection }
import ./state { State }

const same_plan_m = 100

// Whether the case with this id is an earlier objection of the given one, as README.md defines
// that.
pub spec fn is_earlier_objection(state: State, id: Str, case: Case) -> Bool {
  other = state.cases.row(id) else return false
  (some(site), some(other_site)) =
    (state.sites.row(case.site), state.sites.row(other.site)) else return false
  other.stage is :appealed | :upheld
    and other.notice.impact.contract.owner == case.notice.impact.contract.owner
    and other.notice.impact.store.id == case.notice.impact.store.id
    and other.site != case.site
    and site.plan.position.meters_to(other_site.plan.position) <= 100
}

pub spec fn are_earlier_objections(state: State, ids: [Text], case: Case) -> Bool {
  ids.strictly_sorted((a, b) => a < b)
    and every id: Text { ids.has(id) == is_earlier_objection(state, id, case) }
}

// The ids of the case's earlier objections, oldest notice first, which is the order of their ids.
pub fn of_case(state: State, case: Case) -> List<Text> {
  claim are_earlier_objections(state, result, case)

  position = state.site_of(case).plan.position
  var ids = List<Text>()
  for row in state.cases.all_with_key(it => it.objecting, (case.owner(), case.store())) {
    invariant ids.all_distinct(id => id)
    invariant every id: Text {
      ids.has(id) == (is_earlier_objection(state, id, case) and not _rest.rows_left().has(id))
    }

    other = row.value()
    if other.site != case.site
        and position.meters_to(state.site_of(other).plan.position) <= same_plan_m {
      ids.push(row.key())
    }
  }

  ids.sorted()
}

// The earlier objections of all of a site's cases, each once, oldest notice first.
pub fn of_cases(state: State, site_cases: [Case]) -> List<Objection> {
  claim every case in site_cases {
    every id: Text {
      if is_earlier_objection(state, id, case) {
        result.any(it => it.case == id and it.owner == case.owner() and it.store == case.store())
      }
    }
  } by {
    prove result.has(Objection { case: id, owner: case.owner(), store: case.store() })
  }

  claim every objection: Objection {
    result.has(objection) == is_objection_in(state, objection, site_cases)
  }

  var found = Set<Objection>()
  for at, case in site_cases {
    invariant every objection: Objection {
      found.has(objection) == is_objection_in(state, objection, site_cases[..at])
    }

    ids = of_case(state, case)
    for done, id in ids {
      invariant every objection: Objection {
        found.has(objection)
          == (is_objection_in(state, objection, site_cases[..at])
            or (ids[..done].has(objection.case)
              and objection.owner == case.owner()
              and objection.store == case.store()))
      }

      found.add(Objection { case: id, owner: case.owner(), store: case.store() })
    }
  }

  found.keys().sorted_by(objection => objection.case[..])
}

pub spec fn is_objection_in(state: State, objection: Objection, site_cases: [Case]) -> Bool {
  any case in site_cases {
    is_earlier_objection(state, objection.case, case)
      and objection.owner == case.notice.impact.contract.owner
      and objection.store == case.notice.impact.store.id
  }
}
