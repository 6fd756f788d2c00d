// What an owner's silence means for a site. It usually runs out after her notice's last day. It
// never does if the site moves her store, or she has an earlier objection for that store.
import time { Date }
import ./cases { Case }
import ./decision { Objection }

// Once the last day has passed, a silence has either `run_out`, or is `stalling` the site until she
// answers or the chain refers the case.
pub type Silence = in_time | run_out | stalling

// What it would mean on that day, if the case is unanswered. `earlier` has the case's earlier
// objections, and may have other cases' too. `replaced` is the store that the site would move.
pub fn silence_in(case: Case, day: Date, earlier: [Objection], replaced: Text?) -> Silence {
  if day <= case.notice.answer_by { return :in_time }
  has_objected = earlier.any(it => it.owner == case.owner() and it.store == case.store())
  if has_objected or replaced == case.store() { :stalling } else { :run_out }
}
