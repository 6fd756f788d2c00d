// A proposed store, and how far it has got.
import error
import json { Json }
import ./geo { Position }
import ./territory { FloorArea, Name }

// Owners answer to a plan, so it never changes. A developer withdraws it and proposes another.
// A plan is a move if it `replaces` a store, which is named by its id.
pub data Plan { name: Name, position: Position, floor_m2: FloorArea, replaces: Text? = none }
pub Plan is Json { writes_null = true }

// Whether the position is at most this many cells from the site, or one more if it's a move, since
// the store's old place may be in the next cell.
pub fn Plan.is_within(self, cells: Int, position: Position) -> Bool {
  @position.is_within(cells + @margin(), position)
}

pub fn Plan.margin(self) -> Int {
  if @replaces is none { 0 } else { 1 }
}

pub data ApprovedMove { site: Text, plan: Plan }

pub type Status = under_review | approved | rejected | withdrawn | opened

pub table may_follow(from: Status, to: Status) -> Bool {
  :under_review | :approved or :rejected or :withdrawn => true
  :approved     | :opened or :withdrawn                => true
  _             | _                                    => false
}

pub data Milestone is Json { status: Status, by: Text, at: Moment }

// `developer` is the account that proposed it.
pub data Site is Json { developer: Text, plan: Plan, status: Status, history: List<Milestone> }

pub fn Site.new(plan: Plan, developer: Str, at: Moment) -> Site {
  history: List<Milestone> = [Milestone { status: :under_review, by: developer, at }]
  Site { developer, plan, status: :under_review, history }
}

// The id of the store that this site is to move, until it has or the plan is given up.
pub fn Site.moving_store(self) -> Text? {
  if @status is :under_review | :approved { @plan.replaces } else { none }
}

pub fn Site.check_under_review(self) {
  if @status is not :under_review {
    fail error.conflict("the site is no longer under review", code: "review_over")
  }
}

pub fn Site.move_to(edit self, status: Status, by: Str, at: Moment) {
  if not may_follow(@status, status) {
    fail error.conflict("the site's status doesn't allow that", code: "wrong_status")
  }

  @status = status
  @history.push(Milestone { status, by, at })
}
