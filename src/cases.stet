// An owner's formal say about one site, for one of their stores.
import error
import json { Json }
import time { Date }
import ./calendar
import ./impact { Impact }

const days_to_answer = 30

// What the owner was told. `answer_by` is the last day that their silence holds up the site.
pub data Notice is Json { impact: Impact, served_by: Text, served_at: Moment, answer_by: Date }

// `chain` is headquarters or the site's developer.
pub type Party = owner | chain | panel

// Compensation is paid once, and adds to any from the store's other cases.
pub type Compensation = Int where 1 <= it <= 1_000_000_000_000
pub data Payment { yen: Compensation }

pub type Stage = notified | appealed | consented | dismissed | awarded(Payment) | upheld
pub Stage is Json { tag = :member("name") }

pub type Action = consent | appeal | dismiss | award(Payment) | uphold
pub Action is Json { tag = :member("action") }

// Returns none if this party can't do that now.
table next_stage(stage: Stage, party: Party, action: Action) -> Stage? {
  :notified or :appealed | :owner | :consent        => :consented
  :notified              | :owner | :appeal         => :appealed
  :appealed              | :panel | :dismiss        => :dismissed
  :appealed              | :panel | :award(payment) => :awarded(payment)
  :appealed              | :panel | :uphold         => :upheld
  _                      | _      | _               => none
}

table party_may(party: Party, action: Action) -> Bool {
  :owner | :consent or :appeal              => true
  :panel | :dismiss or :award(_) or :uphold => true
  _      | _                                => false
}

pub fn Stage.has_reached_panel(self) -> Bool {
  self is :appealed | :dismissed | :awarded(_) | :upheld
}

pub type Statement = Text where it.char_count() <= 4_000

// One thing that a party did, for the record.
pub data Entry { by: Text, party: Party, at: Moment, did: Action, statement: Statement }

pub data Case is Json { site: Text, notice: Notice, stage: Stage, history: List<Entry> }

pub fn Case.new(site: Str, impact: Impact, served_by: Str, served_at: Moment) -> Case {
  answer_by = calendar.day_of(served_at).plus_days(days_to_answer)
    else panic("the clock is before the year 9999")
  Case {
    site,
    notice: Notice { impact, served_by, served_at, answer_by },
    stage: :notified,
    history: [],
  }
}

pub fn Case.owner(self) -> Str { @notice.impact.contract.owner }

pub fn Case.record(edit self, take entry: Entry) {
  if not party_may(entry.party, entry.did) {
    fail error.forbidden("that's for another party to do", code: "not_allowed")
  }

  if entry.did is :appeal | :dismiss | :award(_) | :uphold {
    error.check(not entry.statement.is_blank(), "that needs a statement of your reasons")
  }

  @stage = next_stage(@stage, entry.party, entry.did)
    else fail error.conflict("the case's stage doesn't allow that", code: "wrong_stage")
  @history.push(entry)
}

// Whether the store's present owner has been told of a loss at least this large.
fn Case.covers(self, impact: Impact) -> Bool {
  told = @notice.impact
  told.store.id == impact.store.id
    and @owner() == impact.contract.owner
    and told.losses.combined_percent >= impact.losses.combined_percent
}

// `cases` are the site's.
pub fn needs_notice(impact: Impact, cases: [Case]) -> Bool {
  impact.is_entitled and not cases.any(case => case.covers(impact))
}
