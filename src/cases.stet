// An owner's formal say about one site, for one of their stores.
import json { Json }
import time { Date }
import ./calendar
import ./impact { Impact }

const days_to_answer = 30

// What the owner was told. `answer_by` is the last day that their silence holds up the site.
pub data Notice is Json { impact: Impact, served_by: Text, served_at: Moment, answer_by: Date }

pub type Stage = notified

// `chain` is headquarters or the site's developer.
pub type Party = owner | chain

pub data Case is Json { site: Text, notice: Notice, stage: Stage }

pub fn Case.new(site: Str, impact: Impact, served_by: Str, served_at: Moment) -> Case {
  answer_by = calendar.day_of(served_at).plus_days(days_to_answer)
    else panic("the clock is before the year 9999")
  Case { site, notice: Notice { impact, served_by, served_at, answer_by }, stage: :notified }
}

pub fn Case.owner(self) -> Str { @notice.impact.contract.owner }

// Whether the store's present owner has been told of a loss at least this large.
fn Case.covers(self, impact: Impact) -> Bool {
  told = @notice.impact
  told.store.id == impact.store.id
    and @owner() == impact.contract.owner
    and told.losses.combined_percent >= impact.losses.combined_percent
}

// `cases` are the site's.
pub fn needs_notice(impact: Impact, cases: [Case]) -> Bool {
  impact.is_entitled and not cases.any(case => case.covers(impact))
}
