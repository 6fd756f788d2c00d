// An owner's formal say about one site, for one of their stores.
import error
import json { Json }
import time { Date }
import ./calendar
import ./impact { Impact }
import ./silence { Silence }

const days_to_answer = 30
const days_to_give_reasons = 14  // after the chain refers a negotiation
const max_offers = 50            // by each side, in one case

// What the owner was told. `answer_by` is the last day that their silence holds up the site.
pub data Notice is Json { impact: Impact, served_by: Text, served_at: Moment, answer_by: Date }

// `chain` is headquarters or the site's developer.
pub type Party = owner | chain | panel

// Compensation is paid once, and adds to any from the store's other cases.
pub type Compensation = Int where 1 <= it <= 1_000_000_000_000
pub data Payment { yen: Compensation }

pub data Offer { by: Party, yen: Compensation } where by != :panel

// `negotiating` holds the latest offer, which replaces any earlier one by either side.
pub type Stage =
  | notified
  | negotiating(Offer)
  | appealed
  | consented
  | settled(Payment)
  | dismissed
  | awarded(Payment)
  | upheld

pub Stage is Json { tag = :member("name") }

// `accept` names the amount, so that nobody accepts an offer that has changed since they read it.
// `refer` takes a negotiation, or a silence that won't run out, to the panel, so that an owner
// can't stall a site forever.
pub type Action =
  | consent
  | offer(Payment)
  | accept(Payment)
  | appeal
  | refer
  | dismiss
  | award(Payment)
  | uphold

pub Action is Json { tag = :member("action") }

table party_may(party: Party, action: Action) -> Bool {
  :owner | :consent or :offer(_) or :accept(_) or :appeal => true
  :chain | :offer(_) or :accept(_) or :refer => true
  :panel | :dismiss or :award(_) or :uphold  => true
  _      | _                                 => false
}

pub fn Stage.has_reached_panel(self) -> Bool {
  self is :appealed | :dismissed | :awarded(_) | :upheld
}

pub type Statement = Text where it.char_count() <= 4_000

// One thing that a party did, for the record.
pub data Entry { by: Text, party: Party, at: Moment, did: Action, statement: Statement }

// A site's cases can be hundreds of megabytes together, so a copy shares the large parts.
pub data Case is Json {
  site: Text,
  notice: Frozen<Notice>,
  stage: Stage,
  history: Frozen<List<Entry>>,
}

pub fn Case.new(site: Str, impact: Impact, served_by: Str, served_at: Moment) -> Case {
  claim calendar.days_between(calendar.day_of(served_at), result.notice.answer_by) == 30
  claim result.site == site and result.notice.impact == impact
  claim result.notice.served_by == served_by and result.notice.served_at == served_at
  claim result.stage == :notified and result.history.is_empty()

  answer_by = calendar.day_of(served_at).plus_days(days_to_answer)
    else panic("the clock is before the year 9999")
  Case {
    site,
    notice: Frozen.of(Notice { impact, served_by, served_at, answer_by }),
    stage: :notified,
    history: Frozen.of([]),
  }
}

pub fn Case.owner(self) -> Str { @notice.impact.contract.owner }

pub fn Case.store(self) -> Str { @notice.impact.store.id }

// Whether this account served the notice, or has acted in the case for the chain.
pub fn Case.has_chain_speaker(self, account: Str) -> Bool {
  @notice.served_by == account
    or @history.any(entry => entry.party is :chain and entry.by == account)
}

fn Case.has_appeal(self) -> Bool { @history.any(entry => entry.did is :appeal) }

// Whether the chain has referred a negotiation, and its owner still has time to give her reasons.
// A silence that's referred has no offer, and she has had her time.
fn Case.awaits_owner(self, day: Date) -> Bool {
  not @has_appeal() and @history.any(entry => entry.did is :offer(_)) and @history.any(entry => {
    entry.did is :refer
      and day.day_number() <= calendar.day_of(entry.at).day_number() + days_to_give_reasons
  })
}

// Returns none if this party can't do that now. A case that was referred can still take its owner's
// one appeal.
fn Case.next_stage(self, party: Party, action: Action, silence: Silence) -> Stage? {
  match (@stage, party, action) {
    (:notified | :negotiating(_) | :appealed, :owner, :consent) => :consented
    (:notified, :owner, :offer(payment)) | (:negotiating(_), :owner | :chain, :offer(payment)) =>
      :negotiating(Offer { by: party, yen: payment.yen })
    (:negotiating(offer), :owner | :chain, :accept(payment))
      if offer.by != party and offer.yen == payment.yen => :settled(payment)
    (:notified | :negotiating(_), :owner, :appeal) | (:negotiating(_), :chain, :refer) => :appealed
    (:notified, :chain, :refer) if silence is :stalling => :appealed
    (:appealed, :owner, :appeal) if not @has_appeal() => :appealed
    (:appealed, :panel, :dismiss) => :dismissed
    (:appealed, :panel, :award(payment)) => :awarded(payment)
    (:appealed, :panel, :uphold) => :upheld
    else => none
  }
}

// `silence` is as of the entry's day.
pub fn Case.record(edit self, take entry: Entry, silence: Silence) {
  if not party_may(entry.party, entry.did) {
    fail error.forbidden("that's for another party to do", code: "not_allowed")
  }

  if entry.did is :appeal | :refer | :dismiss | :award(_) | :uphold {
    error.check(not entry.statement.is_blank(), "that needs a statement of your reasons")
  }

  if entry.did is :offer(_) and @history.count(it => it.party == entry.party) >= max_offers {
    fail error.conflict("you've made too many offers in this case", code: "too_many_offers")
  }

  stage = @next_stage(entry.party, entry.did, silence) else fail error.conflict(
    "the case's stage or latest offer doesn't allow that",
    code: "wrong_stage",
  )

  if entry.party is :panel and @awaits_owner(calendar.day_of(entry.at)) {
    fail error.conflict("the owner still has time to give her reasons", code: "awaiting_owner")
  }

  @stage = stage
  @history.edit_value(history => history.push(entry))
}

// Whether the store's present owner has been told of a loss at least this large. The site's own
// part can grow while the combined loss falls, as when another site is withdrawn.
fn Case.covers(self, impact: Impact) -> Bool {
  told = @notice.impact
  told.store.id == impact.store.id
    and @owner() == impact.contract.owner
    and told.losses.combined_percent >= impact.losses.combined_percent
    and told.losses.to_this_site_yen >= impact.losses.to_this_site_yen
}

// `cases` are the site's.
pub fn needs_notice(impact: Impact, cases: [Case]) -> Bool {
  impact.is_entitled and not cases.any(case => case.covers(impact))
}
