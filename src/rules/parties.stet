// The rules on who may do what in a case: its owner, the chain and the panel. cases.stet has a new
// case start unanswered, so these only look at the cases that are edited.
import time { Date }
import server/saved_state { Tx }
import /src/access { Viewer }
import /src/calendar
import /src/cases { Case }
import /src/objections
import /src/state { State }
import ./cases as case_rules { all_edited_cases }
import ./sites { speaks_for_chain }

pub fn enforce(before: State, after: State, writer: Viewer, edit tx: Tx) {
  today = calendar.day_of(tx.now)

  var kept = tx.keeps_rule("only the owner consents", owner_consents(before, after, writer))
  proved require kept

  kept = tx.keeps_rule(
    "an offer is in the name of the side that makes it",
    sides_make_their_own_offers(before, after, writer),
  )
  proved require kept

  kept = tx.keeps_rule(
    "a settlement is for the amount that the other side offered",
    settlements_accept_an_offer(before, after, writer),
  )
  proved require kept

  kept = tx.keeps_rule(
    "the chain refers only a negotiation, or a late silence that doesn't run out",
    referrals_have_grounds(before, after, writer, today),
  )
  proved require kept

  kept = tx.keeps_rule("only the panel rules", panel_rules(before, after, writer))
  proved require kept

  kept = tx.keeps_rule(
    "only a party acts on a case, and in their own name",
    parties_act_in_their_own_names(before, after, writer, tx.now),
  )
  proved require kept

  kept = tx.keeps_rule(
    "nobody who spoke for the chain in a case rules on it",
    judge_took_no_side(before, after, writer),
  )
  proved require kept

  kept = tx.keeps_rule(
    "a referred negotiation waits for its owner's reasons, or for 14 days",
    panel_hears_the_owner(before, after, today),
  )
  proved require kept
}

fn owner_consents(before: State, after: State, writer: Viewer) -> Bool {
  all_edited_cases(
    before,
    after,
    (_, case) => case.stage != :consented or case.owner() == writer.id,
  )
}

fn sides_make_their_own_offers(before: State, after: State, writer: Viewer) -> Bool {
  all_edited_cases(before, after, (_, case) => {
    :negotiating(offer) = case.stage else return true
    (offer.by == :owner) == (case.owner() == writer.id)
  })
}

fn settlements_accept_an_offer(before: State, after: State, writer: Viewer) -> Bool {
  all_edited_cases(before, after, (was, case) => {
    :settled(payment) = case.stage else return true
    was.stage is :negotiating(offer)
      and offer.yen == payment.yen
      and (offer.by == :owner) != (case.owner() == writer.id)
  })
}

// This doesn't ask `silence_in`, so that it would notice a slip there.
fn referrals_have_grounds(before: State, after: State, writer: Viewer, today: Date) -> Bool {
  all_edited_cases(before, after, (was, case) => {
    if case.stage != :appealed or case.owner() == writer.id { return true }
    was.stage is :negotiating(_)
      or (was.notice.answer_by < today
        and (after.sites.get(was.site)?.plan.replaces == was.store()
          or not objections.of_case(before, was).is_empty()))
  })
}

fn has_ruling(case: Case) -> Bool { case.stage is :dismissed | :awarded(_) | :upheld }

fn panel_rules(before: State, after: State, writer: Viewer) -> Bool {
  all_edited_cases(before, after, (_, case) => {
    not has_ruling(case) or (writer.may(:rule) and case.owner() != writer.id)
  })
}

// This doesn't ask `party_to`, so that it would notice a slip there.
fn parties_act_in_their_own_names(
  before: State,
  after: State,
  writer: Viewer,
  now: Moment,
) -> Bool {
  all_edited_cases(before, after, (_, case) => {
    site = after.sites.get(case.site) else return false
    entry = case.history.last() else return false
    has_case = before.cases.count_by(it => it.owner, writer.id) > 0
    is_that_party = match entry.party {
      :owner => case.owner() == writer.id
      :chain => not has_case and speaks_for_chain(writer, site)
      :panel => not has_case and writer.may(:rule) and site.developer != writer.id
    }

    is_that_party
      and entry.by == writer.id
      and entry.at == now
      and (entry.party == :panel) == has_ruling(case)
  })
}

// This doesn't ask `has_chain_speaker`, so that it would notice a slip there.
fn judge_took_no_side(before: State, after: State, writer: Viewer) -> Bool {
  all_edited_cases(before, after, (was, case) => {
    not has_ruling(case)
      or (was.notice.served_by != writer.id
        and was.history.all(entry => entry.party != :chain or entry.by != writer.id))
  })
}

// This doesn't ask `Case.record`'s helpers, so that it would notice a slip there. A case that has
// an offer reached the panel from a negotiation.
fn panel_hears_the_owner(before: State, after: State, today: Date) -> Bool {
  all_edited_cases(before, after, (was, case) => {
    not has_ruling(case)
      or not was.history.any(entry => entry.did is :offer(_))
      or was.history.any(entry => entry.did is :appeal)
      or was.history.all(entry => {
        entry.did is not :refer or calendar.day_of(entry.at).day_number() + 14 < today.day_number()
      })
  })
}
