// The stored data, and the rules that every change to it has to pass.
import server/saved_state { Tx }
import server/store
import ./access
import ./calendar
import ./cases { Case }
import ./decision { Decision }
import ./estimate { Estimate }
import ./geo { Cell, Point, Route }
import ./impact { MoveLoss }
import ./locality { is_estimate_of }
import ./markets { Proposal }
import ./moves
import ./objections
import ./rules/map as map_rules
import ./rules/sites as site_rules { adds_one, speaks_for_chain }
import ./sites { ApprovedMove, Site }
import ./territory { FormerPlace, Neighborhood, Store }

pub data NeighborhoodIndexes { cell: store.Index<Cell> }

pub NeighborhoodIndexes is store.Indexes<Text, Neighborhood> {
  fn add_keys(edit self, _id: Text, row: Neighborhood) { @cell.add(row.center.cell()) }
}

pub data StoreIndexes { cell: store.Index<Cell>, owner: store.Index<Text> }

pub StoreIndexes is store.Indexes<Text, Store> {
  fn add_keys(edit self, _id: Text, row: Store) {
    claim every cell: Cell {
      @cell.has(cell) == ((old @cell).has(cell) or cell == row.position.cell())
    }

    claim every owner: Text {
      @owner.has(owner) == ((old @owner).has(owner) or row.contracts.any(it => it.owner == owner))
    }

    @cell.add(row.position.cell())
    for contract in row.contracts { @owner.add(contract.owner) }
  }
}

pub data FormerPlaceIndexes { cell: store.Index<Cell> }

pub FormerPlaceIndexes is store.Indexes<Text, List<FormerPlace>> {
  fn add_keys(edit self, _id: Text, places: List<FormerPlace>) {
    claim every cell: Cell {
      @cell.has(cell) == ((old @cell).has(cell) or places.any(it => it.position.cell() == cell))
    }

    for place in places { @cell.add(place.position.cell()) }
  }
}

pub data WalkIndexes { shop: store.Index<Point> }

pub WalkIndexes is store.Indexes<Route, Int> {
  fn add_keys(edit self, route: Route, _walk_m: Int) { @shop.add((route.2, route.3)) }
}

pub data SiteIndexes {
  developer: store.Index<Text>,
  approved_in: store.Index<Cell>,
  planned_at: store.Index<Point>,  // while it's under review or approved
  moving: store.Index<Text>,       // by store, which has one move at a time
  moved: store.Index<Text>,        // by store, for its moves that are approved or opened
}

pub SiteIndexes is store.Indexes<Text, Site> {
  fn add_keys(edit self, _id: Text, site: Site) {
    @developer.add(site.developer)
    if site.status is :approved { @approved_in.add(site.plan.position.cell()) }
    if site.status is :under_review | :approved { @planned_at.add(site.plan.position.key()) }
    if site.moving_store() is some(id) { @moving.add_unique(id) }
    if site.status is :approved | :opened and site.plan.replaces is some(id) { @moved.add(id) }
  }
}

pub data CaseIndexes {
  site: store.Index<Text>,
  owner: store.Index<Text>,
  appealed: store.Index<Bool>,
  objecting: store.Index<(Text, Text)>,  // by owner and store
}

pub CaseIndexes is store.Indexes<Text, Case> {
  fn add_keys(edit self, _id: Text, case: Case) {
    @site.add(case.site)
    @owner.add(case.owner())
    if case.stage is :appealed { @appealed.add(true) }
    if case.stage is :appealed | :upheld { @objecting.add((case.owner(), case.store())) }
  }
}

pub type State {
  pub neighborhoods: store.Table<Text, Neighborhood, store.InMemory, NeighborhoodIndexes> =
    store.Table(),
  pub stores: store.Table<Text, Store, store.InMemory, StoreIndexes> = store.Table(),

  // By the store's id, oldest first. They're apart from its row, so no correction can change them.
  pub former_places: store.Table<Text, List<FormerPlace>, store.InMemory, FormerPlaceIndexes> =
    store.Table(),

  // Measured walks in meters, from a neighborhood's center to a shop. They're kept by position, so
  // one still holds when a site opens or is proposed again. src/walks.stet carries them along with
  // a small correction.
  pub walks: store.Table<Route, Int, store.InMemory, WalkIndexes> = store.Table(),

  pub sites: store.Table<Text, Site, store.InMemory, SiteIndexes> = store.Table(),
  pub cases: store.Table<Text, Case, store.InMemory, CaseIndexes> = store.Table(),
  pub decisions: store.Table<Text, Decision> = store.Table(),  // by the site's id
}

pub State is store.Tables

pub const database = saved_state.Database<State>.new()

pub fn State.site_of(self, case: Case) -> Site {
  @sites.get(case.site) else panic("sites are never removed")
}

// Stores and sites share their ids, since a site keeps its own when it opens.
pub fn State.new_shop_id(self, edit tx: Tx) -> Text {
  id = tx.new_id()
  if @stores.has(id) or @sites.has(id) { panic("no id is given out twice") }
  id
}

pub fn State.former_places_of(self, store: Str) -> List<FormerPlace> {
  @former_places.get(store) else []
}

pub fn State.stores_moved_from(self, cell: Cell) -> List<Text> {
  claim every id: Text {
    if @former_places_of(id).any(it => it.position.cell() == cell) { result.has(id) }
  }

  @former_places.all_with_key(it => it.cell, cell).keys()
}

pub fn State.approved_move(self, store: Str) -> ApprovedMove? {
  claim every id: Text {
    (result?.site == id)
      == (@sites.row(id) is some(site) and site.status == :approved and site.plan.replaces == store)
  }

  claim if result is some(move) { @sites.row(move.site)?.plan == move.plan }

  (id, site) = try @sites.find(it => it.moving, store)
  if site.status is :approved { ApprovedMove { site: id, plan: site.plan } } else { none }
}

// What each of the store's approved or opened moves took from it, in the order of the sites' ids.
pub fn State.move_losses_of(self, store: Str) -> List<MoveLoss> {
  claim every loss: MoveLoss { result.has(loss) == @is_move_loss(store, loss) }
  claim result.all_distinct(loss => loss.site)

  @sites.all_with_key(it => it.moved, store).keys().map(site => {
    estimate = @decisions.get(site)?.estimate else panic("an approved site has a decision")
    own = estimate.impacts.first_where(it => it.store.id == store)
    MoveLoss { site, approved_on: estimate.as_of, yen: own?.losses.to_this_site_yen else 0 }
  })
}

// A store that had no contract in force isn't in its move's file, and so loses nothing by it.
spec fn State.is_move_loss(self, store: Str, loss: MoveLoss) -> Bool {
  (some(site), some(decided)) = (@sites.row(loss.site), @decisions.row(loss.site)) else return false
  own = decided.estimate.impacts.first_where(it => it.store.id == store)
  site.plan.replaces == store
    and site.status is :approved | :opened
    and loss.approved_on == decided.estimate.as_of
    and loss.yen == (own?.losses.to_this_site_yen else 0)
}

pub fn State.cases_of(self, site: Str) -> List<Case> {
  claim every id: Text {
    if @cases.row(id) is some(case) and case.site == site { result.has(case) }
  }

  claim every case in result { case.site == site }

  @cases.all_with_key(it => it.site, site).values()
}

pub State is saved_state.Stored {
  keeps_members = true

  fn rules(before: State, after: State, edit tx: Tx) {
    // A new table won't compile until it's listed here, so give it a rule.
    State { neighborhoods: _, stores, former_places, walks: _, sites, cases, decisions } = after
    writer = access.writer_for(before, tx)
    today = calendar.day_of(tx.now)

    map_rules.enforce(before, after, writer, edit tx)
    site_rules.enforce(before, after, writer, edit tx)

    only_under_review = cases.all_changes(before.cases, (_, _, later) => {
      later is some(case) and sites.get(case.site)?.status == :under_review
    })

    kept_only_under_review = tx.keeps_rule(
      "a case is never removed, and changes only while its site is under review",
      only_under_review,
    )
    proved require kept_only_under_review

    record_is_kept = cases.all_changes(before.cases, (_, earlier, later) => match (earlier, later) {
      (some(was), some(new)) => new.site == was.site
        and new.notice == was.notice
        and was.stage is :notified | :negotiating(_) | :appealed
        and adds_one(was.history, new.history)
      else => later?.stage == :notified
    })

    kept_record_is_kept =
      tx.keeps_rule("a case keeps its notice and history, and its outcome is final", record_is_kept)
    proved require kept_record_is_kept

    own_say = cases.all_changes(before.cases, (_, earlier, later) => {
      case = later else return true
      is_owner = case.owner() == tx.user_id
      match case.stage {
        :notified => case.history.is_empty()
        :consented => is_owner
        :negotiating(offer) => (offer.by == :owner) == is_owner
        :settled(payment) => earlier?.stage is some(:negotiating(offer))
          and offer.yen == payment.yen
          and (offer.by == :owner) != is_owner
        :appealed => is_owner
          or earlier?.stage is some(:negotiating(_))
          or (earlier is some(was)
            and was.notice.answer_by < today
            and (sites.get(was.site)?.plan.replaces == was.store()
              or not objections.of_case(before, was).is_empty()))
        :dismissed | :awarded(_) | :upheld => writer.may(:rule) and not is_owner
      }
    })

    kept_own_say = tx.keeps_rule("only the owner consents, and only the panel rules", own_say)
    proved require kept_own_say

    // This doesn't ask `party_to`, so that it would notice a slip there.
    by_a_party = cases.all_changes(before.cases, (_, earlier, later) => {
      (some(_), some(case)) = (earlier, later) else return true
      site = sites.get(case.site) else return false
      entry = case.history.last() else return false
      has_case = before.cases.count_by(it => it.owner, tx.user_id) > 0
      is_that_party = match entry.party {
        :owner => case.owner() == tx.user_id
        :chain => not has_case and speaks_for_chain(writer, site)
        :panel => not has_case and writer.may(:rule) and site.developer != tx.user_id
      }

      is_that_party
        and entry.by == tx.user_id
        and entry.at == tx.now
        and (entry.party == :panel) == (case.stage is :dismissed | :awarded(_) | :upheld)
    })

    kept_by_a_party =
      tx.keeps_rule("only a party acts on a case, and in their own name", by_a_party)
    proved require kept_by_a_party

    // This doesn't ask `has_chain_speaker`, so that it would notice a slip there.
    judge_is_new = cases.all_changes(before.cases, (_, earlier, later) => {
      (some(was), some(case)) = (earlier, later) else return true
      case.stage is not :dismissed | :awarded(_) | :upheld
        or (was.notice.served_by != tx.user_id
          and was.history.all(entry => entry.party != :chain or entry.by != tx.user_id))
    })

    kept_judge_is_new =
      tx.keeps_rule("nobody who spoke for the chain in a case rules on it", judge_is_new)
    proved require kept_judge_is_new

    // This doesn't ask `Case.record`'s helpers, so that it would notice a slip there. A case that
    // has an offer reached the panel from a negotiation.
    owner_was_heard = cases.all_changes(before.cases, (_, earlier, later) => {
      (some(was), some(case)) = (earlier, later) else return true
      case.stage is not :dismissed | :awarded(_) | :upheld
        or not was.history.any(entry => entry.did is :offer(_))
        or was.history.any(entry => entry.did is :appeal)
        or was.history.all(entry => {
          entry.did is not :refer
            or calendar.day_of(entry.at).day_number() + 14 < today.day_number()
        })
    })

    kept_owner_was_heard = tx.keeps_rule(
      "a referred negotiation waits for its owner's reasons, or for 14 days",
      owner_was_heard,
    )
    proved require kept_owner_was_heard

    as_recorded = cases.all_changes(before.cases, (_, earlier, later) => {
      (some(was), some(case)) = (earlier, later) else return true
      entry = case.history.last() else return false
      match (entry.did, case.stage) {
        (:consent, :consented) | (:appeal | :refer, :appealed) => true
        (:dismiss, :dismissed) | (:uphold, :upheld) => true
        (:accept(named), :settled(paid)) | (:award(named), :awarded(paid)) => named == paid
        (:offer(named), :negotiating(offer)) => named.yen == offer.yen and was.stage != :appealed
        else => false
      }
    })

    kept_as_recorded =
      tx.keeps_rule("a case goes as its record says, and no offer ends an appeal", as_recorded)
    proved require kept_as_recorded

    no_open_objection = sites.all_changes(before.sites, (id, _, later) => {
      later?.status != :approved
        or after.cases_of(id).all(case => case.stage is not :appealed | :upheld)
    })

    kept_no_open_objection =
      tx.keeps_rule("no site is approved over an objection", no_open_objection)
    proved require kept_no_open_objection

    decided_on_record = decisions.all_old_rows(before.decisions, _ => false)
      and sites.all_changes(before.sites, (id, _, later) => {
        later?.status is not some(:approved | :rejected)
          or (writer.may(:decide) and decisions.has(id))
      })

    kept_decided_on_record =
      tx.keeps_rule("only headquarters decides, and its decision is kept", decided_on_record)
    proved require kept_decided_on_record

    time_to_answer = cases.all_changes(before.cases, (_, earlier, later) => {
      (none, some(new)) = (earlier, later) else return true
      new.notice.served_at == tx.now
        and new.notice.answer_by.day_number() == today.day_number() + 30
    })

    kept_time_to_answer = tx.keeps_rule("a notice gives 30 days to answer", time_to_answer)
    proved require kept_time_to_answer

    all_had_a_say = sites.all_changes(before.sites, (id, _, later) => {
      site = later else return true
      if site.status != :approved { return true }
      saved = decisions.get(id) else return false

      // The estimate is of the map as the change found it, so nothing else on that may change.
      map_rules.is_same_map(before, after)
        and sites.all_changes(before.sites, (other, _, _) => other == id)
        and not before.decisions.has(id)
        and saved.estimate.as_of == today
        and decision.obstacles(
          saved.estimate,
          after.cases_of(id),
          saved.earlier_objections,
          site.plan.replaces,
        ).is_empty()
    })

    kept_all_had_a_say =
      tx.keeps_rule("no site is approved until every entitled owner has had a say", all_had_a_say)
    proved require kept_all_had_a_say

    // This doesn't ask the estimate or `obstacles`, so that it would notice a slip there.
    mover_has_spoken = sites.all_changes(before.sites, (id, _, later) => {
      site = later else return true
      if site.status != :approved { return true }
      store = site.plan.replaces else return true
      hers = after.cases_of(id).filter(case => case.store() == store)
      owner = stores.get(store)?.contract_on(today)?.owner
      hers.all(case => case.stage is :consented | :settled(_) | :dismissed | :awarded(_))
        and (owner is none or hers.any(case => owner == case.owner()))
    })

    kept_mover_has_spoken =
      tx.keeps_rule("no move is approved on its owner's silence", mover_has_spoken)
    proved require kept_mover_has_spoken

    notices_by_chain = cases.all_changes(before.cases, (_, earlier, later) => {
      (none, some(new)) = (earlier, later) else return true
      sites.get(new.site) is some(site)
        and speaks_for_chain(writer, site)
        and new.notice.served_by == tx.user_id
    })

    kept_by_chain =
      tx.keeps_rule("only the chain serves notice, and in its own name", notices_by_chain)
    proved require kept_by_chain

    moves_are_short = sites.all_changes(before.sites, (_, earlier, later) => {
      (none, some(new)) = (earlier, later) else return true
      store = stores.get(new.plan.replaces else return true) else return false
      store.operator == :chain
        and store.closed_on is none
        and store.position.meters_to(new.plan.position) <= 1_000
    })

    movers_stay_put = stores.all_changes(before.stores, (id, earlier, later) => {
      (some(was), some(new)) = (earlier, later) else return true
      (site, _) = before.sites.find(it => it.moving, id) else return true
      (new.position, new.operator, new.closed_on) == (was.position, was.operator, was.closed_on)
        or sites.get(site)?.status == :opened
    })

    tx.guard_rule(
      "a move is of the chain's own open store, which stays within 1,000 m",
      moves_are_short and movers_stay_put,
    )

    opening_moves_store = sites.all_changes(before.sites, (_, _, later) => {
      site = later else return true
      if site.status != :opened { return true }
      id = site.plan.replaces else return true
      was = before.stores.get(id) else return false
      stores.get(id) == Store { ..was, position: site.plan.position, floor_m2: site.plan.floor_m2 }
    })

    kept_opening_moves_store = tx.keeps_rule(
      "opening a move changes just its store's position and floor",
      opening_moves_store,
    )
    proved require kept_opening_moves_store

    moves_are_recorded = sites.all_changes(before.sites, (_, _, later) => {
      site = later else return true
      if site.status != :opened { return true }
      id = site.plan.replaces else return true
      was = before.stores.get(id) else return false
      left = FormerPlace { position: was.position, floor_m2: was.floor_m2, left_on: today }
      after.former_places_of(id) == before.former_places_of(id) + [left]
    })

    // The store has a move, and this change opens it.
    only_moves_are = former_places.all_changes(before.former_places, (id, _, _) => {
      (site, _) = before.sites.find(it => it.moving, id) else return false
      sites.get(site)?.status == :opened
    })

    kept_moves_are_recorded = tx.keeps_rule(
      "a store's former places are just those that it has moved from",
      moves_are_recorded and only_moves_are,
    )
    proved require kept_moves_are_recorded

    keeps_relied_on = sites.all_changes(before.sites, (id, earlier, later) => {
      (some(was), some(new)) = (earlier, later) else return true
      new.status != :withdrawn or not moves.is_relied_on(before, id, was)
    })

    kept_relied_on = tx.keeps_rule("a move that's relied on isn't withdrawn", keeps_relied_on)
    proved require kept_relied_on

    if not tx.skips_proof {
      // Checking these would mean working out the estimate twice, so they're only proved.
      proved require every id: Text {
        if before.decisions.row(id) is none and decisions.row(id) is some(saved) {
          before.sites.row(id) is some(site)
            and is_estimate_of(before, Proposal { id, plan: site.plan, day: today }, saved.estimate)
        }
      }

      proved require every id: Text {
        if before.cases.row(id) is none and cases.row(id) is some(case) {
          before.sites.row(case.site) is some(site) and any estimate: Estimate {
            is_estimate_of(
              before,
              Proposal { id: case.site, plan: site.plan, day: today },
              estimate,
            ) and estimate.impacts.has(case.notice.impact)
          }
        }
      }

      // No site is approved on the silence of an owner who has an earlier objection.
      proved require every id: Text, other: Text {
        if cases.row(id) is some(case)
            and case.stage == :notified
            and before.sites.row(case.site)?.status != :approved
            and sites.row(case.site)?.status == :approved {
          not objections.is_earlier_objection(before, other, case)
        }
      }

      proved require moves_are_short
      proved require if before.keeps_shops_apart() { movers_stay_put }
      proved require if before.respects_objections() { after.respects_objections() }
      proved require if before.keeps_shops_apart() { after.keeps_shops_apart() }
    }
  }
}

// Whether any contract or case names this account as its owner.
pub spec fn State.names_as_owner(self, account: Str) -> Bool {
  any id: Text {
    (@stores.row(id) is some(store) and store.contracts.any(contract => contract.owner == account))
      or (@cases.row(id) is some(case) and case.notice.impact.contract.owner == account)
  }
}

// The harm that the rules above are there to prevent, over all rows and not just those that
// changed.
spec fn State.respects_objections(self) -> Bool {
  every id: Text {
    if @cases.row(id) is some(case) and case.stage is :appealed | :upheld {
      @sites.row(case.site) is some(site) and site.status is not :approved | :opened
    }
  }
}

// A site is a store just when it has opened and isn't a move, so no estimate counts it twice or
// leaves it out.
pub spec fn State.keeps_shops_apart(self) -> Bool {
  every id: Text {
    if @sites.row(id) is some(site) {
      (@stores.row(id) is not none) == (site.status == :opened and site.plan.replaces is none)
    }
  }
}

pub proof fn new_state_is_valid() {
  claim State {}.respects_objections()
  claim State {}.keeps_shops_apart()
}
