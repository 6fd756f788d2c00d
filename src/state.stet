// The stored data. Every change to it has to pass the rules in rules/, which has a module for each
// subject.
import server/saved_state { Tx }
import server/store
import ./access
import ./cases { Case }
import ./decision { Decision }
import ./geo { Cell, Point, Route }
import ./impact { MoveLoss }
import ./rules/cases as case_rules
import ./rules/decisions as decision_rules
import ./rules/map as map_rules
import ./rules/moves as move_rules
import ./rules/parties as party_rules
import ./rules/sites as site_rules
import ./sites { ApprovedMove, Site }
import ./territory { FormerPlace, Neighborhood, Store }

pub data NeighborhoodIndexes { cell: store.Index<Cell> }

pub NeighborhoodIndexes is store.Indexes<Text, Neighborhood> {
  fn add_keys(edit self, _id: Text, row: Neighborhood) { @cell.add(row.center.cell()) }
}

pub data StoreIndexes { cell: store.Index<Cell>, owner: store.Index<Text> }

pub StoreIndexes is store.Indexes<Text, Store> {
  fn add_keys(edit self, _id: Text, row: Store) {
    claim every cell: Cell {
      @cell.has(cell) == ((old @cell).has(cell) or cell == row.position.cell())
    }

    claim every owner: Text {
      @owner.has(owner) == ((old @owner).has(owner) or row.contracts.any(it => it.owner == owner))
    }

    @cell.add(row.position.cell())
    for contract in row.contracts { @owner.add(contract.owner) }
  }
}

pub data FormerPlaceIndexes { cell: store.Index<Cell> }

pub FormerPlaceIndexes is store.Indexes<Text, List<FormerPlace>> {
  fn add_keys(edit self, _id: Text, places: List<FormerPlace>) {
    claim every cell: Cell {
      @cell.has(cell) == ((old @cell).has(cell) or places.any(it => it.position.cell() == cell))
    }

    for place in places { @cell.add(place.position.cell()) }
  }
}

pub data WalkIndexes { shop: store.Index<Point> }

pub WalkIndexes is store.Indexes<Route, Int> {
  fn add_keys(edit self, route: Route, _walk_m: Int) { @shop.add((route.2, route.3)) }
}

pub data SiteIndexes {
  developer: store.Index<Text>,
  approved_in: store.Index<Cell>,
  planned_at: store.Index<Point>,               // while it's under review or approved
  moving: store.Index<Text>,                    // by store, which has one move at a time
  approved_or_opened_moves: store.Index<Text>,  // by store
}

pub SiteIndexes is store.Indexes<Text, Site> {
  fn add_keys(edit self, _id: Text, site: Site) {
    @developer.add(site.developer)
    if site.status is :approved { @approved_in.add(site.plan.position.cell()) }
    if site.status is :under_review | :approved { @planned_at.add(site.plan.position.key()) }
    if site.moving_store() is some(id) { @moving.add_unique(id) }
    if site.status is :approved | :opened and site.plan.replaces is some(id) {
      @approved_or_opened_moves.add(id)
    }
  }
}

pub data CaseIndexes {
  site: store.Index<Text>,
  owner: store.Index<Text>,
  appealed: store.Index<Bool>,
  objecting: store.Index<(Text, Text)>,  // by owner and store
}

pub CaseIndexes is store.Indexes<Text, Case> {
  fn add_keys(edit self, _id: Text, case: Case) {
    @site.add(case.site)
    @owner.add(case.owner())
    if case.stage is :appealed { @appealed.add(true) }
    if case.stage is :appealed | :upheld { @objecting.add((case.owner(), case.store())) }
  }
}

pub type State {
  pub neighborhoods: store.Table<Text, Neighborhood, store.InMemory, NeighborhoodIndexes> =
    store.Table(),
  pub stores: store.Table<Text, Store, store.InMemory, StoreIndexes> = store.Table(),

  // By the store's id, oldest first. They're apart from its row, so no correction can change them.
  pub former_places: store.Table<Text, List<FormerPlace>, store.InMemory, FormerPlaceIndexes> =
    store.Table(),

  // Measured walks in meters, from a neighborhood's center to a shop. They're kept by position, so
  // one still holds when a site opens or is proposed again. src/walks.stet carries them along with
  // a small correction.
  pub walks: store.Table<Route, Int, store.InMemory, WalkIndexes> = store.Table(),

  pub sites: store.Table<Text, Site, store.InMemory, SiteIndexes> = store.Table(),
  pub cases: store.Table<Text, Case, store.InMemory, CaseIndexes> = store.Table(),
  pub decisions: store.Table<Text, Decision> = store.Table(),  // by the site's id
}

pub State is store.Tables

pub const database = saved_state.Database<State>.new()

pub fn State.site_of(self, case: Case) -> Site {
  @sites.get(case.site) else panic("sites are never removed")
}

// Stores and sites share their ids, since a site keeps its own when it opens.
pub fn State.new_shop_id(self, edit tx: Tx) -> Text {
  id = tx.new_id()
  if @stores.has(id) or @sites.has(id) { panic("no id is given out twice") }
  id
}

pub fn State.former_places_of(self, store: Str) -> List<FormerPlace> {
  @former_places.get(store) else []
}

pub fn State.stores_moved_from(self, cell: Cell) -> List<Text> {
  claim every id: Text {
    if @former_places_of(id).any(it => it.position.cell() == cell) { result.has(id) }
  }

  @former_places.all_with_key(it => it.cell, cell).keys()
}

pub fn State.approved_move(self, store: Str) -> ApprovedMove? {
  claim every id: Text {
    (result?.site == id)
      == (@sites.row(id) is some(site) and site.status == :approved and site.plan.replaces == store)
  }

  claim if result is some(move) { @sites.row(move.site)?.plan == move.plan }

  (id, site) = try @sites.find(it => it.moving, store)
  if site.status is :approved { ApprovedMove { site: id, plan: site.plan } } else { none }
}

// What each of the store's approved or opened moves took from it, in the order of the sites' ids.
pub fn State.move_losses_of(self, store: Str) -> List<MoveLoss> {
  claim every loss: MoveLoss { result.has(loss) == @is_move_loss(store, loss) }
  claim result.all_distinct(loss => loss.site)

  @sites.all_with_key(it => it.approved_or_opened_moves, store).keys().map(site => {
    estimate = @decisions.get(site)?.estimate else panic("an approved site has a decision")
    own = estimate.impacts.first_where(it => it.store.id == store)
    MoveLoss { site, approved_on: estimate.as_of, yen: own?.losses.to_this_site_yen else 0 }
  })
}

// A store that had no contract in force isn't in its move's file, and so loses nothing by it.
spec fn State.is_move_loss(self, store: Str, loss: MoveLoss) -> Bool {
  (some(site), some(decided)) = (@sites.row(loss.site), @decisions.row(loss.site)) else return false
  own = decided.estimate.impacts.first_where(it => it.store.id == store)
  site.plan.replaces == store
    and site.status is :approved | :opened
    and loss.approved_on == decided.estimate.as_of
    and loss.yen == (own?.losses.to_this_site_yen else 0)
}

pub fn State.cases_of(self, site: Str) -> List<Case> {
  claim every id: Text {
    if @cases.row(id) is some(case) and case.site == site { result.has(case) }
  }

  claim every case in result { case.site == site }

  @cases.all_with_key(it => it.site, site).values()
}

pub State is saved_state.Stored {
  keeps_members = true

  fn rules(before: State, after: State, edit tx: Tx) {
    // A new table won't compile until it's listed here, so give it a rule.
    State {
      neighborhoods: _,
      stores: _,
      former_places: _,
      walks: _,
      sites: _,
      cases: _,
      decisions: _,
    } = after

    writer = access.writer_for(before, tx)

    map_rules.enforce(before, after, writer, edit tx)
    site_rules.enforce(before, after, writer, edit tx)
    case_rules.enforce(before, after, writer, edit tx)
    party_rules.enforce(before, after, writer, edit tx)
    decision_rules.enforce(before, after, writer, edit tx)
    move_rules.enforce(before, after, edit tx)

    // Every change keeps the stored data valid.
    if not tx.skips_proof {
      proved require if before.respects_objections() { after.respects_objections() }
      proved require if before.keeps_shops_apart() { after.keeps_shops_apart() }
    }
  }
}

// Whether any contract or case names this account as its owner.
pub spec fn State.names_as_owner(self, account: Str) -> Bool {
  any id: Text {
    (@stores.row(id) is some(store) and store.contracts.any(contract => contract.owner == account))
      or (@cases.row(id) is some(case) and case.notice.impact.contract.owner == account)
  }
}

// The harm that the rules are there to prevent, over all rows and not just those that changed.
spec fn State.respects_objections(self) -> Bool {
  every id: Text {
    if @cases.row(id) is some(case) and case.stage is :appealed | :upheld {
      @sites.row(case.site) is some(site) and site.status is not :approved | :opened
    }
  }
}

// A site is a store just when it has opened and isn't a move, so no estimate counts it twice or
// leaves it out.
pub spec fn State.keeps_shops_apart(self) -> Bool {
  every id: Text {
    if @sites.row(id) is some(site) {
      (@stores.row(id) is not none) == (site.status == :opened and site.plan.replaces is none)
    }
  }
}

pub proof fn new_state_is_valid() {
  claim State {}.respects_objections()
  claim State {}.keeps_shops_apart()
}
