// Compares two versions of the map, in just the cells that a site's estimate can read.
import ./geo { Cell, Position }
import ./sites { Plan, Site }
import ./state { State }
import ./territory { Neighborhood, Store }

// An estimate looks from the site to its neighborhoods, their stores, those stores' neighborhoods,
// and the shops that serve those. Each step may be into the next cell.
const steps = 4

pub fn is_same_around(a: State, b: State, site: Plan) -> Bool {
  claim if result { agree_around(a, b, site) }

  (row, column) = site.position.cell()
  reach = steps + site.margin()
  for north in row - reach..row + reach + 1 {
    invariant every cell: Cell {
      if row - reach <= cell.0 < north and column - reach <= cell.1 <= column + reach {
        keeps_all_in(a, b, cell) and keeps_all_in(b, a, cell)
      }
    }

    for east in column - reach..column + reach + 1 {
      invariant every cell: Cell {
        if cell.0 == north and column - reach <= cell.1 < east {
          keeps_all_in(a, b, cell) and keeps_all_in(b, a, cell)
        }
      }

      if not is_same_in(a, b, (north, east)) { return false }
    }
  }

  true
}

fn is_same_in(a: State, b: State, cell: Cell) -> Bool {
  claim if result { keeps_all_in(a, b, cell) and keeps_all_in(b, a, cell) }

  neighborhoods = neighborhoods_in(a, cell)
  (stores, approved) = (stores_in(a, cell), approved_in(a, cell))
  neighborhoods == neighborhoods_in(b, cell)
    and neighborhoods.all(((_, row)) => has_same_walks(a, b, row.center))
    and stores == stores_in(b, cell)
    and stores.all(((id, _)) => has_same_moves(a, b, id))
    and (a.stores_moved_from(cell) + b.stores_moved_from(cell)).all(id => is_same_store(a, b, id))
    and approved == approved_in(b, cell)
    and approved.all(((_, site)) => is_same_store(a, b, site.plan.replaces else return true))
}

fn has_same_moves(a: State, b: State, store: Str) -> Bool {
  a.former_places_of(store) == b.former_places_of(store)
    and a.approved_move(store) == b.approved_move(store)
    and a.move_losses_of(store) == b.move_losses_of(store)
}

// A store that has one of its places in a cell may stand outside it today.
fn is_same_store(a: State, b: State, id: Str) -> Bool {
  claim if result { stores_agree(a, b, id) }

  a.stores.get(id) == b.stores.get(id) and has_same_moves(a, b, id)
}

pub spec fn stores_agree(a: State, b: State, id: Str) -> Bool {
  a.stores.row(id) == b.stores.row(id)
    and a.former_places_of(id) == b.former_places_of(id)
    and a.approved_move(id) == b.approved_move(id)
    and a.move_losses_of(id) == b.move_losses_of(id)
}

fn neighborhoods_in(state: State, cell: Cell) -> List<(Text, Neighborhood)> {
  claim every id: Text {
    if state.neighborhoods.row(id) is some(row) and row.center.cell() == cell {
      result.has((id, row))
    }
  }

  claim every (id, row) in result { state.neighborhoods.row(id) == row }

  state.neighborhoods.all_with_key(it => it.cell, cell).to_list()
}

fn stores_in(state: State, cell: Cell) -> List<(Text, Store)> {
  claim every id: Text {
    if state.stores.row(id) is some(row) and row.position.cell() == cell { result.has((id, row)) }
  }

  claim every (id, row) in result { state.stores.row(id) == row }

  state.stores.all_with_key(it => it.cell, cell).to_list()
}

fn approved_in(state: State, cell: Cell) -> List<(Text, Site)> {
  claim every id: Text {
    if state.sites.row(id) is some(row)
        and row.status == :approved
        and row.plan.position.cell() == cell {
      result.has((id, row))
    }
  }

  claim every (id, row) in result { state.sites.row(id) == row }

  state.sites.all_with_key(it => it.approved_in, cell).to_list()
}

fn has_same_walks(a: State, b: State, center: Position) -> Bool {
  claim if result { walks_agree(a, b, center) }

  start = center.key()
  a.walks.all().under(start).to_list() == b.walks.all().under(start).to_list()
}

pub spec fn walks_agree(a: State, b: State, center: Position) -> Bool {
  every shop: Position {
    a.walks.row(center.route_to(shop)) == b.walks.row(center.route_to(shop))
  }
}

// Whether b has each of a's neighborhoods, walks, stores, former places and approved sites in this
// cell.
pub spec fn keeps_all_in(a: State, b: State, cell: Cell) -> Bool {
  neighborhoods = every id: Text {
    if a.neighborhoods.row(id) is some(row) and row.center.cell() == cell {
      b.neighborhoods.row(id) == row and walks_agree(a, b, row.center)
    }
  }

  stores = every id: Text {
    if a.stores.row(id) is some(row) and row.position.cell() == cell { stores_agree(a, b, id) }
  }

  former_places = every id: Text {
    if a.former_places_of(id).any(it => it.position.cell() == cell) { stores_agree(a, b, id) }
  }

  sites = every id: Text {
    if a.sites.row(id) is some(row)
        and row.status == :approved
        and row.plan.position.cell() == cell {
      b.sites.row(id) == row and if row.plan.replaces is some(store) { stores_agree(a, b, store) }
    }
  }

  neighborhoods and stores and former_places and sites
}

pub spec fn agree_around(a: State, b: State, site: Plan) -> Bool {
  every other: Position {
    if site.is_within(steps, other) {
      keeps_all_in(a, b, other.cell()) and keeps_all_in(b, a, other.cell())
    }
  }
}
