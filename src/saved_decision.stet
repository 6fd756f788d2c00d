// A decision as it's written to the disk, where a row can't be over 64 MiB.
part of decision

// In a city center, hundreds of stores each list hundreds of recent openings, so each is written
// once, in `shops`. `recent_openings` has each impact's positions in that list, and the impacts'
// own lists are left empty. An older decision has none of either, and its impacts are whole.
pub data SavedDecision {
  statement: Statement,
  estimate: Estimate,
  earlier_objections: List<Objection> = [],
  order: Text = "",
  shops: List<Neighbor> = [],
  recent_openings: List<List<Size>> = [],
}

pub Decision is StandIn {
  fn stand_in(self) -> SavedDecision {
    var positions = Map<Neighbor, Size>(), recent_openings = List<List<Size>>()
    for impact in @estimate.impacts {
      recent_openings.push(
        impact.recent_openings.map(shop => positions.get_or_insert(shop, positions.size))
      )
    }

    impacts = @estimate.impacts.map(impact => Impact { ..impact, recent_openings: [] })
    SavedDecision {
      statement: @statement,
      estimate: Estimate { ..@estimate.value, impacts },
      earlier_objections: @earlier_objections,
      order: @order,
      shops: positions.keys(),
      recent_openings,
    }
  }

  fn from_stand_in(take saved: SavedDecision) -> Decision? {
    SavedDecision { statement, estimate, earlier_objections, order, shops, recent_openings } =
      take saved
    var whole = estimate
    for at, positions in recent_openings {
      edit impact = try whole.impacts.get(at)
      for position in positions { impact.recent_openings.push(try shops.get(position)) }
    }

    Decision { statement, estimate: Frozen.of(whole), earlier_objections, order }
  }
}
