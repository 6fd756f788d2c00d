// What headquarters records about the map.
import json { Json }
import time { Date }
import ./geo { Position }

pub type Name = Text where not it.is_blank() and it.char_count() <= 200
pub type Yen = Int where 0 <= it <= 1_000_000_000_000

// `spending_yen` is what its people spend in a year at convenience stores of every chain.
pub data Neighborhood is Json { name: Name, center: Position, spending_yen: Yen }

pub type FloorArea = Int where 1 <= it <= 10_000
pub type Percent = Decimal(2)
pub type Threshold = Percent where 0 <= it <= 100

// `owner` is an account's id. The period includes both of its dates.
pub data Contract is Json {
  owner: Text,
  starts_on: Date,
  ends_on: Date,
  threshold_percent: Threshold,
} where starts_on <= ends_on, "can't end before it starts"

pub type Contracts = List<Contract>
  where it.size <= 50 and not have_overlap(it), "must be at most 50 periods that don't overlap"

fn have_overlap(contracts: [Contract]) -> Bool {
  for at, later in contracts {
    if contracts[..at].any(
      earlier => earlier.starts_on <= later.ends_on and later.starts_on <= earlier.ends_on
    ) {
      return true
    }
  }

  false
}

pub type Operator = chain | rival

// `closed_on` is the first day that it doesn't trade. The chain runs a store itself on any day that
// no contract covers.
pub data Store is Json {
  name: Name,
  position: Position,
  floor_m2: FloorArea,
  operator: Operator,
  opened_on: Date,
  closed_on: Date? = none,
  contracts: Contracts = [],
}

pub fn Store.is_open_on(self, day: Date) -> Bool {
  @opened_on <= day and not (@closed_on is some(closed) and closed <= day)
}

pub fn Store.contract_on(self, day: Date) -> Contract? {
  claim every contract in @contracts {
    if contract.starts_on <= day <= contract.ends_on { result == contract }
  }

  claim if result is some(found) {
    @contracts.has(found) and found.starts_on <= day <= found.ends_on
  }

  @contracts.first_where(contract => contract.starts_on <= day <= contract.ends_on)
}

// Where a store stood until a move, and the floor that it had.
pub data FormerPlace { position: Position, floor_m2: FloorArea, left_on: Date }
