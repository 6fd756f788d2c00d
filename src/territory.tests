import ./samples { date }

fn contract(owner: Str, starts_on: Str, ends_on: Str) -> Contract {
  Contract { owner, starts_on: date(starts_on), ends_on: date(ends_on), threshold_percent: 10.0 }
}

const corner_store = Store {
  name: "Corner",
  position: Position { latitude: 35.0, longitude: 139.0 },
  floor_m2: 100,
  operator: :chain,
  opened_on: date("2010-04-01"),
  closed_on: date("2030-04-01"),
  contracts: [
    contract("bo", "2020-04-01", "2030-03-31"),
    contract("ann", "2010-04-01", "2020-03-31"),
  ],
}

fn owner_on(day: Str) -> Text { corner_store.contract_on(date(day))?.owner else "nobody" }

test owner_on {
  "2010-03-31" => "nobody"
  "2010-04-01" => "ann"
  "2020-03-31" => "ann"
  "2020-04-01" => "bo"
  "2030-04-01" => "nobody"
}

fn is_open_on(day: Str) -> Bool { corner_store.is_open_on(date(day)) }

test is_open_on {
  "2010-03-31" => false
  "2010-04-01" => true
  "2030-03-31" => true
  "2030-04-01" => false
}

test "contracts that share a day overlap, in either order" {
  (first, second) =
    (contract("ann", "2010-04-01", "2020-04-01"), contract("bo", "2020-04-01", "2030-03-31"))
  expect have_overlap([first, second]) and have_overlap([second, first])
  expect not have_overlap(corner_store.contracts) and not have_overlap([])
}
