import ./samples { date }

fn divide_among(spending_yen: Yen, sizes_and_walks: List<(FloorArea, Walk)>) -> List<Int> {
  shops = sizes_and_walks.map(((floor_m2, walk_m)) => Shop {
    id: "",
    name: "",
    floor_m2,
    walk_m,
    standing: :rival,
  })

  Market { id: "", name: "", spending_yen, shops }.divide(:today)
}

test divide_among {
  900, [(100, 200), (200, 200)]               => [300, 600]  // twice the size, twice the trade
  1000, [(100, 200), (100, 400)]              => [800, 200]  // twice the walk, a quarter of the trade
  1000, [(100, 0), (100, 50)]                 => [500, 500]
  100, [(100, 300), (100, 300), (100, 300)]   => [34, 33, 33]
  10, [(14, 100), (27, 100), (59, 100)]       => [1, 3, 6]
  0, [(100, 100)]                             => [0]
  100, []                                     => []
  1_000_000_000_000, [(10_000, 0), (1, 1000)] => [999_999_750_000, 250_000]
}

fn shop(id: Str, standing: Standing) -> Shop {
  Shop { id, name: id, floor_m2: 100, walk_m: 100, standing }
}

test "where no store moves, each scenario adds shops to the one before" {
  since = date("2020-04-01")
  shops = [
    shop("own", :opened(since)),
    shop("rival", :rival),
    shop("older", :opened(date("2020-03-31"))),
    shop("recent", :opened(since)),
    shop("approved", :approved),
    shop("site", :proposed),
  ]
  market = Market { id: "", name: "", spending_yen: 60, shops }
  expect market.divide(:baseline("own", since)) == [20, 20, 20, 0, 0, 0]
  expect market.divide(:today) == [15, 15, 15, 15, 0, 0]
  expect market.divide(:before) == [12, 12, 12, 12, 12, 0]
  expect market.divide(:after) == [10, 10, 10, 10, 10, 10]
}

test "spending is unserved until a shop is in reach" {
  division =
    Market { id: "", name: "", spending_yen: 60, shops: [shop("site", :proposed)] }.division()
  expect division.unserved_before_yen == 60
  expect division.shares
    == [Share { id: "site", name: "site", walk_m: 100, before_yen: 0, after_yen: 60 }]
}

test "shares add up, and agree with the formula in floats" (market: Market, scenario: Scenario) {
  pulls = market.shops.map(each => {
    if each.trades_in(scenario) {
      F64(each.floor_m2) / F64(max(each.walk_m, 50)).powi(2)
    } else {
      0.0
    }
  })

  shares = market.divide(scenario)
  expect shares.sum() == if pulls.sum() > 0.0 { market.spending_yen } else { 0 }
  for at, pull in pulls {
    exact = if pull > 0.0 { F64(market.spending_yen) * pull / pulls.sum() } else { 0.0 }
    expect (F64(shares[at]) - exact).abs() < 1.0 + exact * 0.000_001
  }
}
