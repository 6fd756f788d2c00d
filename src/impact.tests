import ./samples { date }
import ./territory { FloorArea, Threshold, Yen }
import ./trade { Market, Shop, Standing }

fn shop(id: Str, floor_m2: FloorArea, standing: Standing) -> Shop {
  Shop { id, name: id, floor_m2, walk_m: 100, standing }
}

// Ann's store of 900 square meters shares a neighborhood with these.
fn shared_with(spending_yen: Yen, others: List<Shop>) -> Frozen<Divided> {
  own: List<Shop> = [shop("own", 900, :opened(date("2020-04-01")))]
  Frozen.of(Divided(Market { id: "", name: "", spending_yen, shops: own + others }))
}

fn impact_on_ann(threshold_percent: Threshold, markets: [Frozen<Divided>]) -> Impact {
  contract = Contract {
    owner: "ann",
    starts_on: date("2020-04-01"),
    ends_on: date("2035-03-31"),
    threshold_percent,
  }

  store = Neighbor { id: "own", name: "own" }
  assess(store, contract, markets, next_move: :stays, site_sales_yen: 0, move_losses: [])
}

const site = shop("site", 100, :proposed)

test "a loss has to pass the threshold, and not just reach it" {
  expect not impact_on_ann(10.0, [shared_with(1_000_000, [site])]).is_entitled
  expect impact_on_ann(9.99, [shared_with(1_000_000, [site])]).is_entitled

  // Rounding gives the site an odd yen.
  barely = impact_on_ann(10.0, [shared_with(1_000_006, [site])])
  expect barely.is_entitled and barely.losses.combined_percent == 10.01
}

test "small losses in different neighborhoods count together" {
  markets = [
    shared_with(1000, [shop("recent", 100, :opened(date("2020-04-01")))]),
    shared_with(1000, [shop("approved", 100, :approved)]),
    shared_with(1000, [site]),
  ]
  impact = impact_on_ann(9.0, markets)
  expect impact.is_entitled
  expect impact.losses == Losses {
    to_recent_openings_yen: 100,
    to_approved_sites_yen: 100,
    to_this_site_yen: 100,
    combined_yen: 300,
    combined_percent: 10.0,
  }

  expect impact.recent_openings.map(it => it.id) == ["recent"]
  expect impact.approved_sites.map(it => it.id) == ["approved"]
}

test "losses to a rival, or from before the contract, don't count" {
  other = each(shop("rival", 900, :rival), shop("older", 900, :opened(date("2020-03-31"))))
  impact = impact_on_ann(9.0, [shared_with(1000, [other]), shared_with(1000, [site])])
  expect impact.sales.baseline_yen == 1500 and impact.losses.combined_yen == 100
  expect not impact.is_entitled
}

test "an owner has no say in a site that takes nothing from them" {
  markets = [shared_with(1000, [shop("approved", 900, :approved)]), shared_with(0, [site])]
  expect not impact_on_ann(0.0, markets).is_entitled
  expect not impact_on_ann(0.0, [shared_with(0, [site])]).is_entitled
}
