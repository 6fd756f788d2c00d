// What a site would cost one franchised store, and whether that gives its owner a say.
import json { Json }
import time { Date }
import ./territory { Contract, Percent }
import ./trade { Divided, NextMove, Scenario, Shop, share_of }

// A store's yearly sales in each of trade's scenarios.
pub data Sales is Json { baseline_yen: Int, today_yen: Int, before_yen: Int, after_yen: Int }

// `combined_percent` is a share of the baseline. It's rounded up, so it's over a threshold just
// when the exact share is.
pub data Losses is Json {
  to_recent_openings_yen: Int,
  to_approved_sites_yen: Int,
  to_this_site_yen: Int,
  combined_yen: Int,
  combined_percent: Percent,
}

pub data Neighbor is Json { id: Text, name: Text }

pub data Impact is Json {
  store: Neighbor,
  contract: Contract,
  sales: Sales,
  losses: Losses,
  recent_openings: List<Neighbor>,
  approved_sites: List<Neighbor>,
  is_entitled: Bool,
}

// What a move took from its own store, as its decided file has it. A gain is negative.
pub data MoveLoss { site: Text, approved_on: Date, yen: Int }

// The three losses add up to the fall from the baseline, and the percentage is that fall as a share
// of the baseline, rounded up to a hundredth. The owner is entitled just when this site replaces
// her store, or takes something and the exact fall passes the threshold.
pub spec fn Impact.follows_from_sales(self, is_replaced: Bool) -> Bool {
  Sales { baseline_yen, today_yen, before_yen, after_yen } = @sales
  together =
    @losses.to_recent_openings_yen + @losses.to_approved_sites_yen + @losses.to_this_site_yen
  hundredths = @losses.combined_percent.units
  is_rounded_up = if baseline_yen > 0 {
    (hundredths - 1) * baseline_yen < together * 10_000 <= hundredths * baseline_yen
  } else {
    hundredths == 0
  }

  passes_threshold = together * 10_000 > @contract.threshold_percent.units * baseline_yen
  @losses.to_approved_sites_yen == today_yen - before_yen
    and @losses.to_this_site_yen == before_yen - after_yen
    and together == baseline_yen - after_yen
    and @losses.combined_yen == together
    and is_rounded_up
    and @is_entitled == (is_replaced or (after_yen < before_yen and passes_threshold))
}

// `markets` are all the neighborhoods that the store serves, and not just those near the site. If
// its next move is approved, they're those of its new place. If that move is the site under review,
// the store has `site_sales_yen` afterwards.
// Earlier losses are worked out afresh on today's map, so none is counted twice, and the order of
// the openings doesn't matter. But the store stands at its new place in all of its own figures, so
// its `move_losses` within the contract are added back, unless it gained by those moves overall.
pub fn assess(
  store: Neighbor,
  contract: Contract,
  markets: [Frozen<Divided>],
  next_move: NextMove,
  site_sales_yen: Int,
  move_losses: [MoveLoss],
) -> Impact {
  claim result.store == store and result.contract == contract
  claim result.sales.baseline_yen
    == shares_in(markets, store.id, :baseline(store.id, contract.starts_on))
      + max(lost_since(move_losses, contract.starts_on), 0)
  claim result.sales.today_yen
    == if next_move is :approved(_) {
      shares_in(markets, store.id, :today_for(store.id))
    } else {
      shares_in(markets, store.id, :today)
    }

  claim result.sales.before_yen == shares_in(markets, store.id, :before)
  claim result.sales.after_yen
    == if next_move is :proposed { site_sales_yen } else { shares_in(markets, store.id, :after) }
  claim result.follows_from_sales(next_move is :proposed)

  baseline: Scenario = :baseline(store.id, contract.starts_on)
  today: Scenario = if next_move is :approved(_) { :today_for(store.id) } else { :today }
  moves_yen = move_losses.sum(it => if it.approved_on >= contract.starts_on { it.yen } else { 0 })
  sales = Sales {
    baseline_yen: sales_in(markets, store.id, baseline) + max(moves_yen, 0),
    today_yen: sales_in(markets, store.id, today),
    before_yen: sales_in(markets, store.id, :before),
    after_yen: if next_move is :proposed {
      site_sales_yen
    } else {
      sales_in(markets, store.id, :after)
    },
  }

  var recent_openings = shops_changed(markets, baseline, today, neighbor_of)
  if moves_yen > 0 { recent_openings.push(store) }

  losses = losses_of(sales)
  Impact {
    store,
    contract,
    sales,
    losses,
    recent_openings,
    approved_sites: shops_changed(
      markets.filter(it => it.has_approval),
      today,
      :before,
      approved_site_of,
    ),
    is_entitled: next_move is :proposed
      or (losses.to_this_site_yen > 0 and losses.combined_percent > contract.threshold_percent),
  }
}

pub spec fn lost_since(moves: [MoveLoss], day: Date) -> Int {
  moves.sum(move => if move.approved_on >= day { move.yen } else { 0 })
}

pub spec fn shares_in(markets: [Frozen<Divided>], store: Str, scenario: Scenario) -> Int {
  markets.sum(divided => share_of(divided.market, store, scenario))
}

fn sales_in(markets: [Frozen<Divided>], store: Str, scenario: Scenario) -> Int {
  claim result >= 0
  claim result == shares_in(markets, store, scenario)

  markets.sum(divided => divided.takings(store, scenario))
}

fn losses_of(sales: Sales) -> Losses {
  combined_yen = sales.baseline_yen - sales.after_yen
  hundredths = if sales.baseline_yen > 0 {
    combined_yen.mul_div(10_000, sales.baseline_yen, :ceiling)
      else panic("no move multiplies a store's sales by hundreds of trillions")
  } else {
    0
  }

  Losses {
    to_recent_openings_yen: sales.baseline_yen - sales.today_yen,
    to_approved_sites_yen: sales.today_yen - sales.before_yen,
    to_this_site_yen: sales.before_yen - sales.after_yen,
    combined_yen,
    combined_percent: Percent.units(hundredths),
  }
}

// The shops that open, arrive or leave between two scenarios.
fn shops_changed(
  markets: [Frozen<Divided>],
  earlier: Scenario,
  later: Scenario,
  listed_as: fn(Shop) -> Neighbor,
) -> List<Neighbor> {
  var seen = Set<Text>(), changed = List<Neighbor>()
  for divided in markets {
    for shop in divided.market.shops {
      if shop.trades_in(later) != shop.trades_in(earlier) and not seen.has(shop.id) {
        seen.add(shop.id)
        changed.push(listed_as(shop))
      }
    }
  }

  changed
}

fn neighbor_of(shop: Shop) -> Neighbor { Neighbor { id: shop.id, name: shop.name } }

// A move's shops have the store's id and name, but it's the site that was approved.
fn approved_site_of(shop: Shop) -> Neighbor {
  some(:approved(move)) = shop.whereabouts?.next_move else return neighbor_of(shop)
  Neighbor { id: move.site, name: move.plan.name }
}
