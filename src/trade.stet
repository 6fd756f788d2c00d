// Divides a neighborhood's spending among the shops that its people can walk to. This is Huff's
// model: a shop draws in proportion to its floor area over the square of the walk.
import json { Json }
import time { Date }
import ./sites { ApprovedMove }
import ./territory { FloorArea, FormerPlace, Yen }

pub const longest_walk_m = 1_000

// A shorter walk counts as this long, or a shop at a neighborhood's center would take everything.
const shortest_walk_m = 50

// Keeps seven digits of the weakest pull, so that pulls can be whole numbers.
const pull_scale = 1_000_000_000_000

pub type Walk = Int where 0 <= it <= longest_walk_m

// `opened` is a store of the chain's, `approved` is another site that has yet to open, and
// `proposed` is the site under review.
pub type Standing = rival | opened(Date) | approved | proposed

// A store's next move is `proposed` if the site under review replaces it.
pub type NextMove = stays | proposed | approved(ApprovedMove)

// `former` has a position in the store's `former_places`.
pub type Place = former(Size) | present | approved

// A store that moves is a shop at each of its places, and trades at one of them in each scenario.
// `place` says which this shop is.
pub data Whereabouts { place: Place, former_places: List<FormerPlace>, next_move: NextMove }

// A store or a site, as seen from one neighborhood. It has `whereabouts` only if it has moved or is
// to move. They're behind a pointer, since a city's estimate slows down as a Shop grows.
pub data Shop {
  id: Text,
  name: Text,
  floor_m2: FloorArea,
  walk_m: Walk,
  standing: Standing,
  whereabouts: Frozen<Whereabouts>? = none,
}

pub fn Shop.place(self) -> Place { @whereabouts?.place else :present }

// A neighborhood, with the shops in its reach. Of two that tie for an odd yen, the earlier gets it.
pub data Market { id: Text, name: Text, spending_yen: Yen, shops: List<Shop> }

// Which shops trade:
// - `baseline`: today's stores, less those that the chain has opened around `store` from `since`
//   on, and with the moves that others have made since then undone
// - `today`: the stores that are open
// - `before`: the other approved sites too, with their moves made
// - `after`: the site under review too, in place of any store that it replaces
// A store's own approved move is already made in its `baseline`, and in `today_for` it.
pub type Scenario =
  | baseline(store: Text, since: Date)
  | today
  | today_for(store: Text)
  | before
  | after

// An estimate calls this millions of times, nearly always for a shop that has never moved.
pub inline fn Shop.trades_in(self, scenario: Scenario) -> Bool {
  claim if @whereabouts is none { result == @counts_in(scenario) }

  @counts_in(scenario) and not (@whereabouts is some(it) and it.place_in(scenario, @id) != it.place)
}

// Returns none if the site under review trades in the store's stead.
fn Whereabouts.place_in(self, scenario: Scenario, store: Str) -> Place? {
  if @next_move is :proposed and scenario is :after { return none }
  if @next_move is :approved(_) and scenario.has_approved_move_of(store) { return :approved }
  if scenario is :baseline(own, since)
      and store != own
      and @former_places.find_where(place => since <= place.left_on) is some(first) {
    return :former(first)
  }

  :present
}

fn Scenario.has_approved_move_of(self, store: Str) -> Bool {
  match self {
    :baseline(own, _) | :today_for(own) => store == own
    :today => false
    :before | :after => true
  }
}

fn Shop.counts_in(self, scenario: Scenario) -> Bool {
  // A baseline leaves out just the chain's other openings within the period, and the sites.
  claim if scenario is :baseline(own, since) {
    result == (@standing is :rival or (@standing is :opened(day) and (day < since or @id == own)))
  }

  // Approved sites count before this one opens, and neither is there today.
  claim if scenario is :today | :today_for(_) { result == (@standing is :rival | :opened(_)) }
  claim if scenario is :before { result == (@standing is not :proposed) }
  claim if scenario is :after { result }

  match @standing {
    :rival => true
    :opened(day) => not (scenario is :baseline(store, since) and day >= since and @id != store)
    :approved => scenario is :before | :after
    :proposed => scenario is :after
  }
}

fn Shop.pull(self, scenario: Scenario) -> Int {
  claim if @trades_in(scenario) { result > 0 } else { result == 0 }

  // It's README.md's formula, rounded down.
  spec walk_squared = max(@walk_m, 50) * max(@walk_m, 50)
  claim if @trades_in(scenario) {
    result * walk_squared <= @floor_m2 * 1_000_000_000_000 < (result + 1) * walk_squared
  }

  if not @trades_in(scenario) { return 0 }
  walk = max(@walk_m, shortest_walk_m)
  @floor_m2 * pull_scale / (walk * walk)
}

type WholeYen = Decimal(0)

// Returns each shop's takings, in the order of `shops`. Each is rounded down, and the yen that are
// left go to the largest remainders.
pub fn Market.divide(self, scenario: Scenario) -> List<Int> {
  claim result.size == @shops.size
  claim result.sum() == if @shops.any(shop => shop.trades_in(scenario)) { @spending_yen } else { 0 }
  claim every at, yen in result { yen >= 0 and (yen == 0 or @shops[at].trades_in(scenario)) }

  // Rounding moves nobody's share by as much as a yen.
  spec whole = @shops.map(shop => shop.pull(scenario)).sum()
  claim every at, yen in result {
    yen == 0 or (yen - 1) * whole < @spending_yen * @shops[at].pull(scenario)
  }

  claim every at, yen in result {
    whole == 0 or @spending_yen * @shops[at].pull(scenario) < (yen + 1) * whole
  }

  pulls = @shops.map(shop => shop.pull(scenario))
  shares = WholeYen.units(@spending_yen).split_by_weights(pulls)
    else return List.filled(@shops.size, 0)  // No shop trades here.
  shares.map(share => share.units)
}

// What one shop takes of a neighborhood's spending.
pub spec fn share_of(market: Market, shop_id: Str, scenario: Scenario) -> Int {
  opaque
  at = market.shops.find_where(shop => shop.id == shop_id and shop.trades_in(scenario))
    else return 0
  market.divide(scenario).get(at) else 0
}

pub proof fn same_shops_same_shares(market: Market, id: Text) {
  require every shop in market.shops { shop.trades_in(:before) == shop.trades_in(:after) }
  claim share_of(market, id, :before) == share_of(market, id, :after)

  prove market.shops.map(shop => shop.pull(:before)) == market.shops.map(shop => shop.pull(:after))
  prove market.divide(:before) == market.divide(:after)
}

// A market that's been divided in the scenarios that are the same for every store. Hundreds of
// stores can share one, so this saves most of an estimate's work.
pub type Divided {
  pub readonly market: Market,
  pub readonly has_approval: Bool,  // whether an approved site or move is in reach
  today: List<Int>,
  before: List<Int>,
  after: List<Int>,
}
  claim @has_approval
    == @market.shops.any(shop => shop.trades_in(:today) != shop.trades_in(:before))
  claim @today == @market.divide(:today)
  claim @before == @market.divide(:before)
  claim @after == @market.divide(:after)

pub fn Divided.new(take market: Market) -> Divided {
  (today, before, after) = (market.divide(:today), market.divide(:before), market.divide(:after))
  has_approval = market.shops.any(shop => shop.trades_in(:today) != shop.trades_in(:before))
  Divided { market, has_approval, today, before, after }
}

pub fn Divided.takings(self, shop_id: Str, scenario: Scenario) -> Int {
  claim @market.shops.find_where(shop => shop.id == shop_id and shop.trades_in(scenario))
      is some(found)
    and result == @market.divide(scenario)[found]
  claim result == share_of(@market, shop_id, scenario)

  at = @market.shops.find_where(shop => shop.id == shop_id and shop.trades_in(scenario))
    else panic("the shop serves this market")
  match scenario {
    :baseline(_, _) | :today_for(_) => @market.divide(scenario)[at]
    :today => @today[at]
    :before => @before[at]
    :after => @after[at]
  }
}

pub data Share is Json { id: Text, name: Text, walk_m: Int, before_yen: Int, after_yen: Int }

// A neighborhood's spending, before and after the site opens. It's `unserved` while no shop is in
// reach.
pub data Division is Json {
  id: Text,
  name: Text,
  spending_yen: Int,
  unserved_before_yen: Int,
  unserved_after_yen: Int = 0,
  shares: List<Share>,
}

pub spec fn Division.total_after(self, shop: Str) -> Int {
  @shares.sum(share => if share.id == shop { share.after_yen } else { 0 })
}

pub fn Division.takings_after(self, shop: Str) -> Int {
  claim result == @total_after(shop)

  @shares.sum(share => if share.id == shop { share.after_yen } else { 0 })
}

// A place that a store has left by then has no share.
pub fn Shop.has_share(self) -> Bool { @trades_in(:before) or @trades_in(:after) }

// Adds up the takings of each shop that has this id.
pub spec fn Market.total_of(self, id: Str, takings: [Int]) -> Int {
  range_list(0, takings.size).sum(at => if @shops.get(at)?.id == id { takings[at] } else { 0 })
}

pub fn Market.division(self) -> Division {
  claim result.id == @id and result.spending_yen == @spending_yen
  spec listed = range_list(0, @shops.size).filter(at => @shops[at].has_share())
  claim result.shares.size == listed.size
  claim every at, share in result.shares {
    share.id == @shops[listed[at]].id
      and share.before_yen == @divide(:before)[listed[at]]
      and share.after_yen == @divide(:after)[listed[at]]
  }

  claim every id: Text {
    result.shares.sum(it => if it.id == id { it.before_yen - it.after_yen } else { 0 })
      == @total_of(id, @divide(:before)) - @total_of(id, @divide(:after))
  }

  claim result.shares.sum(share => share.before_yen) + result.unserved_before_yen == @spending_yen
  claim result.shares.sum(share => share.after_yen) + result.unserved_after_yen == @spending_yen
  claim if @shops.any(shop => shop.trades_in(:after)) { result.unserved_after_yen == 0 }

  (before, after) = (@divide(:before), @divide(:after))
  var shares = List<Share>()
  for at, shop in @shops {
    spec done = range_list(0, at).filter(i => @shops[i].has_share())

    invariant shares.size == done.size
    invariant every i, share in shares {
      share.id == @shops[done[i]].id
        and share.before_yen == before[done[i]]
        and share.after_yen == after[done[i]]
    }

    invariant shares.sum(share => share.before_yen) == before[..at].sum()
    invariant shares.sum(share => share.after_yen) == after[..at].sum()
    invariant every id: Text {
      shares.sum(it => if it.id == id { it.before_yen - it.after_yen } else { 0 })
        == range_list(0, at).sum(i => if @shops[i].id == id { before[i] - after[i] } else { 0 })
    }

    if not shop.has_share() { continue }
    shares.push(Share {
      id: shop.id,
      name: shop.name,
      walk_m: shop.walk_m,
      before_yen: before[at],
      after_yen: after[at],
    })
  }

  Division {
    id: @id,
    name: @name,
    spending_yen: @spending_yen,
    unserved_before_yen: @unserved_yen(:before),
    unserved_after_yen: @unserved_yen(:after),
    shares,
  }
}

fn Market.unserved_yen(self, scenario: Scenario) -> Int {
  if @shops.any(shop => shop.trades_in(scenario)) { 0 } else { @spending_yen }
}
