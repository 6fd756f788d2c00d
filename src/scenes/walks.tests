// Measured walks, and the corrections that keep or drop them.
import json
import server/scenarios
import /src/geo { Position }
import /src/main { with_server }
import ./shared/bodies { LatLng, neighborhood_json, position_json, store_json }
import ./shared/steps {
  appoint, approve, log_in, measure_walk, open_site, propose, propose_move, restart, serve_notices,
  site_id,
}
import ./shared/towns { Town, set_up_block, set_up_town }

with scenarios

test "a measured walk takes the place of the estimated one, until a large correction" {
  with_server(() => {
    hq = log_in("admin")
    dev = appoint(hq, "dev", "developer")
    id = hq.post("/neighborhoods", neighborhood_json(center: LatLng(35.507, 139.5))).text_at("id")
    site = propose(dev, "Station", floor_m2: 100)
    expect measure_walk(dev, id, site_id(site), walk_m: 800).status() == 403
    expect measure_walk(hq, id, site_id(site), walk_m: 777).status() == 400
    expect measure_walk(hq, id, "nowhere", walk_m: 800).status() == 404

    expect measure_walk(hq, id, site_id(site), walk_m: 1000).status() == 200
    expect dev.get("{site}/estimate").int_at("neighborhoods.0.shares.0.walk_m") == 1000
    expect measure_walk(hq, id, site_id(site), walk_m: 1001).status() == 200
    expect dev.get("{site}/estimate").int_at("neighborhoods.size") == 0

    _ = hq.put("/neighborhoods/{id}", neighborhood_json(center: LatLng(35.497, 139.5)))
    expect dev.get("{site}/estimate").int_at("neighborhoods.0.shares.0.walk_m") == 435
  })
}

test "a correction of up to 100 m keeps the measured walks, and a larger one drops them" {
  with_server(() => {
    block = set_up_block(center: 37, anns: 37.002, rivals: 36.999)
    block.measure_rival(walk_m: 900)
    s = propose(block.town.dev, "S", floor_m2: 150, LatLng(37, 140.005))
    expect block.walk_and_loss(s) == (900, 22.08)

    corrected = neighborhood_json(center: LatLng(37.000001, 140), spending_yen: 200_000_000)
    expect block.town.hq.put("/neighborhoods/{block.neighborhood}", corrected).status() == 200
    expect block.walk_and_loss(s) == (900, 22.08)
    block.correct_rival(latitude: 36.9981)
    expect block.walk_and_loss(s) == (900, 22.08)
    restart()
    expect block.walk_and_loss(s) == (900, 22.08)

    block.measure_rival(walk_m: 220)
    block.correct_rival(latitude: 36.9975)
    expect block.walk_and_loss(s) == (278, 13.06)
    block.correct_rival(latitude: 36.99659)
    expect block.walk_and_loss(s) == (493, 18.87)
  })
}

test "a store that's corrected back takes its latest walk, unless that would cost another its own" {
  other = each("nothing", "withdrawn site", "site", "store", "former place")
  with_server(() => {
    block = set_up_block(center: 37, anns: 37.002, rivals: 36.999)
    Town { hq, dev, .. } = block.town
    (s, spot) = (propose(dev, "S", floor_m2: 150, LatLng(37, 140.005)), LatLng(36.999, 140))
    block.measure_rival(walk_m: 900)
    block.correct_rival(latitude: 36.9989)
    block.measure_rival(walk_m: 220)
    if other.ends_with("site") {
      site = propose(dev, "Other", floor_m2: 100, spot)
      if other == "withdrawn site" { block.town.withdraw([site]) }
    } else if other != "nothing" {
      store = hq.post("/stores", store_json("Other", position: spot)).text_at("id")
      if other == "former place" {
        move = propose_move(dev, store, floor_m2: 100, LatLng(36.991, 140))
        expect serve_notices(hq, move).size == 0
        expect approve(hq, move).status() == 200 and open_site(hq, move).status() == 200
      }
    }

    back = hq.put("/stores/{block.rivals}", position_json(spot))
    expect back.status() == if other == "nothing" or other == "withdrawn site" { 200 } else { 409 }
    expect block.walk_and_loss(s).0 == 220

    // Once the two agree, nothing is lost.
    block.measure_rival(walk_m: 900)
    block.correct_rival(latitude: 36.999)
    expect block.walk_and_loss(s).0 == 900
  })
}

test "a walk that's out of reach is kept too, since corrections may bring it into reach" {
  with_server(() => {
    block = set_up_block(center: 37, anns: 37.002, rivals: 36.9895)  // 1,168 m
    block.measure_rival(walk_m: 1_200)
    for latitude in [36.9903, 36.9911, 36.9919, 36.9927, 36.9935] { block.correct_rival(latitude) }

    s = propose(block.town.dev, "S", floor_m2: 150, LatLng(37, 140.005))
    expect block.walk_and_loss(s).0 is none  // Unmeasured, it would be 940 m.
  })
}

// Two neighborhoods, two stores and a site, each at one of a few spots that are 50 m apart, so
// that they often share one. `measured` has the walks that must be kept, by neighborhood and shop.
data Lane { town: Town, ids: List<Text>, spots: List<Spot>, measured: Map<(Int, Int), Int> = Map() }

type Spot = Int where 0 <= it <= 3
type Center = Int where 0 <= it <= 1
type Shop = Int where 2 <= it <= 4     // The site is last.
type Movable = Int where 0 <= it <= 3  // A plan is never corrected.
type Detour = Int where 0 <= it <= 2   // in steps of 40 m beyond the straight line
type Survey = measure(Center, Shop, Detour) | correct(Movable, Spot)
type Surveys = List<Survey> where it.size <= 16

// The neighborhoods' spots are south of the shops'.
fn lane_position(end: Int, spot: Spot) -> Position {
  north = 450 * spot + if end < 2 { 0 } else { 2_000 }
  Position { latitude: geo.Degrees.units(36_000_000 + north), longitude: 140.0 }
}

fn lat_lng_of(position: Position) -> LatLng { json.decode<LatLng>(json.encode(position)) }

fn set_up_lane() -> Lane {
  town = set_up_town()
  spots: List<Spot> = [0, 1, 0, 1, 1]
  ids = List.filled_by(5, end => {
    position = lat_lng_of(lane_position(end, spots[end]))
    match end {
      0..=1 => town.add_neighborhood("Honcho", position, spending_yen: 1_000)
      2..=3 => town.add_franchise("Corner", town.ann, position)
      else => site_id(propose(town.dev, "Station", floor_m2: 100, position))
    }
  })

  Lane { town, ids, spots }
}

fn Lane.position(self, end: Int) -> Position { lane_position(end, @spots[end]) }

fn Lane.straight_m(self, center: Int, shop: Int) -> Int {
  @position(center).meters_to(@position(shop))
}

// A measurement holds for whatever else is at the same two spots.
fn Lane.measure(edit self, center: Center, shop: Shop, detour: Detour) {
  walk_m = @straight_m(center, shop) + 40 * detour
  expect measure_walk(@town.hq, @ids[center], @ids[shop], walk_m).status() == 200
  for from in 0..2 {
    for to in 2..5 {
      if (@spots[from], @spots[to]) == (@spots[center], @spots[shop]) {
        @measured[(from, to)] = walk_m
      }
    }
  }
}

fn Lane.correct(edit self, end: Movable, spot: Spot) {
  (from, to) = (@position(end), lane_position(end, spot))
  reply = if end < 2 {
    @town.hq.put("/neighborhoods/{@ids[end]}", neighborhood_json(center: lat_lng_of(to)))
  } else {
    @town.hq.put("/stores/{@ids[end]}", position_json(lat_lng_of(to)))
  }

  // Two ends at one spot can't have different walks, so keeping both may mean a refusal.
  if reply.status() == 409 {
    expect reply.text_at("error") == "walks_differ" and 0 < from.meters_to(to) <= 100
    expect [0, 1, 2, 3, 4].any(other => @position(other) == to)
    return
  }

  expect reply.status() == 200
  @spots[end] = spot
  if from.meters_to(to) > 100 {
    @measured.retain((ends, _) => ends.0 != end and ends.1 != end)
  }

  for ends in @measured.keys() {
    @measured[ends] = max(@measured.get(ends) else panic("it's a key"), @straight_m(ends.0, ends.1))
  }
}

fn Lane.check_walks(self) {
  estimate = @town.estimate("/sites/{@ids[4]}")
  for (center, shop), walk_m in @measured {
    shares = estimate.neighborhoods[center].shares
    expect shares.first_where(it => it.id == @ids[shop])?.walk_m == walk_m
  }
}

test "no run of small corrections loses anyone's measured walk" (surveys: Surveys) {
  with_server(() => {
    var lane = set_up_lane()
    for survey in surveys {
      match survey {
        :measure(center, shop, detour) => lane.measure(center, shop, detour)
        :correct(end, spot) => lane.correct(end, spot)
      }

      lane.check_walks()
    }
  })
}
