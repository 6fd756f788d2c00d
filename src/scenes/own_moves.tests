// What an owner loses by her own moves counts toward her threshold.
import server/scenarios
import /src/impact { Neighbor }
import /src/main { with_server }
import ./shared/bodies { LatLng }
import ./shared/steps {
  act, approve, open_site, propose, propose_move, reject, restart, serve_notice,
}
import ./shared/towns { Block, Town, sales_of, set_up_block }

with scenarios

// Returns the path of the move, which is approved with Ann's consent.
fn Block.approve_move(self, latitude: F64, loss_yen: Int) -> Text {
  move = propose_move(@town.dev, @anns, floor_m2: 120, LatLng(latitude, 140))
  expect @impact_on_ann(move).losses.to_this_site_yen == loss_yen
  expect act(@town.ann, serve_notice(@town.dev, move), "consent").status() == 200
  expect approve(@town.hq, move).status() == 200
  move
}

fn Block.check_that_her_move_counts(self, site: Str) {
  impact = @impact_on_ann(site)
  expect sales_of(impact) == [100_000_000, 91_406_652, 91_406_652, 84_283_780]
  expect impact.losses.to_recent_openings_yen == 8_593_348
  expect impact.losses.combined_percent == 15.72 and impact.is_entitled
  expect impact.recent_openings == [Neighbor { id: @anns, name: "Ann's" }]
  refused = approve(@town.hq, site)
  expect refused.status() == 409 and refused.text_at("error") == "blocked"
}

test "what an owner loses by her own move counts with her later losses" {
  with_server(() => {
    var block = set_up_block(center: 36, anns: 36.002, rivals: 35.998)
    m = block.approve_move(latitude: 36.00218, loss_yen: 8_593_348)
    decided = block.town.hq.get("{m}/file").json_at("estimate")
    x = propose(block.town.dev, "X", floor_m2: 150, LatLng(36, 140.007))
    block.check_that_her_move_counts(x)
    expect open_site(block.town.hq, m).status() == 200
    block.check_that_her_move_counts(x)
    restart()
    block.check_that_her_move_counts(x)

    block.town = block.town.after_days(1)
    block.town.start_contract_on(block.anns, block.town.ann, "2027-03-01")
    block.check_that_her_move_counts(x)
    block.town.start_contract_on(block.anns, block.town.ann, "2027-03-02")
    afresh = block.impact_on_ann(x)
    expect afresh.sales.baseline_yen == 91_406_652 and afresh.losses.combined_percent == 7.80
    expect afresh.recent_openings == [] and not afresh.is_entitled

    block.town.start_contract_on(block.anns, block.town.ann, "2020-04-01")
    n = block.approve_move(latitude: 36.0018, loss_yen: -19_128_614)
    better = block.impact_on_ann(x)
    expect sales_of(better) == [110_535_266, 110_535_266, 110_535_266, 103_340_289]
    expect better.losses.combined_percent == 6.51 and better.recent_openings == []
    block.town.withdraw([n])
    block.check_that_her_move_counts(x)
    expect block.town.hq.get("{m}/file").json_at("estimate") == decided
  })
}

type Corner = Int where 1 <= it <= 40  // in steps of 11 m north of the neighborhood
type Floor = Int where 50 <= it <= 200
type Ending = rejected | withdrawn | opened
data Move { corner: Corner, floor_m2: Floor, ending: Ending }
type Moves = List<Move> where it.size <= 4

// Nothing else changes on her block, so this needs no formula.
test "however an owner moves, her baseline is her first sales, or today's if they're higher" (
  moves: Moves,
) {
  with_server(() => {
    block = set_up_block(center: 36, anns: 36.002, rivals: 35.998)
    Town { hq, dev, ann, .. } = block.town
    site = propose(dev, "Station", floor_m2: 150, LatLng(36, 140.007))
    first_yen = block.impact_on_ann(site).sales.today_yen
    for Move { corner, floor_m2, ending } in moves {
      position = LatLng(F64(360_000 + corner) / 10_000.0, 140)
      move = propose_move(dev, block.anns, floor_m2, position)
      expect act(ann, serve_notice(dev, move), "consent").status() == 200
      decided = if ending is :rejected { reject(hq, move) } else { approve(hq, move) }
      expect decided.status() == 200
      block.check_baseline(site, first_yen)

      if ending is :withdrawn { block.town.withdraw([move]) }
      if ending is :opened { expect open_site(hq, move).status() == 200 }
      block.check_baseline(site, first_yen)
    }
  })
}

fn Block.check_baseline(self, site: Str, first_yen: Int) {
  sales = @impact_on_ann(site).sales
  expect sales.baseline_yen == max(first_yen, sales.today_yen)
}
