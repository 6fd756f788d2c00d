import ./samples { loss_of }

// Its impacts' recent openings are drawn from a few shops, so that they often share one.
fn with_openings(decision: Decision, openings: [List<u8>]) -> Decision {
  impacts = openings.map(shops => Impact {
    ..loss_of(10),
    recent_openings: shops.map(it => Neighbor { id: "{it % 3}", name: "{it % 2}" }),
  })

  Decision { ..decision, estimate: Frozen.of(Estimate { ..decision.estimate.value, impacts }) }
}

test "any decision is read back as it was saved" (decision: Decision) {
  expect Decision.from_stand_in(decision.stand_in()) == decision
}

test "a shop is saved once, however many list it" (drawn: Decision, openings: List<List<u8>>) {
  decision = with_openings(drawn, openings)
  saved = decision.stand_in()
  expect saved.shops.size <= 6 and saved.estimate.impacts.all(it => it.recent_openings.is_empty())
  expect Decision.from_stand_in(saved) == decision
}

test "a decision that was saved with its impacts whole is read as it was" (decision: Decision) {
  Decision { statement, estimate, earlier_objections, order } = decision
  older = SavedDecision { statement, estimate: estimate.value, earlier_objections, order }
  expect Decision.from_stand_in(older) == decision
}
