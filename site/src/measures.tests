test "each cause has four steps, and only the last is final" (cause: Cause) {
  expect cause.steps().map(step => step.is_final()) == [false, false, false, true]
}

expect Cause.seal.steps() == [:nets, :scaffold, :ribs, :dome]
expect Cause.farm.steps() == [:beds, :mirrors, :orchard, :gardens]
expect Cause.move.steps() == [:survey, :bridge, :tramway, :exodus]

expect bundle_of(:tavern, :nets) == bundle_of(:nets, :tavern)
expect bundle_of(:tavern, :nets).title() == "Rock Nets + Tavern"
expect Proposal.nothing.title() == "Do Nothing"
