import ./samples { beds, circle, nets, survey }

test "each member votes for whichever they rank higher" {
  division = divide(circle(), nets, beds)
  expect division.voters(:holder) == [:agda, :bram, :cleo, :dov, :hob, :ines]
  expect division.voters(:challenger) == [:esme, :fitz, :gwen]
  expect (division.tally(:holder), division.tally(:challenger)) == (6, 3)
  expect division.winner() == nets
}

test "when majorities go round in a circle, whatever is called last wins" {
  expect winners([nets, beds, survey]) == [nets, survey]
  expect winners([beds, survey, nets]) == [beds, nets]
  expect winners([survey, nets, beds]) == [survey, beds]
}

fn winners(order: [Proposal]) -> List<Proposal> {
  vote_in_order(circle(), order).map(division => division.winner())
}
