import ./measures { Measure }

test "a protest names the proposal that was preferred, and no other" (
  member: Member,
  preferred: Proposal,
) {
  words = protest(member, preferred)
  expect Measure.all.all(measure => words.contains(measure.title) == preferred.includes(measure))
  expect words.contains("doing nothing") == (preferred is :nothing)
}

test "a confession names the measure that it's about" (member: Member, secret: Secret) {
  words = confession(member, secret)
  expect Measure.all.all(measure => words.contains(measure.title) == (measure == secret.measure))
}
