import ./chairs { untouched }

test "the Chair is safe until the jar is full, and can then be saved until they move on" {
  expect footing_in(untouched(1, :planning)) == :safe(0)
  expect footing_in(untouched(5, :voting(4))) == :safe(3)
  expect footing_in(untouched(5, :aftermath)) == :savable
  expect footing_in(untouched(5, :farewell)) == :lost
}

test "a concession makes the Chair safe again" {
  var game = untouched(5, :aftermath)
  game.play(:concede(:neutral_clerk))
  expect footing_in(game) == :safe(3)
}
