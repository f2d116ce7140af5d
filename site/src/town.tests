import ./samples { passing }
import ./troubles

test "both halves of a bundle are built, and the docket moves on" {
  town = town_after(Trouble.all, [passing([:nets, :survey]), passing([]), passing([:scaffold])])
  expect town.works == [:nets, :survey, :scaffold]
  expect Cause.all.map(cause => town.progress(cause)) == [2, 0, 1]
  expect town.docket(:cough) == [:ribs, :beds, :bridge, :clinic]
}

test "a work prevents later troubles, but not earlier ones" {
  town =
    town_after([:rains, :frost, :tremor], [passing([:nets]), passing([:beds, :baths]), passing([])])
  expect town.seasons.map(season => season.saved_by) == [none, some(:baths), some(:nets)]
  expect town.households() == 8
}

test "no trouble follows the vote that settles the town's fate" {
  town =
    town_after([:mice, :gloom, :cough, :rains], Cause.seal.steps().map(step => passing([step])))
  expect town.fate() == Cause.seal
  expect town.seasons.map(season => season.trouble) == [:mice, :gloom, :cough]
}

test "each trouble comes once" (seed: Int) {
  expect troubles.almanac(seed).sorted_by(trouble => Int(trouble)) == Trouble.all
}
