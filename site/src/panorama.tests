import test_tabs { BrowserTab, css }
import ./chairs { declare, meddle, played, split_all }
import ./game { Game }
import ./measures { Proposal }
import ./visits { first_session, resume, works_in }

with test_tabs

// A shape that's in this work's drawing, and in no other's.
table landmark(work: Measure) -> Str {
  :nets     => `[d^="M574 211"]`                   // the boulders that they caught
  :scaffold => `[d="M464 158 H738"]`               // the top plank
  :ribs     => `[d="M484 81 H716"]`                // the tie beam
  :dome     => `[d="M600 84 V250"]`                // the great lamp's chain
  :beds     => `[stroke="#a5dc74"]`                // the seedlings
  :mirrors  => `[fill="#eefaff"]`                  // the glass
  :orchard  => `[transform="translate(600 354)"]`  // the tree on top of the rubble
  :gardens  => ".sails"
  :survey   => `[fill="#f09a62"]`       // the flags
  :bridge   => `[d="M1010 412 H1100"]`  // the deck
  :tramway  => ".tram"
  :exodus   => ".house"
  :cistern  => `[fill="#9fdcf2"]`  // the water
  :baths    => ".steam"
  :bell     => `[d^="M751 342"]`     // the bell
  :clinic   => `[stroke="#3f9a6e"]`  // the green cross
  :tavern   => `[fill="#f0a840"]`    // the windows and the inn sign
  :owls     => `[d^="M333 246"]`     // the owl
}

table mark_of(trouble: Trouble) -> Str {
  :rains  => `[fill="#5f9fc9"]`    // puddles
  :frost  => `[fill="#cfeeff"]`    // icicles
  :tremor => `[stroke="#b0604c"]`  // cracks
  :cough  => `[fill="#b09a78"]`    // drifts of dust
  :gloom  => `[stroke="#b9b0c6"]`  // a cobweb
  :mice   => `[fill="#a3939b"]`    // mice
}

// Opens the last scene of the first game that leaves such a town.
fn town_that(is_wanted: fn(Town) -> Bool) -> BrowserTab {
  for seed in 0..200 {
    game = played(seed, :seal, meddle)
    if is_wanted(game.town()) { return resume(game) }
  }

  panic("no game left such a town")
}

test "each work is drawn as itself, under its own name" {
  work = Measure.all[each(0..Measure.all.size)]
  tab = town_that(town => town.has(work))
  drawing = ".work[data-work={work.name}]"
  expect tab.attribute(css(drawing), "data-tip") == work.title
  seen = Measure.all.filter(it => tab.count(css("{drawing} {landmark(it)}")) > 0)
  expect seen == if work is :dome { [Measure.ribs, :dome].list() } else { [work].list() }
}

test "each trouble leaves its own scar" {
  trouble = Trouble.all[each(0..Trouble.all.size)]
  tab = town_that(town => town.seasons.any(it => it.trouble == trouble and it.saved_by is none))
  scar = ".scar[data-scar={trouble.name}]"
  expect Trouble.all.filter(it => tab.count(css("{scar} {mark_of(it)}")) > 0) == [trouble]
}

test "the expected winner is only chalked in" {
  tab = first_session()
  expect Measure.all.filter(it => tab.count(css(".chalk {landmark(it)}")) > 0) == [:survey]
  expect tab.count(css(".work")) == 0
}

test "each household's house in the New Town is full size, and clear of the others and the edge" {
  set_time_limit(2m)
  (seed, households) = each((391, 5), (20, 6), (76, 7), (12, 8), (35, 9))
  tab = resume(played(seed, :seal, meddle))
  tab.resize(1366, 768)
  picture = tab.bounding_box(css(".panorama"))
  old_doors = tab.bounding_boxes(css(".old-street .house > [d^='M7 0']"))
  doors = tab.bounding_boxes(css("[data-work=exodus] .lit > [d^='M7 0']"))
  walls = tab.bounding_boxes(css("[data-work=exodus] .lit > [d^='M0 0']"))
  expect doors.size == households and tab.count(css(".scar")) == 9 - households
  expect doors.all(door => (door.height - old_doors[0].height).abs() < 0.1)
  expect doors.all(door => door.x + 100.0 < picture.x + picture.width)
  expect walls.all(wall => walls.count(other => other.overlaps(wall)) == 1)
}

// Bundles and orders the session's business as it's listed here, and takes the votes.
fn call_paper(edit game: Game, paper: [Proposal]) {
  split_all(edit game)
  for position, proposal in paper {
    if proposal is :bundle(a, b) { game.play(:arrange(:bundle(a, b))) }
    game.play(:arrange(:reorder(proposal, position)))
  }

  expect game.agenda.order == paper
  declare(edit game)
  game.play(:proceed)
}

test "six households that move get six lit houses, all in the New Town" {
  var game = Game(2, :move)
  call_paper(edit game, [:bundle(:nets, :beds), :single(:survey), :single(:tavern), :nothing])
  call_paper(edit game, [:single(:nets), :bundle(:beds, :baths), :single(:bridge), :nothing])
  call_paper(edit game, [:bundle(:nets, :beds), :single(:tramway), :single(:bell), :nothing])
  call_paper(edit game, [:single(:nets), :bundle(:beds, :owls), :single(:exodus), :nothing])
  tab = resume(game)
  expect works_in(tab) == [:survey, :bridge, :tramway, :exodus]
  expect tab.has_text(css(".speech"), "6 of our 9 households")
  expect tab.count(css(".house.lit")) == 6 and tab.count(css("[data-work=exodus] .lit")) == 6
}
