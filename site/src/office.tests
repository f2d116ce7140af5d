import test_tabs { css, open_tab }
import ./chairs { meddle }

// The first release wrote these. Whatever is asked of a save later, they have to go on opening.
const old_voting: Str = embed "saves/voting.json"
const old_removed: Str = embed "saves/removed.json"

test "games that the first release saved still open" with test_tabs {
  tab = open_tab("/")
  tab.store(:local, "term", old_voting)
  tab.reload()
  expect tab.texts(css(".lobby .label")) == ["Do Nothing", "Rock Nets + Infirmary"]
  tab.store(:local, "term", old_removed)
  tab.reload()
  expect tab.is_visible("On the Removal of the Chair")
}

test "an honest game reads back at every stage" (seed: u32, aim: Cause) {
  var game = Game(seed, aim)
  while game.stage != :farewell {
    if game.stage is :planning { meddle(edit game) }
    game.play(:proceed)
    expect json.try_decode<Saved>(json.encode(Saved { game })) == Saved { game }
  }
}

// Whether a good save can still be read once some of its text has been replaced.
fn opens_with(save: Str, honest: Str, forged: Str) -> Bool {
  expect save.contains(honest) and json.try_decode<Saved>(save) is not none
  json.try_decode<Saved>(save.replace(honest, forged)) is not none
}

test "a save is refused if it bundles a final step, or lists Do Nothing twice" {
  expect not opens_with(old_voting, `["nets","clinic"]`, `["dome","clinic"]`)
  expect not opens_with(old_voting, `{"bundle"`, `"nothing",{"bundle"`)
  expect not opens_with(old_voting, `[{"single":"bridge"}]`, `[{"single":"bridge"},"nothing"]`)
}

// The votes would all be the same, but Cleo's accusation would vanish.
test "a save is refused if a ranking has a proposal that wasn't available" {
  ranking = `{"single":"beds"},{"single":"cistern"},{"single":"survey"},"nothing",{"single":"nets"}`
  expect not opens_with(old_voting, ranking, `{"single":"owls"},` + ranking)
}
