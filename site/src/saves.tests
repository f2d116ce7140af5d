// Which saves open: honest ones from every release, and none that breaks the rules.
import json
import test_tabs { css, open_tab }
import ./agenda { Agenda }
import ./chairs { Turn, bully, declare, idle, meddle, played, proceed_to, turns, untouched }
import ./game { Game, Move, Stage }
import ./measures { Cause }
import ./office { Saved }
import ./standing_orders { StandingOrder }
import ./troubles { almanac }
import ./visits {
  drawer_in, first_session, jar_gauge_in, offers_in, open_save, order_in, proceed, save_in, save_of,
  vote_through, write_save,
}

// The first release wrote these. Whatever is asked of a save later, they have to go on opening.
pub const old_voting: Str = embed "saves/voting.json"
const old_removed: Str = embed "saves/removed.json"

test "games that the first release saved still open" with test_tabs {
  tab = open_save(old_voting)
  expect tab.texts(css(".lobby .label")) == ["Do Nothing", "Rock Nets + Infirmary"]
  write_save(tab, old_removed)
  tab.reload()
  expect tab.is_visible("On the Removal of the Chair")
}

// The last release with no standing orders wrote these, after five sessions that filled the jar.
const old_full_jar: Str = embed "saves/full_jar.json"
const old_full_jar_removed: Str = embed "saves/full_jar_removed.json"

test "games that were saved before there were standing orders still open" with test_tabs {
  tab = open_save(old_full_jar)
  expect jar_gauge_in(tab) == "7 of 7" and offers_in(tab).size == 4
  write_save(tab, old_full_jar_removed)
  tab.reload()
  expect tab.is_visible("On the Removal of the Chair")
}

test "a term that was saved before there was a “Same as last time” gets the button" with test_tabs {
  tab = open_save(old_voting)
  for label in ["Next vote", "Declare the result", "Open session 3", "Same as last time"] {
    proceed(tab, label)
  }

  expect order_in(tab) == ["Do Nothing", "Rock Nets + Bathhouse", "Sun Mirrors"]
  expect drawer_in(tab) == ["Bridge"]
}

fn check_reads_back(turn: Turn) {
  for game in [turn.found, turn.left] {
    expect json.try_decode<Saved>(save_of(game)) == Saved { game }
  }
}

test "an honest game reads back at every stage" (seed: u32, aim: Cause) {
  for turn in turns(seed, aim, meddle) { check_reads_back(turn) }
}

test "an honest game whose Chair concedes reads back at every stage" (seed: u32) {
  term = turns(seed, :seal, concedes: true, (edit game) => {
    if (seed + game.session()) % 2 == 0 { meddle(edit game) }
    game.play(:sound_out(:cleo))
  })

  for turn in term { check_reads_back(turn) }
}

// Whether a good save can still be read once some of its text has been replaced.
fn opens_with(save: Str, honest: Str, forged: Str) -> Bool {
  expect save.contains(honest) and json.try_decode<Saved>(save) is not none
  json.try_decode<Saved>(save.replace(honest, forged)) is not none
}

test "a save is refused if it bundles a final step, or lists Do Nothing twice" {
  expect not opens_with(old_voting, `["nets","clinic"]`, `["dome","clinic"]`)
  expect not opens_with(old_voting, `{"bundle"`, `"nothing",{"bundle"`)
  expect not opens_with(old_voting, `[{"single":"bridge"}]`, `[{"single":"bridge"},"nothing"]`)
}

// The votes would all be the same, but Cleo's accusation would vanish.
test "a save is refused if a ranking has a proposal that wasn't available" {
  ranking = `{"single":"beds"},{"single":"cistern"},{"single":"survey"},"nothing",{"single":"nets"}`
  expect not opens_with(old_voting, ranking, `{"single":"owls"},` + ranking)
}

test "a save with the New Town on its first paper leads to the first screen" with test_tabs {
  tab = open_tab("/")
  for (step, aims) in [("survey", 0), ("exodus", 3)] {
    write_save(tab, save_of(Game(1, :move)).replace("survey", step))
    tab.reload()
    expect tab.count(css(".aim")) == aims
  }
}

test "a save is refused unless its paper has just the business that's due" {
  bridge = `{"single":"bridge"}`
  expect not opens_with(old_voting, bridge, `{"single":"survey"}`)  // That has been built.
  expect not opens_with(old_voting, bridge, `{"single":"tramway"}`)
  expect not opens_with(old_voting, bridge, "")
  expect not opens_with(old_voting, bridge, "{bridge},{bridge}")
  expect not opens_with(old_voting, "clinic", "tavern")
  expect opens_with(
    old_voting,
    `{"bundle":["nets","clinic"]}`,
    `{"single":"nets"},{"single":"clinic"}`,
  )
}

test "a save is refused if an earlier session had business that wasn't due" {
  expect not opens_with(old_voting, "cistern", "owls")
}

test "a save can't end a term early" {
  expect not opens_with(save_of(untouched(1, :aftermath)), "aftermath", "farewell")
}

test "a save can't open a session after a removal, or after a final step" {
  removed = played(1, :seal, bully)
  settled = List
      .filled_by(50, seed => played(seed, :seal, idle))
      .first_where(game => game.ending() is some(:thanked) and game.history.size < 6)
    else panic("an idle council often finishes a cause early")
  for game in [removed, settled] {
    next = Agenda(game.town().docket(almanac(game.seed)[game.history.size]))
    ended = `"stage":"farewell","agenda":` + json.encode(game.agenda)
    expect not opens_with(save_of(game), ended, `"stage":"planning","agenda":` + json.encode(next))
    expect opens_with(save_of(game), "farewell", "aftermath")
  }
}

// The orders that a save could be made to say were conceded when this measure passed.
fn forgeable(game: Game, passed: Str) -> List<StandingOrder> {
  winner = `"winner":{"single":"` + passed + `"}`
  StandingOrder.all.filter(
    order => opens_with(save_of(game), winner, winner + `,"concession":` + json.encode(order))
  )
}

// The game with seed 1, after these moves. `none` takes a session's votes.
fn after_moves(moves: [Move?]) -> Game {
  var game = Game(1, :seal)
  for step in moves {
    if step is some(move) { game.play(move) } else { declare(edit game) }
  }

  game
}

test "a save is refused if it has a concession that wasn't on offer" {
  shelve = Move.arrange(:shelve(:single(:beds)))
  split = Move.arrange(:split(:bundle(:nets, :clinic)))
  twice: List<Move?> = [
    none,
    :concede(:open_drawer),
    :proceed,
    split,
    none,
    :concede(:no_quiet_words),
  ]
  expect forgeable(after_moves([none]), "survey") == StandingOrder.all
  expect forgeable(after_moves([none, :proceed, none]), "beds").is_empty()  // Nobody accused.
  expect forgeable(after_moves([none, :proceed, shelve, none]), "bridge") == [:open_drawer]
  expect forgeable(after_moves(twice[..5]), "bridge")
    == [:one_question, :no_quiet_words, :neutral_clerk]
  expect forgeable(after_moves(twice + [:proceed, none]), "tramway").is_empty()
  expect forgeable(played(7, :seal, bully), "dome").is_empty()
  expect forgeable(untouched(5, :farewell), "tramway").is_empty()  // It would undo the removal.
}

test "a save is refused if an order is being broken" {
  var game = after_moves([none, :proceed, :arrange(:shelve(:single(:beds))), :sound_out(:agda)])
  stage = each(Stage.planning, :voting(1), :aftermath)
  proceed_to(edit game, stage)
  expect forgeable(game, "survey") == [:neutral_clerk]
}

test "a save is refused if an order was broken in an earlier session, or by a shelved bundle" {
  shelve = Move.arrange(:shelve(:bundle(:nets, :clinic)))
  expect forgeable(after_moves([none, :proceed, none, :proceed]), "survey")
    == [:open_drawer, :no_quiet_words, :neutral_clerk]
  expect forgeable(after_moves([none, :proceed, shelve, none, :proceed]), "survey")
    == [:no_quiet_words, :neutral_clerk]
}

test "a save that can't be read is set aside, and not erased, by a new game" with test_tabs {
  tab = open_tab("/")
  write_save(tab, "not a game")
  tab.click("Farm the light")
  expect tab.is_visible("Session 1 of 6") and tab.stored(:local, "term.unread") == "not a game"
}

test "a save that can't be read leads to the first screen" with test_tabs {
  tab = open_save(`{"game":{"seed":"what"}}`)
  expect tab.is_visible("Seal the roof")
}

test "a save whose votes have been doctored is refused" with test_tabs {
  tab = first_session()
  vote_through(tab)
  saved = save_in(tab) else panic("the game is saved after every move")
  write_save(tab, saved.replace(`"votes":["challenger"`, `"votes":["holder"`))
  tab.reload()
  expect tab.count(css(".aim")) == 3
}
