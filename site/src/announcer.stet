// What a screen reader is told of each vote, result and concession.
import ./floor { is_upset }
import ./footing { footing_in }
import ./game { Game }
import ./notices
import ./prose { names_of }
import ./voting { Division, Side }

// A screen reader only announces text that comes to an element that was already there, so this is
// drawn at every stage. `divisions` has the session's votes, and `expected` the clerk's forecasts,
// if any.
pub view Announcer(game: Game, divisions: [Division], expected: [Division]) {
  live latest = match game.stage {
    :planning => ""
    :voting(shown) => vote_in_words(divisions[shown - 1], expected.get(shown - 1))
    :aftermath | :farewell => result_in_words(game)
  }

  var said = @latest

  // A question hides the page from a screen reader, so the words wait until that's back.
  task announce {
    restart on @latest

    await sleep(100ms)
    @said = @latest
  }

  <p class="sr-only" role="status">{@said}</p>
}

fn vote_in_words(division: Division, guess: read Division?) -> Text {
  won = division.winning_side()
  lost: Side = if won is :holder { :challenger } else { :holder }
  tallies = [won, lost].map(side => "{division.proposal(side).title()} {division.tally(side)}")
  upset = if is_upset(division, guess) { " An upset!" } else { "" }
  "{tallies.join(", ")}. {names_of(division.voters(won))} were in the majority.{upset}"
}

fn result_in_words(game: Game) -> Text {
  minutes = game.latest()
  verdict = notices.verdict(footing_in(game))
  if minutes.concession is some(order) {
    return "{notices.conceded(order)} {notices.cost_of(order, game)} {verdict}"
  }

  accusers = minutes.accusers()
  who = if accusers.is_empty() { "Nobody" } else { names_of(accusers) }
  verb = if accusers.size > 1 { "accuse" } else { "accuses" }
  offer = if game.offers().is_empty() { "No concession" } else { "A concession" }
  "{minutes.winner.title()} passed. {who} {verb} you. {offer} is on offer. {verdict}"
}
