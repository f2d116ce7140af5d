// The council's last word, which is written from the minutes.
import ./concessions { orders_after }
import ./game { Ending, Game }
import ./jar
import ./measures { Cause, Measure }
import ./prose { listed, works_named }
import ./town { Town, houses, is_settled }

// How history remembers the Chair.
pub table Legacy | title: Str              | aside: Str {
  flawless       | "The Invisible Hand"    | "You got just what you wanted, lost nobody, and never cast a vote."
  masterful      | "A Model of Neutrality" | "You got just what you wanted, and never cast a vote. Could you keep every household too?"
  outplayed      | "The Good Sport"        | "It isn’t what you wanted. You smile, and accept the clock."
  unfinished     | "A Safe Pair of Hands"  | "You never did get your way. Nobody will ever know that you had one."
  pyrrhic        | "The Means and the End" | "They can take the gavel, but what passed has passed. You got what you wanted."
  disgraced      | "A Cautionary Tale"     | "You lost the chair, and didn’t even get your way."
}

pub fn legacy_of(game: Game) -> Legacy {
  // Each title is true to whether the Chair was removed, and to whether their aim was finished.
  claim (result is :pyrrhic | :disgraced) == (jar.all_grudges(game.history) >= 7)
  claim (result is :flawless | :masterful | :pyrrhic) == (game.town().fate() == game.aim)
  claim if result is :outplayed | :unfinished { (result is :outplayed) == is_settled(game.history) }
  claim if result is :flawless | :masterful {
    (result is :flawless) == every season in game.town().seasons { season.saved_by is not none }
  }

  town = game.town()
  has_won = town.fate() == game.aim
  if game.ending() == Ending.noticed {
    return if has_won { :pyrrhic } else { :disgraced }
  }

  if has_won {
    return if town.households() == houses { :flawless } else { :masterful }
  }

  if town.fate() is none { :unfinished } else { :outplayed }
}

pub fn paragraphs(game: Game) -> List<Text> {
  town = game.town()
  if game.ending() == Ending.noticed {
    return [
      "Chair, the jar is full, and we have done something that no council has done before. We have read the minutes.",
      charges(game) + concessions_of(game),
      "Our votes were our own, and they stand. {achievements(town)} {fate_of(town)}",
      "Leave the gavel on the table. From now on, the order of business will be drawn from Bram’s hat.",
    ]
  }

  [
    "Friends! When the roof fell in, we were nine people with eleven opinions. Only one among us had none at all.",
    "{achievements(town)} {fate_of(town)}",
    roll_call(town) + concessions_of(game),
    "Through it all, our dear Chair merely read out the list, in whatever order it happened to be. Please accept this clock.",
  ]
}

fn charges(game: Game) -> Text {
  disputed = game.history.count(minutes => not minutes.accusations().is_empty())
  town = game.town()
  shelved = game.history.flat_map(minutes => minutes.agenda.drawer)
  hidden =
    Measure.all.count(measure => not town.has(measure) and shelved.any(it => it.includes(measure)))
  drawer = if hidden == 0 {
    ""
  } else {
    " We also found {hidden.with_noun("measure", "measures")} in your drawer."
  }

  "In {disputed.with_noun("session", "sessions")}, members protested that most of us wanted something else, and they were right.{drawer}"
}

fn concessions_of(game: Game) -> Text {
  titles = orders_after(game.history).map(order => Text(order.title))
  if titles.is_empty() { return "" }
  if game.ending() == Ending.noticed {
    return " You conceded {listed(titles)}, and it wasn’t enough."
  }

  " When tempers rose, our Chair graciously conceded {listed(titles)}."
}

fn achievements(town: Town) -> Text {
  if town.works.is_empty() { return "We built nothing, after full debate." }
  "We gave Nether Flue {works_named(town.works)}."
}

// Each fate makes room for whatever the other causes got built.
fn fate_of(town: Town) -> Text {
  match town.fate() {
    some(:seal) if town.has(:beds) =>
      "The sky is shut out, and the crops grow on under the great lamp."
    some(:seal) => "The sky is shut out, and the children already think that we made it up."
    some(:farm) if town.has(:nets) =>
      "The roof stays open, and the masons’ handiwork makes a fine trellis."
    some(:farm) => "The roof stays open, and some of us have freckles."
    some(:move) => "We live down the tunnel now, and take the tram back to tend all that we left."
    none => "As for the hole, we feel that it would be wrong to rush."
  }
}

fn roll_call(town: Town) -> Text {
  if town.households() == houses {
    return "Every trouble found us ready, and not one household gave up on us. What luck we had!"
  }

  "We had our troubles, but {town.households()} of our {houses} households are with us still."
}
