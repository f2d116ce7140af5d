// Whole terms are compared with a plain model, in the rules and on the page. It starts from what
// things are worth to the members, and has its own code for the votes, the jar, the offers and the
// town.
import test_tabs { BrowserTab, css }
import ./agenda { Agenda }
import ./chairs { declare, meddle, played, scheme }
import ./game { Game }
import ./measures { Cause, Measure, Proposal }
import ./members { Member }
import ./news
import ./opinions { Council, Mind }
import ./prose { names_of }
import ./standing_orders { StandingOrder }
import ./town { Season }
import ./troubles { Trouble, almanac }
import ./visits {
  give_up, heard_in, offers_in, order_in, proceed, resume, save_of, works_in, write_save,
}
import ./voices

data Model {
  built: List<Measure> = [],
  seasons: List<Season> = [],
  stones: [Int; 9] = [0; 9],
  orders: List<StandingOrder> = [],
}

fn Model.is_settled(self) -> Bool { @built.any(work => work is :dome | :gardens | :exodus) }
fn Model.losses(self) -> Int { @seasons.count(season => season.saved_by is none) }

// This uses none of the voting code.
fn wants(mind: Mind, a: Proposal, b: Proposal) -> Bool {
  mind.worth(a) > mind.worth(b) or (mind.worth(a) == mind.worth(b) and a.number() < b.number())
}

fn ranking_of(mind: Mind, available: [Proposal]) -> List<Proposal> {
  available.sorted_by(proposal => available.count(rival => wants(mind, rival, proposal)))
}

fn backers(council: Council, a: Proposal, b: Proposal) -> List<Member> {
  council.filter(mind => wants(mind, a, b)).map(mind => mind.member)
}

test "a whole game agrees with a plain model of the council" (seed: u32, aim: Cause) {
  game = played(seed, aim, meddle)
  var built = List<Measure>()
  for index, minutes in game.history {
    council = game.council_in(index + 1)
    var holder = minutes.agenda.order[0]
    for round, challenger in minutes.agenda.order[1..] {
      backers = council.filter(mind => wants(mind, challenger, holder)).map(mind => mind.member)
      expect minutes.divisions[round].voters(:challenger) == backers
      if backers.size > 4 { holder = challenger }
    }

    expect minutes.winner == holder
    for accusation in minutes.accusations() {
      expect council.count(mind => wants(mind, accusation.preferred, holder)) > 4
    }

    built.extend(holder.measures())
  }

  expect game.town().works == built and Set.of(built).size == built.size
}

test "every screen of a term agrees with a plain model" with test_tabs {
  set_time_limit(6m)
  seed = each(0..20)  // From 12 on, the Chair concedes.
  var game = Game(seed, Cause.all[seed % 3]), model = Model {}
  tab = resume(game)
  for index, trouble in almanac(seed) {
    if seed % 2 == 0 { meddle(edit game) } else if seed < 12 { scheme(edit game) }
    write_save(tab, save_of(game))
    expect order_in(tab) == game.agenda.order.map(proposal => proposal.title())
    check_gauges(tab, model)
    check_picture(tab, model)
    check_powers(tab, game.agenda, model)
    expect heard_in(tab) == ""
    winner = take_votes(tab, game.council(), game.agenda)
    accusers = hear_reactions(tab, game.council(), game.agenda.available(), winner, edit model)
    read_news(tab, winner, trouble, edit model)
    offers = if accusers.is_empty() or index == 5 { [] } else { model.offers(game.agenda) }
    expect offers_in(tab) == offers.map(order => Text(order.title))
    expect tab.has_text(css(".gazette"), "stay behind")
      == (model.stones.sum() >= 7 and offers.is_empty())
    check_announced(tab, result_in_words(winner, accusers, offers, model))
    declare(edit game)
    if seed >= 12 and not offers.is_empty() and (seed % 3 > 0 or model.stones.sum() >= 7) {
      order = offers[seed / 2 % offers.size]
      concede(tab, order, accusers, edit model)
      check_announced(
        tab,
        "You conceded {order.title}. From session {index + 2}, {order.cost}. The jar holds {model.stones.sum()} of 7.",
      )
      game.play(:concede(order))
    }

    check_gauges(tab, model)
    check_picture(tab, model)
    if model.stones.sum() >= 7 or model.is_settled() or index == 5 { break }
    proceed(tab, "Open session {index + 2}")
    game.play(:proceed)
  }

  could_be_saved = not offers_in(tab).is_empty()
  proceed(tab, "Face the council")
  if could_be_saved { proceed(tab, "Accept removal") }
  check_picture(tab, model)
  expect tab.is_visible("On the Removal of the Chair") == (model.stones.sum() >= 7)
  speech = tab.texts(css(".speech")).join("")
  expect Measure.all.all(work => speech.contains(work.title) == model.built.has(work))
  expect StandingOrder.all.all(order => speech.contains(order.title) == model.orders.has(order))
}

// It's only said once if there's no other live region to say it again.
fn check_announced(tab: BrowserTab, words: Str) {
  expect heard_in(tab) == words
  expect tab.count(css(".chamber :is([aria-live], [role=status], [role=alert], [role=log])")) == 1
}

fn result_in_words(
  winner: Proposal,
  accusers: [Member],
  offers: [StandingOrder],
  model: Model,
) -> Text {
  charge = match accusers {
    [] => "Nobody accuses"
    [only] => "{only.title} accuses"
    else => "{names_of(accusers)} accuse"
  }

  offer = if offers.is_empty() { "No concession" } else { "A concession" }
  stones = match (model.stones.sum() >= 7, offers.is_empty()) {
    (false, _) => "The jar holds {model.stones.sum()} of 7."
    (true, true) => "The jar is full."
    (true, false) => "The jar is full. Only a concession can save the Chair."
  }

  "{winner.title()} passed. {charge} you. {offer} is on offer. {stones}"
}

fn is_bundle(proposal: Proposal) -> Bool { proposal.measures().size > 1 }

// What an accused Chair is offered, before the last session.
fn Model.offers(self, agenda: Agenda) -> List<StandingOrder> {
  if @is_settled() or @orders.size == 2 { return [] }
  if agenda.drawer.size > 0 { return [:open_drawer] }
  if agenda.order.any(is_bundle) { return [:one_question] }
  StandingOrder.all.filter(order => not @orders.has(order))
}

fn concede(tab: BrowserTab, order: StandingOrder, accusers: [Member], edit model: Model) {
  for member in accusers { model.stones[Int(member)] -= 1 }
  model.orders.push(order)
  expect tab.texts(css(".offer small"))
    .all(it => it == "The jar would hold {model.stones.sum()} of 7.")
  give_up(tab, order)
  expect offers_in(tab).is_empty() and tab.has_text(css(".conceded"), order.title)
  expect not tab.has_text(css(".gazette"), "The jar is full.")
}

fn check_powers(tab: BrowserTab, agenda: Agenda, model: Model) {
  briefing = tab.texts(css(".briefing")).join("")
  expect StandingOrder.all.all(order => briefing.contains(order.title) == model.orders.has(order))
  if model.orders.has(:open_drawer) { expect agenda.drawer.is_empty() }
  if model.orders.has(:one_question) { expect not agenda.available().any(is_bundle) }
  expect tab.count(css(".ask")) == Int(not model.orders.has(:no_quiet_words))
  expect tab.count(css(".forecast")) == Int(not model.orders.has(:neutral_clerk))
}

// Clicks through a session's votes, and returns the winner.
fn take_votes(tab: BrowserTab, council: Council, agenda: Agenda) -> Proposal {
  var holder = agenda.order[0], margin = "", record = List<Text>(), book = List<Text>()
  var roll = council.map(mind => Text(mind.member.title))
  for round, challenger in agenda.order[1..] {
    proceed(tab, if round == 0 { "Call the vote" } else { "Next vote" })
    (noes, ayes) = (backers(council, holder, challenger), backers(council, challenger, holder))
    record.push("{noes.size} {holder.title()} {names_of(noes)}".trim())
    record.push("{ayes.size} {challenger.title()} {names_of(ayes)}".trim())
    book.push("{holder.title()} {noes.size}–{ayes.size} {challenger.title()}")
    for seat, mind in council {
      vote = if ayes.has(mind.member) { challenger } else { holder }
      roll[seat].add(" {vote.title()}")
    }

    expect tab.texts(css(".count")) == record
    expect tab.texts(css(".lobby strong")) == ["{noes.size}", "{ayes.size}"]
    expect tab.texts(css(".lobby .label")) == [holder.title(), challenger.title()]
    loser = if ayes.size > noes.size { holder } else { challenger }
    if ayes.size > noes.size { holder = challenger }
    victors = if ayes.size > noes.size { ayes } else { noes }
    expect tab.texts(css(".lobby.won .label")) == [holder.title()]
    expect tab.texts(css(".voter.won")) == victors.map(member => Text(member.title))
    upset = if tab.count(css(".proceedings li:last-child .upset")) > 0 { " An upset!" } else { "" }
    check_announced(
      tab,
      "{holder.title()} {victors.size}, {loser.title()} {9 - victors.size}. {names_of(victors)} were in the majority.{upset}",
    )
    margin = "{victors.size}–{9 - victors.size}"
  }

  proceed(tab, "Declare the result")
  expect tab.texts(css(".gazette h2")) == ["Carried {margin}: {holder.title()}"]
  tab.click("Minutes")
  expect tab.texts(css(".entry ol li")) == book
  expect tab.texts(css(".resolved")) == ["Resolved: {holder.title()}"]
  for seat, mind in council {
    titles = ranking_of(mind, agenda.available()).map(proposal => proposal.title())
    roll[seat].add(" {titles.join(" › ")}")
  }

  expect tab.texts(css("tbody tr")) == roll
  tab.click("Close")
  holder
}

// Returns the accusers.
fn hear_reactions(
  tab: BrowserTab,
  council: Council,
  available: [Proposal],
  winner: Proposal,
  edit model: Model,
) -> List<Member> {
  var protests = List<Text>(), accusers = List<Member>(), forgivers = List<Member>()
  for seat, mind in council {
    favorite = ranking_of(mind, available)[0]
    backing = backers(council, favorite, winner).size
    if backing > 4 {
      words = voices.protest(mind.member, favorite)
      protests.push("{mind.member.title} “{words}” {backing} of 9 preferred it.")
      accusers.push(mind.member)
      model.stones[seat] += 1
    } else if favorite == winner and model.stones[seat] > 0 {
      forgivers.push(mind.member)
      model.stones[seat] = 0
    }
  }

  expect tab.texts(css(".accusation")) == protests
  expect tab.is_visible("Nobody cries foul.") == protests.is_empty()
  expect named_in(tab, ".gazette .alarm") == accusers and named_in(tab, ".forgiven") == forgivers
  expect tab.has_text(css(".gazette"), "The jar is full.") == (model.stones.sum() >= 7)
  accusers
}

fn named_in(tab: BrowserTab, selector: Str) -> List<Member> {
  text = tab.texts(css(selector)).join("")
  Member.all.filter(member => text.contains(member.title))
}

fn read_news(tab: BrowserTab, winner: Proposal, trouble: Trouble, edit model: Model) {
  model.built.extend(winner.measures())
  expect tab.is_visible("It Is Settled") == model.is_settled()
  if model.is_settled() { return }
  saved_by = [trouble.comfort, trouble.step].first_where(work => model.built.has(work))
  season = Season { trouble, saved_by }
  expect tab.texts(css(".report")) == [news.report(season)]
  model.seasons.push(season)
}

fn check_gauges(tab: BrowserTab, model: Model) {
  steps = Cause.all.map(cause => "{model.built.count(work => work.cause == cause)} of 4 built")
  expect tab.texts(css(".gauges dd"))
    == steps + ["{9 - model.losses()} of 9", "{model.stones.sum()} of 7"]
}

fn check_picture(tab: BrowserTab, model: Model) {
  expect works_in(tab) == Measure.all.filter(work => model.built.has(work))
  expect tab.count(css(".daylight")) == if model.built.has(:dome) { 0 } else { 1 }
  expect tab.count(css(".old-street .lit"))
    == if model.built.has(:exodus) { 0 } else { 9 - model.losses() }
  expect tab.count(css(".house.lit:not(.chalk *)")) == 9 - model.losses()
  expect tab.count(css(".chalk .house"))
    == tab.count(css("[data-planned=exodus]")) * (9 - model.losses())
  expect tab.count(css(".scar")) == model.losses()
  expect tab.count(css(".bunting")) == model.seasons.size - model.losses()
  is_falling = model.seasons.last()?.trouble is some(:rains | :frost | :cough)
  expect tab.count(css(".weather")) == Int(is_falling and not model.is_settled())
}
