// Where the Chair arranges the session's business, with the clerk's forecast pencilled in.
import icons { Icon }
import extra/sortable { Sortable }
import widgets/menus { Menu, MenuItem }
import ./agenda { Agenda, Change }
import ./footing { footing_after }
import ./game { Game }
import ./jar
import ./labels { Label }
import ./measures { Proposal }
import ./members { Member }
import ./minutes { Minutes }
import ./office
import ./prose { listed, names_of }
import ./repeats { Obstacle }
import ./voting { Division, Side }

// A neutral clerk has nothing `expected`.
pub view OrderPaper(game: Game, expected: Minutes?) {
  live agenda = game.agenda

  <Heading game={game}/>
  <Sortable
    class="order"
    items={@agenda.order}
    id={proposal => proposal.number()}
    name={proposal => proposal.title()}
    label="Order of voting"
    on.move={office.play(:arrange(:reorder(@agenda.order[value.from.index], value.to.index)))}
  >
    view row(proposal) {
      <div class="motion">
        <Label proposal={proposal}/>
        <Tools game={game} proposal={proposal}/>
        <p class="hint pitch">{proposal.pitch()}</p>
        if proposal == @agenda.order[0] { <p class="opener">"Takes the floor first."</p> }
        if expected is some(minutes)
            and minutes.divisions.first_where(it => it.challenger == proposal) is some(division) {
          <Guess division={division} sounded={game.sounded}/>
        }
      </div>
    }
  </Sortable>
  if not @agenda.drawer.is_empty() { <Drawer game={game}/> }
  if expected is some(minutes) { <Forecast history={game.history} expected={minutes}/> }
}

view Heading(game: Game) {
  // The paper that "Same as last time" gave, for as long as it stands.
  var repeated: Agenda? = none
  live is_repeated = @repeated == game.agenda

  // Undoing a later change doesn't bring the line back.
  task forget {
    run while not @is_repeated

    @repeated = none
  }

  <div class="heading">
    <h2>"Order Paper"</h2>
    if repeats.can_repeat(game) {
      <button
        class="tool"
        on.click={@repeated = if office.play(:repeat) { repeats.repeated(game) } else { none }}
      >
        <Icon name={icons.history}/>"Same as last time"
      </button>
    }
  </div>
  <div class="lead">
    <p class="hint" class.covered={@is_repeated}>
      "The top two meet first, the winner meets the next, and the last one standing passes. Drag to reorder."
    </p>
    // A screen reader only announces text that comes to an element that was already there.
    <p class="repeated" role="status">
      if @is_repeated { {repeat_remark(game)} }
    </p>
  </div>
}

fn repeat_remark(game: Game) -> Text {
  excuses = repeats.obstacles(game).map(obstacle => Text(excuse_for(obstacle)))
  if excuses.is_empty() {
    return "Arranged as last time, with this session’s business."
  }

  "Arranged as last time, but {listed(excuses)}."
}

table excuse_for(obstacle: Obstacle) -> Str {
  :one_question => "One Question at a Time forbids bundles"
  :final_step   => "a final step can’t be bundled"
  :open_drawer  => "The Open Drawer puts what was shelved first"
}

view Tools(game: Game, proposal: Proposal) {
  <div class="tools">
    if proposal is :single(measure) and not game.partners(measure).is_empty() {
      <Menu class="tool" aria-label="Bundle {measure.title}">
        view label() { "Bundle" }
        for partner in game.partners(measure) {
          <MenuItem on.click={office.play(:arrange(:bundle(measure, partner)))}>
            "with {partner.title}"
          </MenuItem>
        }
      </Menu>
    }
    if proposal is :single(measure) and measure.is_final() {
      <small
        data-tip="A final step can’t be bundled, and ends your term if it passes."
        tabindex="0"
      >
        <Icon name={icons.flag}/>" Final"
      </small>
    }
    <Tool game={game} change={:split(proposal)} verb="Split" proposal={proposal}/>
    <Tool game={game} change={:shelve(proposal)} verb="Shelve" proposal={proposal}/>
    <Tool game={game} change={:restore(proposal)} verb="Restore" proposal={proposal}/>
  </div>
}

view Tool(game: Game, change: Change, verb: Str, proposal: Proposal) {
  if game.allows(change) {
    <button
      class="tool"
      aria-label="{verb} {proposal.title()}"
      on.click={office.play(:arrange(change))}
    >
      {verb}
    </button>
  }
}

// Each member's initial stands on the side that the clerk expects them to take.
view Guess(division: Division, sounded: [Member]) {
  live verb = if division.winning_side() is :challenger { "beat" } else { "lose to" }

  <div class="guess">
    <p>
      "Should {@verb} {division.holder.title()}, "
      <b>"{division.tally(:challenger)}–{division.tally(:holder)}"</b>
    </p>
    for side in [Side.challenger, Side.holder] {
      <span class="initials {side.name}">
        for member in division.voters(side) {
          remark = "{member.title} {if sounded.has(member) { "will" } else { "will probably" }} back {division.proposal(side).title()}"
          <span
            class="initial"
            class.certain={sounded.has(member)}
            role="img"
            aria-label={remark}
            data-tip={remark}
          >
            {member.title.first_bytes(1)}
          </span>
        }
      </span>
    }
  </div>
}

view Drawer(game: Game) {
  <div class="drawer">
    <h3 class="eyebrow">"In your drawer, but not forgotten"</h3>
    for proposal in game.agenda.drawer key proposal.number() {
      <div class="motion">
        <Label proposal={proposal}/><Tools game={game} proposal={proposal}/>
      </div>
    }
  </div>
}

view Forecast(history: [Minutes], expected: Minutes) {
  live footing = footing_after(history + [expected])
  live accusers = expected.accusers()

  <div class="forecast" role="status">
    <h3 class="eyebrow">"The clerk’s best guess"</h3>
    <p><Label proposal={expected.winner}/> " passes."</p>
    if @accusers.is_empty() {
      <p>"Nobody accuses you."</p>
    } else {
      <p class="alarm">"You’re accused by {names_of(@accusers)}."</p>
    }
    match @footing {
      :safe(stones) => <small class="outlook">
        "The jar would hold {stones} of {jar.capacity}."
      </small>
      :savable => <strong class="alarm outlook">
        "That would fill the jar, but a concession could save you."
      </strong>
      :lost => <strong class="alarm outlook">"That would fill the jar, and end your term."</strong>
    }
  </div>
}
