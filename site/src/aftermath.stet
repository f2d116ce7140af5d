// What the members make of a result, and what becomes of the town.
import ./footing { footing_in }
import ./game { Game }
import ./jar
import ./labels { Label }
import ./members { Member, seats }
import ./minutes { Minutes }
import ./news
import ./notices
import ./opinions { lesson_of }
import ./portrait { Expression, Portrait }
import ./prose { names_of }
import ./troubles { dreaded_by }
import ./voices

pub view Reactions(minutes: Minutes) {
  <div class="faces" aria-hidden="true">
    for member in Member.all {
      <div><Portrait member={member} expression={reaction(minutes, member)}/>{member.title}</div>
    }
  </div>
  <div class="panel reactions">
    if minutes.accusations().is_empty() {
      <h2>"Nobody cries foul."</h2>
      <p>
        "No member’s first choice would have beaten the winner, so the losers blame one another."
      </p>
    }
    for accusation in minutes.accusations() {
      backing = minutes.backing(accusation.preferred)
      <p class="accusation">
        <b>{accusation.member.title}</b>
        " “{voices.protest(accusation.member, accusation.preferred)}” "
        <small>"{backing} of {seats} preferred it."</small>
      </p>
    }
  </div>
}

fn reaction(minutes: Minutes, member: Member) -> Expression {
  if minutes.accusers().has(member) { return :angry }
  if minutes.first_choice(member) == minutes.winner { :pleased } else { :calm }
}

// The newspaper's report of the latest result.
pub view Gazette(game: Game) {
  live minutes = game.latest()
  live last_vote = @minutes.divisions[@minutes.divisions.size - 1]
  live ayes = @last_vote.tally(@last_vote.winning_side())
  live accusers = @minutes.accusers()
  live forgivers = jar.forgivers(jar.stones_after(game.history[..game.session() - 1]), @minutes)
  live footing = footing_in(game)

  <article class="gazette">
    <p class="masthead">"The Nether Flue Echo"</p>
    <h2>
      <small class="eyebrow">"Carried {@ayes}–{seats - @ayes}: "</small>
      <Label proposal={@minutes.winner}/>
    </h2>
    <p class="standfirst">{@minutes.winner.pitch()}</p>
    if game.town().seasons.get(game.session() - 1) is some(season) {
      <h3>"And Then: {season.trouble.title}"</h3>
      <p class="report">{news.report(season)}</p>
      <p class="lesson">
        "It leaves {names_of(dreaded_by(season.trouble))} keener to {lesson_of(season).aim.lower_ascii()}."
      </p>
    } else {
      <h3>"It Is Settled"</h3>
      <p>
        "The question of the hole is closed. Readers are asked to suggest something else to talk about."
      </p>
    }
    <h3>"Around the Chamber"</h3>
    if not @accusers.is_empty() {
      <p class="alarm">
        "Into the jar: a black stone {if @accusers.size > 1 { "each " } else { "" }}from {names_of(@accusers)}."
      </p>
    }
    if @minutes.concession is some(order) {
      <p class="conceded">
        "The Chair then conceded {order.title}, and {if @accusers.size > 1 { "those stones were" } else { "that stone was" }} withdrawn. From now on, {order.cost}."
      </p>
    }
    if not @forgivers.is_empty() {
      <p class="forgiven">
        "Having got their way, {names_of(@forgivers)} took back every stone that they’d put in the jar."
      </p>
    }
    if @accusers.is_empty() { <p>"The Chair was thanked for an impartial evening."</p> }
    if @footing is not :safe(_) {
      <p class="verdict">
        {notices.verdict(@footing)}
        if @footing is :lost { " The Chair has been asked to stay behind." }
      </p>
    }
  </article>
}
