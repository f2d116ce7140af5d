// The nine members in their seats, and a quiet word with one of them.
import icons { Icon }
import ./game { Game, soundings }
import ./labels { CauseIcon, Label }
import ./members { Member }
import ./minutes { Minutes }
import ./office
import ./opinions { Council, Mind }
import ./portrait { Portrait }
import ./voices
import ./voting { Ranking }

// `known` has only the secrets that the Chair has been told.
pub view Bench(game: Game, known: Council, expected: Minutes) {
  var chosen = Member.agda

  <div class="bench" role="group" aria-label="The council">
    for mind in known {
      <button
        class="plain seat"
        aria-label={mind.member.title}
        aria-pressed={mind.member == @chosen}
        on.click={@chosen = mind.member}
      >
        <Portrait member={mind.member}/>
        <b>{mind.member.title}</b>
        <span class="banner" data-cause={mind.banner().name}>
          <CauseIcon cause={mind.banner()}/><span class="wide-only">{mind.banner().verb}</span>
        </span>
        if mind.secret is not none { <span class="sounded"><Icon name={icons.ear}/></span> }
      </button>
    }
  </div>
  <Interview game={game} mind={known[Int(@chosen)]} ranking={expected.rankings[Int(@chosen)]}/>
}

view Interview(game: Game, mind: Mind, ranking: Ranking) {
  live member = mind.member

  <section class="panel interview" aria-label="About {@member.title}" tabindex="-1">
    <div class="talk" aria-live="polite">
      <h2>"{@member.title}, the {@member.trade}"</h2>
      <p class="muted">
        "Speaks for “{mind.banner().aim}.” {@member.temper.description}"
        if @member.dislikes_bundles() { " Distrusts bundles." }
      </p>
      if mind.secret is some(secret) {
        <blockquote>"“{voices.confession(@member, secret)}”"</blockquote>
      } else if game.is_bound_by(:no_quiet_words) {
        <p class="soundings">
          "You conceded No Quiet Words, so {@member.title} can’t be sounded out."
        </p>
      } else {
        <div class="row">
          <button
            class="ask"
            disabled={not game.can_sound_out(@member)}
            on.click={office.play(:sound_out(@member))}
          >
            <Icon name={icons.ear}/>"Sound out {@member.title}"
          </button>
          <span class="soundings">
            "{soundings - game.sounded.size} of {soundings} left this session"
          </span>
        </div>
      }
    </div>
    <div>
      <h3 class="eyebrow">
        if mind.secret is none { "The clerk’s guess" } else { "True ranking" }
      </h3>
      <ol class="ranking">
        for proposal in ranking key proposal.number() { <li><Label proposal={proposal}/></li> }
      </ol>
    </div>
  </section>
}
