// How things stand: each cause's progress, the town's size and the jar of stones.
import icons { Icon }
import ./concessions { orders_after }
import ./game { Game }
import ./jar
import ./labels { CauseIcon }
import ./measures { Cause }
import ./members { Member }
import ./minutes { sessions }
import ./news
import ./prose { listed }
import ./town { Town, houses }

pub view Gauges(game: Game, town: Town) {
  <dl class="gauges">
    for cause in Cause.all {
      <div
        data-cause={cause.name}
        data-tip={cause.steps().map(step => step.title).join(" › ")}
        tabindex="0"
      >
        <dt>
          <CauseIcon cause={cause}/>{cause.verb} if cause == game.aim { <em>" your aim"</em> }
        </dt>
        <dd>
          for step in cause.steps() {
            <span class="step" class.built={town.has(step)} data-tip={step.title}></span>
          }
          <span class="sr-only">"{town.progress(cause)} of {cause.steps().size} built"</span>
        </dd>
      </div>
    }
    <div class="figure">
      <dt>"Households"</dt>
      <dd>"{town.households()} of {houses}"</dd>
    </div>
    <Suspicion stones={jar.stones_after(game.history)}/>
  </dl>
}

view Suspicion(stones: [Member]) {
  live owners = stones.map(owner => owner.title).join(", ")

  <div
    class="figure suspicion"
    class.grave={stones.size >= jar.capacity - 3}
    data-tip={
      if stones.is_empty() { "Nobody has a stone in the jar." } else { "Stones from {@owners}" }
    }
    tabindex="0"
  >
    <dt>"Black stones"</dt>
    <dd>
      <svg class="jar" viewBox="0 0 40 44" aria-hidden="true">
        <path
          d="M10 3 h20 v5 q8 3 8 10 v19 q0 6 -6 6 h-24 q-6 0 -6 -6 v-19 q0 -7 8 -10Z"
          fill="#d9d2e6"
        />
        for i in 0..min(stones.size, jar.capacity) {
          <circle class="stone" cx={[20, 9, 31][i % 3]} cy={36 - i / 3 * 11} r="5" fill="#17121d"/>
        }
      </svg>
      "{stones.size} of {jar.capacity}"
    </dd>
  </div>
}

// What the Chair should know before arranging a session.
pub view Briefing(game: Game, town: Town) {
  live built = town.progress(game.aim)
  live converts = game.converts().map(mind => "{mind.member.title} to {mind.banner().verb}")
  live orders = orders_after(game.history).map(order => "{order.title} ({order.cost})")

  <div class="briefing">
    if game.aim.steps().size - @built > sessions - game.history.size {
      <p class="goal">
        <Icon name={icons.target}/>
        <b>"It’s too late for your aim,"</b>
        " but not for a dignified retirement."
      </p>
    } else if game.aim.steps().get(@built) is some(step) {
      <p class="goal">
        <Icon name={icons.target}/>
        <b>"You want the {step.title},"</b>
        " step {@built + 1} of {game.aim.steps().size}, without filling the jar."
      </p>
    }
    <p class="omen">
      <Icon name={icons.cloud_lightning}/>
      <b>"Coming next: {game.coming().title}."</b>
      " {news.omen(town, game.coming())}"
    </p>
    if not @converts.is_empty() {
      <p class="converts">
        <Icon name={icons.shuffle}/><b>"Changed sides:"</b> " {listed(@converts)}."
      </p>
    }
    if not @orders.is_empty() {
      <p class="in-force">
        <Icon name={icons.scroll_text}/><b>"In force:"</b> " {listed(@orders)}."
      </p>
    }
  </div>
}
