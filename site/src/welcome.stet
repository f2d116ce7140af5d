// The first screen, where the Chair privately picks a side.
import ./labels { CauseIcon }
import ./measures { Cause }
import ./office
import ./panorama { Panorama }
import ./town { Town }

table argument_for(cause: Cause) -> Str {
  :seal => "Nobody asked for weather. Put a lid on it."
  :farm => "Three hundred years of mushrooms is enough."
  :move => "A roof that fell once has had practice."
}

pub view Welcome() {
  var considering: Cause? = none

  <main class="tableau">
    <Panorama town={Town {}} planned={@considering?.steps() else []}/>
    <div class="welcome">
      <div>
        <h1>"The Chair Has No Vote"</h1>
        <p>
          "On Tuesday, the roof of Nether Flue fell in. Nine councilors can’t agree what to do about the sky, and you are in the chair."
        </p>
        <p>
          "You may not vote. You only decide "
          <em>"what is voted on, and in what order."</em>
          " That should be plenty, so long as nobody notices."
        </p>
      </div>
      <div class="aims" role="group" aria-labelledby="aims-title">
        <h2 class="eyebrow" id="aims-title">"In strict confidence, what do you want?"</h2>
        for cause in Cause.all {
          <button
            class="plain aim"
            data-cause={cause.name}
            aria-label={cause.aim}
            on.click={office.take_office(cause)}
            on.pointerenter={@considering = cause}
            on.focus={@considering = cause}
          >
            <CauseIcon cause={cause}/>
            <strong>{cause.aim}</strong>
            <span>{argument_for(cause)}</span>
          </button>
        }
      </div>
    </div>
  </main>
}
