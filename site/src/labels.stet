// How causes and proposals are shown, wherever they appear.
import icons { Icon }
import ./measures { Cause, Proposal }

pub view CauseIcon(cause: Cause?) {
  match cause {
    some(:seal) => <Icon name={icons.brick_wall}/>
    some(:farm) => <Icon name={icons.sprout}/>
    some(:move) => <Icon name={icons.footprints}/>
    none => <Icon name={icons.heart}/>
  }
}

pub view Label(proposal: Proposal) {
  <span class="label">
    if proposal is :nothing { <span class="tag">{proposal.title()}</span> }
    for i, measure in proposal.measures() key measure {
      if i > 0 { " + " }
      <span class="tag" data-cause={measure.cause?.name else "comfort"}>
        <CauseIcon cause={measure.cause}/>{measure.title}
      </span>
    }
  </span>
}
