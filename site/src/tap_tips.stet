// A finger can't hover, so a tap shows what a tooltip would tell the mouse.
import browser
import widgets/floating
import ./office

data Tip { words: Text, anchor: floating.Anchor }

var tip: Tip? = none

task put_away {
  run while @tip is not none

  await Window.wait_for(["pointerdown", "keydown", "scroll"])
  @tip = none
}

// Another tab's move could make the words untrue.
task forget {
  restart on office.current

  @tip = none
}

pub fn show_tip(lifted: PointerEvent) {
  if not (lifted.touch or lifted.pen) { return }
  target = browser.event_of(lifted.handle)?.target?.as<Element>() else return
  words = target.closest("[data-tip]")?.get_attribute("data-tip") else return
  @tip = Tip { words, anchor: :point(lifted.client_x, lifted.client_y) }
}

pub view TapTip() {
  if @tip is some(tip) {
    <floating.Panel
      id="tap-tip"
      anchor={tip.anchor}
      placement={floating.Placement { side: :top, align: :center, gap: 24 }}
    >
      <div role="tooltip">{tip.words}</div>
    </floating.Panel>
  }
}
