// Steps that the page tests share.
import json
import test_tabs { BrowserTab, css, open_blank_tab, open_tab, role, wait }
import ./chairs { untouched }
import ./game { Game }
import ./measures { Measure }
import ./office { Saved }
import ./standing_orders { StandingOrder }

// Opens the page on a saved game.
pub fn resume(game: Game) -> BrowserTab {
  tab = open_tab("/")
  tab.store(:local, "term", json.encode(Saved { game }))
  tab.reload()
  wait(500ms)
  tab
}

pub data Screen { width: Int, height: Int, has_touch: Bool = false }

pub fn phone(width: Int, height: Int) -> Screen { Screen { width, height, has_touch: true } }

pub const laptop = Screen { width: 1366, height: 768 }

pub fn resume_on(screen: Screen, game: Game?) -> BrowserTab {
  tab = open_blank_tab()
  if screen.has_touch { tab.add_touch_screen() }
  tab.resize(screen.width, screen.height)
  tab.store(:local, "term", json.encode(Saved { game }))
  tab.visit("/")
  wait(500ms)
  tab
}

// In this game the troubles are the rains, the cough, the frost, the mice, the tremor and the
// gloom.
//
// These are its first rankings of the Nets, Beds, Survey and Cistern, with "-" for doing nothing.
//            Agda   Bram   Cleo   Dov    Esme   Fitz   Gwen   Hob    Ines
//   public   NBC-S  NCB-S  NBCS-  BS-CN  BCS-N  BSC-N  SNC-B  SCN-B  SNC-B
//   true     NBC-S  NCBS-  BCS-N  BS-CN  CBS-N  SBC-N  SNC-B  SCNB-  NSC-B
pub fn first_session() -> BrowserTab { resume(Game(1, :seal)) }

// The second session of that game, once an order has been conceded in the first.
pub fn bound_by(order: StandingOrder) -> BrowserTab {
  tab = resume(untouched(1))
  give_up(tab, order)
  proceed(tab, "Open session 2")
  tab
}

pub fn order_in(tab: BrowserTab) -> List<Text> { tab.texts(css(".order .label")) }

pub fn offers_in(tab: BrowserTab) -> List<Text> { tab.texts(css(".offer strong")) }

// A screen reader only announces text that comes to a live region that was already there. The
// chamber's own children are the only ones that last from stage to stage.
pub fn heard_in(tab: BrowserTab) -> Text {
  tab.texts(css(".chamber > :is([role=status], [aria-live])")).join(" ")
}

pub fn proceed(tab: BrowserTab, label: Str) {
  tab.click(label)
  wait(500ms)
}

// Chooses an offer, and says yes to its question.
pub fn give_up(tab: BrowserTab, order: StandingOrder) {
  for label in ["Concede {order.title}", "Concede it"] { proceed(tab, label) }
}

pub fn vote_through(tab: BrowserTab) {
  proceed(tab, "Call the vote")
  while tab.is_visible("Next vote") { proceed(tab, "Next vote") }
  proceed(tab, "Declare the result")
}

pub fn works_in(tab: BrowserTab) -> List<Measure> {
  Measure.all.filter(measure => tab.count(css(".work[data-work={measure.name}]")) == 1)
}

// Presses Tab often enough to go right round the page, and returns the tooltips that appear.
pub fn tips_by_keyboard(tab: BrowserTab) -> List<Text> {
  var tips = List<Text>()
  for _ in 0..60 {
    tab.press("tab")
    wait(400ms)
    tips.extend(tab.texts(role(:tooltip)))
  }

  tips
}
