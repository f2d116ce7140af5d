// Steps that the page tests share.
import json
import test_tabs { BrowserTab, css, open_blank_tab, wait }
import ./chairs { untouched }
import ./game { Game }
import ./measures { Measure }
import ./office { Saved }
import ./standing_orders { StandingOrder }

pub data Screen { width: Int, height: Int, has_touch: Bool = false }

pub fn phone(width: Int, height: Int) -> Screen { Screen { width, height, has_touch: true } }

pub const laptop = Screen { width: 1366, height: 768 }

pub fn save_of(game: Game?) -> Text { json.encode(Saved { game }) }

pub fn save_in(tab: BrowserTab) -> Text? { tab.stored(:local, "term") }

// The page takes this for another tab's move. One that isn't heard leaves the tab behind.
pub fn write_save(tab: BrowserTab, save: Str?, is_heard: Bool = true) {
  tab.store(:local, "term", save, is_heard: is_heard)
}

// Opens the page on a save, and waits until the gavel takes a press.
pub fn open_save(save: Str, screen: Screen? = none) -> BrowserTab {
  tab = open_blank_tab()
  if screen is some(device) {
    if device.has_touch { tab.add_touch_screen() }
    tab.resize(device.width, device.height)
  }

  write_save(tab, save)
  tab.visit("/")
  wait(500ms)
  tab
}

pub fn resume(game: Game?, screen: Screen? = none) -> BrowserTab {
  open_save(save_of(game), screen: screen)
}

// In this game the troubles are the rains, the cough, the frost, the mice, the tremor and the
// gloom.
//
// These are its first rankings of the Nets, Beds, Survey and Cistern, with "-" for doing nothing.
//            Agda   Bram   Cleo   Dov    Esme   Fitz   Gwen   Hob    Ines
//   public   NBC-S  NCB-S  NBCS-  BS-CN  BCS-N  BSC-N  SNC-B  SCN-B  SNC-B
//   true     NBC-S  NCBS-  BCS-N  BS-CN  CBS-N  SBC-N  SNC-B  SCNB-  NSC-B
pub fn first_session() -> BrowserTab { resume(Game(1, :seal)) }

// The second session of that game, once an order has been conceded in the first.
pub fn bound_by(order: StandingOrder) -> BrowserTab {
  tab = resume(untouched(1, :aftermath))
  give_up(tab, order)
  proceed(tab, "Open session 2")
  tab
}

pub fn order_in(tab: BrowserTab) -> List<Text> { tab.texts(css(".order .label")) }

pub fn drawer_in(tab: BrowserTab) -> List<Text> { tab.texts(css(".drawer .label")) }

pub fn offers_in(tab: BrowserTab) -> List<Text> { tab.texts(css(".offer strong")) }

pub fn jar_gauge_in(tab: BrowserTab) -> Text { tab.texts(css(".suspicion dd")).join("") }

pub fn jar_tip_in(tab: BrowserTab) -> Text? { tab.attribute(css(".suspicion"), "data-tip") }

// A screen reader only announces text that comes to a live region that was already there. The
// chamber's own children are the only ones that last from stage to stage.
pub fn heard_in(tab: BrowserTab) -> Text {
  tab.texts(css(".chamber > :is([role=status], [aria-live])")).join(" ")
}

pub fn proceed(tab: BrowserTab, label: Str) {
  tab.click(label)
  wait(500ms)
}

// Chooses an offer, and says yes to its question.
pub fn give_up(tab: BrowserTab, order: StandingOrder) {
  for label in ["Concede {order.title}", "Concede it"] { proceed(tab, label) }
}

pub fn vote_through(tab: BrowserTab) {
  proceed(tab, "Call the vote")
  while tab.is_visible("Next vote") { proceed(tab, "Next vote") }
  proceed(tab, "Declare the result")
}

pub fn works_in(tab: BrowserTab) -> List<Measure> {
  Measure.all.filter(measure => tab.count(css(".work[data-work={measure.name}]")) == 1)
}
