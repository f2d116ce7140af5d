// Steps that the page tests share.
import json
import test_tabs { BrowserTab, css, open_tab }
import ./game { Game }
import ./office { Saved }

// Opens the page on a saved game.
pub fn resume(game: Game) -> BrowserTab {
  tab = open_tab("/")
  tab.store(:local, "term", json.encode(Saved { game }))
  tab.reload()
  tab
}

// In this game the troubles are the rains, the cough, the frost, the mice, the tremor and the
// gloom.
//
// These are its first rankings of the Nets, Beds, Survey and Cistern, with "-" for doing nothing.
//            Agda   Bram   Cleo   Dov    Esme   Fitz   Gwen   Hob    Ines
//   public   NBC-S  NCB-S  NBCS-  BS-CN  BCS-N  BSC-N  SNC-B  SCN-B  SNC-B
//   true     NBC-S  NCBS-  BCS-N  BS-CN  CBS-N  SBC-N  SNC-B  SCNB-  NSC-B
pub fn first_session() -> BrowserTab { resume(Game(1, :seal)) }

pub fn order_in(tab: BrowserTab) -> List<Text> { tab.texts(css(".order .label")) }
