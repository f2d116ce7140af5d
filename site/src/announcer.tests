import test_tabs { BrowserTab, wait }
import ./chairs { untouched }
import ./visits { first_session, heard_in, proceed, resume }

with test_tabs

fn press_enter(tab: BrowserTab) {
  tab.press("enter")
  wait(500ms)
}

test "a session's first vote is announced, and the focus stays on the gavel" {
  tab = first_session()
  tab.focus("Call the vote")
  expect heard_in(tab) == ""
  press_enter(tab)
  expect heard_in(tab)
    == "Rock Nets 5, Do Nothing 4. Agda, Bram, Gwen, Hob and Ines were in the majority."
  expect tab.is_focused("Next vote")
}

test "a result that fills the jar is announced, with its accusers and its way out" {
  tab = resume(untouched(4, :aftermath))
  proceed(tab, "Open session 5")
  tab.focus("Call the vote")
  for _ in 0..5 { press_enter(tab) }
  expect heard_in(tab)
    == "Tramway passed. Agda, Dov, Esme and Fitz accuse you. A concession is on offer."
      + " The jar is full. Only a concession can save the Chair."
  expect tab.is_focused("Face the council")
}
