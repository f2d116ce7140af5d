import test_tabs { css, open_tab }
import ./chairs { untouched }
import ./game { Game }
import ./visits { bound_by, first_session, proceed, resume, save_of, vote_through, write_save }

with test_tabs

test "the book gives nothing away while a session is being voted" {
  tab = first_session()
  proceed(tab, "Call the vote")
  tab.click("Minutes")
  expect tab.has_text(css("dialog"), "The book is blank.")
}

test "the book keeps an earlier session's tallies, votes and rankings as they were" {
  tab = first_session()
  vote_through(tab)
  proceed(tab, "Open session 2")
  vote_through(tab)
  tab.click("Minutes")
  expect tab.texts(css(".resolved")) == ["Resolved: Soil Beds"]
  tab.click("Session 1")
  expect tab.texts(css(".entry ol li")) == [
    "Do Nothing 4–5 Rock Nets",
    "Rock Nets 5–4 Soil Beds",
    "Rock Nets 3–6 Survey",
    "Survey 5–4 Cistern",
  ]
  rows = tab.texts(css("tbody tr"))
  expect rows.size == 9
  expect rows[2]
    == "Cleo Do Nothing Soil Beds Survey Cistern Soil Beds › Cistern › Survey › Do Nothing › Rock Nets"
  expect rows[8]
    == "Ines Rock Nets Rock Nets Rock Nets Survey Rock Nets › Survey › Cistern › Do Nothing › Soil Beds"
}

test "a blank book that's left open is written in when another tab declares a result" {
  (first, second) = (first_session(), open_tab("/"))
  second.click("Minutes")
  vote_through(first)
  expect second.texts(css(".resolved")) == ["Resolved: Survey"]
}

test "an open book shows the session that was picked, if it's still there, and otherwise the latest" {
  (before, picked) = each((0, 0), (2, 0), (2, 1), (3, 2))
  after = each(0..=3)
  games = [Game(1, :seal)].list() + List.filled_by(3, held => untouched(held + 1, :aftermath))
  tab = resume(games[before])
  tab.click("Minutes")
  if picked > 0 { tab.click("Session {picked}") }
  write_save(tab, save_of(games[after]))
  pages = ["The book is blank.", "Resolved: Survey", "Resolved: Soil Beds", "Resolved: Bridge"]
  expect tab.has_text(css("dialog"), pages[if 0 < picked <= after { picked } else { after }])
}

test "a concession stays in the book, beside the accusations that it answered" {
  tab = bound_by(:no_quiet_words)
  vote_through(tab)
  tab.reload()
  tab.click("Minutes")
  expect tab.texts(css(".disputes p")) == ["Shelved: nothing", "Accused by: nobody"]
  tab.click("Session 1")
  expect tab.texts(css(".disputes p")) == [
    "Shelved: nothing",
    "Accused by: Cleo, for Soil Beds; Dov, for Soil Beds",
    "Conceded: No Quiet Words, so this session’s stones were withdrawn",
  ]
}

test "the book has what was shelved, and each accuser's own first choice" {
  tab = first_session()
  for title in ["Soil Beds", "Survey", "Cistern"] { tab.click("Shelve {title}") }
  vote_through(tab)
  tab.click("Minutes")
  expect tab.texts(css(".disputes p")) == [
    "Shelved: Soil Beds, Survey and Cistern",
    "Accused by: Esme, for Cistern; Fitz, for Survey; Gwen, for Survey; Hob, for Survey",
  ]
}
