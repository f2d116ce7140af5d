import test_tabs { css }
import ./visits { first_session, order_in, proceed, vote_through, works_in }

with test_tabs

test "only those whose first choice had a majority accuse the Chair" {
  tab = first_session()
  vote_through(tab)
  expect tab.texts(css(".gazette h2")) == ["Carried 5–4: Survey"]
  expect tab.texts(css(".accusation")) == [
    "Cleo “I can count, Chair, and I make it a win for the Soil Beds.” 5 of 9 preferred it.",
    "Dov “I know when I’m kept in the dark. What about the Soil Beds?” 5 of 9 preferred it.",
  ]
  expect tab.texts(css(".faces div:has([data-expression=angry])")) == ["Cleo", "Dov"]
  expect tab.texts(css(".faces div:has([data-expression=pleased])")) == ["Fitz", "Gwen", "Hob"]
}

test "a trouble that nothing prevents empties a house, and the next session starts from there" {
  tab = first_session()
  vote_through(tab)
  expect tab.has_text(css(".report"), "The street floods")
  expect tab.texts(css(".lesson")) == ["It leaves Bram, Esme and Hob keener to seal the roof."]
  proceed(tab, "Open session 2")
  expect works_in(tab) == [:survey]
  expect tab.count(css(".house.lit")) == 8 and tab.attribute(css(".scar"), "data-scar") == "rains"
  expect order_in(tab) == ["Do Nothing", "Rock Nets + Infirmary", "Soil Beds", "Bridge"]
}

test "a work that passes in time saves the town" {
  tab = first_session()
  tab.click("Shelve Survey")
  vote_through(tab)
  expect works_in(tab) == [:cistern]
    and tab.has_text(css(".report"), "the Cistern takes every drop")
  expect tab.count(css(".house.lit")) == 9
  expect tab.count(css(".scar")) == 0 and tab.count(css(".bunting")) == 1
  expect tab.texts(css(".accusation b")) == ["Fitz", "Gwen", "Hob"]
}

test "each edition has its own session's news" {
  tab = first_session()
  vote_through(tab)
  expect tab.texts(css(".gazette .alarm"))
    == ["Into the jar: a black stone each from Cleo and Dov."]
  proceed(tab, "Open session 2")
  vote_through(tab)
  expect tab.is_visible("And Then: The Dust Cough") and tab.has_text(css(".report"), "The Gabbros")
  expect tab.count(css(".gazette .alarm")) == 0 and tab.is_visible("Nobody cries foul.")
}

test "the newspaper gives the tally of the last vote, after two that went 5–4" {
  tab = first_session()
  tab.click("Shelve Cistern")
  vote_through(tab)
  expect tab.texts(css(".gazette h2")) == ["Carried 6–3: Survey"]
}

test "each accusation gives the size of its own majority" {
  tab = first_session()
  for title in ["Soil Beds", "Survey", "Cistern"] { tab.click("Shelve {title}") }
  vote_through(tab)
  expect tab.texts(css(".accusation")) == [
    "Esme “This vote’s been cooked! We had the numbers for the Cistern.” 5 of 9 preferred it.",
    "Fitz “O treachery! O paperwork! Alas for the Survey!” 6 of 9 preferred it.",
    "Gwen “You led us the long way round the Survey.” 6 of 9 preferred it.",
    "Hob “We’ve been steered. Most of us were for the Survey.” 6 of 9 preferred it.",
  ]
}
