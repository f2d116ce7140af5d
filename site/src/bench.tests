import test_tabs { css }
import ./visits { first_session }

with test_tabs

test "sounding out a member reveals their true ranking, and corrects the forecast" {
  tab = first_session()
  expect tab.texts(css(".banner")).join(" ") == "Seal Seal Seal Farm Farm Farm Move Move Move"
  tab.click("Cleo")
  expect tab.is_visible("The clerk’s guess") and tab.count(css("blockquote")) == 0
  expect tab.texts(css(".ranking li"))
    == ["Rock Nets", "Soil Beds", "Cistern", "Survey", "Do Nothing"]
  tab.click("Sound out Cleo")
  expect tab.texts(css("blockquote")) == ["“I’ve costed the Rock Nets. Then I had to lie down.”"]
  expect tab.texts(css(".ranking li"))
    == ["Soil Beds", "Cistern", "Survey", "Do Nothing", "Rock Nets"]
  expect tab.texts(css(".guess b")) == ["5–4", "4–5", "7–2", "4–5"]
  expect tab.texts(css(".certain")) == ["C", "C", "C", "C"]
}

test "there are only three soundings, and a reload doesn't bring them back" {
  tab = first_session()
  for used, name in ["Agda", "Dov", "Hob"] {
    tab.click(name)
    expect tab.is_visible("{3 - used} of 3 left this session")
    tab.click("Sound out {name}")
  }

  tab.reload()
  tab.click("Ines")
  expect tab.is_disabled("Sound out Ines") and tab.count(css(".sounded")) == 3
}

test "just Cleo, Fitz and Ines are said to distrust bundles" {
  tab = first_session()
  wary = Member.all.filter(member => {
    tab.click(member.title)
    tab.has_text(css(".interview"), "Distrusts bundles.")
  })

  expect wary == [:cleo, :fitz, :ines]
}
