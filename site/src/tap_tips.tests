import test_tabs { css, role, wait }
import ./chairs { untouched }
import ./visits { laptop, phone, resume, save_of, write_save }

with test_tabs

test "a tip fits a small phone, and lasts until the next tap, a scroll or a change to the game" {
  set_time_limit(2m)
  tab = resume(untouched(5, :aftermath), screen: phone(360, 640))
  tab.tap(css(".suspicion dt"))
  wait(5s)
  expect tab.texts(role(:tooltip)) == ["Stones from Dov, Esme, Fitz, Agda, Dov, Esme, Fitz"]
  box = tab.bounding_box(role(:tooltip))
  expect box.x >= 0.0 and box.x + box.width <= 360.0 and box.y >= 0.0
  match each(0..3) {
    0 => tab.tap(css(".reactions"))
    1 => tab.scroll_by(css("html"), 0.0, 100.0)
    else => write_save(tab, save_of(untouched(1, :aftermath)))
  }

  wait(100ms)
  expect tab.count(role(:tooltip)) == 0
}

test "a click with a mouse leaves no tip behind" {
  tab = resume(untouched(5, :aftermath), screen: laptop)
  tab.click(css(".suspicion"))
  tab.hover(css(".reactions"))
  wait(1s)
  expect tab.count(role(:tooltip)) == 0
}
