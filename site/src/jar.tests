import ./samples { circle_ending_with, nets, survey }

test "stones pile up, until their owners get their way" {
  twice = [circle_ending_with(nets), circle_ending_with(nets)]
  expect stones_after(twice) == [:hob, :ines, :hob, :ines]
  expect stones_after(twice + [circle_ending_with(survey)]) == [:esme, :fitz, :gwen]
}
