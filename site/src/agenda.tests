import ./samples { beds, nets, survey }

fn after(changes: [Change]) -> Agenda {
  var agenda = Agenda([:nets, :beds, :survey])
  for change in changes { agenda.apply(change) }
  agenda
}

test "a proposal can be moved earlier or later" {
  expect after([]).order == [:nothing, nets, beds, survey]
  expect after([:reorder(nets, 3)]).order == [:nothing, beds, survey, nets]
  expect after([:reorder(beds, 0)]).order == [beds, :nothing, nets, survey]
  expect after([:reorder(nets, 4)]) == after([])
}

test "a shelved proposal is still available, and comes back at the end" {
  shelved = after([:shelve(nets)])
  expect shelved.order == [:nothing, beds, survey]
  expect shelved.available().has(nets)
  expect after([:shelve(nets), :restore(nets)]).order == [:nothing, beds, survey, nets]
}

test "doing nothing can't be shelved, and nor can its last rival" {
  expect after([:shelve(:nothing)]) == after([])
  expect after([:shelve(nets), :shelve(beds), :shelve(survey)]).order == [:nothing, survey]
}

test "a bundle takes the place of the measure that was picked up, and splits there" {
  both = Proposal.bundle(:nets, :survey)
  expect after([:bundle(:survey, :nets)]).order == [:nothing, beds, both]
  expect after([:bundle(:survey, :nets), :split(both)]).order == [:nothing, beds, nets, survey]
}

test "only a single measure on the paper can be bundled, and never a final step" {
  expect after([]).partners(:nets) == [:beds, :survey]
  expect after([:shelve(beds)]).partners(:nets) == [:survey]
  expect after([:bundle(:beds, :survey)]).partners(:nets).is_empty()
  expect Agenda([:dome, :beds, :tavern]).partners(:dome).is_empty()
  expect Agenda([:dome, :beds, :tavern]).partners(:beds) == [:tavern]
}
