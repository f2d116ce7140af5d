import ./samples { beds, circle_ending_with, nets, passing, survey }

test "those whose first choice would have won by five to four accuse the Chair" {
  minutes = circle_ending_with(nets)
  expect minutes.winner == nets and minutes.backing(survey) == 5
  expect minutes.accusations() == [
    Accusation { member: :hob, preferred: survey },
    Accusation { member: :ines, preferred: survey },
  ]
}

test "four members who lose fairly have no case" {
  in_favor: List<Proposal> = [nets, :nothing]
  rankings = List.filled(5, in_favor) + List.filled(4, in_favor.reversed())
  minutes = hold_session(Agenda([:nets]), rankings)
  expect minutes.winner == nets and minutes.accusations().is_empty()
}

test "a favorite that's left in the drawer is still a grievance" {
  var agenda = Agenda([:nets, :beds])
  agenda.apply(:shelve(beds))
  minutes = hold_session(agenda, List.filled(9, [beds, nets, :nothing]))
  expect minutes.winner == nets
  expect minutes.accusations().map(accusation => accusation.preferred) == List.filled(9, beds)
}

expect passing([:nets, :tavern]).accusations().is_empty()
