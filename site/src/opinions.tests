import ./minutes { hold_session }
import ./samples { beds, nets, survey }

const tavern = Proposal.single(:tavern)
const agda = Mind { member: :agda, for_causes: [6, 3, -2], for_comfort: 0, secret: none }

test "a member ranks by appetite, and would rather do nothing than build what they don't care for" {
  proposals: List<Proposal> = [tavern, survey, beds, nets, :nothing]
  expect agda.rank(proposals) == [nets, beds, :nothing, tavern, survey]
  expect agda.rank(proposals.reversed()) == agda.rank(proposals)
}

test "a secret changes a ranking, but not what the member says in public" {
  sly = Mind { ..agda, secret: Secret { measure: :nets, is_fond: false } }
  expect sly.rank([nets, beds]) == [beds, nets]
  expect sly.banner() == :seal
}

test "a thrifty member can like both halves of a bundle, and prefer one of them alone" {
  both = Proposal.bundle(:nets, :beds)
  expect Mind { ..agda, member: :bram }.rank([nets, both]) == [both, nets]
  expect agda.rank([both, nets]) == [nets, both]  // They're worth 6 each to her.
  expect Mind { ..agda, member: :cleo }.rank([nets, both]) == [nets, both]
}

test "works and troubles change what members want" {
  town = Town { works: [:nets, :scaffold], seasons: [Season { trouble: :rains, saved_by: none }] }
  expect leaning(:agda, :seal, town) == 8
  expect leaning(:cleo, :seal, town) == 5 - 2
  expect leaning(:hob, :seal, town) == 3 + 2 + 3
  expect leaning(:hob, :farm, town) == -2
}

test "a trouble that was prevented teaches a different lesson, and only to those who dreaded it" {
  town = Town { works: [:cistern], seasons: [Season { trouble: :rains, saved_by: :cistern }] }
  expect Cause.all.map(cause => leaning(:hob, cause, town)) == [3, -2 + 3, 6]
  expect Cause.all.map(cause => leaning(:gwen, cause, town)) == [3, -3, 8]
}

test "those who dread the coming trouble want its comfort most" (seed: u16, coming: Trouble) {
  for seat, mind in council_for(seed, Town {}, coming) {
    expect mind.member == Member.all[seat]
    expect (mind.for_comfort > 3) == dreaded_by(coming).has(mind.member)
  }
}

test "in the first session, different orders give at least three different winners" (
  seed: u16,
  coming: Trouble,
) {
  council = council_for(seed, Town {}, coming)
  var agenda = Agenda(Town {}.docket(coming))
  rankings = rankings_of(council, agenda)
  var winners = Set<Proposal>(), rng = random.new(1)
  for _ in 0..400 {
    agenda.apply(:reorder(agenda.order[rng.below(4)], 4))
    winners.add(hold_session(agenda, rankings).winner)
    if winners.size == 3 { break }
  }

  expect winners.size == 3
}
