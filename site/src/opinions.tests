import ./minutes { hold_session }
import ./samples { beds, nets, survey }

const tavern = Proposal.single(:tavern)
const agda = Mind { member: :agda, for_causes: [6, 3, -2], for_comfort: 0, secret: none }

test "a member ranks by appetite, and would rather do nothing than build what they don't care for" {
  proposals: List<Proposal> = [tavern, survey, beds, nets, :nothing]
  expect agda.rank(proposals) == [nets, beds, :nothing, tavern, survey]
  expect agda.rank(proposals.reversed()) == agda.rank(proposals)
}

test "a secret changes a ranking, but not what the member says in public" {
  sly = Mind { ..agda, secret: Secret { measure: :nets, is_fond: false } }
  expect sly.rank([nets, beds]) == [beds, nets]
  expect sly.banner() == :seal
}

test "a thrifty member can like both halves of a bundle, and prefer one of them alone" {
  both = Proposal.bundle(:nets, :beds)
  expect Mind { ..agda, member: :bram }.rank([nets, both]) == [both, nets]
  expect agda.rank([both, nets]) == [nets, both]  // They're worth 6 each to her.
  expect Mind { ..agda, member: :cleo }.rank([nets, both]) == [nets, both]
}

test "works and troubles change what members want" {
  town = Town { works: [:nets, :scaffold], seasons: [Season { trouble: :rains, saved_by: none }] }
  expect leaning(:agda, :seal, town) == 8
  expect leaning(:cleo, :seal, town) == 5 - 2
  expect leaning(:hob, :seal, town) == 3 + 2 + 3
  expect leaning(:hob, :farm, town) == -2
}

test "a trouble that was prevented teaches a different lesson, and only to those who dreaded it" {
  town = Town { works: [:cistern], seasons: [Season { trouble: :rains, saved_by: :cistern }] }
  expect Cause.all.map(cause => leaning(:hob, cause, town)) == [3, -2 + 3, 6]
  expect Cause.all.map(cause => leaning(:gwen, cause, town)) == [3, -3, 8]
}

test "those who dread the coming trouble want its comfort most" (seed: u16, coming: Trouble) {
  for seat, mind in council_for(seed, Town {}, coming) {
    expect mind.member == Member.all[seat]
    expect (mind.for_comfort > 3) == dreaded_by(coming).has(mind.member)
  }
}

test "in the first session, different orders give at least three different winners" (
  seed: u16,
  coming: Trouble,
) {
  council = council_for(seed, Town {}, coming)
  var agenda = Agenda(Town {}.docket(coming))
  rankings = rankings_of(council, agenda)
  var winners = Set<Proposal>(), rng = random.new(1)
  for _ in 0..400 {
    agenda.apply(:reorder(agenda.order[rng.below(4)], 4))
    winners.add(hold_session(agenda, rankings).winner)
    if winners.size == 3 { break }
  }

  expect winners.size == 3
}

// What one session might leave, short of a final step. To keep the towns few, this leaves out what
// no opinion depends on: the comforts, the order of events, and which remedy saved the town.
fn towns_after(town: Town, trouble: Trouble) -> List<Town> {
  docket = town.docket(trouble).filter(measure => not measure.is_final())
  winners = docket.flat_map(a => docket.map(b => [a, b].list())) + [List<Measure>()]
  winners.map(winner => {
    built = Town { works: town.works + winner }
    season = Season { trouble, saved_by: built.defense_against(trouble).map(_ => trouble.comfort) }
    Town {
      works: Measure.all.filter(work => built.has(work) and work.cause is not none),
      seasons: (town.seasons + [season]).sorted_by(it => Int(it.trouble)),
    }
  })
}

test "a divided council is found in every town that can be reached" {
  set_time_limit(6m)
  var towns = Set.of([Town {}]), seed = 0
  for _ in 1..=6 {
    var next = Set<Town>()
    for town in towns {
      for coming in Trouble.all {
        if town.seasons.any(season => season.trouble == coming) { continue }
        seed += 1
        expect is_divided(council_for(seed, town, coming), Agenda(town.docket(coming)))
        for later in towns_after(town, coming) { next.add(later) }
      }
    }

    towns = next
  }

  expect seed > 60_000
}
