// The Chair's powers over the order paper.
import json { Json }
import ./measures { Measure, Proposal, bundle_of }

// The proposals in `order` are voted on. Those in the `drawer` aren't, but the members know of
// them.
pub type Agenda { pub readonly order: List<Proposal>, pub readonly drawer: List<Proposal> }
  // There's always something to vote on, and the council can always refuse it.
  claim @order.size >= 2 and @order.has(:nothing)
  claim @order.count(proposal => proposal is :nothing) == 1 and not @drawer.has(:nothing)
  // No vote can pass a final step along with something else.
  claim every proposal in @order { not proposal.hides_final() }
  claim every proposal in @drawer { not proposal.hides_final() }

pub type Change =
  | reorder(proposal: Proposal, position: Size)
  | shelve(Proposal)
  | restore(Proposal)
  | bundle(Measure, Measure)
  | split(Proposal)

pub fn Agenda.new(docket: [Measure]) -> Agenda {
  require not docket.is_empty()
  claim result.is_plain()
  claim every measure: Measure {
    result.mentions(measure) == docket.count(it => it == measure)
  }

  var order = docket.map(measure => Proposal.single(measure))
  order.insert(0, :nothing)
  Agenda { order, drawer: [] }
}

// An agenda that was laid out elsewhere, which has to keep the rules above.
pub fn Agenda.of(take order: List<Proposal>, take drawer: List<Proposal>) -> Agenda {
  proved require order.size >= 2 and order.count(proposal => proposal is :nothing) == 1
  proved require not drawer.has(:nothing)
  proved require every proposal in order + drawer { not proposal.hides_final() }

  Agenda { order, drawer }
}

// Everything that the council could have chosen. Hiding a proposal in the drawer doesn't remove it.
pub fn Agenda.available(self) -> List<Proposal> { @order + @drawer }

pub fn Agenda.offers(self, proposal: Proposal) -> Bool {
  @order.has(proposal) or @drawer.has(proposal)
}

// Whether a ranking has just the proposals that are available.
pub fn Agenda.is_ranked_by(self, ranking: [Proposal]) -> Bool {
  ranking.size == @order.size + @drawer.size
    and ranking.all(proposal => @offers(proposal))
    and @order.all(proposal => ranking.has(proposal))
    and @drawer.all(proposal => ranking.has(proposal))
}

// How many times a measure appears, on the paper or in the drawer.
pub spec fn Agenda.mentions(self, measure: Measure) -> Int {
  mentions_in(@order, measure) + mentions_in(@drawer, measure)
}

pub spec fn mentions_in(proposals: [Proposal], measure: Measure) -> Int {
  proposals.sum(proposal => times_in(proposal, measure))
}

// Whether there's a bundle, on the paper or in the drawer.
pub fn Agenda.has_bundle(self) -> Bool {
  @order.any(it => it is :bundle(_, _)) or @drawer.any(it => it is :bundle(_, _))
}

// Whether nothing is shelved or bundled.
pub spec fn Agenda.is_plain(self) -> Bool {
  @drawer.is_empty() and every proposal in @order { proposal is not :bundle(_, _) }
}

// Two plain papers with the same business, once each, differ only in their order.
pub proof fn plain_papers_agree(a: Agenda, b: Agenda) {
  require a.is_plain() and b.is_plain()
  require every measure: Measure {
    a.mentions(measure) == b.mentions(measure) and a.mentions(measure) <= 1
  }

  claim every proposal: Proposal { a.order.has(proposal) == b.order.has(proposal) }
  claim every i in 1..a.order.size { a.order[i] != a.order[0] }

  prove every proposal: Proposal {
    a.order.has(proposal) == b.order.has(proposal) and a.order.count(it => it == proposal) <= 1
  } by {
    if proposal is :single(measure) {
      singles_are_counted(a.order, measure)
      singles_are_counted(b.order, measure)
    }
  }

  first = a.order[0]
  count_join(a.order[..1], a.order[1..], it => it == first)
  prove a.order.count(it => it == first) <= 1
  prove not a.order[1..].has(first)
}

proof fn singles_are_counted(order: [Proposal], measure: Measure) {
  require every proposal in order { proposal is not :bundle(_, _) }
  claim order.sum(proposal => times_in(proposal, measure))
    == order.count(it => it == Proposal.single(measure))

  if order.size > 0 { singles_are_counted(order[..order.size - 1], measure) }
}

// Whether the agenda has each measure as often as the docket does.
pub fn Agenda.covers(self, docket: [Measure]) -> Bool {
  claim result == every measure: Measure { @mentions(measure) == docket.count(it => it == measure) }

  Measure.all.all(
    measure => docket.count(it => it == measure)
      == @order.sum(proposal => times_in(proposal, measure))
        + @drawer.sum(proposal => times_in(proposal, measure))
  )
}

fn times_in(proposal: Proposal, measure: Measure) -> Int {
  match proposal {
    :bundle(a, b) if a == measure and b == measure => 2
    else => if proposal.includes(measure) { 1 } else { 0 }
  }
}

pub fn Agenda.allows(self, change: Change) -> Bool {
  match change {
    :reorder(proposal, position) => @order.has(proposal) and position < @order.size
    :shelve(proposal) => @order.has(proposal) and proposal != :nothing and @order.size > 2
    :restore(proposal) => @drawer.has(proposal)
    :bundle(a, b) => a != b and @can_join(a) and @can_join(b)
    :split(proposal) => @order.has(proposal) and proposal is :bundle(_, _)
  }
}

// A final step stands alone, so that one vote can't both shut the roof and keep it open.
fn Agenda.can_join(self, measure: Measure) -> Bool {
  @order.has(:single(measure)) and not measure.is_final()
}

// The measures that this one could be bundled with.
pub fn Agenda.partners(self, measure: Measure) -> List<Measure> {
  Measure.all.filter(other => @allows(:bundle(measure, other)))
}

// Whether a change that's allowed has been made, and one that isn't has altered nothing.
pub spec fn Agenda.results_from(self, before: Agenda, change: Change) -> Bool {
  if not before.allows(change) { return identical(self, before) }
  match change {
    :reorder(proposal, position) => @order.get(position) == proposal and @drawer == before.drawer
    :shelve(proposal) => @drawer == before.drawer + [proposal]
    :restore(proposal) => @order == before.order + [proposal]
    :bundle(a, b) =>
      (@order.has(:bundle(a, b)) or @order.has(:bundle(b, a))) and @drawer == before.drawer
    :split(proposal) => proposal is :bundle(a, b)
      and @order.has(:single(a))
      and @order.has(:single(b))
      and @drawer == before.drawer
  }
}

pub fn Agenda.apply(edit self, change: Change) {
  // The Chair can't invent a measure, lose one or list one twice.
  claim every measure: Measure { @mentions(measure) == old @mentions(measure) }
  claim @results_from(old self, change)
  claim if change is :reorder(_, _) and (old self).is_plain() { @is_plain() }

  // There's only one way to make a bundle, and one to put something in the drawer.
  claim if @has_bundle() { (old self).has_bundle() or change is :bundle(_, _) }
  claim if not @drawer.is_empty() { not (old @drawer).is_empty() or change is :shelve(_) }

  if not @allows(change) { return }
  match change {
    :reorder(proposal, position) => {
      _ = pull(edit @order, proposal)
      @order.insert(position, proposal)
    }
    :shelve(proposal) => {
      _ = pull(edit @order, proposal)
      @drawer.push(proposal)
    }
    :restore(proposal) => {
      _ = pull(edit @drawer, proposal)
      @order.push(proposal)
    }
    :bundle(a, b) => {
      _ = pull(edit @order, :single(b))
      position = pull(edit @order, :single(a))
      @order.insert(position, bundle_of(a, b))
    }
    :split(proposal) => if proposal is :bundle(a, b) {
      position = pull(edit @order, proposal)
      @order.insert(position, :single(b))
      @order.insert(position, :single(a))
    }
  }
}

// Takes a proposal out of a list, and returns where it was.
fn pull(edit proposals: List<Proposal>, proposal: Proposal) -> Size {
  claim every other in old proposals { other == proposal or proposals.has(other) }

  position = proposals.find(proposal) else panic("the change was allowed, so it's in the list")
  _ = proposals.remove(position)
  position
}

pub Agenda is Json
