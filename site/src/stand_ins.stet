// How a session's business stands in for the last one's, place by place, for "Same as last time".
// repeats.stet applies this to a game.
import ./agenda { Agenda, mentions_in }
import ./measures { Cause, Measure, Proposal, bundle_of }

// The docket, arranged as the last agenda was, as far as the Chair could do that by hand.
pub fn arranged_like(
  last: Agenda,
  docket: [Measure],
  may_bundle: Bool,
  may_shelve: Bool,
) -> Agenda {
  proved require pair_off(last, docket)
  claim every measure: Measure {
    result.mentions(measure) == docket.count(it => it == measure)
  }

  claim may_bundle or not result.has_bundle()
  claim may_shelve or result.drawer.is_empty()

  // Where no rule is in the way, every proposal has its like in the same place.
  claim if (may_shelve or last.drawer.is_empty()) and every proposal in last.order + last.drawer {
    not must_split(proposal, docket, may_bundle)
  } {
    are_alike(result.order, last.order) and are_alike(result.drawer, last.drawer)
  }

  // If nothing may be shelved, the drawer comes before the rest.
  claim if not may_shelve and every proposal in last.order + last.drawer {
    not must_split(proposal, docket, may_bundle)
  } {
    are_alike(result.order, last.drawer + last.order)
  }

  order = stand_ins_for(last.order, docket, may_bundle)
  drawer = stand_ins_for(last.drawer, docket, may_bundle)
  prove every measure: Measure {
    mentions_in(drawer + order, measure) == docket.count(it => it == measure)
  } by {
    prove places_for(last, measure.cause) == 1
    prove docket.count(it => it == measure) == Int(is_stand_in(measure, docket))
    prove mentions_in(order, measure) + mentions_in(drawer, measure)
      == Int(is_stand_in(measure, docket))
  }

  prove drawer.count(it => it is :nothing) == 0
  proof count_join(drawer, order, it => it is :nothing)

  // What can't be shelved goes first, since a late place would favor it.
  if may_shelve { Agenda.of(order, drawer) } else { Agenda.of(drawer + order, []) }
}

fn stand_ins_for(earlier: [Proposal], docket: [Measure], may_bundle: Bool) -> List<Proposal> {
  claim replaces(result, earlier, docket, may_bundle)

  var proposals = List<Proposal>()
  for at, proposal in earlier {
    invariant replaces(proposals, earlier[..at], docket, may_bundle)

    proposals.append(stand_ins(proposal, docket, may_bundle))
  }

  proposals
}

// What takes an earlier proposal's place. That's two proposals if a bundle can't be made again.
fn stand_ins(earlier: Proposal, docket: [Measure], may_bundle: Bool) -> List<Proposal> {
  claim replaces(result, [earlier], docket, may_bundle)

  match earlier {
    :nothing => [:nothing]
    :single(measure) => [:single(stand_in(measure, docket))]
    :bundle(first, second) => {
      (a, b) = (stand_in(first, docket), stand_in(second, docket))
      both = bundle_of(a, b)
      if may_bundle and not both.hides_final() { [both] } else { [:single(a), :single(b)] }
    }
  }
}

// Whether an earlier bundle would have a final step in it, if it were made again.
pub fn would_hide_final(earlier: Proposal, docket: [Measure]) -> Bool {
  earlier is :bundle(a, b) and (stand_in(a, docket).is_final() or stand_in(b, docket).is_final())
}

// A comfort has no cause, so it's matched with the docket's comfort.
fn stand_in(earlier: Measure, docket: [Measure]) -> Measure {
  docket.first_where(measure => measure.cause == earlier.cause)
    else panic("every docket has a step of each cause, and a comfort")
}

// Whether a list has the stand-ins for an earlier one, alike in every place unless a bundle is
// split.
spec fn replaces(
  now: [Proposal],
  earlier: [Proposal],
  docket: [Measure],
  may_bundle: Bool,
) -> Bool {
  now.size >= earlier.size
    and (now.is_empty() or not earlier.is_empty())
    and now.count(it => it is :nothing) == earlier.count(it => it is :nothing)
    and (every it in now {
      not it.hides_final() and (may_bundle or it is not :bundle(_, _))
    })
    and (every measure: Measure {
      mentions_in(now, measure)
        == if is_stand_in(measure, docket) {
          earlier.sum(it => times_for(it, measure.cause))
        } else {
          0
        }
    })
    and (are_alike(now, earlier) or any it in earlier { must_split(it, docket, may_bundle) })
}

// Whether an agenda and the docket both have one step of each cause, and one comfort.
pub spec fn pair_off(agenda: Agenda, docket: [Measure]) -> Bool {
  (every cause: Cause? {
    places_for(agenda, cause) == 1 and docket.any(it => it.cause == cause)
  })
    and every measure: Measure {
      docket.count(it => it == measure) == Int(is_stand_in(measure, docket))
    }
}

// How many measures have this cause, on the paper or in the drawer.
pub spec fn places_for(agenda: Agenda, cause: Cause?) -> Int {
  agenda.order.sum(it => times_for(it, cause)) + agenda.drawer.sum(it => times_for(it, cause))
}

// How many of a proposal's measures have this cause.
spec fn times_for(proposal: Proposal, cause: Cause?) -> Int {
  match proposal {
    :nothing => 0
    :single(measure) => Int(measure.cause == cause)
    :bundle(a, b) => Int(a.cause == cause) + Int(b.cause == cause)
  }
}

pub proof fn a_lone_measure_fills_its_cause(agenda: Agenda, measure: Measure) {
  require every other: Measure {
    if other.cause == measure.cause { agenda.mentions(other) == Int(other == measure) }
  }

  claim places_for(agenda, measure.cause) == 1

  causes_are_counted(agenda.order, measure)
  causes_are_counted(agenda.drawer, measure)
}

proof fn causes_are_counted(proposals: [Proposal], measure: Measure) {
  require every other: Measure {
    if other.cause == measure.cause and other != measure { mentions_in(proposals, other) == 0 }
  }

  claim proposals.sum(it => times_for(it, measure.cause)) == mentions_in(proposals, measure)

  if proposals.size > 0 { causes_are_counted(proposals[..proposals.size - 1], measure) }
}

// Whether a measure is the docket's first with its cause.
pub spec fn is_stand_in(measure: Measure, docket: [Measure]) -> Bool {
  docket.first_where(it => it.cause == measure.cause) == measure
}

// Whether a proposal can't be made again, since it's a bundle and that's forbidden, or since one of
// its halves would now be a final step.
spec fn must_split(proposal: Proposal, docket: [Measure], may_bundle: Bool) -> Bool {
  proposal is :bundle(a, b)
    and (not may_bundle or any step in docket {
      step.is_final() and (step.cause == a.cause or step.cause == b.cause)
    })
}

// Whether two lists have proposals of the same shapes and causes, in the same order.
pub spec fn are_alike(these: [Proposal], those: [Proposal]) -> Bool {
  these.size == those.size and every i in 0..these.size { is_like(these[i], those[i]) }
}

spec fn is_like(this: Proposal, that: Proposal) -> Bool {
  match (this, that) {
    (:nothing, :nothing) => true
    (:single(a), :single(b)) => a.cause == b.cause
    (:bundle(a, b), :bundle(c, d)) =>
      (a.cause, b.cause) == (c.cause, d.cause) or (a.cause, b.cause) == (d.cause, c.cause)
    else => false
  }
}
