// Values that several files' tests share.
import ./agenda { Agenda }
import ./measures { Measure, Proposal }
import ./minutes { Minutes, hold_session }
import ./voting { Ranking, Rankings }

pub const nets = Proposal.single(:nets)
pub const beds = Proposal.single(:beds)
pub const survey = Proposal.single(:survey)

// The nets beat the beds 6–3, the beds beat the survey 7–2, and the survey beats the nets 5–4.
pub fn circle() -> Rankings {
  sealer: Ranking = [nets, beds, survey, :nothing]
  farmer: Ranking = [beds, survey, :nothing, nets]
  mover: Ranking = [survey, nets, :nothing, beds]
  List.filled(4, sealer) + List.filled(3, farmer) + List.filled(2, mover)
}

// A session of the council above, with the last word given to one proposal.
pub fn circle_ending_with(last: Proposal) -> Minutes {
  var agenda = Agenda([:nets, :beds, :survey])
  agenda.apply(:reorder(last, 3))
  hold_session(agenda, circle())
}

// A session in which everyone wanted these measures, of which there may be up to two.
pub fn passing(measures: [Measure]) -> Minutes {
  var agenda = Agenda(if measures.is_empty() { [Measure.nets][..] } else { measures })
  if measures is [a, b] { agenda.apply(:bundle(a, b)) }
  ranking = if measures.is_empty() { agenda.order } else { agenda.order.reversed() }
  hold_session(agenda, List.filled(9, ranking))
}
