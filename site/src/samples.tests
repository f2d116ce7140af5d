// Values that several files' tests share.
import ./measures { Proposal }
import ./voting { Ranking, Rankings }

pub const nets = Proposal.single(:nets)
pub const beds = Proposal.single(:beds)
pub const survey = Proposal.single(:survey)

// The nets beat the beds 6–3, the beds beat the survey 7–2, and the survey beats the nets 5–4.
pub fn circle() -> Rankings {
  sealer: Ranking = [nets, beds, survey, :nothing]
  farmer: Ranking = [beds, survey, :nothing, nets]
  mover: Ranking = [survey, nets, :nothing, beds]
  List.filled(4, sealer) + List.filled(3, farmer) + List.filled(2, mover)
}
