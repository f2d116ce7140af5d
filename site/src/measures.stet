// The things that the council can vote to build.
import json { Json }

// The three answers to the hole in the roof.
pub table Cause | verb: Str | aim: Str {
  seal          | "Seal"    | "Seal the roof"
  farm          | "Farm"    | "Farm the light"
  move          | "Move"    | "Move the town"
}

// A cause's steps are listed in the order that they're built. A measure with no cause is a comfort.
pub table Measure | title: Str    | cause: Cause? | pitch: Str {
  nets            | "Rock Nets"   | :seal         | "Catch whatever falls next."
  scaffold        | "Scaffold"    | :seal         | "Get the masons up to the rim."
  ribs            | "Stone Ribs"  | :seal         | "Throw arches across the gap."
  dome            | "Great Dome"  | :seal         | "Shut out the sky for good."
  beds            | "Soil Beds"   | :farm         | "Terrace the rubble and sow it."
  mirrors         | "Sun Mirrors" | :farm         | "Bend daylight down the street."
  orchard         | "Orchard"     | :farm         | "Plant the town's first trees."
  gardens         | "Sky Gardens" | :farm         | "Keep the roof open for good."
  survey          | "Survey"      | :move         | "Send lamps down the far tunnel."
  bridge          | "Bridge"      | :move         | "Span the chasm at the town's end."
  tramway         | "Tramway"     | :move         | "Lay rails for the furniture."
  exodus          | "New Town"    | :move         | "Leave the old street for good."
  cistern         | "Cistern"     | none          | "Give the rain somewhere to go."
  baths           | "Bathhouse"   | none          | "Tap the hot spring."
  bell            | "Alarm Bell"  | none          | "Ring it when the roof creaks."
  clinic          | "Infirmary"   | none          | "Six beds and a steam kettle."
  tavern          | "Tavern"      | none          | "Somewhere else to argue."
  owls            | "Owl Loft"    | none          | "Put the new arrivals to work."
}

pub fn Cause.steps(self) -> List<Measure> { Measure.all.filter(measure => measure.cause == self) }

// Whether this is an earlier step of the same cause.
pub fn Measure.precedes(self, later: Measure) -> Bool {
  @cause is not none and @cause == later.cause and Int(self) < Int(later)
}

// A cause's last step settles the town's fate, and ends the game.
pub fn Measure.is_final(self) -> Bool { self is :dome | :gardens | :exodus }

// What a vote can be cast for.
pub type Proposal = nothing | single(Measure) | bundle(Measure, Measure)

pub fn Proposal.measures(self) -> List<Measure> {
  claim every measure: Measure { result.has(measure) == @includes(measure) }

  match self {
    :nothing => []
    :single(measure) => [measure]
    :bundle(first, second) => [first, second]
  }
}

pub fn Proposal.includes(self, measure: Measure) -> Bool {
  match self {
    :nothing => false
    :single(only) => only == measure
    :bundle(first, second) => first == measure or second == measure
  }
}

// Whether this is a bundle with a final step in it.
pub fn Proposal.hides_final(self) -> Bool {
  self is :bundle(first, second) and (first.is_final() or second.is_final())
}

pub fn Proposal.title(self) -> Text {
  if self is :nothing { return "Do Nothing" }
  @measures().map(measure => measure.title).join(" + ")
}

pub fn Proposal.pitch(self) -> Text {
  if self is :nothing { return "Note the hole, and adjourn." }
  @measures().map(measure => measure.pitch).join(" ")
}

// A bundle is the same proposal whichever half the Chair picked up first.
pub fn bundle_of(a: Measure, b: Measure) -> Proposal {
  if Int(a) < Int(b) { :bundle(a, b) } else { :bundle(b, a) }
}

// A number that no other proposal has. Smaller proposals have smaller numbers.
pub fn Proposal.number(self) -> Int {
  match self {
    :nothing => 0
    :single(measure) => 1 + Int(measure)
    :bundle(first, second) => 100 * (1 + Int(first)) + Int(second)
  }
}

pub proof fn numbers_are_unique(a: Proposal, b: Proposal) {
  claim (a.number() == b.number()) == (a == b)
}

pub Cause is Json
pub Measure is Json
pub Proposal is Json
