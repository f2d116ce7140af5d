// A trouble follows each session, and the town can see it coming.
import random
import ./measures { Cause, Measure }
import ./members { Member }

// Either the `comfort` or the `step` prevents a trouble. Those who dread it turn to the cause
// `if_struck` or `if_spared` afterward.
pub table Trouble | title: Str | comfort: Measure | step: Measure | if_struck: Cause
    | if_spared: Cause {
  rains  | "The Rains"      | :cistern | :beds     | :seal | :farm
  frost  | "The Frost"      | :baths   | :scaffold | :move | :seal
  tremor | "The Tremor"     | :bell    | :nets     | :move | :seal
  cough  | "The Dust Cough" | :clinic  | :bridge   | :seal | :move
  gloom  | "The Long Gloom" | :tavern  | :mirrors  | :farm | :move
  mice   | "The Mice"       | :owls    | :survey   | :farm | :farm
}

pub table dreaded_by(trouble: Trouble) -> [Member; 3] {
  :rains  => [:bram, :esme, :hob]
  :frost  => [:cleo, :dov, :ines]
  :tremor => [:agda, :esme, :gwen]
  :cough  => [:cleo, :fitz, :ines]
  :gloom  => [:bram, :fitz, :hob]
  :mice   => [:agda, :dov, :gwen]
}

// The order that the troubles come in, one for each session.
pub fn almanac(seed: Int) -> List<Trouble> {
  claim is_permutation(result, Trouble.all)
  claim never panics
  claim terminates

  var troubles = Trouble.all.list()
  var rng = random.new(seed)
  rng.shuffle(edit troubles)
  troubles
}
