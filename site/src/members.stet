// The nine councilors, in the order that they sit.

pub table Member | title: Str | trade: Str {
  agda           | "Agda"     | "mason"
  bram           | "Bram"     | "lamplighter"
  cleo           | "Cleo"     | "treasurer"
  dov            | "Dov"      | "mushroom grower"
  esme           | "Esme"     | "baker"
  fitz           | "Fitz"     | "poet"
  gwen           | "Gwen"     | "tunnel scout"
  hob            | "Hob"      | "carter"
  ines           | "Ines"     | "midwife"
}

pub const seats = 9
pub const majority = 5

expect Member.all.size == seats
