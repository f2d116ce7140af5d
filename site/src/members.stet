// The nine councilors, in the order that they sit.
import json { Json }
import ./measures { Cause }

// `momentum` is how much warmer a member grows to a cause with each step of it that's built.
pub table Temper | momentum: Int | description: Str {
  joiner         | 1             | "Warms to whatever is being built."
  steady         | 0             | "Unmoved by what is being built."
  contrary       | -1            | "Cools on whatever is being built."
}

// `thrift` is how much less a bundle is worth to a member than its two halves.
pub table Member | title: Str | trade: Str | temper: Temper | thrift: Int | seal: Int | farm: Int
    | move: Int {
  agda | "Agda" | "mason"           | :steady   | 3 | 8  | 3  | -3
  bram | "Bram" | "lamplighter"     | :joiner   | 2 | 6  | 3  | -2
  cleo | "Cleo" | "treasurer"       | :contrary | 6 | 5  | 2  | 1
  dov  | "Dov"  | "mushroom grower" | :steady   | 3 | -3 | 8  | 3
  esme | "Esme" | "baker"           | :joiner   | 2 | -2 | 6  | 3
  fitz | "Fitz" | "poet"            | :contrary | 6 | 1  | 5  | 2
  gwen | "Gwen" | "tunnel scout"    | :steady   | 3 | 3  | -3 | 8
  hob  | "Hob"  | "carter"          | :joiner   | 2 | 3  | -2 | 6
  ines | "Ines" | "midwife"         | :contrary | 6 | 2  | 1  | 5
}

pub const seats = 9
pub const majority = 5

expect Member.all.size == seats

// How a member felt about a cause on the morning that the roof fell.
pub fn Member.conviction(self, cause: Cause) -> Int {
  match cause {
    :seal => @seal
    :farm => @farm
    :move => @move
  }
}

pub fn Member.dislikes_bundles(self) -> Bool { @thrift > 4 }

pub Member is Json
