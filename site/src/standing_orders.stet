// The powers that an accused Chair can give up.
import json { Json }

// `cost` follows the title in a sentence.
pub table StandingOrder | title: Str               | cost: Str {
  open_drawer           | "The Open Drawer"        | "nothing can be shelved"
  one_question          | "One Question at a Time" | "nothing can be bundled, even by the clerk"
  no_quiet_words        | "No Quiet Words"         | "nobody can be sounded out"
  neutral_clerk         | "A Neutral Clerk"        | "the clerk makes no forecast"
}

pub StandingOrder is Json
