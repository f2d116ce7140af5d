import ./measures { Measure }
import ./members { Member }

// Joins names as a sentence would, as in "Agda, Bram and Cleo".
pub fn listed(names: [Text]) -> Text {
  if names.size < 2 { return names.join("") }
  "{names[..names.size - 1].join(", ")} and {names[names.size - 1]}"
}

pub fn names_of(members: [Member]) -> Text { listed(members.map(member => Text(member.title))) }

pub fn works_named(works: [Measure]) -> Text { listed(works.map(work => "the {work.title}")) }

expect listed(["Agda"]) == "Agda"
expect listed(["Agda", "Bram", "Cleo"]) == "Agda, Bram and Cleo"
