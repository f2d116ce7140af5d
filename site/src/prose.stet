// Joins names as a sentence would, as in "Agda, Bram and Cleo".
pub fn listed(names: [Text]) -> Text {
  if names.size < 2 { return names.join("") }
  "{names[..names.size - 1].join(", ")} and {names[names.size - 1]}"
}

expect listed(["Agda"]) == "Agda"
expect listed(["Agda", "Bram", "Cleo"]) == "Agda, Bram and Cleo"
