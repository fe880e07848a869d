import ./rules/camp { Tent }

const names: List<Text> = [
  "Ada", "Ben", "Cleo", "Dev", "Edie", "Finn", "Gus", "Hana", "Ivo", "Juno",
]

pub fn name_of(tent: Tent) -> Text { names[tent] }

// Joins names as in "Ada, Ben and Cleo".
pub fn names_of(tents: [Tent]) -> Text {
  last = tents.last() else return "nobody"
  others = tents[..tents.size - 1].map(name_of).join(", ")
  if others.is_empty() { name_of(last) } else { "{others} and {name_of(last)}" }
}

expect names_of([1]) == "Ben" and names_of([1, 2, 9]) == "Ben, Cleo and Juno"
