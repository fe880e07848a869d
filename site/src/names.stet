import ./rules/camp { Tent }

const names: List<Text> = [
  "Ada", "Ben", "Cleo", "Dev", "Edie", "Finn", "Gus", "Hana", "Ivo", "Juno",
]

pub fn name_of(tent: Tent) -> Text { names[tent] }

// Joins names as in "Ada, Ben and Cleo".
pub fn names_of(tents: [Tent]) -> Text { listed(tents.map(name_of), "and") }

pub fn listed(items: [Text], conjunction: Str) -> Text {
  last = items.last() else return "nobody"
  others = items[..items.size - 1].join(", ")
  if others.is_empty() { last } else { "{others} {conjunction} {last}" }
}

expect names_of([1]) == "Ben" and names_of([1, 2, 9]) == "Ben, Cleo and Juno"
