import ./rules/camp { Tent }

const names: List<Text> = [
  "Ada", "Ben", "Cleo", "Dev", "Edie", "Finn", "Gus", "Hana", "Ivo", "Juno",
]

pub fn name_of(tent: Tent) -> Text { names[tent] }
