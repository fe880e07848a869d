// Which camp is being played, and how the page's address names it.
import json { Json }
import ./rules/level { Level }

pub const last_number = 99_999

// A camp's number is its seed.
pub type CampNumber = Int where 1 <= it <= last_number

pub data Place { level: Level, number: CampNumber }
pub Place is Json

pub const first_place = Place { level: :cub, number: 1 }

pub fn Place.read(level: Str, number: Str) -> Place? {
  value = try number.replace(",", "").to_int()
  if number.has(',') and number != value.with_commas() { return none }
  Place { level: try Level.from_name(level), number: try CampNumber.of(value) }
}

pub fn Place.address(self) -> Href { "?level={@level.name}&camp={@number}" }

pub fn Place.plus(self, camps: Int) -> Place? {
  Place { ..self, number: try CampNumber.of(@number + camps) }
}

expect Place.read("scout", "12") == Place { level: :scout, number: 12 }
expect Place.read(each("scout", "owl"), each("0", "100000", "-1", "two", "")) is none
expect first_place.plus(-1) is none

test "any camp's number is read with or without its comma, and a stray one is refused" (
  number: CampNumber,
) {
  expect Place.read("cub", each("{number}", number.with_commas())) == Place { level: :cub, number }
  expect Place.read("cub", each(",{number}", "{number},", "{number},5")) is none
}
