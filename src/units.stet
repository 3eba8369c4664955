// Names and distances. People write kilometres, and the desk counts in whole metres.

pub const max_road_length = 2_000_000

// A distance along a road, from the first mark that the map lists for it.
pub type Metres = Int where 0 <= it <= max_road_length

// A distance as an operator measures it. It's negative behind the mark that it's measured from.
pub type Reading = Int where -max_road_length <= it <= max_road_length

pub type Name = Text where is_name(it)

fn is_name(text: Str) -> Bool {
  1 <= text.size <= 40 and text.bytes.all(c => c is 'a'..='z' | '0'..='9' | '-')
}

type Kilometres = Decimal(3)

// Returns the number of metres in a distance such as "12.5". It may be negative.
pub fn parse_km(word: Str) -> Int? { (try Kilometres.read(word)).units }

pub fn km(metres: Int) -> Text { Kilometres.units(metres).text().without_trailing_zeros() }

expect parse_km("12.5") == 12_500 and parse_km("-0.001") == -1 and parse_km("40") == 40_000
expect parse_km(each("", "12km", "0.0005", "1,5", "99999999999999999999")) is none
expect km(12_500) == "12.5" and km(40_000) == "40" and km(0) == "0"
