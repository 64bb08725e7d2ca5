// Counts of floors in whole quarters, and how people write them.

const max_floors = 999

pub const one_floor = 4

pub type Quarters = Int where 1 <= it <= max_floors * one_floor

// Reads 2, 1.75, 1 3/4, 1¾, 3/4 or ¾.
pub fn parse(text: Str) -> Quarters? {
  spelled = text.replace("¼", " 1/4").replace("½", " 1/2").replace("¾", " 3/4")
  (whole, quarters): (Str, Int?) = match spelled.words().list() {
    [whole, fraction] => (whole, fraction_in_quarters(fraction))
    [fraction] if fraction.has('/') => ("0", fraction_in_quarters(fraction))
    [decimal] => {
      (whole, places) = decimal.cut('.')
      (whole, places_in_quarters(places else "0"))
    }
    else => return none
  }

  count = try whole.parse_digits(10)
  if count > max_floors { return none }
  Quarters.of(Int(count) * one_floor + (try quarters))
}

// Nothing above 1 is here, since 11/2 may be 1 1/2 that has lost its space.
table fraction_in_quarters(fraction: Str) -> Int? {
  "1/4"          => 1
  "1/2" or "2/4" => 2
  "3/4"          => 3
  else           => none
}

// What follows the point in a decimal.
const decimal_places: List<Text> = ["00", "25", "50", "75"]

fn places_in_quarters(places: Str) -> Int? {
  if places.is_empty() or places.bytes[min(2, places.size)..].any(digit => digit != '0') {
    return none
  }

  decimal_places.find(places.first_bytes(2).pad_end(2, '0'))
}

// Writes a count as 2, 1.5 or 0.75.
pub fn show(count: Quarters) -> Text {
  (whole, quarters) = (count / one_floor, count % one_floor)
  if quarters == 0 { "{whole}" } else { "{whole}.{decimal_places[quarters].trim_suffix("0")}" }
}
