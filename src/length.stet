// Lengths in whole inches, and how people write them.

// The spec gives no limit. This one is far beyond any building, and keeps a length in 32 bits.
pub const max_inches = 99_999 * 12

pub type Inches = Int where 1 <= it <= max_inches

// A tenth of a foot is six fifths of an inch, so any length that may be typed is exact in fifths.
pub const fifths_per_inch = 5

// How many fifths of an inch were added to a length, to take it to the nearest inch.
pub type Rounding = Int where -2 <= it <= 2

pub data Reading { inches: Inches, rounded_by: Rounding }

pub table Flaw     | message: Str {
  unreadable       | "isn't a length. Write one as 24, 24.5, 24' or 24'6\""
  not_whole_inches | "isn't a whole number of inches. Write feet and inches, as in 24'4\""
  too_many_inches  | "has 12 or more inches after its feet"
  zero             | "is no length at all"
  too_long         | "is over 99,999 feet"
}

const digits = ascii_set("0123456789")
const numeral = ascii_set("0123456789.")
const separators = ascii_set(" -")

// Where one spelling begins another, the longer comes first.
const foot_units: List<Text> = ["feet", "foot", "ft.", "ft", "'"]
const inch_units: List<Text> = ["inches", "inch", "in.", "in", "\"", "''"]
const all_units: List<Text> = foot_units + inch_units

// Reads feet, inches or both. A number with no unit is in feet, unless it comes after the feet.
pub fn parse(text: Str) -> Reading {
  lower = text.lower_ascii()
  (number, unit) = split_number(lower)
  if inch_units.has(unit) { return nearest_inch(to_fifths(number, 1)) }

  feet = to_fifths(number, 12)
  if unit.is_empty() { return nearest_inch(feet) }

  foot_unit = foot_units.first_where(each => unit.starts_with(each)) else fail Flaw.unreadable
  rest = unit[foot_unit.size..]
  if rest.is_empty() { return nearest_inch(feet) }

  (second_number, second_unit) = split_number(rest[rest.skip(0, separators)..])
  if number.has('.') or not (second_unit.is_empty() or inch_units.has(second_unit)) {
    fail Flaw.unreadable
  }

  inches = to_fifths(second_number, 1)
  if inches >= 12 * fifths_per_inch { fail Flaw.too_many_inches }
  nearest_inch(feet + inches)
}

pub fn is_unit(word: Str) -> Bool { all_units.has(word.lower_ascii()) }

pub fn ends_with_unit(text: Str) -> Bool {
  lower = text.lower_ascii()
  all_units.any(unit => lower.ends_with(unit))
}

// Whether two numbers may be one length. Inches don't follow a decimal.
pub fn may_be_feet_and_inches(first: Str, second: Str) -> Bool {
  has_both = foot_units.has(unit_of(first)) and inch_units.has(unit_of(second))
  (has_both and not split_number(first).0.has('.')) or lacks_a_unit(first, second)
}

// Whether two numbers may be feet and inches with only one of their units, as in 24' 6 or 24 6".
pub fn lacks_a_unit(first: Str, second: Str) -> Bool {
  (first_unit, second_unit) = (unit_of(first), unit_of(second))
  (foot_units.has(first_unit) and second_unit.is_empty())
    or (first_unit.is_empty() and inch_units.has(second_unit))
}

// All that follows the first number in a text.
fn unit_of(text: Str) -> Text { split_number(text).1.lower_ascii() }

fn split_number(text: Str) -> (Str, Str) {
  end = text.skip(0, numeral)
  (text[..end], text[end..].trim_start())
}

// Converts a decimal number of units exactly. It has to be whole inches, or tenths of a foot.
fn to_fifths(number: Str, inches_per_unit: Int) -> Int {
  (whole, after_point) = number.cut('.')
  fraction = after_point else "0"
  if not is_digits(whole) or not is_digits(fraction) { fail Flaw.unreadable }

  units = whole.to_int() else fail Flaw.too_long
  if units > max_inches { fail Flaw.too_long }

  // A twelfth that can be written as a decimal at all needs at most two places.
  places = fraction.pad_end(2, '0')
  if places[2..].bytes.any(digit => digit != '0') { fail Flaw.not_whole_inches }
  hundredths = (places[..2].to_int() else panic("two digits are a number")) * inches_per_unit
  is_tenths = inches_per_unit == 12 and places[1] == '0'
  if hundredths % 100 != 0 and not is_tenths { fail Flaw.not_whole_inches }

  (units * inches_per_unit * 100 + hundredths) * fifths_per_inch / 100
}

fn is_digits(text: Str) -> Bool { not text.is_empty() and text.skip(0, digits) == text.size }

fn nearest_inch(fifths: Int) -> Reading {
  claim succeeds == (3 <= fifths <= 5 * max_inches + 2)
  claim if succeeds { 5 * result.inches - result.rounded_by == fifths }

  // Rule 10.
  claim if succeeds and fifths % 5 == 0 { 5 * result.inches == fifths }

  if fifths == 0 { fail Flaw.zero }
  inches = Inches.of((fifths + 2) / fifths_per_inch) else fail Flaw.too_long
  Reading { inches, rounded_by: inches * fifths_per_inch - fifths }
}

// Writes a length as 24', 24'6" or 6".
pub fn show(inches: Int) -> Text {
  require inches >= 0

  if inches < 12 { return "{inches}\"" }
  if inches % 12 == 0 { "{inches / 12}'" } else { "{inches / 12}'{inches % 12}\"" }
}
