// Decides what each enclosed space is, from the words inside it.
import ./floors { Quarters, one_floor }
import ./lettering { Item }

// The report's totals come in this order. Most are left out of it unless the sketch has that use.
pub table Kind | title: Str    | is_always_listed: Bool {
  living       | "house"       | true
  porch        | "porch"       | true
  garage       | "garage"      | true
  deck         | "deck"        | false
  patio        | "patio"       | false
  carport      | "carport"     | false
  outbuilding  | "outbuilding" | false
  unlabeled    | "unlabeled"   | false
}

// `name` is the label's words as they were typed, and may be empty.
pub data Section { name: Text, kind: Kind, quarters: Quarters }

// A courtyard is enclosed, but isn't part of the building.
type Use = built(Kind) | courtyard

table use_of(word: Str) -> Use? {
  "house" or "living" or "home" or "dwelling" => :built(:living)
  "porch"                                     => :built(:porch)
  "garage"                                    => :built(:garage)
  "deck"                                      => :built(:deck)
  "patio"                                     => :built(:patio)
  "carport"                                   => :built(:carport)
  "outbuilding" or "shed" or "barn"           => :built(:outbuilding)
  "courtyard"                                 => :courtyard
  else                                        => none
}

// As in NON-LIVING.
const denials: List<Text> = ["non", "not", "no"]

// As in POOL HOUSE or POOLHOUSE.
const outbuildings: List<Text> = ["pool", "hen", "green", "boat", "pump", "well"]

// The use that a label so far ends with, unless the word before it denies it.
fn last_use(parts: [Text]) -> Use? {
  word = try parts.last()
  (use, length): (Use?, Int) = if parts is [.., first, "house"] and outbuildings.has(first) {
    (:built(:outbuilding), 2)
  } else if word.strip_suffix("house") is some(first) and outbuildings.has(first) {
    (:built(:outbuilding), 1)
  } else {
    (use_of(word), 1)
  }

  if parts[..parts.size - length].last() is some(previous) and denials.has(previous) { return none }
  use
}

const joiners: List<Text> = ["and", "or", "to"]

// Whether a label so far ends as in ONE & or ONE AND/OR, so that a count would be its second. A
// fraction needs nothing to join it, as in ONE 1/2 STORY.
fn opens_range(label: [Item], count: Quarters) -> Bool {
  var is_joined = count < one_floor
  for item in reverse label {
    for part in reverse Item { ..item, text: item.text.replace("&", " and ") }.parts() {
      if not joiners.has(part) {
        return is_joined and lettering.number_named(part) is not none
      }

      is_joined = true
    }
  }

  false
}

// Reads the words and floors that are typed in one space. Returns none for a courtyard.
pub fn read(items: [Item]) -> Section? {
  var words = List<Text>(), use: Use? = none, quarters: Quarters? = none
  var parts = List<Text>()
  for index, item in items {
    if item.meaning is :floors(count) {
      if opens_range(items[..index], count) {
        fail item.mistake("is one of several counts. Draw each part as its own section")
      }

      if quarters is some(earlier) and earlier != count {
        fail item.mistake("disagrees with this section's other count of floors")
      }

      quarters = count
      continue
    }

    words.push(item.text)
    for part in item.parts() {
      parts.push(part)
      named = last_use(parts) else continue
      if use is some(earlier) and earlier != named {
        fail item.mistake("gives this section a second use. Is a wall missing?")
      }

      use = named
    }
  }

  if use is not some(:built(:garage | :carport))
      and items.first_where(item => item.meaning is :cars) is some(item) {
    number = item.text.cut(' ').0
    fail item.mistake(
      "isn't in a garage or a carport. If {number} is a wall's length, add a second space. "
        + "Otherwise write {number}-CAR, or move it to a note"
    )
  }

  if quarters is not none { refuse_vague_share(items) }

  // Assessors often label a house with just its floors, but a 2 STORY SHOP isn't one.
  implied: Kind = if words.is_empty() and quarters is not none { :living } else { :unlabeled }
  :built(kind) = (use else Use.built(implied)) else return none
  if items.first_where(item => item.meaning is :floors(count) and count < one_floor) is some(item) {
    fail item.mistake("is less than the one floor that a section needs on the ground")
  }

  Section { name: words.join(" "), kind, quarters: quarters else one_floor }
}

// In TWO STORY AND A HALF, passing over the last word would give a wrong area.
fn refuse_vague_share(items: [Item]) {
  if items.first_where(item => item.parts().any(part => part is "half" | "partial")) is some(item) {
    fail item.mistake(
      "can't be counted. Write a count such as 1 1/2 STORY, or draw that part as its own section"
    )
  }
}
