// Decides what each enclosed space is, from the words inside it.
import ./lettering { Floors, Item }

// The report's totals come in this order. Most are left out of it unless the sketch has that use.
pub table Kind | title: Str    | is_always_listed: Bool {
  living       | "house"       | true
  porch        | "porch"       | true
  garage       | "garage"      | true
  deck         | "deck"        | false
  patio        | "patio"       | false
  carport      | "carport"     | false
  outbuilding  | "outbuilding" | false
  unlabeled    | "unlabeled"   | false
}

// `name` is the label's words as they were typed, and may be empty.
pub data Section { name: Text, kind: Kind, floors: Floors }

// A courtyard is enclosed, but isn't part of the building.
type Use = built(Kind) | courtyard

table use_of(word: Str) -> Use? {
  "house" or "living" or "home" or "dwelling" => :built(:living)
  "porch"                                     => :built(:porch)
  "garage"                                    => :built(:garage)
  "deck"                                      => :built(:deck)
  "patio"                                     => :built(:patio)
  "carport"                                   => :built(:carport)
  "outbuilding" or "shed" or "barn"           => :built(:outbuilding)
  "courtyard"                                 => :courtyard
  else                                        => none
}

// As in NON-LIVING.
const denials: List<Text> = ["non", "not", "no"]

// As in POOL HOUSE or POOLHOUSE.
const outbuildings: List<Text> = ["pool", "hen", "green", "boat", "pump", "well"]

// The use that a label so far ends with, unless the word before it denies it.
fn last_use(parts: [Text]) -> Use? {
  word = try parts.last()
  (use, length): (Use?, Int) = if parts is [.., first, "house"] and outbuildings.has(first) {
    (:built(:outbuilding), 2)
  } else if word.strip_suffix("house") is some(first) and outbuildings.has(first) {
    (:built(:outbuilding), 1)
  } else {
    (use_of(word), 1)
  }

  if parts[..parts.size - length].last() is some(previous) and denials.has(previous) { return none }
  use
}

const joiners: List<Text> = ["and", "or", "to"]

// Whether a label so far ends as in ONE & or ONE AND/OR, so that a count would be its second.
fn opens_range(label: [Item]) -> Bool {
  var is_joined = false
  for item in reverse label {
    for part in reverse Item { ..item, text: item.text.replace("&", " and ") }.parts() {
      if not joiners.has(part) {
        return is_joined and lettering.number_named(part) is not none
      }

      is_joined = true
    }
  }

  false
}

// Reads the words and floors that are typed in one space. Returns none for a courtyard.
pub fn read(items: [Item]) -> Section? {
  var words = List<Text>(), use: Use? = none, floors: Floors? = none
  var parts = List<Text>()
  for index, item in items {
    if item.meaning is :floors(count) {
      if opens_range(items[..index]) {
        fail item.mistake("is one of several counts. Draw each part as its own section")
      }

      if floors is some(earlier) and earlier != count {
        fail item.mistake("disagrees with this section's other count of floors")
      }

      floors = count
      continue
    }

    words.push(item.text)
    for part in item.parts() {
      parts.push(part)
      named = last_use(parts) else continue
      if use is some(earlier) and earlier != named {
        fail item.mistake("gives this section a second use. Is a wall missing?")
      }

      use = named
    }
  }

  if use is not some(:built(:garage | :carport))
      and items.first_where(item => item.meaning is :cars) is some(item) {
    number = item.text.cut(' ').0
    fail item.mistake(
      "isn't in a garage or a carport. If {number} is a wall's length, add a second space. "
        + "Otherwise write {number}-CAR, or move it to a note"
    )
  }

  // Assessors often label a house with just its floors, but a 2 STORY SHOP isn't one.
  implied: Kind = if words.is_empty() and floors is not none { :living } else { :unlabeled }
  match use else Use.built(implied) {
    :built(kind) => Section { name: words.join(" "), kind, floors: floors else 1 }
    :courtyard => none
  }
}
