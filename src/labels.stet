// Decides what each enclosed space is, from the words inside it.
import ./lettering { Floors, Item }

pub table Kind | title: Str {
  living       | "house"
  porch        | "porch"
  garage       | "garage"
  unlabeled    | "unlabeled"
}

// `name` is the label's words as they were typed, and may be empty.
pub data Section { name: Text, kind: Kind, floors: Floors }

// A courtyard is enclosed, but isn't part of the building.
type Use = built(Kind) | courtyard

table use_of(word: Str) -> Use? {
  "house" or "living" or "home" or "dwelling" => :built(:living)
  "porch"                                     => :built(:porch)
  "garage"                                    => :built(:garage)
  "courtyard"                                 => :courtyard
  else                                        => none
}

// As in NON-LIVING.
const denials: List<Text> = ["non", "not", "no"]

// As in POOL HOUSE.
const outbuildings: List<Text> = ["pool", "hen", "green", "boat", "pump", "well"]

// Whether a word names no use because of the one before it.
fn is_canceled(previous: Str, word: Str) -> Bool {
  denials.has(previous) or (word == "house" and outbuildings.has(previous))
}

const joiners: List<Text> = ["and", "or", "to"]

// Whether a label so far ends as in ONE & or ONE AND/OR, so that a count would be its second.
fn opens_range(label: [Item]) -> Bool {
  var is_joined = false
  for item in reverse label {
    for part in reverse Item { ..item, text: item.text.replace("&", " and ") }.parts() {
      if not joiners.has(part) {
        return is_joined and lettering.number_named(part) is not none
      }

      is_joined = true
    }
  }

  false
}

// Reads the words and floors that are typed in one space. Returns none for a courtyard.
pub fn read(items: [Item]) -> Section? {
  var words = List<Text>(), use: Use? = none, floors: Floors? = none
  var last_part = ""
  for index, item in items {
    if item.meaning is :floors(count) {
      if opens_range(items[..index]) {
        fail item.mistake("is one of several counts. Draw each part as its own section")
      }

      if floors is some(earlier) and earlier != count {
        fail item.mistake("disagrees with this section's other count of floors")
      }

      floors = count
      continue
    }

    words.push(item.text)
    for part in item.parts() {
      previous = replace(edit last_part, part)
      named = use_of(part) else continue
      if is_canceled(previous, part) { continue }
      if use is some(earlier) and earlier != named {
        fail item.mistake("gives this section a second use. Is a wall missing?")
      }

      use = named
    }
  }

  if use != :built(:garage) and items.first_where(item => item.meaning is :cars) is some(item) {
    number = item.text.cut(' ').0
    fail item.mistake(
      "isn't in a garage. If {number} is a wall's length, add a second space. "
        + "Otherwise write {number}-CAR, or move it to a note"
    )
  }

  // Assessors often label a house with just its floors, but a 2 STORY BARN isn't one.
  implied: Kind = if words.is_empty() and floors is not none { :living } else { :unlabeled }
  match use else Use.built(implied) {
    :built(kind) => Section { name: words.join(" "), kind, floors: floors else 1 }
    :courtyard => none
  }
}
