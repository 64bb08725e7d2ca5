// Decides what each enclosed space is, from the words inside it.
import ./floors { Quarters, one_floor }
import ./grid { Mistake }
import ./lettering { Item, has_letters }
import ./uses { Kind, Use }

// Some floors that have one use, and cover their whole section.
pub data Layer { kind: Kind, quarters: Quarters }

// `name` is the label's words as they were typed, and may be empty. The top layer comes first.
pub data Section { name: Text, layers: List<Layer> }
  where layers.any(layer => layer.kind != :basement)

pub fn Section.ground(self) -> Layer {
  @layers[find_ground(@layers) else panic("a section isn't all basement")]
}

fn find_ground(layers: [Layer]) -> Size? {
  layers.find_last_where(layer => layer.kind != :basement)
}

pub fn Section.has(self, kind: Kind) -> Bool { @layers.any(layer => layer.kind == kind) }

const joiners: List<Text> = ["&", "and", "or", "to"]

// Whether a label so far ends as in ONE & or ONE AND/OR, so that a count would be its second. A
// fraction needs nothing to join it, as in ONE 1/2 STORY.
fn opens_range(label: [Item], count: Quarters) -> Bool {
  var is_joined = count < one_floor
  for item in reverse label {
    for term in reverse item.terms() {
      word = term.lower_ascii()
      if word == "/" { continue }
      if not joiners.has(word) {
        return is_joined and lettering.number_named(word) is not none
      }

      is_joined = true
    }
  }

  false
}

// Reads the words and floors that are typed in one space. Returns none for a courtyard.
pub fn read(items: [Item]) -> Section? {
  claim if succeeds {
    if result is some(section) { stands_up(section.layers) }
  }

  refuse_other_stacking(items)

  pieces = items.flat_map(item => set_over_apart(item))
  overs = pieces.filter(piece => is_over(piece))
  wordings = pieces.split_where(piece => is_over(piece))
  for index, over in overs {
    if wordings[index].is_empty() or wordings[index + 1].is_empty() {
      fail over.mistake("needs a use on each side, as in LIVING OVER GARAGE")
    }
  }

  var layers = List<Layer>()
  for index, wording in wordings {
    layer = read_layer(wording, is_after_over: index > 0) else {
      over = overs.first() else return none
      fail over.mistake("can't be in a courtyard's label, since that's open ground")
    }

    is_after_last_over = index > 0 and index == overs.size
    if not (is_after_last_over and is_foundation(layer, wording)) { layers.push(layer) }
  }

  refuse_bad_stack(layers, wordings)
  named = items.filter(item => not overs.is_empty() or item.meaning is not :floors(_))
  Section { name: as_typed(named), layers }
}

// Whether some layer is a whole floor that's on the ground, with only a basement below it, if
// anything.
spec fn stands_up(layers: [Layer]) -> Bool {
  ground = layers.size
    - if layers.last() is some(lowest) and lowest.kind is :basement { 2 } else { 1 }
  ground >= 0
    and layers[ground].kind != :attic
    and layers[ground].quarters >= 4
    and every at in 0..=ground { layers[at].kind != :basement }
}

fn as_typed(items: [Item]) -> Text { items.map(item => item.text).join(" ") }

fn is_over(item: Item) -> Bool { item.says("over") }

const stacking_words: List<Text> = ["above", "below", "under"]

// These would be passed over, and leave two layers as one.
fn refuse_other_stacking(items: [Item]) {
  for item in items {
    if item.says_any(stacking_words) {
      fail item.mistake(
        "isn't read. Write the layers top first with OVER between them, "
          + "as in LIVING OVER GARAGE, or move it to a note"
      )
    }
  }
}

// Makes three words of LIVING-OVER-GARAGE, so that no mark can hide an OVER. An & among them is
// read as the word AND, in messages too.
fn set_over_apart(item: Item) -> List<Item> {
  if not is_over(item) { return [item] }
  item.terms().map(term => Item { ..item, text: if term == "&" { "AND" } else { term } })
}

const foundations: List<Text> = ["slab", "crawl", "crawlspace"]

// As in HOUSE OVER CRAWL SPACE, which has one layer.
fn is_foundation(layer: Layer, wording: [Item]) -> Bool {
  layer.kind is :unlabeled
    and wording.all(item => item.meaning is not :floors(_))
    and wording.any(item => item.says_any(foundations))
}

// Each layer was read from the wording with the same index.
fn refuse_bad_stack(layers: [Layer], wordings: [[Item]]) {
  claim succeeds == stands_up(layers)

  if layers.find_where(layer => layer.kind is :basement) is some(at) and at < layers.size - 1 {
    fail mistake_in(wordings[at], "has to be the lowest layer, since it's a basement")
  }

  ground = find_ground(layers)
    else fail mistake_in(wordings[0], "needs a ground floor above it, as in HOUSE OVER BASEMENT")
  if layers[ground].kind is :attic {
    fail mistake_in(wordings[ground], "needs a ground floor below it, as in ATTIC OVER HOUSE")
  }

  if layers[ground].quarters < one_floor {
    fail mistake_in(
      wordings[ground],
      "is less than the one floor that a section needs on the ground",
    )
  }
}

fn mistake_in(wording: [Item], complaint: Str) -> Mistake {
  Item { ..wording[0], text: as_typed(wording) }.mistake(complaint)
}

// Reads a label that has no OVER, or what's on one side of one. Returns none for a courtyard.
fn read_layer(items: [Item], is_after_over: Bool) -> Layer? {
  // Rule 8. Nothing that has a count of floors is left out as a courtyard.
  claim if succeeds and result is none {
    every item in items { item.meaning is not :floors(_) }
  }

  var use: Use? = none, quarters: Quarters? = none
  var parts = List<Text>(), cues = List<Cue>()
  for index, item in items {
    if item.meaning is :floors(count) {
      if opens_range(items[..index], count) {
        fail item.mistake("is one of several counts. Draw each part as its own section")
      }

      if quarters is some(earlier) and earlier != count {
        fail item.mistake("disagrees with this section's other count of floors")
      }

      quarters = count
      cues.push(Cue { role: :count, item })
      continue
    }

    for term in item.terms() {
      part = term.lower_ascii()
      if dividers.has(part) { cues.push(Cue { role: :divider, item }) }
      if not has_letters(term) { continue }

      parts.push(part)
      named = uses.last_use(parts) else continue
      if use is some(earlier) and earlier != named {
        fail item.mistake(
          "gives this section a second use. Is a wall missing? "
            + "If one is above the other, write OVER between them"
        )
      }

      use = named
      cues.push(Cue { role: :use, item: Item { ..item, text: term } })
    }
  }

  if use is not some(:built(:garage | :carport))
      and items.first_where(item => item.meaning is :cars) is some(item) {
    number = item.text.cut(' ').0
    fail item.mistake(
      "isn't in a garage or a carport. If {number} is a wall's length, add a second space. "
        + "Otherwise write {number}-CAR, or move it to a note"
    )
  }

  if quarters is not none or use is some(:built(:attic | :basement)) { refuse_vague_share(items) }

  // Assessors often label a house with just its floors, but a 2 STORY SHOP isn't one.
  is_only_floors = quarters is not none and items.all(item => item.meaning is :floors(_))
  match use else Use.built(if is_only_floors { :house } else { :unlabeled }) {
    :built(kind) => {
      if kind != :house { refuse_doubtful_count(cues, kind, is_after_over) }
      Layer { kind, quarters: quarters else one_floor }
    }
    :courtyard => {
      count = items.first_where(item => item.meaning is :floors(_)) else return none
      fail count.mistake(
        "can't be in a courtyard's label, since that's open ground. "
          + "If it's a building, write its use in place of COURTYARD. Otherwise drop the count"
      )
    }
  }
}

// Something in a layer that bears on whose floors its count is of.
data Cue { role: Role, item: Item }

type Role = count | use | divider

// As in 2 STORY WITH GARAGE. W/O begins with W/.
const dividers: List<Text> = ["with", "without", "w/", "on", "and", "no", "not", "&", "/"]

// A count alone is living space, so one that doesn't plainly go with another use may be the
// house's.
fn refuse_doubtful_count(cues: [Cue], kind: Kind, is_after_over: Bool) {
  first_use = cues.find_where(cue => cue.role is :use) else return
  use = cues[first_use].item.text
  if is_after_over and cues[first_use..].first_where(cue => cue.role is :count) is some(count) {
    fail count.item.mistake(
      "follows {use}, but may be meant for a layer above it. "
        + "Put each count just before its use, as in 2 STORY HOUSE OVER 1 STORY BASEMENT"
    )
  }

  between = cues.filter(cue => cue.role is :divider)
  var is_past_use = false
  for index, group in cues.split_where(cue => cue.role is :divider) {
    if group.any(cue => cue.role is :use) {
      is_past_use = true
    } else if group.first() is some(count) {
      fail between[if is_past_use { index - 1 } else { index }].item.mistake(
        "is between {count.item.text} and {use}. If those floors are the {kind.name}'s, "
          + "put their count just before its use. Otherwise write OVER between two layers, "
          + "or move the rest to a note"
      )
    }
  }
}

const vague_shares: List<Text> = ["half", "partial"]

// Passing over the HALF in TWO STORY AND A HALF, or the PARTIAL in PARTIAL BASEMENT, would give a
// wrong area.
fn refuse_vague_share(items: [Item]) {
  if items.first_where(item => item.says_any(vague_shares)) is some(item) {
    fail item.mistake(
      "can't be counted. Write a count such as 1 1/2 STORY, or draw that part as its own section"
    )
  }
}
