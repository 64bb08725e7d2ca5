// Decides what each enclosed space is, from the words inside it.
import ./cues
import ./floors { Quarters, one_floor }
import ./grid { Mistake }
import ./lettering { Item }
import ./uses { Kind, Use }

// Some floors that have one use, and cover their whole section.
pub data Layer { kind: Kind, quarters: Quarters }

// `name` is the label's words as they were typed, and may be empty. The top layer comes first.
pub data Section { name: Text, layers: List<Layer> }
  where layers.any(layer => layer.kind != :basement)

pub fn Section.ground(self) -> Layer {
  @layers[find_ground(@layers) else panic("a section isn't all basement")]
}

fn find_ground(layers: [Layer]) -> Size? {
  layers.find_last_where(layer => layer.kind != :basement)
}

pub fn Section.has(self, kind: Kind) -> Bool { @layers.any(layer => layer.kind == kind) }

pub type Label = section(Section) | courtyard

// Reads the words and floors that are typed in one space.
pub fn read(items: [Item]) -> Label {
  claim if succeeds {
    if result is :section(section) { stands_up(section.layers) }
  }

  refuse_other_stacking(items)

  pieces = items.flat_map(item => set_over_apart(item))
  overs = pieces.filter(piece => is_over(piece))
  wordings = pieces.split_where(piece => is_over(piece))
  for index, over in overs {
    if wordings[index].is_empty() or wordings[index + 1].is_empty() {
      fail over.mistake("needs a use on each side, as in LIVING OVER GARAGE")
    }
  }

  var layers = List<Layer>()
  for index, wording in wordings {
    (use, quarters) = read_layer(wording, is_after_over: index > 0)
    :built(kind) = use else {
      over = overs.first() else return :courtyard
      fail over.mistake("can't be in a courtyard's label, since that's open ground")
    }

    layer = Layer { kind, quarters }
    is_after_last_over = index > 0 and index == overs.size
    if not (is_after_last_over and is_foundation(layer, wording)) { layers.push(layer) }
  }

  refuse_bad_stack(layers, wordings)
  named = items.filter(item => not overs.is_empty() or item.meaning is not :floors(_))
  :section(Section { name: as_typed(named), layers })
}

// Whether some layer is a whole floor that's on the ground, with only a basement below it, if
// anything.
spec fn stands_up(layers: [Layer]) -> Bool {
  ground = layers.size
    - if layers.last() is some(lowest) and lowest.kind is :basement { 2 } else { 1 }
  ground >= 0
    and layers[ground].kind != :attic
    and layers[ground].quarters >= 4
    and every at in 0..=ground { layers[at].kind != :basement }
}

fn as_typed(items: [Item]) -> Text { items.map(item => item.text).join(" ") }

fn is_over(item: Item) -> Bool { item.says("over") }

const stacking_words: List<Text> = ["above", "below", "under"]

// These would be passed over, and leave two layers as one.
fn refuse_other_stacking(items: [Item]) {
  for item in items {
    if item.says_any(stacking_words) {
      fail item.mistake(
        "isn't read. Write the layers top first with OVER between them, "
          + "as in LIVING OVER GARAGE, or move it to a note"
      )
    }
  }
}

// Makes three words of LIVING-OVER-GARAGE, so that no mark can hide an OVER. An & among them is
// read as the word AND, in messages too.
fn set_over_apart(item: Item) -> List<Item> {
  if not is_over(item) { return [item] }
  item.terms().map(term => Item { ..item, text: if term == "&" { "AND" } else { term } })
}

const foundations: List<Text> = ["slab", "crawl", "crawlspace"]

// As in HOUSE OVER CRAWL SPACE, which has one layer.
fn is_foundation(layer: Layer, wording: [Item]) -> Bool {
  layer.kind is :unlabeled
    and wording.all(item => item.meaning is not :floors(_))
    and wording.any(item => item.says_any(foundations))
}

// Each layer was read from the wording with the same index.
fn refuse_bad_stack(layers: [Layer], wordings: [[Item]]) {
  claim succeeds == stands_up(layers)

  if layers.find_where(layer => layer.kind is :basement) is some(at) and at < layers.size - 1 {
    fail mistake_in(wordings[at], "has to be the lowest layer, since it's a basement")
  }

  ground = find_ground(layers)
    else fail mistake_in(wordings[0], "needs a ground floor above it, as in HOUSE OVER BASEMENT")
  if layers[ground].kind is :attic {
    fail mistake_in(wordings[ground], "needs a ground floor below it, as in ATTIC OVER HOUSE")
  }

  if layers[ground].quarters < one_floor {
    fail mistake_in(
      wordings[ground],
      "is less than the one floor that a section needs on the ground",
    )
  }
}

fn mistake_in(wording: [Item], complaint: Str) -> Mistake {
  Item { ..wording[0], text: as_typed(wording) }.mistake(complaint)
}

// Reads a label that has no OVER, or what's on one side of one, for its use and its floors.
fn read_layer(wording: [Item], is_after_over: Bool) -> (Use, Quarters) {
  // Rule 8. Nothing that has a count of floors is left out as a courtyard.
  claim if succeeds and result.0 is :courtyard {
    every item in wording { item.meaning is not :floors(_) }
  }

  found = cues.find(wording)
  (named, count) = cues.agree(found)
  use = named else default_use(wording)

  if use is not :built(:garage | :carport) { refuse_cars(wording) }
  if count is not none or use is :built(:attic | :basement) { refuse_vague_share(wording) }
  match use {
    :courtyard => refuse_courtyard_count(wording)
    :built(:house) => {}  // A count alone is the house's, so this one can't be another use's.
    :built(kind) => cues.refuse_doubtful_count(found, kind, is_after_over)
  }

  (use, count else one_floor)
}

// Assessors often label a house with just its floors, but a 2 STORY SHOP isn't one.
fn default_use(wording: [Item]) -> Use {
  is_only_floors = not wording.is_empty() and wording.all(item => item.meaning is :floors(_))
  :built(if is_only_floors { :house } else { :unlabeled })
}

// The number in 20 CAR PORCH may be a length.
fn refuse_cars(wording: [Item]) {
  cars = wording.first_where(item => item.meaning is :cars) else return
  number = cars.text.cut(' ').0
  fail cars.mistake(
    "isn't in a garage or a carport. If {number} is a wall's length, add a second space. "
      + "Otherwise write {number}-CAR, or move it to a note"
  )
}

fn refuse_courtyard_count(wording: [Item]) {
  claim if succeeds {
    every item in wording { item.meaning is not :floors(_) }
  }

  count = wording.first_where(item => item.meaning is :floors(_)) else return
  fail count.mistake(
    "can't be in a courtyard's label, since that's open ground. "
      + "If it's a building, write its use in place of COURTYARD. Otherwise drop the count"
  )
}

const vague_shares: List<Text> = ["half", "partial"]

// Passing over the HALF in TWO STORY AND A HALF, or the PARTIAL in PARTIAL BASEMENT, would give a
// wrong area.
fn refuse_vague_share(items: [Item]) {
  if items.first_where(item => item.says_any(vague_shares)) is some(item) {
    fail item.mistake(
      "can't be counted. Write a count such as 1 1/2 STORY, or draw that part as its own section"
    )
  }
}
