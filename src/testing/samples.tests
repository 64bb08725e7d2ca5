// Makes up buildings that the program accepts, and measurements to type on their sketches.
import random { Rng }
import ../sketch
import ./buildings { Building, class_of, classes }
import ./pages { Side }
import ./sheets { Sheet }

// Makes a building. One with an outline inside another has to be refused, and is made again.
pub fn new_building(edit rng: Rng, size: Int) -> Building {
  loop {
    building = buildings.make(edit rng, size)
    _ = sketch.read(building.sketch(edit rng, building.sides().map(_ => none))) catch mistake {
      expect mistake.message.contains("floats inside") and has_separate_outlines(building)
      continue
    }

    return building
  }
}

fn has_separate_outlines(building: Building) -> Bool {
  sides = building.sides()
  class = classes(building, sides)
  sides.any(side => class_of(class, side.from) != class_of(class, sides[0].from))
}

// The true lengths of some of the walls.
pub fn some_numbers(edit rng: Rng, building: Building) -> List<Int?> {
  share = rng.float()
  var numbers = List<Int?>()
  for side in building.sides() {
    numbers.push(if rng.chance(share) { building.length(side) } else { none })
  }

  numbers
}

// What an assessor means to type: a length, by one face of a wall.
pub data Intent { side: Side, face: Int, is_overall: Bool, inches: Int }

pub fn Intent.measures(self, sheet: Sheet) -> Side {
  if @is_overall { sheet.whole_side(@side, @face) } else { @side }
}

pub fn Intent.spelled(self, edit rng: Rng) -> Text {
  (feet, inches) = (@inches / 12, @inches % 12)
  spellings: List<Text> = match inches {
    0 => ["{feet}", "{feet}", "{feet}'", "{feet} ft"]
    6 => ["{feet}.5", "{feet}'6\""]
    else => ["{feet}'{inches}\"", "{feet}'-{inches}\""]
  }

  spellings[rng.below(spellings.size)] + if @is_overall { " overall" } else { "" }
}

// Most of its lengths are whole feet, so that they're short enough to fit in.
pub fn small_building(edit rng: Rng) -> Building {
  building = new_building(edit rng, 1 + rng.below(4))
  unit = [12, 12, 6, 1][rng.below(4)]
  Building {
    ..building,
    xs: buildings.rising(edit rng, building.regions.size, 1, 20).map(x => x * unit),
    ys: buildings.rising(edit rng, building.regions.size, 1, 20).map(y => y * unit),
  }
}

// A true length for each wall, and for some whole sides, in no order.
pub fn true_intents(edit rng: Rng, sheet: Sheet) -> List<Intent> {
  var intents = List<Intent>()
  for side in sheet.sides {
    var intent = Intent { side, face: rng.below(3) - 1, is_overall: rng.chance(0.3), inches: 0 }
    intent.inches = sheet.building.length(intent.measures(sheet))
    intents.push(intent)
  }

  rng.shuffle(edit intents)
  intents
}

// Types a number where it's nearest its own wall, if a few tries find such a place. It may be just
// as near the walls that are `taken`. Returns whether it did.
pub fn type_plainly(
  edit rng: Rng,
  edit sheet: Sheet,
  intent: Intent,
  taken: [Side],
  tries: Int,
) -> Bool {
  for _ in 0..tries {
    note = sheet.somewhere_near(edit rng, intent.side, intent.spelled(edit rng))
    if sheet.face(note, intent.side) != intent.face or not sheet.is_beside(note, intent.side) {
      continue
    }

    is_plain = sheet.rivals(note, intent.side).all(rival => {
      rival_intent = Intent { ..intent, side: rival, face: sheet.face(note, rival) }
      rival_intent.measures(sheet) == intent.measures(sheet)
        or (taken.has(rival) and sheet.distance(note, rival) == sheet.distance(note, intent.side))
    })

    if is_plain and sheet.has_room(note) {
      sheet.write(note)
      return true
    }
  }

  false
}

// Returns the numbers that there was room for. The last to be typed are those that can only be told
// by which walls have no number yet.
fn type_all(edit rng: Rng, edit sheet: Sheet, intents: [Intent]) -> List<Intent> {
  var typed = List<Intent>(), left = List<Intent>()
  for intent in intents {
    edit list = if type_plainly(edit rng, edit sheet, intent, [], 4) { typed } else { left }
    list.push(intent)
  }

  taken = typed.map(intent => intent.measures(sheet))
  for intent in left {
    if intent.is_overall or taken.has(intent.side) { continue }
    if type_plainly(edit rng, edit sheet, intent, taken, 30) { typed.push(intent) }
  }

  typed
}

// A cramped sketch with true numbers, or with one wrong, and the numbers that are on it.
pub fn filled_in(edit rng: Rng, has_wrong_number: Bool) -> (Sheet, List<Intent>) {
  var sheet = sheets.draw(edit rng, small_building(edit rng), :cramped)
  var intents = true_intents(edit rng, sheet)
  if has_wrong_number { intents[0].inches = 12 * (1 + rng.below(40)) }
  typed = type_all(edit rng, edit sheet, intents)
  (sheet, typed)
}

pub fn any_char(edit rng: Rng, choices: Str) -> Char {
  choices.char_list()[rng.below(choices.char_count())]
}
