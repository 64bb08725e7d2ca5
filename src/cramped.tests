// Tries rules 1 and 7 on cramped sketches, whose numbers are by corners, by other walls and by each
// other, and may be marked OVERALL.
import random { Rng }
import ./buildings { Building, Point, Side }
import ./grid { Spot }
import ./model
import ./sheets { Note, Sheet }
import ./sketch { Sketch }
import ./survey { Figures, Survey }
import ./plan

// What an assessor means to type: a length, by one face of a wall.
pub data Intent { side: Side, face: Int, is_overall: Bool, inches: Int }

fn Intent.measures(self, sheet: Sheet) -> Side {
  if @is_overall { sheet.whole_side(@side, @face) } else { @side }
}

fn Intent.spelled(self, edit rng: Rng) -> Text {
  (feet, inches) = (@inches / 12, @inches % 12)
  spellings: List<Text> = match inches {
    0 => ["{feet}", "{feet}", "{feet}'", "{feet} ft"]
    6 => ["{feet}.5", "{feet}'6\""]
    else => ["{feet}'{inches}\"", "{feet}'-{inches}\""]
  }

  spellings[rng.below(spellings.size)] + if @is_overall { " overall" } else { "" }
}

// Most of its lengths are whole feet, so that they're short enough to fit in.
fn small_building(edit rng: Rng) -> Building {
  building = model.new_building(edit rng, 1 + rng.below(4))
  unit = [12, 12, 6, 1][rng.below(4)]
  Building {
    ..building,
    xs: buildings.rising(edit rng, building.regions.size, 1, 20).map(x => x * unit),
    ys: buildings.rising(edit rng, building.regions.size, 1, 20).map(y => y * unit),
  }
}

// A true length for each wall, and for some whole sides, in no order.
fn true_intents(edit rng: Rng, sheet: Sheet) -> List<Intent> {
  var intents = List<Intent>()
  for side in sheet.sides {
    var intent = Intent { side, face: rng.below(3) - 1, is_overall: rng.chance(0.3), inches: 0 }
    intent.inches = sheet.building.length(intent.measures(sheet))
    intents.push(intent)
  }

  rng.shuffle(edit intents)
  intents
}

// Types a number where it's nearest its own wall, if a few tries find such a place. It may be just
// as near the walls that are `taken`. Returns whether it did.
fn type_plainly(
  edit rng: Rng,
  edit sheet: Sheet,
  intent: Intent,
  taken: [Side],
  tries: Int,
) -> Bool {
  for _ in 0..tries {
    note = sheet.somewhere_near(edit rng, intent.side, intent.spelled(edit rng))
    if sheet.face(note, intent.side) != intent.face or not sheet.is_beside(note, intent.side) {
      continue
    }

    is_plain = sheet.rivals(note, intent.side).all(rival => {
      rival_intent = Intent { ..intent, side: rival, face: sheet.face(note, rival) }
      rival_intent.measures(sheet) == intent.measures(sheet)
        or (taken.has(rival) and sheet.distance(note, rival) == sheet.distance(note, intent.side))
    })

    if is_plain and sheet.has_room(note) {
      sheet.write(note)
      return true
    }
  }

  false
}

// Returns the numbers that there was room for. The last to be typed are those that can only be told
// by which walls have no number yet.
fn type_all(edit rng: Rng, edit sheet: Sheet, intents: [Intent]) -> List<Intent> {
  var typed = List<Intent>(), left = List<Intent>()
  for intent in intents {
    edit list = if type_plainly(edit rng, edit sheet, intent, [], 4) { typed } else { left }
    list.push(intent)
  }

  taken = typed.map(intent => intent.measures(sheet))
  for intent in left {
    if intent.is_overall or taken.has(intent.side) { continue }
    if type_plainly(edit rng, edit sheet, intent, taken, 30) { typed.push(intent) }
  }

  typed
}

fn point(spot: Spot) -> Point { Point { row: spot.row, column: spot.column } }

// Where the thing that a measurement was given to is on the page.
fn measured(drawn: Sketch, index: Size) -> Side {
  run = drawn.measurements[index].run
  Side { from: point(drawn.corner_at[run.from]), to: point(drawn.corner_at[run.to]) }
}

pub fn surveyed(drawn: Sketch) -> (Survey, Figures) {
  found = survey.make(drawn.plan, drawn.measurements, survey.usual_tries(drawn.plan))
  (found, found.figures else panic("it ran out of tries"))
}

// A cramped sketch with true numbers, or with one wrong, and the numbers that are on it.
pub fn filled_in(edit rng: Rng, has_wrong_number: Bool) -> (Sheet, List<Intent>) {
  var sheet = sheets.draw(edit rng, small_building(edit rng), :cramped)
  var intents = true_intents(edit rng, sheet)
  if has_wrong_number { intents[0].inches = 12 * (1 + rng.below(40)) }
  typed = type_all(edit rng, edit sheet, intents)
  (sheet, typed)
}

test "in a cramped sketch, each number goes to the wall or the side that it's nearest" (seed: u64) {
  var rng = random.new(seed)
  (sheet, typed) = filled_in(edit rng, has_wrong_number: false)
  drawn = sketch.read(sheet.text())

  expect drawn.measurements.size == typed.size
  expect Set.of(
    List.filled_by(typed.size, at => (measured(drawn, at), Int(drawn.measurements[at].inches)))
  ) == Set.of(typed.map(intent => (sheet.on_page(intent.measures(sheet)), intent.inches)))

  (found, figures) = surveyed(drawn)
  expect found.conflicts == []
  model.expect_nothing_false(sheet.building, figures)
}

test "a cramped sketch has the same figures and conflicts as a roomy one" (seed: u64) {
  var rng = random.new(seed)
  (cramped, typed) = filled_in(edit rng, has_wrong_number: rng.chance(0.5))
  var roomy = sheets.draw(edit rng, cramped.building, :roomy)
  for intent in typed {
    expect type_plainly(edit rng, edit roomy, intent, [], 10_000)
  }

  (one, other) = (sketch.read(cramped.text()), sketch.read(roomy.text()))
  (one_found, one_figures) = surveyed(one)
  (other_found, other_figures) = surveyed(other)
  expect Figures { ..one_figures, places: [] } == Figures { ..other_figures, places: [] }
  expect one_found.to_measure == other_found.to_measure
  expect suspects(one, one_found) == suspects(other, other_found)
}

fn suspects(drawn: Sketch, found: Survey) -> Set<plan.Measurement> {
  Set.of(found.conflicts.flat_map(each => each.members).map(index => drawn.measurements[index]))
}

// Types a few numbers with no care for whether they can be told apart. They're in reading order.
fn scatter(edit rng: Rng, edit sheet: Sheet) -> List<(Note, Intent)> {
  var notes = List<(Note, Intent)>()
  for intent in true_intents(edit rng, sheet).first_items(1 + rng.below(6)) {
    note = sheet.somewhere_near(edit rng, intent.side, intent.spelled(edit rng))
    if not sheet.has_room(note) { continue }
    sheet.write(note)
    notes.push((note, intent))
  }

  notes.sorted_by(((note, _)) => (note.at.row, note.at.column))
}

test "a number that's typed anywhere goes to a nearest wall, or is refused as unclear" (seed: u64) {
  var rng = random.new(seed)
  var sheet = sheets.draw(edit rng, small_building(edit rng), :cramped)
  notes = scatter(edit rng, edit sheet)
  drawn = sketch.read(sheet.text()) catch mistake {
    (note, _) = notes.first_where(((each, _)) => each.at == point(mistake.spot))
      else panic("only a number may be refused")
    beside = sheet.sides.filter(side => sheet.is_beside(note, side))
    expect beside.all(side => not sheet.rivals(note, side).is_empty())
    expect mistake.message.contains("is equally near") or beside.is_empty()
    return
  }

  expect drawn.typed_at.map(spot => point(spot)) == notes.map(((note, _)) => note.at)
  for index, (note, intent) in notes {
    expect drawn.measurements[index].inches == intent.inches
    nearest = sheet.sides
        .filter(side => sheet.is_beside(note, side))
        .filter_map(side => sheet.distance(note, side))
        .min()
      else sheets.reach
    expect sheet.sides.any(side => {
      reading = Intent { ..intent, side, face: sheet.face(note, side) }
      sheet.distance(note, side) is some(distance)
        and distance <= nearest
        and sheet.on_page(reading.measures(sheet)) == measured(drawn, index)
    })
  }
}

// If a tie went to whichever wall came first, turning the page over would give it to another.
test "a sketch that's upside down is read in the same way, or refused as well" (seed: u64) {
  var rng = random.new(seed)
  var sheet = sheets.draw(edit rng, small_building(edit rng), :cramped)
  _ = scatter(edit rng, edit sheet)
  flipped = Sheet { ..sheet, page: sheet.page.reversed() }
  expect stretches(sheet, row => row) == stretches(flipped, row => sheet.page.size - 1 - row)
}

// Each number's place, and the columns or the rows that it measures. It's none for a refusal.
fn stretches(sheet: Sheet, upright: fn(Int) -> Int) -> Set<(Point, plan.Axis, Int, Int)>? {
  drawn = sketch.read(sheet.text()) catch _ { return none }
  Set.of(List.filled_by(drawn.measurements.size, index => {
    at = Point { row: upright(drawn.typed_at[index].row), column: drawn.typed_at[index].column }
    Side { from, to } = measured(drawn, index)
    (one, other) = (upright(from.row), upright(to.row))
    match drawn.measurements[index].run.axis {
      :horizontal => (at, plan.Axis.horizontal, from.column, to.column)
      :vertical => (at, plan.Axis.vertical, min(one, other), max(one, other))
    }
  }))
}
