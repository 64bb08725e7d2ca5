// Tries rules 1 and 7 on cramped sketches, whose numbers are by corners, by other walls and by each
// other, and may be marked OVERALL.
import random { Rng }
import ./grid { Spot }
import ./plan
import ./sketch { Sketch }
import ./survey { Figures }
import ./testing/pages { Point, Side }
import ./testing/samples { Intent, filled_in, small_building, true_intents, type_plainly }
import ./testing/sheets { Note, Sheet }
import ./testing/surveys { Surveyed, expect_nothing_false, surveyed }

fn point(spot: Spot) -> Point { Point { row: spot.row, column: spot.column } }

// Where the thing that a measurement was given to is on the page.
fn measured(drawn: Sketch, index: Size) -> Side {
  run = drawn.measurements[index].run
  Side { from: point(drawn.corner_at[run.from]), to: point(drawn.corner_at[run.to]) }
}

test "in a cramped sketch, each number goes to the wall or the side that it's nearest" (seed: u64) {
  var rng = random.new(seed)
  (sheet, typed) = filled_in(edit rng, has_wrong_number: false)
  Surveyed { drawn, found, figures } = surveyed(sheet.text())

  expect drawn.measurements.size == typed.size
  expect Set.of(
    List.filled_by(typed.size, at => (measured(drawn, at), Int(drawn.measurements[at].inches)))
  ) == Set.of(typed.map(intent => (sheet.on_page(intent.measures(sheet)), intent.inches)))

  expect found.conflicts == []
  expect_nothing_false(sheet.building, figures)
}

test "a cramped sketch has the same figures and conflicts as a roomy one" (seed: u64) {
  var rng = random.new(seed)
  (cramped, typed) = filled_in(edit rng, has_wrong_number: rng.chance(0.5))
  var roomy = sheets.draw(edit rng, cramped.building, :roomy)
  for intent in typed {
    expect type_plainly(edit rng, edit roomy, intent, [], 10_000)
  }

  (one, other) = (surveyed(cramped.text()), surveyed(roomy.text()))
  expect Figures { ..one.figures, places: [] } == Figures { ..other.figures, places: [] }
  expect one.found.to_measure == other.found.to_measure
  expect suspects(one) == suspects(other)
}

fn suspects(outcome: Surveyed) -> Set<plan.Measurement> {
  Surveyed { drawn, found, .. } = outcome
  Set.of(found.conflicts.flat_map(each => each.members).map(index => drawn.measurements[index]))
}

// Types a few numbers with no care for whether they can be told apart. They're in reading order.
fn scatter(edit rng: Rng, edit sheet: Sheet) -> List<(Note, Intent)> {
  var notes = List<(Note, Intent)>()
  for intent in true_intents(edit rng, sheet).first_items(1 + rng.below(6)) {
    note = sheet.somewhere_near(edit rng, intent.side, intent.spelled(edit rng))
    if not sheet.has_room(note) { continue }
    sheet.write(note)
    notes.push((note, intent))
  }

  notes.sorted_by(((note, _)) => (note.at.row, note.at.column))
}

test "a number that's typed anywhere goes to a nearest wall, or is refused as unclear" (seed: u64) {
  var rng = random.new(seed)
  var sheet = sheets.draw(edit rng, small_building(edit rng), :cramped)
  notes = scatter(edit rng, edit sheet)
  drawn = sketch.read(sheet.text()) catch mistake {
    (note, _) = notes.first_where(((each, _)) => each.at == point(mistake.spot))
      else panic("only a number may be refused")
    beside = sheet.sides.filter(side => sheet.is_beside(note, side))
    expect beside.all(side => not sheet.rivals(note, side).is_empty())
    expect mistake.message.contains("is equally near") or beside.is_empty()
    return
  }

  expect drawn.typed_at.map(spot => point(spot)) == notes.map(((note, _)) => note.at)
  for index, (note, intent) in notes {
    expect drawn.measurements[index].inches == intent.inches
    nearest = sheet.sides
        .filter(side => sheet.is_beside(note, side))
        .filter_map(side => sheet.distance(note, side))
        .min()
      else sheets.reach
    expect sheet.sides.any(side => {
      reading = Intent { ..intent, side, face: sheet.face(note, side) }
      sheet.distance(note, side) is some(distance)
        and distance <= nearest
        and sheet.on_page(reading.measures(sheet)) == measured(drawn, index)
    })
  }
}

// If a tie went to whichever wall came first, turning the page over would give it to another.
test "a sketch that's upside down is read in the same way, or refused as well" (seed: u64) {
  var rng = random.new(seed)
  var sheet = sheets.draw(edit rng, small_building(edit rng), :cramped)
  _ = scatter(edit rng, edit sheet)
  flipped = Sheet { ..sheet, page: sheet.page.reversed() }
  expect stretches(sheet, row => row) == stretches(flipped, row => sheet.page.size - 1 - row)
}

// Each number's place, and the columns or the rows that it measures. It's none for a refusal.
fn stretches(sheet: Sheet, upright: fn(Int) -> Int) -> Set<(Point, plan.Axis, Int, Int)>? {
  drawn = sketch.read(sheet.text()) catch _ { return none }
  Set.of(List.filled_by(drawn.measurements.size, index => {
    at = Point { row: upright(drawn.typed_at[index].row), column: drawn.typed_at[index].column }
    Side { from, to } = measured(drawn, index)
    (one, other) = (upright(from.row), upright(to.row))
    match drawn.measurements[index].run.axis {
      :horizontal => (at, plan.Axis.horizontal, from.column, to.column)
      :vertical => (at, plan.Axis.vertical, min(one, other), max(one, other))
    }
  }))
}
