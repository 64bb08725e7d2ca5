// Reads back the reports on made-up buildings, and compares them with their surveys.
import random { Rng }
import ./grid
import ./testing/buildings { Building }
import ./testing/pages { Side }
import ./testing/samples
import ./testing/sheets { Sheet }
import ./testing/surveys { Surveyed, expect_nothing_false, surveyed }

// `blocks` are the report's paragraphs, and `is_true` is set if no wrong number was typed.
data Printed {
  sheet: Sheet,
  drawn: Sketch,
  found: Survey,
  figures: Figures,
  blocks: List<Text>,
  is_true: Bool,
}

fn random_report(seed: u64) -> Printed {
  var rng = random.new(seed)
  is_true = rng.chance(0.4)
  (sheet, _) = samples.filled_in(edit rng, has_wrong_number: not is_true)
  Surveyed { drawn, found, figures } = surveyed(sheet.text())
  blocks: List<Text> = write(drawn, found, 80).split_text("\n\n").map(block => "{block}")
  Printed { sheet, drawn, found, figures, blocks, is_true }
}

// The rows of each block that has this heading, as cells with " / " between them.
fn Printed.tables(self, heading: Str) -> List<List<Text>> {
  @blocks
    .filter(block => block.starts_with("{heading}\n"))
    .map(block => { block.lines()[1..].map(line => cells(line)) })
}

fn cells(line: Str) -> Text {
  line.split_text("  ").map(cell => cell.trim()).filter(cell => cell != "").join(" / ")
}

fn Printed.rows(self, heading: Str) -> List<Text> {
  [rows] = @tables(heading) else panic("there's one of these")
  rows
}

fn in_inches(area: Area) -> Text {
  match area {
    :known(inches) => Int(inches).with_commas()
    :disputed => "conflict"
    :unknown => "unknown"
  }
}

fn in_feet(area: Area, per_foot: F64 = 144.0) -> Text {
  :known(inches) = area else return in_inches(area)
  hundredths = Int((F64(inches) * 100.0 / per_foot).round().to_int() else panic("it's small"))
  "{(hundredths / 100).with_commas()}.{(hundredths % 100).zero_pad(2)}"
}

// Sections are numbered in reading order.
fn name_of(building: Building, region: Int) -> Text? {
  number = (try building.built().find(region)) + 1
  word = building.rooms[region].word
  if word == "UNLABELED" { "[{number}]" } else { "[{number}] {word}" }
}

const uses = "house porch garage deck patio carport outbuilding attic basement unlabeled"

test "the printed areas are the survey's" (seed: u64) {
  printed = random_report(seed)
  Printed { figures, sheet, .. } = printed
  building = sheet.building
  if printed.is_true { expect_nothing_false(building, figures) }

  var totals: List<Text> = ["Ground sq ft / All floors sq ft"]
  for index, use in uses.words().list() {
    if index >= 3 and building.rooms.all(room => room.word != use.upper_ascii()) { continue }
    total = figures.totals[index]
    expect total.kind.name == use
    totals.push("{use} / {in_feet(total.ground)} / {in_feet(total.quarter_floors, 576.0)}")
  }

  expect printed.rows("AREAS") == totals

  var sections: List<Text> = ["Use / Floors / Ground sq ft / Ground sq in"], notes = List<Text>()
  for index, region in building.built() {
    name = name_of(building, region) else panic("it's built")
    room = building.rooms[region]
    area = figures.sections[index]
    sections.push(
      "{name} / {room.word.lower_ascii()} / {room.floors()} / {in_feet(area)} / {in_inches(area)}"
    )
    if room.word == "UNLABELED" {
      notes.push("{name} needs a use, such as HOUSE, PORCH, GARAGE, OUTBUILDING or COURTYARD.")
    }
  }

  sections.push("Footprint / {in_feet(figures.footprint)} / {in_inches(figures.footprint)}")
  expect printed.rows("SECTIONS") == sections + notes

  // The exit code is 0 just when the report has nothing to ask for that an area needs.
  has_gap = (totals + sections).any(row => row.contains("unknown") or row.contains("conflict"))
  expect is_finished(printed.drawn.plan, printed.found)
    == (not has_gap and notes.is_empty() and printed.tables("CONFLICT").is_empty())
}

test "with layers, the printed totals are the true ones" (seed: u64) {
  var rng = random.new(seed)
  building = samples.new_building(edit rng, 1 + rng.below(4))
  numbers: List<Int?> = building.sides().map(side => some(building.length(side)))
  Surveyed { drawn, found, .. } = surveyed(building.sketch(edit rng, numbers))

  var totals: List<Text> = ["AREAS", "Ground sq ft / All floors sq ft"]
  for index, use in uses.words().list() {
    (ground, quarters) =
      (building.ground(use.upper_ascii()), building.quarter_floors(use.upper_ascii()))
    if index >= 3 and quarters == 0 { continue }
    totals.push("{use} / {in_feet(:known(ground))} / {in_feet(:known(quarters), 576.0)}")
  }

  expect write(drawn, found, 80).cut_text("\n\n").0.lines().map(line => cells(line)) == totals
  expect is_finished(drawn.plan, found)
}

// What's on the two sides of a wall, in the report's words.
fn lies(building: Building, side: Side) -> Text {
  (row, column) = (side.from.row, side.from.column)
  after = name_of(building, building.region(row, column))
  (before, near, far) = if side.is_horizontal() {
    (name_of(building, building.region(row - 1, column)), "top", "bottom")
  } else {
    (name_of(building, building.region(row, column - 1)), "left", "right")
  }

  match (before, after) {
    (some(one), some(other)) => "between {one} and {other}"
    (some(one), none) => "{far} of {one}"
    (none, some(other)) => "{near} of {other}"
    (none, none) => "outdoors"
  }
}

// Corners are lettered in reading order, and these buildings have no more than 25.
fn letters(run: plan.Run) -> Text { "{Char(u8('A' + run.from))}-{Char(u8('A' + run.to))}" }

fn place(spot: grid.Spot) -> Text { "line {spot.row + 1}, column {spot.column + 1}" }

test "the printed walls are the survey's, and every number is listed" (seed: u64) {
  printed = random_report(seed)
  Printed { drawn, found, figures, sheet, .. } = printed
  numbers = List.filled_by(drawn.measurements.size, index => index)

  var rows = List<Text>()
  for index, side in sheet.sides {
    run = drawn.plan.walls[index].run
    figure: Text = match figures.lengths[index] {
      :measured(inches) | :deduced(inches) => length.show(inches)
      :disputed => "conflict"
      :unknown => "unknown"
    }

    spots = numbers
      .filter(number => drawn.measurements[number].run == run)
      .map(number => place(drawn.typed_at[number]))
    source: Text = if not spots.is_empty() {
      " / typed at {spots.join(" and ")}"
    } else if figures.lengths[index] is :deduced(_) {
      " / deduced"
    } else {
      ""
    }

    rows.push("{letters(run)} / {figure} / {lies(sheet.building, side)}{source}")
  }

  for number, each in drawn.measurements {
    if drawn.plan.walls.any(wall => wall.run == each.run) { continue }
    is_disputed = found.conflicts.any(conflict => conflict.members.has(number))
    figure: Text = if is_disputed { "conflict" } else { length.show(each.inches) }
    rows.push("{letters(each.run)} / {figure} / overall / typed at {place(drawn.typed_at[number])}")
  }

  expect printed.rows("WALLS") == rows

  asked = found.to_measure.map(wall => {
    start = sheet.on_page(sheet.sides[wall]).from
    "{letters(drawn.plan.walls[wall].run)} / {lies(sheet.building, sheet.sides[wall])}"
      + " / starts at line {start.row + 1}, column {start.column + 1}"
  })

  expect printed.tables("STILL TO MEASURE").flat_map(table => copy table[1..]) == asked
}

test "each conflict's numbers are printed in one block, and no others are" (seed: u64) {
  printed = random_report(seed)
  Printed { drawn, found, .. } = printed
  conflicts = found.conflicts.map(conflict => conflict.members.map(number => {
    each = drawn.measurements[number]
    "{letters(each.run)} / {length.show(each.inches)} / {place(drawn.typed_at[number])}"
  }))

  blocks = printed.tables("CONFLICT").map(rows => rows.filter(row => row.contains(" / ")))
  expect conflicts.all(members => blocks.any(block => members.all(member => block.has(member))))
  expect blocks.flat_map(block => block).sorted()
    == Set.of(conflicts.flat_map(members => members)).keys().sorted()
}
