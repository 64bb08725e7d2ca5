import random { Rng }
import ./characters
import ./sketch
import ./testing/pages { Point }
import ./testing/readings { reading }
import ./testing/samples
import ./testing/sheets { Note, Sheet }

fn mended(text: Str) -> Grid {
  typed = characters.read(text)
  mend_walls(typed, lettering.read(typed)).grid
}

expect mended(each("+-- 24 --+", "+---24'--+", "+ 24 ----+")) == characters.read("+--------+")
expect mended(each("+- 24.3 -+", "+-24.3'--+")) == characters.read("+--------+")
expect mended(" |\n24'\n +").at(Spot { row: 1, column: 1 }) == :bar

test "only a length in a gap becomes a wall" {
  text = each("-+ 10 +-", "| 10 |", "-- PORCH --", "--  10  --", "+\n8\n+")
  expect mended(text) == characters.read(text)
}

fn refused_at(text: Str) -> Spot? {
  typed = characters.read(text)
  items = lettering.read(typed)
  refuse_filled_walls(mend_walls(typed, items), items) catch mistake { return mistake.spot }
  none
}

test "a length that fills a wall is found, even if that leaves a loose end" {
  bent = "+--+-----+\n|  |     |\n|  + 12  |\n|        |\n+--------+"
  expect refused_at(bent.replace("12  |", "12 -+")) is none
  expect refused_at(bent.replace(" 12  |", "  12 +")) is none
  expect refused_at(bent.replace(" 12  |", " 120 +")) == Spot { row: 2, column: 5 }
}

test "outdoors reaches between corners that touch, unless they're joined" {
  text = """
    ┌──┐┌────┐
    │ ┌┘└──┐ │
    │ ├ 12 ┤ │
    │ └────┘ │
    └────────┘
    """
  expect refused_at(text) is none
  expect refused_at(text.replace("┐┌", "┬┬")) == Spot { row: 2, column: 4 }
}

fn bare_sheet(edit rng: Rng) -> Sheet {
  sheets.draw(edit rng, samples.new_building(edit rng, 2 + rng.below(3)), :cramped)
}

fn is_refused_as_gap(text: Str, note: Note) -> Bool {
  reading(text) is :refused(mistake)
    and mistake.spot == Spot { row: note.at.row, column: note.at.column }
    and mistake.message.contains("+-12-+")
}

test "no wall is lost when its length takes its place" (seed: u64) {
  var rng = random.new(seed)
  whole = bare_sheet(edit rng)
  for side in whole.sides {
    var sheet = copy whole
    note = sheet.fill_wall(side) else continue

    // With an outside wall gone, the length is outdoors.
    Point { row, column } = side.from
    (before, after) = (
      if side.is_horizontal() {
        whole.building.region(row - 1, column)
      } else {
        whole.building.region(row, column - 1)
      },
      whole.building.region(row, column),
    )

    expect is_refused_as_gap(sheet.text(), note) == (before != 0 and after != 0)
  }
}

test "a length between two corners is refused just if it's inside, and makes no wall" (seed: u64) {
  var rng = random.new(seed)
  bare = bare_sheet(edit rng)
  walls = sketch.read(bare.text()).plan
  for note in bare.gaps() {
    var sheet = copy bare
    sheet.write(note)
    expect is_refused_as_gap(sheet.text(), note) == sheet.is_inside(note.at)
    if reading(sheet.text()) is :accepted(drawn) { expect drawn.plan == walls }
  }
}
