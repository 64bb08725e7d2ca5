// Draws the same building's walls in different ways, each of which has to be read alike or refused.
import random { Rng }
import ./characters
import ./grid { Mistake, Spot }
import ./sketch
import ./testing/pages { Point, Side, box_shapes, redrawn }
import ./testing/samples
import ./testing/sheets { Note, Sheet }

test "each box-drawing character is read as the plain one of its shape, or refused where it is" {
  char = Char.of(u32(each(0x2500..0x2580))) else panic("it's a character")
  if box_shapes.first_where(shape => shape.contains("{char}")) is some(shape) {
    plain = shape.char_list()[0]
    expect characters.read("2{char}STORY {char}") == characters.read("2{plain}STORY {plain}")
  } else {
    expect characters.read("\n| HOUSE{char}") fails Mistake { spot: Spot { row: 1, column: 7 }, .. }
  }

  expect characters.read("|# {char}") == characters.read("|")
}

fn any_char(edit rng: Rng, choices: Str) -> Char {
  choices.char_list()[rng.below(choices.char_count())]
}

test "which box-drawing lines the walls are in never changes what's read" (seed: u64) {
  var rng = random.new(seed)
  (sheet, _) = samples.filled_in(edit rng, has_wrong_number: false)
  var changes = Map<Point, Char>()
  for cell, arms in sheet.arms() { changes[cell] = any_char(edit rng, box_shapes[arms]) }
  expect sketch.read(redrawn(sheet.page, changes)) == sketch.read(sheet.text())
}

// Rule 12. The sheet's numbers are anywhere, and one more is right between two of its corners.
test "corners that are drawn with - or | are read as pluses are, wherever a length is" (seed: u64) {
  var rng = random.new(seed)
  for _ in 0..10 {
    var sheet = samples.filled_in(edit rng, has_wrong_number: false).0
    if rng.choice(sheet.gaps()) is some(note) { sheet.write(note) }

    var changes = Map<Point, Char>()
    for cell, _ in sheet.arms() {
      if not sheet.may_lose_plus(cell) { continue }

      // The dash in 12'-8 is part of one length.
      west = sheet.page[cell.row][..cell.column].trim_end()
      is_after_feet = west.ends_with("'") or west.ends_with("ft")
      changes[cell] = any_char(edit rng, if is_after_feet { "|" } else { "-|" })
    }

    expect reading(redrawn(sheet.page, changes)) == reading(sheet.text())
  }
}

type Reading = accepted(sketch.Sketch) | refused(Mistake)

fn reading(text: Str) -> Reading {
  :accepted(sketch.read(text) catch mistake { return :refused(mistake) })
}

test "a corner that's drawn with - or | is read as a plus, with a length in the wall next to it" {
  corner = each("-", "|")
  text = each(
    "+-----+\n12    |\n|     |\n+-----+",
    "+-----+\n|     |\n12    |\n+-----+",
    "+ 12 -+\n|     |\n+--12 +",
    "+-------+\n|       |\n+ 12 ---+\n|       |\n+-------+",
    "+-----+-----+\n|     8     |\n|     |     |\n+-----+-----+",
    "+--+ 12 +--+\n|  8    6  |\n|  |    |  |\n|  +----+  |\n|          |\n+----------+",
    "+--- 12 + 14 ---+\n|       |       |\n+-------+-------+",
    "+-----16+8'-----+\n|       |       |\n+-------+-------+",
    "+-----16+8'-----+\n|       9       |\n|       |       |\n+-------+-------+",
    "+----------+\n|          |\n+-12+PORCH |\n|   |      |\n+---+------+",
  )
  expect sketch.read(text.replace("+", corner)) == sketch.read(text)
}

expect sketch.read("-----12'-18-----\n|       |      |\n----------------") fails Mistake { .. }

test "the dash in feet and inches is no corner, even if a wall meets it" {
  text = each(
    "+- 24'-6\" ------------+\n|     |               |\n+-----+---------------+",
    "   +---+\n   |   |\n24'-6\" |\n   |   |\n   +---+",
  )
  expect sketch.read(text).measurements.map(each => each.inches) == [294]
}

fn bare_sheet(edit rng: Rng) -> Sheet {
  sheets.draw(edit rng, samples.new_building(edit rng, 2 + rng.below(3)), :cramped)
}

fn is_refused_as_gap(text: Str, note: Note) -> Bool {
  reading(text) is :refused(mistake)
    and mistake.spot == Spot { row: note.at.row, column: note.at.column }
    and mistake.message.contains("+-12-+")
}

test "no wall is lost when its length takes its place" (seed: u64) {
  var rng = random.new(seed)
  whole = bare_sheet(edit rng)
  for side in whole.sides {
    var sheet = copy whole
    note = sheet.fill_wall(side) else continue

    // With an outside wall gone, the length is outdoors.
    Point { row, column } = side.from
    (before, after) = (
      if side.is_horizontal() {
        whole.building.region(row - 1, column)
      } else {
        whole.building.region(row, column - 1)
      },
      whole.building.region(row, column),
    )

    expect is_refused_as_gap(sheet.text(), note) == (before != 0 and after != 0)
  }
}

test "a length between two corners is refused just if it's inside, and makes no wall" (seed: u64) {
  var rng = random.new(seed)
  bare = bare_sheet(edit rng)
  walls = sketch.read(bare.text()).plan
  for note in bare.gaps() {
    var sheet = copy bare
    sheet.write(note)
    expect is_refused_as_gap(sheet.text(), note) == sheet.is_inside(note.at)
    if reading(sheet.text()) is :accepted(drawn) { expect drawn.plan == walls }
  }
}

// A box with a number in each place that it can go: beside its top, in it, beside its left side,
// and in that with any one of its characters on the wall.
fn boxes_with(number: Str) -> List<Text> {
  (size, margin) = (number.char_count(), " ".repeat(24))
  (edge, side) = ("{margin}+{"-".repeat(40)}+\n", "{margin}|{" ".repeat(40)}|\n")
  var boxes: List<Text> = ["{margin}    {number}\n{edge}{side}{edge}"]
  for padded in ["-{number}", "- {number} ", " {number}"] {
    boxes.push("{margin}+{padded.pad_end(40, '-')}+\n{side}{edge}")
  }

  for start in 23 - size..=24 {
    var line = " ".repeat(start) + number
    if start + size <= 24 { line = line.pad_end(24) + "|" }
    boxes.push("{edge}{side}{line.pad_end(65)}|\n{side}{edge}")
  }

  boxes
}

const spaced_dashes: List<Text> = ["-", " - ", "- ", " -", "─ ", " ═", "– ", " –"]

// Rule 10.
test "feet and inches with a dash are one length, wherever they are and however it's spaced" {
  (feet, inches, total) = each(
    ("24'", "6\"", 294),
    ("24’", "6''", 294),
    ("24 ft", "6 in", 294),
    ("24FT.", "11 inches", 299),
    ("(24'", "0\")", 288),
    ("0'", "6\" overall", 6),
  )

  for text in boxes_with(feet + each(spaced_dashes) + inches) {
    drawn = sketch.read(text)
    expect drawn.measurements.map(each => each.inches) == [total] and drawn.plan.walls.size == 4
  }
}

test "feet and inches with a space by their dash are refused unless they have both marks" {
  (feet, inches) = each(("24'", "6"), ("24", "6\""), ("24 ft", "6 overall"), ("24", "6 in"))
  for text in boxes_with(feet + each(spaced_dashes[1..]) + inches) {
    expect reading(text) is :refused(mistake) and not mistake.message.contains("stops here")
  }
}

test "a dash is a wall if it's at a corner, or between lengths that aren't feet and inches" {
  line = each("12- 12", "12' -12'", "6\"- 6\"", "7'3\" -7'3", "24.5'- 6\"")
  expect sketch.read(boxes_with(line)[1]).measurements.size == 2

  text = "+--- 24'+ 6 ----+\n|       |       |\n+-------+-------+"
  expect sketch.read(text.replace("+", "-")) == sketch.read(text)
}

// Where a sketch is refused for a line of marks, if it is.
fn stray_line_at(text: Str) -> Spot? {
  :refused(mistake) = reading(text) else return none
  if mistake.message.contains("use - and |") { mistake.spot } else { none }
}

const other_marks = `:.=–—_~*!/\,;?^<>@$%&¦·•…≡▪`

test "no wall is lost when it's drawn in some other mark" (seed: u64) {
  var rng = random.new(seed)
  var sheet = sheets.draw(edit rng, samples.new_building(edit rng, 1 + rng.below(3)), :roomy)
  Side { from, to } = sheet.on_page(sheet.sides[rng.below(sheet.sides.size)])
  cells = sheet.arms().keys().filter(cell => {
    from.row <= cell.row <= to.row
      and from.column <= cell.column <= to.column
      and cell != from
      and cell != to
  })

  // It may have single blanks anywhere. A length leaves room for a first mark that isn't its own
  // punctuation, as the ? in ?12 is.
  number = ["8", "12'", "24.5", "24'- 6\"", "9 ft.", "(40 overall)"][rng.below(6)]
  if rng.chance(0.5) {
    sheet.write(Note { at: cells[3 + rng.below(4)], text: number })
  }

  (mark, gaps) = (any_char(edit rng, other_marks), rng.float())
  var changes = Map<Point, Char>(), first: Point? = none, is_after_blank = false
  for cell in cells.filter(each => not sheet.notes.any(note => note.covers(each))) {
    is_after_blank = not is_after_blank and rng.chance(gaps)
    changes[cell] = if is_after_blank { ' ' } else { mark }
    if not is_after_blank { first = first else cell }
  }

  expect stray_line_at(redrawn(sheet.page, changes))
    == first.map(cell => Spot { row: cell.row, column: cell.column })
}

// A section with these rows in it, which are nine columns wide. Its top and bottom are `edge`.
fn boxed(rows: Str, edge: Str = "---------") -> Text {
  "+{edge}+\n" + rows.lines().map(row => "|{row.pad_end(9)}|\n").join("") + "+{edge}+"
}

test "a line of marks needs no corners, and may end at a length that's in a wall" {
  expect stray_line_at(boxed(each("=========", "= = = = =", "=.=.=.=.=", ". - . - .", ":::12::::")))
    == Spot { row: 1, column: 1 }
  expect stray_line_at(boxed("    :\n\n    :", each("---------", "-- 400 --")))
    == Spot { row: 1, column: 5 }
  expect stray_line_at(boxed("\n.........\n\n").replace("|.", "8.")) == Spot { row: 2, column: 1 }
}

expect stray_line_at(boxed("&9'- 6\"&&")) == Spot { row: 1, column: 1 }

test "a label that touches a line of marks doesn't hide it" {
  rows = each("    :\nHOME:SHED\n    :", "HOME:\n    :\n    :")
  expect stray_line_at(boxed(rows)) == Spot { row: 1, column: 5 }
}

test "one mark alone is a line only between two corners" {
  expect stray_line_at(boxed("    :", "----+----")) == Spot { row: 1, column: 5 }
  expect stray_line_at("+-+\n| |\n+=+\n| |\n+-+") == Spot { row: 2, column: 1 }
  expect reading(each(boxed("    :"), "+---+\n| * |\n+---+")) is :accepted(_)
}

test "marks are no line in a word or a length, or if they don't reach both walls" {
  rows = each(
    "HOUSE:\nFRAME:",
    "2 ST.\n2 ST.",
    "A - B\nC - D",
    "***HUT***",
    "= HOUSE =",
    "  =======",
    "====  ===",
    "    *\n    *\n\n\n",
    "    *\n\n\n    *",
  )
  expect reading(boxed(rows)) is :accepted(_)

  number = each("12.5", "12'", "12,", "(12'6\")", "12'– 6\"", "(12 ft.)")
  expect stray_line_at(boxed(" {number}\n {number}")) is none
}

test "a length in the mouth of a notch may have marks of its own" {
  number = each("12 ft.", "12'6\"", "(12')", "12'– 6\"", "12 ' 6 \"", "12?", "12,")
  gap = number.char_count() + 2
  text = "+--+ {number} +--+\n|  |{" ".repeat(gap)}|  |\n|  +{"-".repeat(gap)}+  |\n"
  expect sketch.read(text + "+{"-".repeat(gap + 6)}+").measurements.size == 1
}
