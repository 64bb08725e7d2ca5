import random
import ./sketch
import ./testing/pages { Point, Side, redrawn }
import ./testing/readings { reading }
import ./testing/samples { any_char }
import ./testing/sheets { Note }

// Where a sketch is refused for a line of marks, if it is.
fn stray_line_at(text: Str) -> Spot? {
  :refused(mistake) = reading(text) else return none
  if mistake.message.contains("use - and |") { mistake.spot } else { none }
}

const other_marks = `:.=–—_~*!/\,;?^<>@$%&¦·•…≡▪`

test "no wall is lost when it's drawn in some other mark" (seed: u64) {
  var rng = random.new(seed)
  var sheet = sheets.draw(edit rng, samples.new_building(edit rng, 1 + rng.below(3)), :roomy)
  Side { from, to } = sheet.on_page(sheet.sides[rng.below(sheet.sides.size)])
  cells = sheet.arms().keys().filter(cell => {
    from.row <= cell.row <= to.row
      and from.column <= cell.column <= to.column
      and cell != from
      and cell != to
  })

  // It may have single blanks anywhere. A length leaves room for a first mark that isn't its own
  // punctuation, as the ? in ?12 is.
  number = ["8", "12'", "24.5", "24'- 6\"", "9 ft.", "(40 overall)"][rng.below(6)]
  if rng.chance(0.5) {
    sheet.write(Note { at: cells[3 + rng.below(4)], text: number })
  }

  (mark, gaps) = (any_char(edit rng, other_marks), rng.float())
  var changes = Map<Point, Char>(), first: Point? = none, is_after_blank = false
  for cell in cells.filter(each => not sheet.notes.any(note => note.covers(each))) {
    is_after_blank = not is_after_blank and rng.chance(gaps)
    changes[cell] = if is_after_blank { ' ' } else { mark }
    if not is_after_blank { first = first else cell }
  }

  expect stray_line_at(redrawn(sheet.page, changes))
    == first.map(cell => Spot { row: cell.row, column: cell.column })
}

// A section with these rows in it, which are nine columns wide. Its top and bottom are `edge`.
fn boxed(rows: Str, edge: Str = "---------") -> Text {
  "+{edge}+\n" + rows.lines().map(row => "|{row.pad_end(9)}|\n").join("") + "+{edge}+"
}

test "a line of marks needs no corners, and may end at a length that's in a wall" {
  expect stray_line_at(boxed(each("=========", "= = = = =", "=.=.=.=.=", ". - . - .", ":::12::::")))
    == Spot { row: 1, column: 1 }
  expect stray_line_at(boxed("    :\n\n    :", each("---------", "-- 400 --")))
    == Spot { row: 1, column: 5 }
  expect stray_line_at(boxed("\n.........\n\n").replace("|.", "8.")) == Spot { row: 2, column: 1 }
}

expect stray_line_at(boxed("&9'- 6\"&&")) == Spot { row: 1, column: 1 }

test "a label that touches a line of marks doesn't hide it" {
  rows = each("    :\nHOME:SHED\n    :", "HOME:\n    :\n    :")
  expect stray_line_at(boxed(rows)) == Spot { row: 1, column: 5 }
}

test "one mark alone is a line only between two corners" {
  expect stray_line_at(boxed("    :", "----+----")) == Spot { row: 1, column: 5 }
  expect stray_line_at("+-+\n| |\n+=+\n| |\n+-+") == Spot { row: 2, column: 1 }
  expect reading(each(boxed("    :"), "+---+\n| * |\n+---+")) is :accepted(_)
}

test "marks are no line in a word or a length, or if they don't reach both walls" {
  rows = each(
    "HOUSE:\nFRAME:",
    "2 ST.\n2 ST.",
    "A - B\nC - D",
    "***HUT***",
    "= HOUSE =",
    "  =======",
    "====  ===",
    "    *\n    *\n\n\n",
    "    *\n\n\n    *",
  )
  expect reading(boxed(rows)) is :accepted(_)

  number = each("12.5", "12'", "12,", "(12'6\")", "12'– 6\"", "(12 ft.)")
  expect stray_line_at(boxed(" {number}\n {number}")) is none
}

test "a length in the mouth of a notch may have marks of its own" {
  number = each("12 ft.", "12'6\"", "(12')", "12'– 6\"", "12 ' 6 \"", "12?", "12,")
  gap = number.char_count() + 2
  text = "+--+ {number} +--+\n|  |{" ".repeat(gap)}|  |\n|  +{"-".repeat(gap)}+  |\n"
  expect sketch.read(text + "+{"-".repeat(gap + 6)}+").measurements.size == 1
}
