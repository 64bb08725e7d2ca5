// Draws corners with - or |, which have to be read as pluses are.
import random
import ./grid { Mistake }
import ./sketch
import ./testing/pages { Point, redrawn }
import ./testing/readings { reading }
import ./testing/samples { any_char }

// Rule 12. The sheet's numbers are anywhere, and one more is right between two of its corners.
test "corners that are drawn with - or | are read as pluses are, wherever a length is" (seed: u64) {
  var rng = random.new(seed)
  for _ in 0..10 {
    var sheet = samples.filled_in(edit rng, has_wrong_number: false).0
    if rng.choice(sheet.gaps()) is some(note) { sheet.write(note) }

    var changes = Map<Point, Char>()
    for cell, _ in sheet.arms() {
      if not sheet.may_lose_plus(cell) { continue }

      // The dash in 12'-8 is part of one length.
      west = sheet.page[cell.row][..cell.column].trim_end()
      is_after_feet = west.ends_with("'") or west.ends_with("ft")
      changes[cell] = any_char(edit rng, if is_after_feet { "|" } else { "-|" })
    }

    expect reading(redrawn(sheet.page, changes)) == reading(sheet.text())
  }
}

test "a corner that's drawn with - or | is read as a plus, with a length in the wall next to it" {
  corner = each("-", "|")
  text = each(
    "+-----+\n12    |\n|     |\n+-----+",
    "+-----+\n|     |\n12    |\n+-----+",
    "+ 12 -+\n|     |\n+--12 +",
    "+-------+\n|       |\n+ 12 ---+\n|       |\n+-------+",
    "+-----+-----+\n|     8     |\n|     |     |\n+-----+-----+",
    "+--+ 12 +--+\n|  8    6  |\n|  |    |  |\n|  +----+  |\n|          |\n+----------+",
    "+--- 12 + 14 ---+\n|       |       |\n+-------+-------+",
    "+-----16+8'-----+\n|       |       |\n+-------+-------+",
    "+-----16+8'-----+\n|       9       |\n|       |       |\n+-------+-------+",
    "+----------+\n|          |\n+-12+PORCH |\n|   |      |\n+---+------+",
  )
  expect sketch.read(text.replace("+", corner)) == sketch.read(text)
}

expect sketch.read("-----12'-18-----\n|       |      |\n----------------") fails Mistake { .. }
