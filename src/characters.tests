import random
import ./sketch
import ./testing/pages { Point, box_shapes, redrawn }
import ./testing/samples { any_char }

test "each box-drawing character is read as the plain one of its shape, or refused where it is" {
  char = Char.of(u32(each(0x2500..0x2580))) else panic("it's a character")
  if box_shapes.first_where(shape => shape.contains("{char}")) is some(shape) {
    plain = shape.char_list()[0]
    expect read("2{char}STORY {char}") == read("2{plain}STORY {plain}")
  } else {
    expect read("\n| HOUSE{char}") fails Mistake { spot: Spot { row: 1, column: 7 }, .. }
  }

  expect read("|# {char}") == read("|")
}

// Rule 11.
test "which box-drawing lines the walls are in never changes what's read" (seed: u64) {
  var rng = random.new(seed)
  (sheet, _) = samples.filled_in(edit rng, has_wrong_number: false)
  var changes = Map<Point, Char>()
  for cell, arms in sheet.arms() { changes[cell] = any_char(edit rng, box_shapes[arms]) }
  expect sketch.read(redrawn(sheet.page, changes)) == sketch.read(sheet.text())
}
