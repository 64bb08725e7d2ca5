import ./sketch
import ./testing/readings { reading }

// A box with a number in each place that it can go: beside its top, in it, beside its left side,
// and in that with any one of its characters on the wall.
fn boxes_with(number: Str) -> List<Text> {
  (size, margin) = (number.char_count(), " ".repeat(24))
  (edge, side) = ("{margin}+{"-".repeat(40)}+\n", "{margin}|{" ".repeat(40)}|\n")
  var boxes: List<Text> = ["{margin}    {number}\n{edge}{side}{edge}"]
  for padded in ["-{number}", "- {number} ", " {number}"] {
    boxes.push("{margin}+{padded.pad_end(40, '-')}+\n{side}{edge}")
  }

  for start in 23 - size..=24 {
    var line = " ".repeat(start) + number
    if start + size <= 24 { line = line.pad_end(24) + "|" }
    boxes.push("{edge}{side}{line.pad_end(65)}|\n{side}{edge}")
  }

  boxes
}

const spaced_dashes: List<Text> = ["-", " - ", "- ", " -", "─ ", " ═", "– ", " –"]

// Rule 10.
test "feet and inches with a dash are one length, wherever they are and however it's spaced" {
  (feet, inches, total) = each(
    ("24'", "6\"", 294),
    ("24’", "6''", 294),
    ("24 ft", "6 in", 294),
    ("24FT.", "11 inches", 299),
    ("(24'", "0\")", 288),
    ("0'", "6\" overall", 6),
  )

  for text in boxes_with(feet + each(spaced_dashes) + inches) {
    drawn = sketch.read(text)
    expect drawn.measurements.map(each => each.inches) == [total] and drawn.plan.walls.size == 4
  }
}

test "feet and inches with a space by their dash are refused unless they have both marks" {
  (feet, inches) = each(("24'", "6"), ("24", "6\""), ("24 ft", "6 overall"), ("24", "6 in"))
  for text in boxes_with(feet + each(spaced_dashes[1..]) + inches) {
    expect reading(text) is :refused(mistake) and not mistake.message.contains("stops here")
  }
}

test "a dash is a wall if it's at a corner, or between lengths that aren't feet and inches" {
  line = each("12- 12", "12' -12'", "6\"- 6\"", "7'3\" -7'3", "24.5'- 6\"")
  expect sketch.read(boxes_with(line)[1]).measurements.size == 2

  text = "+--- 24'+ 6 ----+\n|       |       |\n+-------+-------+"
  expect sketch.read(text.replace("+", "-")) == sketch.read(text)
}

test "the dash in feet and inches is no corner, even if a wall meets it" {
  text = each(
    "+- 24'-6\" ------------+\n|     |               |\n+-----+---------------+",
    "   +---+\n   |   |\n24'-6\" |\n   |   |\n   +---+",
  )
  expect sketch.read(text).measurements.map(each => each.inches) == [294]
}
