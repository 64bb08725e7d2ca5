import ./characters

fn trace_text(text: Str) -> Outline { outline.trace(characters.read(text).with_implied_corners()) }

// Checks that each digit in a sketch is in the space with that number, and each o is outdoors.
fn expect_spaces(text: Str, count: Int) {
  traced = trace_text(text)
  spaces = find(traced)
  expect spaces.count == count
  for row, line in text.lines() {
    for column, byte in line.bytes {
      found = spaces.around(traced, Spot { row, column })
      if byte == 'o' { expect found is none }
      if byte.to_digit(10) is some(number) { expect found is some(space) and space == number }
    }
  }
}

test "joined outlines are separate spaces, and a notch is outdoors" {
  expect_spaces(
    """
      o +---+ o +---+
        | 0 | o | 0 +---+ o
        | 0 +---+ 0 | 1 |
        | 0   0   0 | 1 |
        +---+---+---+---+
          o | 2 | o
            +---+
      """,
    3,
  )
}

test "buildings may stand apart" {
  expect_spaces(
    """
      +---+ o +---+
      | 0 | o | 1 | o
      +---+ o +---+
      """,
    2,
  )
}

test "an outline inside another has to be joined to it" {
  text = """
    +---------+
    | 0 +---+ |
    +---+ 1 |0|
    | 0 +---+ |
    +---------+
    """
  expect_spaces(text, 2)
  expect expect_spaces(text.replace("+---+ 1", "|   | 1"), 2) fails Mistake {
    spot: Spot { row: 1, column: 4 },
    ..,
  }
}

expect find(trace_text("++\n++")).sides.map(sides => (sides.before, sides.after))
  == [(none, 0), (none, 0), (0, none), (0, none)]

test "pluses that touch are joined, even if no cell fits between their walls" {
  expect_spaces("+---+\n+---+\n| 1 |\n+---+", 2)
}
