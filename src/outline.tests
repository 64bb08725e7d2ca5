fn strokes_of(text: Str) -> Text {
  trace(Grid.read(text)).strokes
    .map(stroke => {
      "{stroke.from}{if stroke.axis is :horizontal { "-" } else { "|" }}{stroke.to}"
    })
    .join(" ")
}

expect strokes_of("+--+\n|  |\n+--+") == "0-1 0|2 1|3 2-3"
expect strokes_of("++\n++") == "0-1 0|2 1|3 2-3"
expect strokes_of("no walls") == ""

test "a wall ends wherever another joins it, with or without a plus" {
  expect strokes_of(each("+-+-+\n| | |\n+-+-+", "-----\n| | |\n-----"))
    == "0-1 0|3 1-2 1|4 2|5 3-4 4-5"
  expect strokes_of("+-+\n|-|\n+-+") == strokes_of("+-+\n+-+\n+-+")
}

test "a plus in a straight wall divides it" {
  expect strokes_of("+-+-+\n|   |\n+---+") == "0-1 0|3 1-2 2|4 3-4"
}

test "an outline that doesn't close is refused at its first loose end" {
  expect strokes_of("+- -+\n|   |\n+---+") fails Mistake { spot: Spot { row: 0, column: 1 }, .. }
  expect strokes_of("+--+\n|   |\n+--+") fails Mistake { spot: Spot { row: 0, column: 3 }, .. }
  expect strokes_of("+--+\n|  |\n+--+-") fails Mistake { spot: Spot { row: 2, column: 4 }, .. }
}

test "box-drawing corners that turn away from each other aren't joined" {
  expect strokes_of("┌─┐┌─┐\n└─┘└─┘") == "0-1 0|4 1|5 2-3 2|6 3|7 4-5 6-7"
}
