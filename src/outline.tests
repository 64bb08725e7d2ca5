import random
import ./characters
import ./testing/buildings
import ./testing/pages { Point, Side, box_shapes }

fn trace_text(text: Str) -> Outline { trace(characters.read(text).with_implied_corners()) }

fn strokes_of(text: Str) -> Text {
  trace_text(text).strokes
    .map(stroke => {
      "{stroke.from}{if stroke.axis is :horizontal { "-" } else { "|" }}{stroke.to}"
    })
    .join(" ")
}

expect strokes_of("+--+\n|  |\n+--+") == "0-1 0|2 1|3 2-3"
expect strokes_of("++\n++") == "0-1 0|2 1|3 2-3"
expect strokes_of("no walls") == ""

test "a wall ends wherever another joins it, with or without a plus" {
  expect strokes_of(each("+-+-+\n| | |\n+-+-+", "-----\n| | |\n-----"))
    == "0-1 0|3 1-2 1|4 2|5 3-4 4-5"
  expect strokes_of("+-+\n|-|\n+-+") == strokes_of("+-+\n+-+\n+-+")
}

test "a plus in a straight wall divides it" {
  expect strokes_of("+-+-+\n|   |\n+---+") == "0-1 0|3 1-2 2|4 3-4"
}

test "an outline that doesn't close is refused at its first loose end" {
  expect strokes_of("+- -+\n|   |\n+---+") fails Mistake { spot: Spot { row: 0, column: 1 }, .. }
  expect strokes_of("+--+\n|   |\n+--+") fails Mistake { spot: Spot { row: 0, column: 3 }, .. }
  expect strokes_of("+--+\n|  |\n+--+-") fails Mistake { spot: Spot { row: 2, column: 4 }, .. }
}

test "box-drawing corners that turn away from each other aren't joined" {
  expect strokes_of("┌─┐┌─┐\n└─┘└─┘") == "0-1 0|4 1|5 2-3 2|6 3|7 4-5 6-7"
}

test "a sketch in box-drawing characters has just the walls that it shows, however tight" (
  seed: u64,
) {
  var rng = random.new(seed)
  building = buildings.make(edit rng, 1 + rng.below(5))
  rows = buildings.rising(edit rng, building.regions.size, 1, 2)
  columns = buildings.rising(edit rng, building.regions.size, 1, 2)
  sides = building.sides().map(side => pages.on_page(side, rows, columns))

  var changes = Map<Point, Char>()
  for cell, arms in pages.arms_of(sides) { changes[cell] = box_shapes[arms].char_list()[0] }

  traced = trace_text(pages.redrawn(pages.draw_walls(building.sides(), rows, columns), changes))
  corners = traced.joints.map(joint => Point { row: joint.spot.row, column: joint.spot.column })
  expect traced.strokes.map(run => Side { from: corners[run.from], to: corners[run.to] }) == sides
}
