import ./groups
import ./layout { Budget }
import ./sketch

// The area of a part of a sketch in square feet, if it's fixed.
fn fixed_area(text: Str, part: Part) -> i128? {
  drawn = sketch.read(text)
  shape = drawn.plan
  var budget = Budget { tries: 100 }
  all: List<Size> = List.filled_by(drawn.measurements.size, index => index)
  :places(places) =
    layout.fit(shape, drawn.measurements, all, edit budget) else panic("it should fit")

  group_of = groups.tie(shape.line_count, drawn.measurements.map(each => shape.span(each.run)))
  if not is_fixed(shape, places, group_of, part) { return none }
  measure(shape, places).of(shape, part) / 144
}

const bay = """
   +-------30-------+
   |                |
  20                |
   |                |
   +---+        +---+
       |        |
       4        4
       |        |
       +---10---+
  """

test "a bay adds the same area wherever it is" { expect fixed_area(bay, :section(0)) == 640 }

test "a bay's area isn't fixed unless its own size is" {
  expect fixed_area(bay.replace(each("10", "30"), "--"), :section(0)) is none
  expect fixed_area(bay.replace("4        4", "4        |"), :section(0)) is none
  expect fixed_area(bay.replace("4        4", "4        5"), :section(0)) is none
}

test "a total can be fixed when its parts aren't" {
  text = """
     +-------+-------+
     | HOUSE | HOUSE |
    20       |       |
     |2 STORY|       |
     +-------+-------+
     |               |
     +------30-------+
    """
  expect fixed_area(text, :ground(:house)) == 600
  expect fixed_area(text, each(:section(0), :quarter_floors(:house), :footprint)) is none
}
