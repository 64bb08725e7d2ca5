import ./groups
import ./layout { Budget }
import ./sketch

// The weighted sum of a sketch's sections in square feet, if it's fixed.
fn fixed_sum(text: Str, weights: [Int]) -> i128? {
  drawn = sketch.read(text)
  shape = drawn.plan
  var budget = Budget { tries: 100 }
  all: List<Size> = List.filled_by(drawn.measurements.size, index => index)
  :places(places) =
    layout.fit(shape, drawn.measurements, all, edit budget) else panic("it should fit")

  group_of = groups.tie(shape.line_count, drawn.measurements.map(each => shape.span(each.run)))
  if not is_fixed(shape, places, group_of, section => weights[section]) { return none }

  var sum: i128 = 0
  for section, area in measure(shape, places).sections { sum += area * weights[section] }
  sum / 144
}

const bay = """
   +-------30-------+
   |                |
  20                |
   |                |
   +---+        +---+
       |        |
       4        4
       |        |
       +---10---+
  """

test "a bay adds the same area wherever it is" { expect fixed_sum(bay, [1]) == 640 }

test "but its own size matters" {
  expect fixed_sum(bay.replace(each("10", "30"), "--"), [1]) is none
  expect fixed_sum(bay.replace("4        4", "4        |"), [1]) is none
  expect fixed_sum(bay.replace("4        4", "4        5"), [1]) is none
}

test "a total can be fixed when its parts aren't" {
  text = """
     +-------+-------+
     |       |       |
    20       |       |
     |       |       |
     +-------+-------+
     |               |
     +------30-------+
    """
  expect fixed_sum(text, [1, 1, 0]) == 600
  expect fixed_sum(text, each([1, 0, 0], [2, 1, 0], [1, 1, 1])) is none
}
