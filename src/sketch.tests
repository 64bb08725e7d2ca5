const house_and_garage = """
  +-------+
  | HOUSE +--------+
  |       | GARAGE |
  +-------+--------+
  """

test "each wall knows the sections on its two sides" {
  shape = read(house_and_garage).plan
  expect shape.sections.map(section => section.ground().kind) == [:house, :garage]
  expect shape.walls.map(wall => "{wall.run.name()} {wall.before else 9}{wall.after else 9}")
    == ["A-B 90", "A-E 90", "B-C 09", "C-D 91", "C-F 01", "D-G 19", "E-F 09", "F-G 19"]
}

test "walls that run on from each other share a line" {
  shape = read(house_and_garage).plan
  expect shape.line_count == 6
  expect shape.corners.map(corner => corner.x) == [0, 1, 1, 2, 0, 1, 2]
  expect shape.corners.map(corner => corner.y) == [3, 3, 4, 4, 5, 5, 5]
}

test "walls that only line up in the sketch don't share a line" {
  shape = read("""
    +--+  +--+
    |  |  |  |
    |  +--+  |
    |        |
    +--------+
    """).plan
  expect shape.corners[1].y != shape.corners[2].y
}

test "a courtyard counts as outdoors" {
  shape = read("""
    +-------+-----------+
    | HOUSE | COURTYARD |
    +-------+-----------+
    """).plan
  expect shape.sections.size == 1
  expect shape.walls.count(wall => wall.before is none and wall.after is none) == 3
}

test "a label outdoors is refused, but a note isn't" {
  expect read(house_and_garage + " PORCH") fails Mistake { spot: Spot { row: 3, column: 19 }, .. }
  expect read(house_and_garage + " # PORCH") == read(house_and_garage)
}

expect read(each("", "# a note", "24")) fails Mistake { .. }

// What a sketch with these two lines in its upper section is taken to say.
fn gist(first: Str, second: Str) -> (List<labels.Layer>, List<Measurement>) {
  drawn = read("""
    +------------------------------+
    | {first.pad_end(29)}|
    |                              |
    |         {second.pad_end(21)}|
    +---------------------------+--+
    |                           |
    +---------------------------+
    """)
  (drawn.plan.sections[0].layers, drawn.measurements)
}

const marks = `!"#$%&'()*+,-./:;<=>?@[\]^_{|}~‐‑–—“”‘’…•·`

test "whatever mark touches a phrase, it means the same or the sketch is refused" {
  (label, phrase) = each(
    ("HOUSE", "TWO STORY"),
    ("HOUSE", "THREE-FLOOR"),
    ("HOUSE", "2 FLOORS"),
    ("HOUSE", "1¾ STORY"),
    ("", "GARAGE"),
    ("PORCH", "40' OVERALL"),
  )
  mark = each(marks.char_list())
  marked = each(
    "{mark}{phrase}",
    "{phrase}{mark}",
    "{phrase}{mark}OLD",
    "OLD{mark}{phrase}",
    phrase.replace(" ", "{mark}").replace("-", "{mark}"),
  )

  plain = gist(label, phrase)
  expect (gist(label, marked) catch _ { return }) == plain
}

test "the 20 in 20 CAR PORCH isn't swallowed by the label" {
  expect read("""
       +------------------+
    22 | 20 CAR PORCH     |
       +--------12--------+
    """) fails Mistake { spot: Spot { row: 1, column: 5 }, .. }
}

test "a number with no unit is a length, floors or a garage's cars, or the sketch is refused" {
  words = ["CAR", "PORCH", "HOUSE", "GARAGE", "PORT", "STORY", "OVERALL", "-", ""]
  (number, as_quarters) = each(("20", 80), ("7.5", 30))
  line = "{number} {each(words)} {each(words)}"
  (layers, measurements) = gist(line, each(words)) catch _ { return }
  [labels.Layer { kind, quarters }] = layers else panic("there's no OVER")
  expect measurements.size == 1
    or quarters == as_quarters
    or (kind is :garage and line.contains("CAR"))
}
