import ./grid { Mistake }
import ./length
import ./sketch

fn placed(text: Str) -> Text {
  sketch.read(text).measurements
    .map(each => "{each.run.name()} {length.show(each.inches)}")
    .join(", ")
}

test "a number may be outside its wall, inside it or in it" {
  expect placed("""
           1
      +---------+
      |         |
    2 |       3 |
      |         |
      +--- 4 ---+
    """)
    == "A-B 1', A-C 2', B-D 3', C-D 4'"
  expect placed("""
     +-------+
     |       |
    12'6"    |
     |       |
     +-------+
    """)
    == "A-C 12'6\""
}

test "a number goes to the nearer of two walls" {
  expect placed("""
    +------+
    |      |
    |      |  8
    |      |
    |      |   9
    |      +---------+
    |                |
    +----------------+
    """)
    == "B-C 8', C-D 9'"
}

test "in a corner, a wall that has no number yet wins" {
  expect placed("""
       20
    +------+
    | 12   |
    |      |
    |      |
    |      |
    +------+
    """)
    == "A-B 20', A-C 12'"
}

test "in a tie between walls with no number, the one whose middle a number is at wins" {
  expect placed("""
    +--------------+
    | PORCH     8' |
    +--------------+
    """)
    == "B-D 8'"
}

test "in a tie between the middles of two walls, the one that a number is centered on wins" {
  expect placed("""
    +----------------+
    +--+-------+-----+
       | PORCH | 8
       +-------+
    """)
    == "E-H 8'"
}

test "a tie between walls of the same length is harmless" {
  expect placed("""
    +--------------+
    |      20      |
    +--------------+
    """)
    == "A-B 20'"
}

test "a tie that nothing breaks is refused, if the walls may differ in length" {
  expect placed("""
    +--------------+
    | 12           |
    |              |
    |              |
    |              |
    +--------------+
    """) fails Mistake { spot: Spot { row: 1, column: 2 }, .. }
  expect placed("""
    +---+
    |   |
    +---+ 12
    |   |
    +---+
    """) fails Mistake { spot: Spot { row: 2, column: 6 }, .. }
}

test "a number that overlaps a plus goes to the wall that the rest of it is beside" {
  expect placed("""
            20
    +-------+-------+
    |       |       |
    +-------+-------+
    """)
    == "B-C 20'"
}

test "a step that's only two pluses can be measured" {
  expect placed("""
    +-------+ 2
    |       +--------------+
    |                      |
    +--------------20------+
    """)
    == "B-C 2', E-F 20'"
}

test "a number in the mouth of a notch isn't taken for the notch's depth" {
  expect placed("""
    +--+ 10 +--+
    |  |    |  |
    |  +----+  |
    |          |
    +----------+
    """)
    == "E-F 10'"
}

test "a number that's far from every wall is refused" {
  box = "+---+\n|   |\n+---+\n"
  expect placed(box + "\n\n  7") == "C-D 7'"
  expect placed(box + each("\n\n\n  7", "      7")) fails Mistake { .. }
}

test "an overall length runs along its own face of a side, until a wall blocks it" {
  expect placed("""
         60 overall
    +------------------+-----+
    |    40 overall    |     |
    |                  |     |
    |    41' OVERALL   |     |
    +--+------------+--+-----+
       |  9 overall |
       |            |
       |            |
       |            |
       +------------+
    """)
    == "A-C 60', A-B 40', D-G 41', E-F 9'"
  expect placed("""
               +---+
               |   |
     8 overall +---+--------------+
               |   |              |
               |   |              |
               +---+ 3 overall    |
               |   |              |
               |   |              |
               +---+--------------+
    """)
    == "A-H 8', D-I 3'"
}

expect placed("+--9 overall--+--+\n|             |  |\n+-------------+--+") == "A-C 9'"
expect placed(" overall\n+-+\n+-+") fails Mistake { .. }
