import ./sketch

fn disputes(text: Str, tries: Int = 1000) -> Disputes {
  drawn = sketch.read(text)
  find(drawn.plan, drawn.measurements, tries)
}

// The feet of each suspect, from least to most.
fn suspects(text: Str) -> List<Int> {
  measurements = sketch.read(text).measurements
  disputes(text).suspects.keys().map(index => measurements[index].inches / 12).sorted()
}

const two_boxes = """
   +--40--+--20--+
   |      |      |
  30      |      |
   |      |      |
   +--41--+------+
  """

expect suspects(two_boxes.replace("41", "40")) == []
expect suspects(two_boxes) == [40, 41]
expect disputes(two_boxes.replace("+------+", "+--21--+")).conflicts.size == 2

test "two numbers that agree aren't trusted over a third" {
  expect suspects("+--40--+\n+--40--+\n+--41--+") == [40, 40, 41]
}

test "one conflict doesn't hide another" {
  expect suspects("""
        +--25--+
        |      |
    +---+------+---+
    |              |
    +--10--+--11---+
    |              |
    +---+------+---+
        |      |
        +--30--+
    """)
    == [10, 11, 25, 30]
}

test "a number that has no part in a collision isn't blamed for it" {
  expect suspects("""
     +--7--+       +--9--+
     |     |       |     |
     |    25       |     |
    20     |       |     |
     |     +---8---+     |
     |                   |
     +--------24---------+
    """)
    == [20, 25]
}

test "a search that's cut short says so, and keeps what it found" {
  found = disputes(two_boxes, tries: 1)
  expect not found.is_complete and found.conflicts.size == 1
  expect disputes(two_boxes).is_complete
}

test "two conflicts are shown together if a member of one conflicts with a member of the other" {
  // The 31 and the 20 differ, the 40 doesn't fit in the 30, and nor does the 31.
  found = disputes("""
    +---------30---------+
    +--40--+--31--+------+
    +------+--20--+------+
    """)
  expect found.suspects.size == 4 and cluster(found.conflicts).size == 1
}

test "a sum that doesn't close is shown whole, even if part of it is a conflict already" {
  // The 3 and the 31 don't fit in the 30, and each 6 closes a sum with those three.
  expect suspects("""
     +------+------+
     |      3      |
     |      |      |
     |      +------+
     |      |      |
    30      |     31
     |      |      |
     |      +------+
     |      |      |
     |      6      6
     +------+------+
    """)
    == [3, 6, 6, 30, 31]
}
