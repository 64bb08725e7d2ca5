import ./sketch
import ./testing/surveys { surveyed }

// These sketches are small, and mustn't need more.
const few_tries = 1000

fn figures(text: Str) -> Figures { surveyed(text, few_tries).figures }

fn to_measure(text: Str) -> List<Size> { surveyed(text, few_tries).found.to_measure }

fn square_feet(count: Int) -> Area { :known(count * 144) }

const home = """
   +-----40-----+
   |            |
   |   HOUSE    +----20----+
  30  2 FLOORS  |          |
   |            |  GARAGE  22
   |            |          |
   +------------+----------+
  """

test "lengths are deduced, and floors are counted" {
  found = figures(home)
  expect found.lengths == [
    :measured(480),
    :measured(360),
    :deduced(96),
    :measured(240),
    :deduced(264),
    :measured(264),
    :deduced(480),
    :deduced(240),
  ]
  expect found.sections == [square_feet(1200), square_feet(440)]
  expect found.footprint == square_feet(1640)
  expect found.totals.map(total => total.quarter_floors)
    == [2400, 0, 440, 0, 0, 0, 0, 0, 0, 0].map(count => square_feet(4 * count))
  expect to_measure(home) == []
}

test "a missing length withholds only the areas that need it" {
  text = home.replace("20", "--")
  expect figures(text).sections == [square_feet(1200), :unknown]
  expect figures(text).footprint == :unknown
  expect to_measure(text) == [3]
}

test "a conflict withholds only the areas that rest on it" {
  text = home.replace("+------------+", "+-----41-----+")
  found = figures(text)
  expect found.sections == [:disputed, square_feet(440)]
  expect found.footprint == :disputed
  expect found.totals.map(total => total.quarter_floors)
    == [Area.disputed, square_feet(0), square_feet(4 * 440)] + List.filled(7, square_feet(0))
  expect found.lengths[0] == :disputed and found.lengths[6] == :disputed
  expect to_measure(text) == []
}

test "an area is withheld if it needs a conflicting length from another section" {
  found = figures("""
     +--10--+--20--+--30--+
     |      |      |      |
     8      |      |      9
     |      |      |      |
     +------+------+------+
    """)
  expect found.sections == [:disputed, :disputed, :disputed]
}

test "an outside wall is asked for rather than an inside one" {
  expect to_measure(home.replace("22", "| ")) == [2]
  expect to_measure("+-----+\n+--+--+\n|  |  |\n+--+--+") == [0, 1, 4, 8]
}

test "nothing is given if the search is cut short" {
  drawn = sketch.read(home)
  expect make(drawn.plan, drawn.measurements, 1).figures is none
}

test "the check on every run refuses a wrong length, a wall with none, and walls that meet" {
  drawn = sketch.read("""
     +----+     +----+
     |    |     |    |
    20    +-----+    |
     |               |
     +---------------+
    """)

  // The lines are the four vertical ones, the two tops, the end of the notch and the bottom.
  expect is_faithful(drawn.plan, [0, 1, 2, 3, 0, 0, 239, 240], drawn.measurements)
  places: List<Int> = each(
    [0, 1, 2, 3, 0, 0, 239, 241],
    [0, 1, 1, 3, 0, 0, 239, 240],
    [0, 1, 2, 3, 0, 0, 240, 240],
    [0, 1, 2, 3, 0, 0, 300, 240],
  )
  expect not is_faithful(drawn.plan, places, drawn.measurements)
}

test "two slips in a well measured house don't take away the garage's area" {
  // The 17 near the top should be 7, and the 8 at the top right should be 7.
  drawn = sketch.read("""
            +---15-----------+--12---+---8---+
            |                |       |       |
            4                4       4       4
            |                |       |       |
            +--17---+        +--12---+   +-3-+
                    |                    |   |
                    8      HOUSE         8   8
                    |                    |   |
     +------17------+        +--12---+-4-+-3-+
     |                       |       |       |
     4                       4       4       4
     |                       |       |       |
     +------17------+---8----+--12---+---7---+
                    |                |
                    8                8
                    |                |
     +------17------+                +---7---+
     |              |                        |
    11    GARAGE   11                       11
     |              |                        |
     +------17------+----------27------------+
    """)
  found = make(drawn.plan, drawn.measurements, usual_tries(drawn.plan))
  expect found.figures?.sections == List.filled(6, Area.disputed) + [square_feet(187)]
}

test "one slip beside a row of units, measured along both sides, leaves the search enough tries" {
  row = "+--10--".repeat(30) + "+\n"
  sides = "|".pad_end(row.size - 2) + "|\n"
  text = row + row + sides + "+--301".pad_end(row.size - 2, '-') + "+"
  drawn = sketch.read(text)
  expect make(drawn.plan, drawn.measurements, usual_tries(drawn.plan)).figures is not none
}
