import ./sketch

fn fit_text(text: Str, tries: Int = 1000) -> Fit {
  drawn = sketch.read(text)
  var budget = Budget { tries }
  fit(
    drawn.plan,
    drawn.measurements,
    List.filled_by(drawn.measurements.size, at => at),
    edit budget,
  )
}

// Each wall's length in feet, in reading order.
fn lengths(text: Str) -> List<Int> {
  shape = sketch.read(text).plan
  :places(places) = fit_text(text) else panic("it should fit")
  shape.walls.map(
    wall => (places[shape.span(wall.run).high] - places[shape.span(wall.run).low]) / 12
  )
}

const ell = """
   +--TOP--+
   |       |
  30       +--15--+
   |              |
   |             12
   |              |
   +------40------+
  """

expect lengths(ell.replace("TOP", "---")) == [25, 30, 18, 15, 12, 40]
expect lengths(ell.replace("TOP", "25-")) == [25, 30, 18, 15, 12, 40]

expect fit_text(ell.replace("TOP", "26-")) == :conflict(Conflict {
  members: [0, 2, 4],
  reason: :mismatch(Mismatch { longer: [0, 2], unmeasured: [], shorter: [4] }),
})

test "a wall that would have no length, or less, is a conflict" {
  expect fit_text(ell.replace("TOP", "---").replace("15", each("40", "41"))) == :conflict(Conflict {
    members: [1, 3],
    reason: :mismatch(Mismatch { longer: [1], unmeasured: [0], shorter: [3] }),
  })
}

const notched = """
   +----+     +----+
   |    |     |    |
   |   DD     |    |
  20    |     |    |
   |    +-----+    |
   |               |
   +---------------+
  """

test "a notch can't reach the far wall, wherever it is" {
  expect fit_text(notched.replace("DD", "19")) is :places(_)
  expect fit_text(notched.replace("DD", each("20", "25")))
    is :conflict(Conflict { members: [0, 1], reason: :collision(_, _) })
}

test "walls that could meet are kept apart if there's any way to" {
  // The two notches are too deep to face each other, so the lower has to move along.
  text = """
     +---5---+     +-------------+
     |       |     |             |
     |      15     |             |
     |       |     |             |
     |       +--8--+             |
    20                           |
     |       +--8--+             |
     |       |     |             |
     |      15     |             |
     |       |     |             |
     +-------+     +-------------+
    """
  expect fit_text(text) is :places(_)
  expect fit_text(text.replace("+-------+", "+---5---+")) is :conflict(_)
  expect fit_text(text, tries: 1) fails OutOfTries {}
}

test "separate buildings don't collide" {
  expect lengths("+--9--+ +--9--+\n|     | |     |\n+-----+ +-----+")
    == [9, 10, 10, 9, 10, 10, 9, 9]
}

test "a bay that isn't placed is guessed to be in the middle" {
  expect lengths("""
    +-------30-------+
    |                |
    +---+        +---+
        |        |
        +---10---+
    """)
    == [30, 10, 10, 10, 10, 10, 10, 10]
}
