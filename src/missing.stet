// Chooses the walls that still need measuring.
import graph
import ./geometry { length_of, place }
import ./groups { Moves }
import ./plan { Measurement, Plan, Run, Wall }

// The fewest walls from which all the rest would follow, once any conflicts are settled. Outside
// walls are preferred, since an assessor can reach those without going in.
pub fn walls_to_measure(shape: Plan, measurements: [Measurement]) -> List<Size> {
  claim are_just_enough(shape, measurements, result)

  var tied = graph.UnionFind.new()
  for at, each in measurements {
    invariant every done in measurements[..at] { is_tied(shape, tied, done.run) }
    invariant every moves: Moves {
      if keeps(shape, moves, measurements, []) { moves_as_one(moves, tied) }
    }

    _ = tied.union(shape.span(each.run).low, shape.span(each.run).high)
  }

  walls: List<Size> = List.filled_by(shape.walls.size, wall => wall)
  outside_first = walls.sorted_by(each => is_inside(shape.walls[each]))
  var needed = List<Size>()
  for at, wall in outside_first {
    invariant every done in outside_first[..at] { is_tied(shape, tied, shape.walls[done].run) }

    // A wall is only asked for while its ends are in different sets, which could be moved apart.
    invariant every asked in needed { is_open(shape, measurements, asked) }
    invariant every moves: Moves {
      if keeps(shape, moves, measurements, needed) { moves_as_one(moves, tied) }
    }

    span = shape.span(shape.walls[wall].run)
    proof open_unless_tied(shape, measurements, tied, wall)
    if tied.union(span.low, span.high) { needed.push(wall) }
  }

  prove every wall in shape.walls { is_tied(shape, tied, wall.run) }
  needed.sorted()
}

fn is_inside(wall: Wall) -> Bool { wall.before is not none and wall.after is not none }

// None of the walls that are asked for follows from the measurements, and with them all, every wall
// does.
pub spec fn are_just_enough(shape: Plan, measurements: [Measurement], asked: [Size]) -> Bool {
  (every wall in asked { is_open(shape, measurements, wall) }) and every moves: Moves {
    if keeps(shape, moves, measurements, asked) {
      every wall in shape.walls { not changes(shape, moves, wall.run) }
    }
  }
}

// Whether the lines can be moved so as to change this wall, and no measurement.
pub spec fn is_open(shape: Plan, measurements: [Measurement], wall: Size) -> Bool {
  wall < shape.walls.size and any moves: Moves {
    keeps(shape, moves, measurements, []) and changes(shape, moves, shape.walls[wall].run)
  }
}

pub spec fn changes(shape: Plan, moves: Moves, run: Run) -> Bool {
  length_of(shape, moves.inches, run) != 0
}

pub spec fn keeps(shape: Plan, moves: Moves, measurements: [Measurement], walls: [Size]) -> Bool {
  (every each in measurements { not changes(shape, moves, each.run) }) and every wall in walls {
    wall < shape.walls.size and not changes(shape, moves, shape.walls[wall].run)
  }
}

// Rule 6: once I've measured the walls that it asks for, it asks for no more.
pub proof fn asks_only_once(
  shape: Plan,
  before: [Measurement],
  asked: [Size],
  after: [Measurement],
  asked_again: [Size],
) {
  require are_just_enough(shape, before, asked), are_just_enough(shape, after, asked_again)
  require every earlier in before {
    any each in after { each.run == earlier.run }
  }

  require every wall in asked {
    any each in after { each.run == shape.walls[wall].run }
  }

  claim asked_again.is_empty()
}

spec fn is_tied(shape: Plan, tied: graph.UnionFind, run: Run) -> Bool {
  from = shape.corners.get(run.from) else return false
  to = shape.corners.get(run.to) else return false
  match run.axis {
    :horizontal => tied.smallest_in_set(from.x) == tied.smallest_in_set(to.x)
    :vertical => tied.smallest_in_set(from.y) == tied.smallest_in_set(to.y)
  }
}

spec fn moves_as_one(moves: Moves, tied: graph.UnionFind) -> Bool {
  every line: Size {
    place(moves.inches, line) == place(moves.inches, tied.smallest_in_set(line))
  }
}

// Moving each set of lines by its own number changes just the runs that aren't tied.
proof fn open_unless_tied(
  shape: Plan,
  measurements: [Measurement],
  tied: graph.UnionFind,
  wall: Size,
) {
  require wall < shape.walls.size, every each in measurements { is_tied(shape, tied, each.run) }
  claim is_tied(shape, tied, shape.walls[wall].run) or is_open(shape, measurements, wall)

  moves = Moves { inches: range_list(0, shape.line_count).map(line => tied.smallest_in_set(line)) }
  prove keeps(shape, moves, measurements, [])
  prove is_tied(shape, tied, shape.walls[wall].run) or changes(shape, moves, shape.walls[wall].run)
}
