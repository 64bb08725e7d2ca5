// Finds walls that run into each other in a layout, and the ways to part them.
import ./geometry { may_touch, place, touch, walls_are_apart }
import ./plan { Line, Plan, Span }

// The lines that a wall lies between. Two of them are the same.
data Box { west: Line, east: Line, north: Line, south: Line }

fn box_of(shape: Plan, wall: Size) -> Box {
  from = shape.corners[shape.walls[wall].run.from]
  to = shape.corners[shape.walls[wall].run.to]
  Box { west: from.x, east: to.x, north: from.y, south: to.y }
}

// Finds two walls of one building that touch, though they share no corner in the sketch.
pub fn find(shape: Plan, places: [Int]) -> (Size, Size)? {
  require places.size == shape.line_count
  claim if result is none { walls_are_apart(shape, places) }
  claim if result is some((one, other)) {
    one < shape.walls.size
      and other < shape.walls.size
      and not may_touch(shape, shape.walls[one].run, shape.walls[other].run)
  }

  boxes = List.filled_by(shape.walls.size, wall => box_of(shape, wall))
  var west_to_east: List<Size> = List.filled_by(shape.walls.size, wall => wall)
  west_to_east.sort_by_int(wall => places[boxes[wall].west])
  for at, one in west_to_east {
    invariant every done in 0..at {
      every later in done + 1..west_to_east.size {
        are_apart(shape, places, west_to_east[done], west_to_east[later])
      }
    }

    for next in at + 1..west_to_east.size {
      invariant every later in at + 1..next { are_apart(shape, places, one, west_to_east[later]) }

      other = west_to_east[next]
      if places[boxes[other].west] > places[boxes[one].east] { break }
      overlaps = places[boxes[other].north] <= places[boxes[one].south]
        and places[boxes[one].north] <= places[boxes[other].south]
      if overlaps and must_stay_apart(shape, one, other) {
        return (min(one, other), max(one, other))
      }
    }
  }

  prove every wall in 0..shape.walls.size { west_to_east.has(wall) }
  prove every one in 0..shape.walls.size {
    every other in 0..shape.walls.size { are_apart(shape, places, one, other) }
  }

  none
}

spec fn are_apart(shape: Plan, places: [Int], one: Int, other: Int) -> Bool {
  a = shape.walls.get(one) else return true
  b = shape.walls.get(other) else return true
  may_touch(shape, a.run, b.run) or not touch(shape, places, a.run, b.run)
}

fn must_stay_apart(shape: Plan, one: Size, other: Size) -> Bool {
  a = shape.walls[one].run
  b = shape.walls[other].run
  shape.corners[a.from].building == shape.corners[b.from].building
    and not [a.from, a.to].any(corner => corner == b.from or corner == b.to)
}

// One wall has to be wholly to the north, south, east or west of the other. The ways that the
// sketch itself shows come first.
pub fn ways_apart(shape: Plan, one_wall: Size, other_wall: Size) -> List<Span> {
  require one_wall < shape.walls.size, other_wall < shape.walls.size
  claim every way in result { way.low < shape.line_count and way.high < shape.line_count }

  // No way is left out.
  claim every places: [Int] {
    touch(shape, places, shape.walls[one_wall].run, shape.walls[other_wall].run)
      or any way in result { place(places, way.high) > place(places, way.low) }
  }

  (one, other) = (box_of(shape, one_wall), box_of(shape, other_wall))
  [
    Span { low: one.east, high: other.west },
    Span { low: other.east, high: one.west },
    Span { low: one.south, high: other.north },
    Span { low: other.south, high: one.north },
  ].sorted_by(way => way.low >= way.high)
}
