// Works out which lines the measurements tie together. This is where lengths are deduced: two lines
// in one group are a fixed distance apart, whichever way round an outline you go between them.
import ./geometry { place }
import ./plan { Line, Measurement, Plan, Span }

pub fn of(shape: Plan, measurements: [Measurement]) -> List<Line> {
  claim keeps_axes_apart(shape, result)

  spans = measurements.map(each => shape.span(each.run))
  group_of = tie(shape.line_count, spans)

  // No measurement changes if all the vertical lines move an inch, so no group has both kinds.
  spec vertical = Moves {
    inches: range_list(0, shape.line_count)
      .map(line => if line < shape.vertical_count { 1 } else { 0 }),
  }

  prove keeps(vertical.inches, spans)
  prove moves_as_one(vertical.inches, group_of)
  group_of
}

// Returns a group for each line, which goes by the number of one of its lines.
pub fn tie(line_count: Size, measured: [Span]) -> List<Line> {
  require every span in measured { span.low < line_count and span.high < line_count }
  claim result.size == line_count

  // The two ends of anything that's measured are in one group.
  claim every span in measured { result[span.low] == result[span.high] }

  // However the lines are moved, if no measured length changes then each group moves as one. So
  // every building that has these measurements has the same distances within a group.
  claim every moves: Moves {
    if moves.inches.size == line_count and keeps(moves.inches, measured) {
      moves_as_one(moves.inches, result)
    }
  }

  var group_of: List<Line> = List.filled_by(line_count, line => line)
  for done, span in measured {
    invariant group_of.size == line_count
    invariant every tied in measured[..done] { group_of[tied.low] == group_of[tied.high] }

    // A merge is safe because the span's two ends move together, and so their groups do.
    invariant every moves: Moves {
      if moves.inches.size == line_count and keeps(moves.inches, measured) {
        moves_as_one(moves.inches, group_of)
      }
    }

    kept = group_of[span.low]
    merged = group_of[span.high]
    if kept != merged {
      group_of = group_of.map(group => if group == merged { kept } else { group })
    }
  }

  group_of
}

// Returns the length of each wanted span that the measured ones fix. `places` is any one layout
// that has the right lengths for those.
pub fn fixed_lengths(places: [Int], measured: [Span], wanted: [Span]) -> List<Int?> {
  claim result.size == wanted.size

  // What was measured is always given.
  claim every at, span in wanted {
    if measured.has(span) { result[at] is not none }
  }

  // A length that's given is the same in every other layout with those measurements.
  claim every other: [Int] {
    if agree(places, other, measured) {
      every at, span in wanted {
        if result[at] is some(inches) { inches == other[span.high] - other[span.low] }
      }
    }
  }

  group_of = tie(places.size, measured)
  prove every other: [Int] {
    if agree(places, other, measured) {
      moves_as_one(moves_between(places, other).inches, group_of)
    }
  }

  wanted.map(span => {
    if group_of[span.low] == group_of[span.high] {
      some(places[span.high] - places[span.low])
    } else {
      none
    }
  })
}

pub spec fn agree(one: [Int], other: [Int], measured: [Span]) -> Bool {
  one.size == other.size and every span in measured {
    span.low < one.size
      and span.high < one.size
      and one[span.high] - one[span.low] == other[span.high] - other[span.low]
  }
}

spec fn moves_between(one: [Int], other: [Int]) -> Moves {
  Moves { inches: range_list(0, min(one.size, other.size)).map(line => other[line] - one[line]) }
}

pub spec fn keeps(moves: [Int], measured: [Span]) -> Bool {
  every span in measured {
    span.low < moves.size and span.high < moves.size and moves[span.low] == moves[span.high]
  }
}

pub spec fn moves_as_one(moves: [Int], group_of: [Line]) -> Bool {
  moves.size == group_of.size and every line in 0..group_of.size {
    group_of[line] < moves.size and moves[line] == moves[group_of[line]]
  }
}

// How far each line or group is moved. Unlike the code's numbers, these have no limit.
pub spec data Moves { inches: List<Int> }

pub spec fn moved(places: [Int], group_of: [Line], moves: Moves) -> [Int] {
  range_list(0, places.size)
    .map(line => places[line] + place(moves.inches, group_of.get(line) else 0))
}

// Whether each line's group goes by a line that runs the same way.
pub spec fn keeps_axes_apart(shape: Plan, group_of: [Line]) -> Bool {
  group_of.size == shape.line_count and every line, group in group_of {
    group < shape.line_count and (group < shape.vertical_count) == (line < shape.vertical_count)
  }
}

expect tie(5, [Span { low: 0, high: 2 }, Span { low: 3, high: 4 }, Span { low: 1, high: 2 }])
  == [1, 1, 1, 3, 3]
