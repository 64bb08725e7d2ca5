// Works out which lines the measurements tie together. This is where lengths are deduced: two lines
// in one group are a fixed distance apart, whichever way round an outline you go between them.
part proofs/groups

import ./geometry { Layout, corner_of, fits, fix_length, length_of, place }
import ./plan { Line, Measurement, Plan, Run, Span }

pub fn of(shape: Plan, measurements: [Measurement]) -> List<Line> {
  claim are_made_by(shape, result, measurements)

  spans = measurements.map(each => shape.span(each.run))
  group_of = tie(shape.line_count, spans)

  // No measurement changes if all the vertical lines move an inch, so no group has both kinds.
  spec vertical = Moves {
    inches: range_list(0, shape.line_count)
      .map(line => if line < shape.vertical_count { 1 } else { 0 }),
  }

  prove keeps(vertical.inches, spans)
  prove moves_as_one(vertical.inches, group_of)
  prove every at in 0..spans.size { group_of[spans[at].low] == group_of[spans[at].high] }
  prove every moves: Moves {
    if moves.inches.size == shape.line_count
        and every each in measurements { length_of(shape, moves.inches, each.run) == 0 } {
      keeps(moves.inches, spans)
    }
  }

  group_of
}

// Returns a group for each line, which goes by the number of one of its lines.
pub fn tie(line_count: Size, measured: [Span]) -> List<Line> {
  require every span in measured { span.low < line_count and span.high < line_count }
  claim result.size == line_count

  // The two ends of anything that's measured are in one group.
  claim every span in measured { result[span.low] == result[span.high] }

  // However the lines are moved, if no measured length changes then each group moves as one. So
  // every building that has these measurements has the same distances within a group.
  claim every moves: Moves {
    if moves.inches.size == line_count and keeps(moves.inches, measured) {
      moves_as_one(moves.inches, result)
    }
  }

  var group_of: List<Line> = List.filled_by(line_count, line => line)
  var members = List.filled(line_count, List<Line>())
  for span in measured {
    // The lists stay in step with the groups, so a merge finds every line that it has to renumber.
    invariant group_of.size == line_count and lists_members(members, group_of)

    // A merge is safe because the span's two ends move together, and so their groups do.
    invariant every moves: Moves {
      if moves.inches.size == line_count and keeps(moves.inches, measured) {
        moves_as_one(moves.inches, group_of)
      }
    }

    (one, other) = (group_of[span.low], group_of[span.high])
    if one == other { continue }

    // The smaller group is the one that's renumbered, so that no line is renumbered often.
    (kept, merged) = if members[one].size < members[other].size {
      (other, one)
    } else {
      (one, other)
    }

    merge(edit group_of, edit members, kept, merged)
  }

  group_of
}

fn merge(edit group_of: [Line], edit members: [List<Line>], kept: Line, merged: Line) {
  proved require lists_members(members, group_of)
  proved require kept < members.size and merged < members.size and kept != merged
  proved require group_of[kept] == kept and group_of[merged] == merged
  claim lists_members(members, group_of)
  claim every line in 0..group_of.size {
    group_of[line] == if (old group_of)[line] == merged { kept } else { (old group_of)[line] }
  }

  lines = replace(edit members[merged], [])
  for done, line in lines {
    invariant every each in 0..group_of.size {
      group_of[each] == if lines[..done].has(each) { kept } else { (old group_of)[each] }
    }

    group_of[line] = kept
  }

  group_of[merged] = kept
  members[kept].extend(lines)
  members[kept].push(merged)
}

// Whether each group's list has just the lines that are in that group. It leaves out the one that
// the group goes by, so that a line that's alone takes no memory.
spec fn lists_members(members: [List<Line>], group_of: [Line]) -> Bool {
  members.size == group_of.size
    and (every line, group in group_of {
      group < members.size
        and group_of[group] == group
        and (line == group or members[group].has(line))
    })
    and every group, lines in members {
      every line in lines { line < group_of.size and group_of[line] == group }
    }
}

// Returns a run's length if the measurements fix it. `places` is any one layout that has them.
pub fn fixed_length(shape: Plan, places: [Int], group_of: [Line], run: Run) -> Int? {
  claim (result is not none) == joins(shape, group_of, run)
  claim if result is some(inches) { inches == length_of(shape, places, run) }

  Span { low, high } = shape.span(run)
  if group_of[low] == group_of[high] { places[high] - places[low] } else { none }
}

// Whether a run's two ends are in one group.
pub spec fn joins(shape: Plan, group_of: [Line], run: Run) -> Bool {
  (from, to) = (corner_of(shape, run.from), corner_of(shape, run.to))
  run.from < shape.corners.size and run.to < shape.corners.size and match run.axis {
    :horizontal => group_of.get(from.x) == group_of.get(to.x)
    :vertical => group_of.get(from.y) == group_of.get(to.y)
  }
}

// Whether these groups tie together all that the measurements do, and nothing more.
pub spec fn are_made_by(shape: Plan, group_of: [Line], measurements: [Measurement]) -> Bool {
  keeps_axes_apart(shape, group_of)
    and (every each in measurements { joins(shape, group_of, each.run) })
    and every moves: Moves {
      if moves.inches.size == shape.line_count
          and every each in measurements { length_of(shape, moves.inches, each.run) == 0 } {
        moves_as_one(moves.inches, group_of)
      }
    }
}

pub spec fn keeps(moves: [Int], measured: [Span]) -> Bool {
  every span in measured {
    span.low < moves.size and span.high < moves.size and moves[span.low] == moves[span.high]
  }
}

pub spec fn moves_as_one(moves: [Int], group_of: [Line]) -> Bool {
  moves.size == group_of.size and every line in 0..group_of.size {
    group_of[line] < moves.size and moves[line] == moves[group_of[line]]
  }
}

// How far each line or group is moved. Unlike the code's numbers, these have no limit.
pub spec data Moves { inches: List<Int> }

pub spec fn moved(places: [Int], group_of: [Line], moves: Moves) -> [Int] {
  range_list(0, places.size)
    .map(line => places[line] + place(moves.inches, group_of.get(line) else 0))
}

// Whether each line's group goes by a line that runs the same way.
pub spec fn keeps_axes_apart(shape: Plan, group_of: [Line]) -> Bool {
  group_of.size == shape.line_count and every line, group in group_of {
    group < shape.line_count and (group < shape.vertical_count) == (line < shape.vertical_count)
  }
}

expect tie(5, [Span { low: 0, high: 2 }, Span { low: 3, high: 4 }, Span { low: 1, high: 2 }])
  == [0, 0, 0, 3, 3]
