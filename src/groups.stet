// Works out which lines the measurements tie together. This is where lengths are deduced: two lines
// in one group are a fixed distance apart, whichever way round an outline you go between them.
import ./plan { Line, Span }

// Returns a group for each line, which goes by the number of one of its lines.
pub fn tie(line_count: Size, measured: [Span]) -> List<Line> {
  require every span in measured { span.low < line_count and span.high < line_count }
  claim result.size == line_count

  // The two ends of anything that's measured are in one group.
  claim every span in measured { result[span.low] == result[span.high] }

  // However the lines are moved, if no measured length changes then each group moves as one. So
  // every building that has these measurements has the same distances within a group.
  claim every moves: [Int] {
    if moves.size == line_count and keeps(moves, measured) { moves_as_one(moves, result) }
  }

  var group_of: List<Line> = List.filled_by(line_count, line => line)
  for done, span in measured {
    invariant group_of.size == line_count
    invariant every tied in measured[..done] { group_of[tied.low] == group_of[tied.high] }
    invariant every moves: [Int] {
      if moves.size == line_count and keeps(moves, measured) { moves_as_one(moves, group_of) }
    }

    kept = group_of[span.low]
    merged = group_of[span.high]
    if kept != merged {
      group_of = group_of.map(group => if group == merged { kept } else { group })
    }
  }

  group_of
}

pub spec fn keeps(moves: [Int], measured: [Span]) -> Bool {
  every span in measured {
    span.low < moves.size and span.high < moves.size and moves[span.low] == moves[span.high]
  }
}

pub spec fn moves_as_one(moves: [Int], group_of: [Line]) -> Bool {
  moves.size == group_of.size and every line in 0..group_of.size {
    group_of[line] < moves.size and moves[line] == moves[group_of[line]]
  }
}

expect tie(5, [Span { low: 0, high: 2 }, Span { low: 3, high: 4 }, Span { low: 1, high: 2 }])
  == [1, 1, 1, 3, 3]
