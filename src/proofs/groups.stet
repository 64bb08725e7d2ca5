// The layouts that have some measurements are just those that moving their groups can reach.
part of groups

// However the groups are moved, the measurements are kept.
pub proof fn moving_keeps_fit(
  shape: Plan,
  group_of: [Line],
  measurements: [Measurement],
  places: [Int],
  moves: Moves,
) {
  require are_made_by(shape, group_of, measurements), fits(shape, places, measurements)
  claim fits(shape, moved(places, group_of, moves), measurements)
}

// And any other layout that has them can be reached in that way.
pub proof fn moving_reaches(
  shape: Plan,
  group_of: [Line],
  measurements: [Measurement],
  places: [Int],
  other: [Int],
) {
  require are_made_by(shape, group_of, measurements)
  require fits(shape, places, measurements), fits(shape, other, measurements)
  claim moved(places, group_of, moves_between(places, other)) == other
}

// So a run's length is fixed exactly when its ends are in one group.
pub proof fn joined_if_fixed(
  shape: Plan,
  group_of: [Line],
  measurements: [Measurement],
  places: [Int],
  run: Run,
) {
  require are_made_by(shape, group_of, measurements), fits(shape, places, measurements)
  require run.from < shape.corners.size and run.to < shape.corners.size
  claim joins(shape, group_of, run)
    == fix_length(shape, measurements, run, length_of(shape, places, run))

  if joins(shape, group_of, run) {
    prove every layout: Layout {
      if fits(shape, layout.places, measurements) {
        length_of(shape, layout.places, run) == length_of(shape, places, run)
      }
    } by {
      moving_reaches(shape, group_of, measurements, places, layout.places)
    }
  } else {
    // Moving the group at one end by an inch gives the run another length.
    end = shape.corners[run.to]
    far = group_of[if run.axis is :horizontal { end.x } else { end.y }]
    moves = Moves {
      inches: range_list(0, shape.line_count).map(group => if group == far { 1 } else { 0 }),
    }

    other = Layout { places: moved(places, group_of, moves) }
    moving_keeps_fit(shape, group_of, measurements, places, moves)
    prove length_of(shape, other.places, run) == length_of(shape, places, run) + 1
  }
}

pub spec fn moves_between(one: [Int], other: [Int]) -> Moves {
  Moves { inches: range_list(0, min(one.size, other.size)).map(line => other[line] - one[line]) }
}
