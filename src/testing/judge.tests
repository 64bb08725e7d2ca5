// Decides whether any real building has a made-up one's shape and some given lengths, by trying
// every order that its walls could come in. It calls none of the program's code.
import ./buildings { Building }
import ./pages { Side }

pub data Number { side: Side, inches: Int }

// Says of each subset of the numbers, as the bits of an index, whether some building has them all.
pub fn fitting_subsets(building: Building, numbers: [Number]) -> List<Bool> {
  var fits = List.filled(1 << numbers.size, true)
  for walls in outlines(building.sides()) {
    across = orders(walls, numbers, is_across: true)
    down = orders(walls, numbers, is_across: false)

    // Two walls touch if they overlap both from west to east and from north to south.
    var apart = List<(Int, Int)>()
    for x, one in across {
      for y, other in down {
        if not one.overlaps.has_any(other.overlaps) { apart.push((x, y)) }
      }
    }

    for bits in 0..fits.size {
      if not apart.any(((x, y)) => across[x].allows[bits] and down[y].allows[bits]) {
        fits[bits] = false
      }
    }
  }

  fits
}

fn share_corner(one: Side, other: Side) -> Bool {
  [one.from, one.to].any(end => end == other.from or end == other.to)
}

// The walls that can be reached from this one, going only by some of the walls.
fn connected(start: Side, walls: [Side]) -> List<Side> {
  var reached: List<Side> = [start]
  while walls.first_where(wall => {
    not reached.has(wall) and reached.any(each => share_corner(each, wall))
  }) is some(next) {
    reached.push(next)
  }

  reached
}

// Buildings that stand apart are judged one at a time.
fn outlines(walls: [Side]) -> List<List<Side>> {
  var found = List<List<Side>>()
  for wall in walls {
    if not found.any(outline => outline.has(wall)) { found.push(connected(wall, walls)) }
  }

  found
}

// One order of an outline's walls along an axis. `overlaps` has the pairs of walls that mustn't
// touch but that this order doesn't keep apart, and `allows` says which subsets of numbers it fits.
data Order { overlaps: Set<(Int, Int)>, allows: List<Bool> }

fn orders(walls: [Side], numbers: [Number], is_across: Bool) -> List<Order> {
  // Corners are level with each other if walls that run the other way join them.
  crosswise = walls.filter(wall => wall.is_horizontal() != is_across)
  levels = outlines(crosswise)
  ends = walls.map(wall => {
    [wall.from, wall.to].map(corner => {
      levels.find_where(level => level.any(each => each.from == corner or each.to == corner))
        else panic("a wall leaves each corner both ways")
    })
  })

  var found = List<Order>()
  for rank in rankings(levels.size, ends.filter(pair => pair[0] != pair[1])) {
    var overlaps = Set<(Int, Int)>()
    for one in 0..walls.size {
      for other in 0..one {
        if rank[ends[one][0]] <= rank[ends[other][1]]
            and rank[ends[other][0]] <= rank[ends[one][1]]
            and not share_corner(walls[one], walls[other]) {
          overlaps.add((one, other))
        }
      }
    }

    // The numbers for other outlines, and for the other axis, are none of this order's business.
    var stretches = List<Stretch>(), own_bits = 0
    for index, number in numbers {
      wall = walls.find(number.side) else continue
      if number.side.is_horizontal() != is_across { continue }
      (from, to) = (rank[ends[wall][0]], rank[ends[wall][1]])
      stretches.push(Stretch { bit: 1 << index, from, to, inches: number.inches })
      own_bits += 1 << index
    }

    var allows = List<Bool>()
    for bits in 0..1 << numbers.size {
      allows.push(
        if (bits & own_bits) != bits {
          allows[bits & own_bits]
        } else {
          can_be_spaced(levels.size, stretches.filter(each => (bits & each.bit) != 0))
        }
      )
    }

    found.push(Order { overlaps, allows })
  }

  found
}

// Every way to rank the levels, ties included, so that each wall's first end is before its second.
fn rankings(count: Int, walls: [List<Int>]) -> List<List<Int>> {
  var found: List<List<Int>> = [[]]
  for level in 0..count {
    var longer = List<List<Int>>()
    for rank in found {
      ranks = (rank.max() else -1) + 1
      for tied in 0..ranks { longer.push(rank + [tied]) }
      for fresh in 0..=ranks {
        longer.push(rank.map(each => if each >= fresh { each + 1 } else { each }) + [fresh])
      }
    }

    found = longer.filter(rank => {
      walls.all(ends => max(ends[0], ends[1]) > level or rank[ends[0]] < rank[ends[1]])
    })
  }

  found
}

// A number, and the ranks of its wall's two ends.
data Stretch { bit: Int, from: Int, to: Int, inches: Int }

// Whether the ranks can be put at least an inch apart, with each stretch just as long as it says.
// This only ever pushes one further on, so it settles in a round for each rank or never does.
fn can_be_spaced(count: Int, stretches: [Stretch]) -> Bool {
  var places = List.filled(count, 0)
  for _ in 0..=count {
    before = copy places
    for rank in 1..count { places[rank] = max(places[rank], places[rank - 1] + 1) }
    for Stretch { from, to, inches, .. } in stretches {
      places[to] = max(places[to], places[from] + inches)
      places[from] = max(places[from], places[to] - inches)
    }

    if places == before { return true }
  }

  false
}
