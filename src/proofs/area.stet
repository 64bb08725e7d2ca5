// Why an area is fixed exactly when the terms of its change cancel.
part of area

spec fn net_count(shape: Plan, part: Part, wall: Wall) -> Int {
  times_counted(shape, part, wall.before else -1) - times_counted(shape, part, wall.after else -1)
}

spec fn by_walls(shape: Plan, places: [Int], part: Part, walls: [Wall]) -> Int {
  walls.sum(wall => net_count(shape, part, wall) * strip_of(shape, places, wall.run))
}

// An area can be added up wall by wall, as well as section by section.
proof fn area_by_walls(shape: Plan, places: [Int], part: Part) {
  claim area_of(shape, places, part) == by_walls(shape, places, part, shape.walls)

  sections = range_list(0, shape.sections.size)
  prove every section in sections {
    times_counted(shape, part, section) * section_area(shape, places, section)
      == shape.walls.sum(wall => counted_share(shape, places, part, section, wall))
  } by {
    sum_scaled(
      shape.walls,
      times_counted(shape, part, section),
      wall => share_of(wall, section, strip_of(shape, places, wall.run)),
      wall => counted_share(shape, places, part, section, wall),
    )
  }

  prove every wall in shape.walls {
    net_count(shape, part, wall) * strip_of(shape, places, wall.run)
      == sections.sum(section => counted_share(shape, places, part, section, wall))
  } by {
    shares_of_wall(shape, places, part, wall, shape.sections.size)
  }

  sum_by_rows_or_columns(
    sections,
    shape.walls,
    (section, wall) => counted_share(shape, places, part, section, wall),
    section => times_counted(shape, part, section) * section_area(shape, places, section),
    wall => net_count(shape, part, wall) * strip_of(shape, places, wall.run),
  )
}

spec fn counted_share(shape: Plan, places: [Int], part: Part, section: Int, wall: Wall) -> Int {
  times_counted(shape, part, section) * share_of(wall, section, strip_of(shape, places, wall.run))
}

// Of the first `count` sections, only those on a wall's two sides have a share of its strip.
proof fn shares_of_wall(shape: Plan, places: [Int], part: Part, wall: Wall, count: Int) {
  require count >= 0

  spec west = wall.before else -1
  spec east = wall.after else -1
  spec strip = strip_of(shape, places, wall.run)
  claim range_list(0, count).sum(section => counted_share(shape, places, part, section, wall))
    == (if west < count { times_counted(shape, part, west) * strip } else { 0 })
      - (if east < count { times_counted(shape, part, east) * strip } else { 0 })

  if count > 0 { shares_of_wall(shape, places, part, wall, count - 1) }
}

proof fn moved_strip(shape: Plan, places: [Int], group_of: [Line], moves: Moves, run: Run) {
  require places.size == shape.line_count and group_of.size == shape.line_count
  require run.axis is :vertical and run.from < shape.corners.size and run.to < shape.corners.size

  spec x = shape.corners[run.from].x
  spec top = shape.corners[run.from].y
  spec bottom = shape.corners[run.to].y
  claim strip_of(shape, moved(places, group_of, moves), run)
    == (places[x] + place(moves.inches, group_of[x])) * (
      places[bottom] + place(moves.inches, group_of[bottom]) - places[top]
        - place(moves.inches, group_of[top])
    )
}

spec fn is_in(shape: Plan, pair: Pair) -> Bool {
  (pair.x is not none or pair.y is not none)
    and (if pair.x is some(x) { x < shape.vertical_count and x < shape.line_count } else { true })
    and (if pair.y is some(y) { shape.vertical_count <= y < shape.line_count } else { true })
}

spec fn product(pair: Pair, moves: Moves) -> Int {
  (if pair.x is some(x) { place(moves.inches, x) } else { 1 })
    * (if pair.y is some(y) { place(moves.inches, y) } else { 1 })
}

spec fn worth(terms: [Term], moves: Moves) -> Int {
  terms.sum(term => term.factor * product(term.pair, moves))
}

spec fn total_of(terms: [Term], pair: Pair) -> Int {
  terms.sum(term => if term.pair == pair { term.factor } else { 0 })
}

proof fn cancel_or_show(shape: Plan, terms: [Term]) {
  require every term in terms { is_in(shape, term.pair) }
  claim (every pair: Pair { total_of(terms, pair) == 0 })
    == every moves: Moves { worth(terms, moves) == 0 }

  if every pair: Pair { total_of(terms, pair) == 0 } {
    prove every moves: Moves { worth(terms, moves) == 0 } by { worth_nothing(terms, moves) }
  }

  if every moves: Moves { worth(terms, moves) == 0 } {
    prove every pair: Pair { total_of(terms, pair) == 0 } by {
      worth_of_nudge(shape, terms, pair)
      worth_of_nudge(shape, terms, Pair { x: pair.x, y: none })
      worth_of_nudge(shape, terms, Pair { x: none, y: pair.y })
    }
  }
}

// If each pair's factors cancel, its terms can be taken out together, until none are left.
proof fn worth_nothing(terms: [Term], moves: Moves) {
  require every pair: Pair { total_of(terms, pair) == 0 }
  decreases terms.size
  claim worth(terms, moves) == 0

  if terms.size > 0 {
    first = terms[0].pair
    rest = terms.filter(term => term.pair != first)
    take_out(terms, first, moves)
    worth_nothing(rest, moves)
  }
}

proof fn take_out(terms: [Term], pair: Pair, moves: Moves) {
  claim worth(terms, moves)
    == total_of(terms, pair) * product(pair, moves)
      + worth(terms.filter(term => term.pair != pair), moves)

  if terms.size > 0 { take_out(terms[..terms.size - 1], pair, moves) }
}

// Moves a pair's groups by an inch, and no others.
spec fn nudge(shape: Plan, pair: Pair) -> Moves {
  Moves {
    inches: range_list(0, shape.line_count).map(line => {
      own = if line < shape.vertical_count { pair.x } else { pair.y }
      if own is some(group) and group == line { 1 } else { 0 }
    }),
  }
}

// A nudge picks out the terms that have no group but its own.
proof fn worth_of_nudge(shape: Plan, terms: [Term], pair: Pair) {
  require every term in terms { is_in(shape, term.pair) }
  claim worth(terms, nudge(shape, pair))
    == total_of(terms, pair)
      + if pair.x is not none and pair.y is not none {
        total_of(terms, Pair { x: pair.x, y: none }) + total_of(terms, Pair { x: none, y: pair.y })
      } else {
        0
      }

  if terms.size > 0 { worth_of_nudge(shape, terms[..terms.size - 1], pair) }
}
