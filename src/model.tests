// Checks whole surveys against made-up buildings, whose true lengths and areas are known.
import random { Rng }
import ./conflicts
import ./drawing
import ./layout { Budget }
import ./sketch { Sketch }
import ./survey { Area, Figures, Survey }
import ./testing/buildings { Building, class_of, classes }
import ./testing/judge
import ./testing/pages { Point, Side }
import ./testing/samples { new_building, some_numbers }
import ./testing/surveys { Surveyed, expect_nothing_false, surveyed }

// Surveys a new sketch of a building. It's drawn too, which mustn't panic.
fn run(edit rng: Rng, building: Building, numbers: [Int?]) -> Surveyed {
  outcome = surveyed(building.sketch(edit rng, numbers))
  _ = drawing.draw(outcome.drawn.plan, outcome.figures, 80)
  outcome
}

test "true measurements give no conflict, and only true figures" (seed: u64) {
  var rng = random.new(seed)
  building = new_building(edit rng, 1 + rng.below(5))
  numbers = some_numbers(edit rng, building)
  Surveyed { drawn, found, figures } = run(edit rng, building, numbers)

  expect found.conflicts == []
  expect_nothing_false(building, figures)
  expect drawn.measurements.size == numbers.count(number => number is not none)
  for wall, number in numbers {
    expect (figures.lengths[wall] is :measured(_)) == (number is not none)
  }
}

test "a figure is given exactly when no wall can be moved to change it" (seed: u64) {
  var rng = random.new(seed)
  building = new_building(edit rng, 1 + rng.below(4))
  numbers = some_numbers(edit rng, building)
  figures = run(edit rng, building, numbers).figures

  // Two corners move east together if a vertical wall or a measured one joins them.
  sides = building.sides()
  var x_links = List<Side>(), y_links = List<Side>()
  for index, side in sides {
    if not side.is_horizontal() or numbers[index] is not none { x_links.push(side) }
    if side.is_horizontal() or numbers[index] is not none { y_links.push(side) }
  }

  (x_class, y_class) = (classes(building, x_links), classes(building, y_links))

  for index, side in sides {
    class = if side.is_horizontal() { x_class } else { y_class }
    expect (figures.lengths[index] is :unknown)
      == (class_of(class, side.from) != class_of(class, side.to))
  }

  var moves = List<Int>()
  for _ in 0..2 * x_class.size { moves.push(rng.below(100_000_000)) }
  for index, region in building.built() {
    var moved_area = 0
    for side in sides.filter(each => not each.is_horizontal()) {
      Point { row, column } = side.from
      x = building.xs[column] + moves[2 * class_of(x_class, side.from)]
      height = building.length(side)
        + moves[2 * class_of(y_class, side.to) + 1]
        - moves[2 * class_of(y_class, side.from) + 1]
      if building.region(row, column - 1) == region { moved_area += x * height }
      if building.region(row, column) == region { moved_area -= x * height }
    }

    expect (figures.sections[index] is :known(_)) == (moved_area == building.area(region))
  }
}

test "stretching the sketch changes nothing" (seed: u64) {
  var rng = random.new(seed)
  building = new_building(edit rng, 1 + rng.below(4))
  numbers = some_numbers(edit rng, building)
  first = run(edit rng, building, numbers).found
  second = run(edit rng, building, numbers).found
  expect first.to_measure == second.to_measure
  expect first.figures?.lengths == second.figures?.lengths
  expect first.figures?.sections == second.figures?.sections
}

test "the walls that are asked for are enough, and each is needed" (seed: u64) {
  var rng = random.new(seed)
  building = new_building(edit rng, 1 + rng.below(4))
  var numbers = some_numbers(edit rng, building)
  found = run(edit rng, building, numbers).found

  sides = building.sides()
  for wall in found.to_measure { numbers[wall] = building.length(sides[wall]) }
  Surveyed { found: after, figures, .. } = run(edit rng, building, numbers)
  expect after.to_measure == []
  expect figures.lengths.all(each => each is :measured(_) | :deduced(_))
  expect figures.sections.all(each => each is :known(_))
  expect_nothing_false(building, figures)

  skipped = rng.choice(found.to_measure) else return
  numbers[skipped] = none
  expect run(edit rng, building, numbers).figures.lengths[skipped] == :unknown
}

test "a wrong number is in every conflict, and then no figure rests on it" (seed: u64) {
  var rng = random.new(seed)
  building = new_building(edit rng, 1 + rng.below(4))
  var numbers = some_numbers(edit rng, building)
  wrong = rng.below(numbers.size)
  numbers[wrong] = 1 + rng.below(1100)
  Surveyed { drawn, found, figures } = run(edit rng, building, numbers)

  for conflict in found.conflicts {
    expect conflict.members.any(
      index => drawn.measurements[index].run == drawn.plan.walls[wrong].run
    )
  }

  if not found.conflicts.is_empty() { expect_nothing_false(building, figures) }
}

test "what a wrong number takes away is marked as a conflict, and nothing is without one" (
  seed: u64,
) {
  var rng = random.new(seed)
  building = new_building(edit rng, 1 + rng.below(4))
  var numbers = some_numbers(edit rng, building)
  wrong = rng.below(numbers.size)
  numbers[wrong] = building.length(building.sides()[wrong])
  before = run(edit rng, building, numbers).figures
  expect not before.lengths.has(:disputed) and not areas_in(before).has(:disputed)

  numbers[wrong] = 1 + rng.below(1100)
  Surveyed { found, figures: after, .. } = run(edit rng, building, numbers)
  for wall, length in after.lengths {
    expect (length is :unknown) == (before.lengths[wall] is :unknown)
  }

  // With walls unmeasured, an area may be unknown for a new reason: a bay's sides no longer match.
  if found.to_measure.is_empty() { expect not areas_in(after).has(:unknown) }
}

test "a few wrong numbers in a fully measured building don't make the search give up" (seed: u64) {
  var rng = random.new(seed)
  building = new_building(edit rng, 4)
  var numbers: List<Int?> = building.sides().map(side => some(building.length(side)))
  for _ in 0..3 { numbers[rng.below(numbers.size)] = 1 + rng.below(1100) }

  drawn = sketch.read(building.sketch(edit rng, numbers))
  found = survey.make(drawn.plan, drawn.measurements, survey.usual_tries(drawn.plan))
  expect found.figures is not none
}

fn areas_in(figures: Figures) -> List<Area> {
  figures.sections
    + [figures.footprint]
    + figures.totals.flat_map(total => [total.ground, total.quarter_floors])
}

// A building with a few small numbers at random, which often leave walls no room.
data Trial {
  drawn: Sketch,
  found: Survey,
  figures: Figures,
  building: Building,
  typed: List<judge.Number>,
}

fn random_trial(edit rng: Rng, size: Int) -> Trial {
  building = new_building(edit rng, size)
  sides = building.sides()
  var numbers: List<Int?> = sides.map(_ => none)
  most = 2 + rng.below(5)
  for _ in 0..7 { numbers[rng.below(numbers.size)] = 1 + rng.below(most) }
  Surveyed { drawn, found, figures } = run(edit rng, building, numbers)

  typed = drawn.measurements.map(measurement => {
    wall = drawn.plan.walls.find_where(each => each.run == measurement.run)
      else panic("no number is marked overall")
    expect numbers[wall] == measurement.inches
    judge.Number { side: sides[wall], inches: measurement.inches }
  })

  Trial { drawn, found, figures, building, typed }
}

fn members_of(bits: Int, count: Size) -> List<Size> {
  all: List<Size> = List.filled_by(count, index => index)
  all.filter(index => ((bits >> index) & 1) == 1)
}

// If these lead from line to line and back to the first, through none of them twice, this is how
// many inches they're out by.
fn misclosure(drawn: Sketch, members: [Size]) -> Int? {
  var legs = members.map(index => {
    (drawn.plan.span(drawn.measurements[index].run), Int(drawn.measurements[index].inches))
  })

  (first, first_inches) = try legs.pop()
  var line = first.high, sum = first_inches
  while line != first.low {
    if legs.count(((span, _)) => span.low == line or span.high == line) != 1 { return none }
    at = legs.find_where(((span, _)) => span.low == line or span.high == line)
      else panic("there's one")
    (next, inches) = legs.remove(at)
    sum += if next.low == line { inches } else { -inches }
    line = if next.low == line { next.high } else { next.low }
  }

  if legs.is_empty() { sum } else { none }
}

fn expect_judged_right(trial: Trial) {
  Trial { drawn, found, figures, building, typed } = trial
  fits = judge.fitting_subsets(building, typed)
  expect figures.sections.all(each => each is not :known(..=0))
  for conflict in found.conflicts {
    bits = conflict.members.sum(index => 1 << index)
    expect not fits[bits]

    // No bystander is blamed. A sum that doesn't close is shown whole, and any other conflict needs
    // each of its members.
    if conflict.reason is :mismatch(sum) and sum.unmeasured.is_empty() {
      expect misclosure(drawn, conflict.members) is not none
    } else {
      expect conflict.members.all(index => fits[bits - (1 << index)])
    }

    // The report asks its reader to check this sum.
    :mismatch(mismatch) = conflict.reason else continue
    expect mismatch.longer.sum(index => typed[index].inches) + mismatch.unmeasured.size
      > mismatch.shorter.sum(index => typed[index].inches)
  }

  blocks = conflicts.cluster(found.conflicts).map(block => block.flat_map(each => each.members))
  var budget = Budget { tries: 1_000_000 }
  for bits, does_fit in fits {
    included = members_of(bits, drawn.measurements.size)
    fit = layout.fit(drawn.plan, drawn.measurements, included, edit budget)
    expect (fit is :places(_)) == does_fit

    // A set that needs each of its members to go wrong has to be shown in one block, and so does a
    // sum that doesn't close.
    needs_each = not does_fit and included.all(index => fits[bits - (1 << index)])
    if needs_each or (misclosure(drawn, included) is some(inches) and inches != 0) {
      expect blocks.any(block => included.all(index => block.has(index)))
    }
  }
}

test "with numbers at random, every conflict is real, and every set that can't fit is shown" (
  seed: u64,
) {
  var rng = random.new(seed)
  expect_judged_right(random_trial(edit rng, 2 + rng.below(2)))
}

// Only about one trial in 25 has walls that meet, so this looks for one that does.
test "where walls would touch or cross, every conflict is real, and every bad set is shown" (
  seed: u64,
) {
  var rng = random.new(seed)
  loop {
    trial = random_trial(edit rng, 3 + rng.below(2))
    if trial.found.conflicts.any(conflict => conflict.reason is :collision(_, _)) {
      expect_judged_right(trial)
      return
    }
  }
}
