// Looks for a real building that has a plan's shape and some given measurements: one where every
// outline closes, every wall is at least an inch long, and no two walls run into each other.
import ./bounds { Bound, Cause }
import ./crossing
import ./geometry {
  has_all, has_length, is_building, is_built_as_typed, is_impossible, is_impossible_as_typed,
  length_of, place,
}
import ./groups
import ./length { fifths_per_inch }
import ./plan { Line, Measurement, Plan, Span }

// Some measurements, by their indexes, that no building can have all at once.
pub data Conflict { members: List<Size>, reason: Reason }

pub type Reason =
  | mismatch(Mismatch)
  | collision(Size, Size)  // These two walls can't be kept apart, or not without others meeting.

// Two ways between the same lines that can't be equally long. The longer is the measurements
// `longer` and the walls `unmeasured`, and the other is the measurements `shorter`.
pub data Mismatch { longer: List<Size>, unmeasured: List<Size>, shorter: List<Size> }

// Whether it's only that the numbers don't add up.
pub fn Conflict.is_sum(self) -> Bool {
  @reason is :mismatch(mismatch) and mismatch.unmeasured.is_empty()
}

// `places` has each line's place in inches. Where the measurements leave room, it's a guess.
pub type Fit = places(List<Int>) | conflict(Conflict)

pub spec fn are_real(shape: Plan, measurements: [Measurement], found: [Conflict]) -> Bool {
  every conflict in found { is_impossible(shape, measurements, conflict.members) }
}

pub spec fn is_in_conflict(found: [Conflict], measurement: Int) -> Bool {
  any conflict in found {
    any member in conflict.members { member == measurement }
  }
}

// Keeping walls apart is a search, and a contrived sketch could keep one going for years.
pub data Budget { tries: Int }
pub data OutOfTries {}

pub fn Budget.spend(edit self) {
  claim if fails { @tries <= 0 }

  if @tries <= 0 { fail OutOfTries {} }
  @tries -= 1
}

// Uses only the measurements whose indexes are `included`.
pub fn fit(shape: Plan, measurements: [Measurement], included: [Size], edit budget: Budget) -> Fit {
  claim if succeeds and result is :conflict(conflict) {
    is_impossible(shape, measurements, conflict.members)
  }

  claim if fails { budget.tries <= 0 and Budget.spend failed }

  budget.spend()
  var rules = measured_rules(shape, measurements, included, :inches)

  // Numbers that simply don't add up are the clearest kind of conflict, so they're looked for
  // first.
  if bounds.solve(shape.line_count, rules) is :contradiction(chain) {
    return :conflict(mismatch_in(chain))
  }

  rules.append(wall_rules(shape, :inches))
  prove every rule in rules { follows(shape, measurements, rule) }
  if bounds.solve(shape.line_count, rules) is :contradiction(chain) {
    return :conflict(mismatch_in(chain))
  }

  group_of = tied_by(shape, measurements, included)
  match keep_apart(shape, group_of, edit rules, edit budget) {
    :places(places) => :places(places)
    :stuck(causes, walls) => {
      (one, other) = walls else panic("the rules only contradict each other after a choice")
      members =
        causes.keys().filter_map(cause => if cause is :measurement(index) { index } else { none })
      :conflict(Conflict { members: members.sorted(), reason: :collision(one, other) })
    }
  }
}

// Whether a building could have these measurements as they were typed, before any was rounded.
pub fn fit_as_typed(shape: Plan, typed: [Measurement], edit budget: Budget) -> Bool {
  claim if succeeds and not result { is_impossible_as_typed(shape, typed) }

  all: List<Size> = List.filled_by(typed.size, index => index)
  var rules = measured_rules(shape, typed, all, :fifths)
  rules.append(wall_rules(shape, :fifths))
  keep_apart(shape, tied_by(shape, typed, all), edit rules, edit budget) is :places(_)
}

// What lines are placed in. A length is rounded in inches, and just as it was typed in fifths of
// one.
table Unit | per_inch: Int {
  inches   | 1
  fifths   | fifths_per_inch
}

// Each of these measurements is no shorter than it says, and no longer.
fn measured_rules(
  shape: Plan,
  measurements: [Measurement],
  included: [Size],
  unit: Unit,
) -> List<Bound> {
  claim if unit is :inches {
    every rule in result { follows(shape, measurements, rule) }
  }

  claim if unit is :fifths {
    every rule in result { follows_as_typed(shape, measurements, rule) }
  }

  var rules = List<Bound>()
  for index in included {
    each = measurements[index]
    Span { low, high } = shape.span(each.run)
    size: Int = if unit is :inches { each.inches } else { each.typed_fifths() }
    rules.push(Bound { from: low, to: high, at_least: size, cause: :measurement(index) })
    rules.push(Bound { from: high, to: low, at_least: -size, cause: :measurement(index) })
  }

  rules
}

// Each wall is at least an inch long.
fn wall_rules(shape: Plan, unit: Unit) -> List<Bound> {
  claim every measurements: [Measurement] {
    every rule in result {
      if unit is :inches {
        follows(shape, measurements, rule)
      } else {
        follows_as_typed(shape, measurements, rule)
      }
    }
  }

  var rules = List<Bound>()
  for index, wall in shape.walls {
    Span { low, high } = shape.span(wall.run)
    rules.push(Bound { from: low, to: high, at_least: unit.per_inch, cause: :wall(index) })
  }

  rules
}

// Each line's group, among those that these measurements tie together.
fn tied_by(shape: Plan, measurements: [Measurement], included: [Size]) -> List<Line> {
  groups.tie(shape.line_count, included.map(index => shape.span(measurements[index].run)))
}

// Whether every sum of these measurements closes, even if no building could have them.
pub fn add_up(shape: Plan, measurements: [Measurement], included: [Size]) -> Bool {
  bounds.solve(shape.line_count, measured_rules(shape, measurements, included, :inches))
    is :places(_)
}

// Whether one of the `others` has to be right if all the `given` measurements are.
pub fn imply_any(shape: Plan, measurements: [Measurement], given: [Size], others: [Size]) -> Bool {
  if others.is_empty() { return false }
  :places(places) = bounds.solve(
    shape.line_count,
    measured_rules(shape, measurements, given, :inches),
  ) else return true

  group_of = tied_by(shape, measurements, given)
  others.any(index => {
    groups.fixed_length(shape, places, group_of, measurements[index].run)
      == measurements[index].inches
  })
}

spec fn obeys(places: [Int], rule: Bound) -> Bool {
  place(places, rule.to) - place(places, rule.from) >= rule.at_least
}

// Whether a rule says no more than its measurement or its wall does.
spec fn follows(shape: Plan, measurements: [Measurement], rule: Bound) -> Bool {
  rule.from < shape.line_count and rule.to < shape.line_count and match rule.cause {
    :measurement(index) => index < measurements.size and every places: [Int] {
      if has_length(shape, places, measurements[index]) { obeys(places, rule) }
    }
    :wall(_) => every places: [Int] {
      if is_building(shape, places) { obeys(places, rule) }
    }
    :choice(_) => false
  }
}

spec fn follows_as_typed(shape: Plan, typed: [Measurement], rule: Bound) -> Bool {
  rule.from < shape.line_count
    and rule.to < shape.line_count
    and rule.cause is not :choice(_)
    and every places: [Int] {
      if is_built_as_typed(shape, places, typed) { obeys(places, rule) }
    }
}

fn mismatch_in(chain: [Bound]) -> Conflict {
  claim every bound in chain {
    if bound.cause is :measurement(index) { result.members.has(index) }
  }

  claim every index in result.members { chain.any(bound => bound.cause == :measurement(index)) }

  var mismatch = Mismatch { longer: [], unmeasured: [], shorter: [] }
  for at, bound in chain {
    invariant every done in chain[..at] {
      if done.cause is :measurement(index) {
        mismatch.longer.has(index) or mismatch.shorter.has(index)
      }
    }

    invariant every index in mismatch.longer {
      chain.any(each => each.cause == :measurement(index))
    }

    invariant every index in mismatch.shorter {
      chain.any(each => each.cause == :measurement(index))
    }

    match bound.cause {
      :measurement(index) => if bound.at_least > 0 {
        mismatch.longer.push(index)
      } else {
        mismatch.shorter.push(index)
      }
      :wall(index) => mismatch.unmeasured.push(index)
      :choice(_) => panic("no choice has been made yet")
    }
  }

  mismatch.longer.sort()
  mismatch.unmeasured.sort()
  mismatch.shorter.sort()
  Conflict { members: (mismatch.longer + mismatch.shorter).sorted(), reason: :mismatch(mismatch) }
}

// A search that's stuck says which causes are to blame, and which two walls it couldn't separate.
type Search = places(List<Int>) | stuck(Set<Cause>, (Size, Size)?)

// Whether no building obeys all the rules that have these causes.
spec fn are_to_blame(shape: Plan, rules: [Bound], causes: Set<Cause>) -> Bool {
  every places: [Int] {
    if is_building(shape, places) {
      any rule in rules { causes.has(rule.cause) and not obeys(places, rule) }
    }
  }
}

// Lays the lines out. If two walls then meet, one has to be wholly to the north, south, east or
// west of the other, so this tries each of those in turn. It leaves `rules` as it found them.
fn keep_apart(
  shape: Plan,
  group_of: [Line],
  edit rules: List<Bound>,
  edit budget: Budget,
) -> Search {
  proved require every rule in rules {
    rule.from < shape.line_count
      and rule.to < shape.line_count
      and if rule.cause is :choice(earlier) { earlier < rules.size } else { true }
  }

  claim if succeeds { rules == old rules } else { budget.tries <= 0 }
  claim if succeeds and result is :stuck(causes, _) { are_to_blame(shape, rules, causes) }
  claim if succeeds and result is :stuck(causes, _) {
    every cause in causes { rules.any(rule => rule.cause == cause) }
  }

  budget.spend()
  var places = match bounds.solve(shape.line_count, rules) {
    :places(found) => found
    :contradiction(chain) => return :stuck(Set.of(chain.map(bound => bound.cause)), none)
  }

  spread(edit places, group_of, rules)
  (one, other) = crossing.find(shape, places) else return :places(places)

  choice: Cause = :choice(rules.size)
  var blamed = Set<Cause>()
  ways = crossing.ways_apart(shape, one, other)
  for tried, way in ways {
    invariant rules == old rules
    invariant every cause in blamed { cause == choice or rules.any(rule => rule.cause == cause) }

    // A building that parts the two walls in a way that's been tried breaks a rule that's blamed.
    invariant every built: [Int] {
      if is_building(shape, built)
          and any apart in ways[..tried] { place(built, apart.high) > place(built, apart.low) } {
        any rule in rules { blamed.has(rule.cause) and not obeys(built, rule) }
      }
    }

    rules.push(Bound { from: way.low, to: way.high, at_least: 1, cause: choice })
    outcome = keep_apart(shape, group_of, edit rules, edit budget)
    _ = rules.pop()

    // If this choice had no part in the failure, the others would fail in the same way.
    :stuck(causes, _) = outcome else return outcome
    if not causes.has(choice) { return outcome }
    blamed.add_all(causes)
  }

  blamed.retain(cause => cause != choice)
  :stuck(blamed, (one, other))
}

const guessed_inches = 120
const spreading_rounds = 30

// The solver packs lines as tightly as it can, which would draw an unmeasured wall an inch long.
// This slides each group to the middle of the room that the rules leave it, and so breaks none of
// them.
fn spread(edit places: [Int], group_of: [Line], rules: [Bound]) {
  var touching = Map<Line, List<Bound>>()
  for rule in rules {
    if group_of[rule.from] == group_of[rule.to] { continue }
    touching.get_or_insert(group_of[rule.from], []).push(rule)
    touching.get_or_insert(group_of[rule.to], []).push(rule)
  }

  var moves = List.filled(places.size, 0)
  for _ in 0..spreading_rounds {
    for group, its_rules in touching {
      var room_behind: Int? = none, room_ahead: Int? = none
      for rule in its_rules {
        slack = places[rule.to]
          + moves[group_of[rule.to]]
          - places[rule.from]
          - moves[group_of[rule.from]]
          - rule.at_least
        edit room = if group_of[rule.to] == group { room_behind } else { room_ahead }
        room = min(room else slack, slack)
      }

      moves[group] += match (room_behind, room_ahead) {
        (some(behind), some(ahead)) => (ahead - behind) / 2
        (some(behind), none) => guessed_inches - behind
        (none, some(ahead)) => ahead - guessed_inches
        (none, none) => 0
      }
    }
  }

  for line in 0..places.size { places[line] += moves[group_of[line]] }
}
