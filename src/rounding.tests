import random
import ./survey
import ./testing/buildings
import ./testing/samples

type Verdict = fits | conflict | refused

fn verdict(text: Str) -> Verdict {
  drawn = sketch.read(text)
  tries = survey.usual_tries(drawn.plan)
  found = survey.make(drawn.plan, drawn.measurements, tries).conflicts
  refuse_false_conflicts(drawn, found, tries) catch _ { return :refused }
  if found.is_empty() { :fits } else { :conflict }
}

fn in_wall(number: Str) -> Text { "--{number}".pad_end(12, '-') }

// A whole side, and the walls that are across from it. A blank one isn't measured.
fn divided(whole: Str, parts: [Str]) -> Text {
  top = "+{in_wall(whole).pad_end(13 * parts.size - 1, '-')}+"
  bottom = "+{parts.map(part => in_wall(part)).join("+")}+"
  "{top}\n|{" ".repeat(top.size - 2)}|\n{bottom}"
}

fn in_feet(tenths: Int) -> Text { "{tenths / 10}.{tenths % 10}" }

// This goes by floats, so that it shares nothing with the program.
fn nearest(tenths: Int) -> Int {
  (F64(tenths) * 1.2).round().to_int() else panic("it's small")
}

test "a sum is a conflict only if it's wrong both as typed and to the nearest inch" {
  (first, second) = (each(100..110), each(80..90))
  for whole in first + second - 2..=first + second + 2 {
    expected: Verdict = if nearest(whole) == nearest(first) + nearest(second) {
      :fits
    } else if whole == first + second {
      :refused
    } else {
      :conflict
    }

    expect verdict(divided(in_feet(whole), [in_feet(first), in_feet(second)])) == expected
  }
}

test "a tenth agrees with its nearest inch, and with no other" {
  expect verdict(divided("40.3", ["40'4\""])) == :fits
  expect verdict(divided("40.3", [each("40'3\"", "40'5\"", "40.2", "40.4")])) == :conflict
}

test "a length in whole inches doesn't give way to tenths" {
  expect verdict(divided(each("20.5", "20'6\""), ["10.1", "10.4"])) == :fits
  expect verdict(divided(each("31", "372\""), ["10.3", "10.3", "10.4"])) == :refused
  expect verdict(divided("20'7\"", ["10'4\"", "10'4\""])) == :conflict
}

test "a wall that only rounding leaves no room for isn't a conflict" {
  expect verdict(divided("20.8", ["10.3", "10.3", ""])) == :fits
  expect verdict(divided("20.7", ["10.3", "10.3", ""])) == :refused
  expect verdict(divided("20.6", ["10.3", "10.3", ""])) == :conflict

  // As typed, these leave less than an inch for each wall.
  expect verdict(divided("20.7", ["10.3", "10.3", "", ""])) == :conflict
  expect verdict(divided("40'4\"", ["40.3", ""])) == :conflict
}

// A notch comes down in two steps of 10.3, toward the far wall of a building of this depth.
fn notched(depth: Str) -> Text {
  """
         +--------+                   +--------+
         |        |                   |        |
         |      10.3                  |        |
         |        |                   |        |
         |        +---------+         |        |
    {depth} |                  |         |        |
         |                10.3        |        |
         |                  |         |        |
         |                  +---------+        |
         |                                     |
         +-------------------------------------+
    """
}

test "walls that only rounding makes touch aren't a conflict" {
  expect verdict(notched("20.8")) == :fits
  expect verdict(notched("20.7")) == :refused
  expect verdict(notched(each("20.6", "18.3"))) == :conflict
}

test "a real conflict elsewhere doesn't let a false one through" {
  (real, rounded) = (divided("40.3", ["43.3"]), divided("20.6", ["10.3", "10.3"]))
  expect verdict(each("{real}\n\n{rounded}", "{rounded}\n\n{real}")) == :refused
}

test "with no tries left, only a conflict that has nothing rounded is shown" {
  (exact, rounded) = (sketch.read(divided("40.5", ["43"])), sketch.read(divided("40.3", ["43"])))
  found = survey.make(exact.plan, exact.measurements, 100).conflicts
  refuse_false_conflicts(exact, found, 0)
  refuse_false_conflicts(rounded, found, 1)
  expect refuse_false_conflicts(rounded, found, 0) fails Mistake { .. }
}

// Its units are taken for tenths of a foot. Some of its walls are very short, and some unmeasured.
test "a building that's truly measured in tenths never has a conflict" (seed: u64) {
  var rng = random.new(seed)
  var building = samples.new_building(edit rng, 1 + rng.below(3))
  spread = [4, 300][rng.below(2)]
  building.xs = buildings.rising(edit rng, building.regions.size, 1, spread)
  building.ys = buildings.rising(edit rng, building.regions.size, 1, spread)
  numbers = samples.some_numbers(edit rng, building)
  expect verdict(building.sketch(edit rng, numbers, is_in_tenths: true)) != :conflict
}
