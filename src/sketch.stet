// Turns the text of a sketch into a plan and its measurements.
import graph
import ./characters
import ./gaps
import ./grid { Mistake, Spot }
import ./labels { Section }
import ./lettering { Item }
import ./outline { Outline }
import ./placing
import ./plan { Axis, Corner, Line, Measurement, Plan, Wall }
import ./spaces { Spaces }
import ./stray

// `typed_at` and `corner_at` say where each measurement and corner is in the text, and `typed_as`
// how each measurement is written. They're for messages.
pub data Sketch {
  plan: Plan,
  measurements: List<Measurement>,
  typed_at: List<Spot>,
  typed_as: List<Text>,
  corner_at: List<Spot>,
}

pub fn read(text: Str) -> Sketch {
  // Rule 7, from where the lettering has been read.
  claim if succeeds {
    has_every_length(result, lettering.read(characters.read(text)))
  }

  typed = characters.read(text)

  // Lines of marks go before the lettering, which would blame the 12 in == 12 ==.
  stray.refuse_lines(typed)

  // The lettering goes before the walls, since mending a wall draws over the length that's in it.
  items = lettering.read(typed)
  cornered = gaps.mend_walls(typed, items)

  // A wall that its length fills may leave a loose end, which tracing would blame instead.
  gaps.refuse_filled_walls(cornered, items)
  traced = outline.trace(cornered)

  // The plan goes before the numbers, since its lines say which ties between walls are harmless.
  shape = make_plan(traced, spaces.find(traced), items)
  numbers = items.filter(item => item.meaning is :length(_))
  var measurements = List<Measurement>()
  for index, run in placing.place(traced, shape, numbers) {
    invariant measurements.size == index
    invariant every done, each in measurements { numbers[done].meaning == :length(each.inches) }
    invariant every done, each in measurements { numbers[done].rounded_by == each.rounded_by }

    :length(inches) = numbers[index].meaning else panic("only lengths were kept")
    measurements.push(Measurement { run, inches, rounded_by: numbers[index].rounded_by })
  }

  Sketch {
    plan: shape,
    measurements,
    typed_at: numbers.map(number => number.spot),
    typed_as: numbers.map(number => number.text),
    corner_at: traced.joints.map(joint => joint.spot),
  }
}

// Whether the measurements are the lengths among these items, each once and as it was typed.
pub spec fn has_every_length(drawn: Sketch, items: [Item]) -> Bool {
  numbers = items.filter(item => item.meaning is :length(_))
  drawn.measurements.size == numbers.size
    and drawn.typed_at == numbers.map(number => number.spot)
    and every index, number in numbers {
      number.meaning is :length(inches)
        and inches == drawn.measurements[index].inches
        and number.rounded_by == drawn.measurements[index].rounded_by
    }
}

fn make_plan(traced: Outline, enclosed: Spaces, items: [Item]) -> Plan {
  var sections = List<Section>(), section_of = List<Size?>()
  for label in labels_by_space(traced, enclosed, items) {
    match labels.read(label) {
      :section(section) => {
        section_of.push(sections.size)
        sections.push(section)
      }
      :courtyard => section_of.push(none)
    }
  }

  if sections.is_empty() {
    fail Mistake {
      spot: Spot { row: 0, column: 0 },
      message: "there's no building. Draw its outline with +, - and |",
    }
  }

  var walls = List<Wall>()
  for index, run in traced.strokes {
    sides = enclosed.sides[index]
    walls.push(Wall {
      run,
      before: if sides.before is some(space) { section_of[space] } else { none },
      after: if sides.after is some(space) { section_of[space] } else { none },
    })
  }

  (xs, x_count) = number_lines(traced, :vertical)
  (ys, y_count) = number_lines(traced, :horizontal)
  corners = List.filled_by(traced.joints.size, at => Corner {
    x: xs[at],
    y: x_count + ys[at],
    building: enclosed.building_of[at],
  })

  Plan { vertical_count: x_count, line_count: x_count + y_count, corners, walls, sections }
}

fn labels_by_space(traced: Outline, enclosed: Spaces, items: [Item]) -> List<List<Item>> {
  var found = List.filled(enclosed.count, List<Item>())
  for item in items {
    if item.meaning is :length(_) { continue }
    space = enclosed.around(traced, item.spot)
      else fail item.mistake("isn't inside an outline. Begin a note with #")
    found[space].push(item)
  }

  found
}

// Returns the line that runs through each joint along an axis, and how many such lines there are.
fn number_lines(traced: Outline, axis: Axis) -> (List<Line>, Size) {
  var joined = graph.UnionFind.new()
  for stroke in traced.strokes {
    if stroke.axis == axis { _ = joined.union(stroke.from, stroke.to) }
  }

  first_joints = joined.labels(traced.joints.size)

  in_order = Set.of(first_joints).keys().sorted_by(joint => {
    spot = traced.joints[joint].spot
    if axis is :vertical { spot.column } else { spot.row }
  })

  var line_of: List<Line> = List.filled(traced.joints.size, 0)
  for line, joint in in_order { line_of[joint] = line }

  (first_joints.map(joint => line_of[joint]), in_order.size)
}
