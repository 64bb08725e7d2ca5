// Puts a survey into words.
import unicode { Align }
import ./conflicts
import ./drawing { Width }
import ./floors
import ./layout { Conflict }
import ./length
import ./plan { Plan }
import ./sketch { Sketch }
import ./survey { Area, Figures, Survey }

pub fn write(drawn: Sketch, found: Survey, width: Width) -> Text {
  var parts = List<Text>()
  if found.figures is some(figures) {
    parts.push(totals(drawn.plan, figures))
    parts.push(sections(drawn.plan, figures))
  } else {
    parts.push(gave_up)
  }

  for cluster in conflicts.cluster(found.conflicts) { parts.push(conflict_text(drawn, cluster)) }
  if not found.to_measure.is_empty() { parts.push(to_measure(drawn, found)) }
  if found.figures is some(figures) {
    parts.push("DRAWING\n" + drawing.draw(drawn.plan, figures, width))
    parts.push(walls(drawn, figures, found.conflicts))
  }

  parts.join("\n")
}

// Whether every layer has a use and every section an area, with nothing in conflict.
pub fn is_finished(shape: Plan, found: Survey) -> Bool {
  found.conflicts.is_empty()
    and has_every_area(found)
    and shape.sections.all(section => not section.has(:unlabeled))
}

fn has_every_area(found: Survey) -> Bool {
  found.figures is some(figures) and figures.sections.all(area => area is :known(_))
}

const gave_up = """
  NO AREAS
    There are too many conflicts or unmeasured walls to tell which measurements can be trusted.
    Deal with those below, and run this again.

  """

fn totals(shape: Plan, figures: Figures) -> Text {
  var rows: List<List<Text>> = [["", "Ground sq ft", "All floors sq ft"]]
  for total in figures.totals {
    if not total.kind.is_always_listed and not shape.sections.any(each => each.has(total.kind)) {
      continue
    }

    all_floors = square_feet(total.quarter_floors, per_inch: floors.one_floor)
    rows.push([total.kind.name, square_feet(total.ground), all_floors])
  }

  "AREAS\n" + table_text(rows, [:left, :right, :right])
}

fn sections(shape: Plan, figures: Figures) -> Text {
  var rows: List<List<Text>> = [["", "Use", "Floors", "Ground sq ft", "Ground sq in"]], notes = ""
  for index, section in shape.sections {
    area = figures.sections[index]
    name = shape.section_name(index)
    rows.push([
      name,
      section.layers.map(layer => layer.kind.name).join(" over "),
      section.layers.map(layer => floors.show(layer.quarters)).join(" over "),
      square_feet(area),
      square_inches(area),
    ])
    if not section.has(:unlabeled) { continue }
    if section.layers.size > 1 {
      notes.add("  {name} needs a use on each side of OVER.\n")
    } else {
      notes.add("  {name} needs a use, such as HOUSE, PORCH, GARAGE, OUTBUILDING or COURTYARD.\n")
    }
  }

  rows.push(["Footprint", "", "", square_feet(figures.footprint), square_inches(figures.footprint)])
  "SECTIONS\n" + table_text(rows, [:left, :left, :right, :right, :right]) + notes
}

// Rounds to the nearest hundredth. `per_inch` is how many of the area's units make a square inch.
fn square_feet(area: Area, per_inch: Int = 1) -> Text {
  match area {
    :known(units) => {
      hundredths = (units * 100 + 72 * per_inch) / (144 * per_inch)
      "{with_commas(hundredths / 100)}.{Int(hundredths % 100).zero_pad(2)}"
    }
    :disputed => "conflict"
    :unknown => "unknown"
  }
}

fn square_inches(area: Area) -> Text {
  if area is :known(inches) { with_commas(inches) } else { square_feet(area) }
}

fn with_commas(number: i128) -> Text {
  if number < 1000 {
    "{number}"
  } else {
    "{with_commas(number / 1000)},{Int(number % 1000).zero_pad(3)}"
  }
}

fn conflict_text(drawn: Sketch, cluster: [Conflict]) -> Text {
  members = Set.of(cluster.flat_map(conflict => conflict.members)).keys().sorted()
  rows: List<List<Text>> = members.map(index => {
    measurement = drawn.measurements[index]
    [measurement.run.name(), length.show(measurement.inches), "{drawn.typed_at[index]}"]
  })

  reasons = Set.of(cluster.map(conflict => "  {explain(drawn, conflict)}\n")).keys().join("")
  "CONFLICT\n" + reasons + table_text(rows, [:left, :right])
}

fn explain(drawn: Sketch, conflict: Conflict) -> Text {
  match conflict.reason {
    :mismatch(mismatch) => {
      shorter = sum_text(drawn, mismatch.shorter)
      if mismatch.unmeasured.is_empty() {
        return "These have to be equal, but {sum_text(drawn, mismatch.longer)} and {shorter}."
      }

      squeezed = mismatch.unmeasured.map(wall => wall_name(drawn.plan, wall)).join(" + ")
      if mismatch.longer.is_empty() { return "{shorter} leaves no room for {squeezed}." }
      "{shorter} leaves no room for {squeezed} beside {sum_text(drawn, mismatch.longer)}."
    }
    :collision(one, other) => {
      "These make walls run into each other, such as {wall_name(drawn.plan, one)} and {wall_name(drawn.plan, other)}."
    }
  }
}

fn sum_text(drawn: Sketch, members: [Size]) -> Text {
  names = members.map(index => drawn.measurements[index].run.name()).join(" + ")
  "{names} = {length.show(members.sum(index => drawn.measurements[index].inches))}"
}

fn to_measure(drawn: Sketch, found: Survey) -> Text {
  rows: List<List<Text>> = found.to_measure.map(wall => {
    run = drawn.plan.walls[wall].run
    [run.name(), whereabouts(drawn.plan, wall), "starts at {drawn.corner_at[run.from]}"]
  })

  note = if has_every_area(found) {
    "No area depends on these, but the drawing does."
  } else {
    "Any other unknown wall will follow from these."
  }

  "STILL TO MEASURE\n  {note}\n" + table_text(rows, [])
}

fn walls(drawn: Sketch, figures: Figures, in_conflict: [Conflict]) -> Text {
  var typed = Map<plan.Run, List<Text>>()
  for index, measurement in drawn.measurements {
    typed.get_or_insert(measurement.run, []).push("{drawn.typed_at[index]}")
  }

  var rows = List<List<Text>>()
  for index, wall in drawn.plan.walls {
    found = figures.lengths[index]
    figure: Text = match found {
      :measured(inches) | :deduced(inches) => length.show(inches)
      :disputed => "conflict"
      :unknown => "unknown"
    }

    var row: List<Text> = [wall.run.name(), figure, whereabouts(drawn.plan, index)]
    if typed.get(wall.run) is some(spots) {
      row.push("typed at " + spots.join(" and "))
    } else if found is :deduced(_) {
      row.push("deduced")
    }

    rows.push(row)
  }

  single_walls = Set.of(drawn.plan.walls.map(wall => wall.run))
  for index, measurement in drawn.measurements {
    if single_walls.has(measurement.run) { continue }
    is_disputed = in_conflict.any(conflict => conflict.members.has(index))
    figure: Text = if is_disputed { "conflict" } else { length.show(measurement.inches) }
    rows.push([measurement.run.name(), figure, "overall", "typed at {drawn.typed_at[index]}"])
  }

  "WALLS\n" + table_text(rows, [:left, :right])
}

fn wall_name(shape: Plan, wall: Size) -> Text { shape.walls[wall].run.name() }

fn whereabouts(shape: Plan, index: Size) -> Text {
  wall = shape.walls[index]
  (near, far) = if wall.run.axis is :horizontal { ("top", "bottom") } else { ("left", "right") }
  match (wall.before, wall.after) {
    (some(one), some(other)) if one == other => "inside {shape.section_name(one)}"
    (some(one), some(other)) => "between {shape.section_name(one)} and {shape.section_name(other)}"
    (some(section), none) => "{far} of {shape.section_name(section)}"
    (none, some(section)) => "{near} of {shape.section_name(section)}"
    (none, none) => "outdoors"
  }
}

fn table_text(rows: [List<Text>], alignments: [Align]) -> Text {
  unicode.format_table(rows, alignments).lines().map(line => "  {line}\n").join("")
}

expect [1, 18, 143, 144, 172_872].map(inches => square_feet(:known(inches)))
  == ["0.01", "0.13", "0.99", "1.00", "1,200.50"]

expect [2, 3, 71, 72].map(quarters => square_feet(:known(quarters), per_inch: 4))
  == ["0.00", "0.01", "0.12", "0.13"]

expect square_inches(:known(1_002_003)) == "1,002,003"
