import random
import ./testing/samples
import ./testing/surveys { Surveyed, surveyed }

// The lines of a drawing, without its key.
fn picture_of(text: Str, width: Width = 40) -> Text {
  Surveyed { drawn, figures, .. } = surveyed(text, tries: 1000)
  (_, picture) = draw(drawn.plan, figures, width).cut_text("\n\n")
  picture else panic("a blank line follows the key")
}

test "a tall, thin sketch of a wide building is drawn wide" {
  expect picture_of("  20\n +-+\n | |\n | |\n8| |\n | |\n | |\n +-+") == """
             A------- 20' -------B
             |                   |
          8' |        [1]        | (8')
             |                   |
             C------ (20') ------D

    """
}

test "a guess is dotted, and separate buildings share a scale" {
  expect picture_of(" +--20--+  +--6--+\n4|      |  |     |\n +------+  +-----+") == """
             A------- 20' -------B
          4' |        [1]        | (4')
             E------ (20') ------F

                6'
             C-----D
             :     :
           ? : [2] : ?
             :     :
             :     :
             G-----H
               (6')

    """
}

test "a wall that the scale hides is named" {
  text = """
     +--90--+
     |      |
     |      2"
     |      +--10--+
    40             |
     +-------------+
    """
  expect picture_of(text).ends_with("Too short to show without a larger --width: B-C\n")
  expect not picture_of(text, width: 1000).contains("Too short")
}

test "any rectangle fits the width" (across: length.Inches, down: length.Inches, width: Width) {
  text = "  {across}\"\n+---+\n|   |\n|   |\n|   | {down}\"\n|   |\n|   |\n+---+"
  expect picture_of(text, width)
    .lines()
    .all(line => line.size <= width or line.contains("Too short"))
}

test "a section that's too thin to show doesn't put its name on its neighbor" {
  picture = picture_of(
    """
       +--90--+--1"--+--90--+
       |      |      |      |
      90      |      |      |
       |      |      |      |
       +------+------+------+
      """,
    width: 80,
  )
  expect picture.contains("[1]") and picture.contains("[3]") and not picture.contains("[2]")
}

// One building's part of a drawing, and where the stated scale says that its walls have to be.
data Picture { lines: List<Text>, segments: List<Segment> }
data Segment { wall: Wall, length: Length, from: Spot, to: Spot }

fn Segment.covers(self, spot: Spot) -> Bool {
  @from.row <= spot.row <= @to.row and @from.column <= spot.column <= @to.column
}

// Draws a made-up building, and reads the scale from the key.
fn random_pictures(seed: u64) -> List<Picture> {
  var rng = random.new(seed)
  (sheet, _) = samples.filled_in(edit rng, has_wrong_number: rng.chance(0.3))
  Surveyed { drawn, figures, .. } = surveyed(sheet.text())
  shape = drawn.plan
  width: Width = [40, 80, 80, 200][rng.below(4)]
  blocks = draw(shape, figures, width).split_text("\n\n").list()

  key = blocks[0].words().list()
  expect key[..3] == ["A", "column", "is"] and key[4..8] == ["and", "a", "row", "is"]
  (per_column, per_row) =
    (length.parse(key[3]).inches, length.parse(key[8].trim_suffix(".")).inches)

  var pictures = List<Picture>()
  for building in Set.of(shape.corners.map(corner => corner.building)) {
    lines: List<Text> = blocks[1 + pictures.size].lines().map(line => "{line}")
    expect lines.all(line => line.size <= width)

    // Only a length can be above the top wall, which begins with a corner's letter.
    top = lines.find_where(line => line.bytes.any(byte => byte is 'A'..='Z')) else panic("no wall")
    corners = shape.corners.filter(corner => corner.building == building)
    west = corners.map(corner => figures.places[corner.x]).min() else panic("no corners")
    north = corners.map(corner => figures.places[corner.y]).min() else panic("no corners")
    spots = shape.corners.map(corner => Spot {
      row: top + nearest(figures.places[corner.y] - north, per_row),
      column: side_margin + nearest(figures.places[corner.x] - west, per_column),
    })

    var segments = List<Segment>()
    for index, wall in shape.walls {
      if shape.corners[wall.run.from].building != building { continue }
      known = figures.lengths[index]
      if known is :measured(inches) | :deduced(inches) {
        span = shape.span(wall.run)
        expect figures.places[span.high] - figures.places[span.low] == inches
      }

      segments.push(Segment {
        wall,
        length: known,
        from: spots[wall.run.from],
        to: spots[wall.run.to],
      })
    }

    pictures.push(Picture { lines, segments })
  }

  pictures
}

fn nearest(inches: Int, per_cell: Int) -> Int {
  (F64(inches) / F64(per_cell)).round().to_int() else panic("it's small")
}

test "the walls are drawn to the scale that's stated, and nothing else is" (seed: u64) {
  for Picture { lines, segments } in random_pictures(seed) {
    for segment in segments {
      expect segment.to.row < lines.size and segment.to.column < lines[segment.to.row].size
    }

    for row, line in lines {
      for column, byte in line.bytes {
        spot = Spot { row, column }
        here = segments.filter(segment => segment.covers(spot))
        corners = here.filter(each => each.from == spot).map(each => each.wall.run.from)
          + here.filter(each => each.to == spot).map(each => each.wall.run.to)
        if not corners.is_empty() {
          expect corners.any(corner => byte == 'A' + corner)
        } else if byte is '-' | '|' | '.' | ':' | '+' {
          expect here.any(segment => byte == stroke(segment))
        } else if not here.is_empty() {
          // A horizontal wall may have its length in it.
          expect here.all(segment => segment.wall.run.axis is :horizontal)
          expect byte is ' ' | '0'..='9' | '\'' | '"' | '(' | ')' | '?' | '!'
        }
      }
    }
  }
}

fn stroke(segment: Segment) -> u8 {
  match (segment.wall.run.axis, segment.length is :measured(_) | :deduced(_)) {
    (:horizontal, true) => '-'
    (:horizontal, false) => '.'
    (:vertical, true) => '|'
    (:vertical, false) => ':'
  }
}

const figure_bytes = ascii_set("0123456789'\"()?![]")

test "each length in a drawing is by its own wall, and each name is in its own section" (
  seed: u64,
) {
  for Picture { lines, segments } in random_pictures(seed) {
    for row, line in lines {
      var column = 0
      while column < line.size {
        end = line.skip(column, figure_bytes)
        text = line[column..end]
        if text.starts_with("[") {
          section = (text.trim_chars(figure_brackets).to_int() else panic("it's a number")) - 1
          expect is_inside(segments, section, Spot { row, column })
        } else if text != "" {
          expect segments.any(segment => is_labeled(segment, text, Spot { row, column }))
        }

        column = end + 1
      }
    }
  }
}

const figure_brackets = ascii_set("[]")

// From inside a section, an odd number of its walls are due east.
fn is_inside(segments: [Segment], section: Int, spot: Spot) -> Bool {
  segments.count(segment => {
    (segment.wall.before == section) != (segment.wall.after == section)
      and segment.from.row <= spot.row < segment.to.row
      and segment.from.column > spot.column
  }) % 2 == 1
}

fn is_labeled(segment: Segment, text: Str, start: Spot) -> Bool {
  figure: Text = match segment.length {
    :measured(inches) => length.show(inches)
    :deduced(inches) => "({length.show(inches)})"
    :disputed => "!"
    :unknown => "?"
  }

  is_near = if segment.wall.run.axis is :horizontal {
    (start.row - segment.from.row).abs() <= 1
      and segment.covers(Spot { ..segment.from, column: start.column + (text.size - 1) / 2 })
  } else {
    segment.covers(start.toward(:west, 2)) or segment.covers(start.toward(:east, text.size + 1))
  }

  text == figure and is_near
}
