// Decides which lengths are typed in a gap in a wall.
import ./grid { Grid, Mark, Spot }
import ./lettering { Item }

// A length may be typed in a gap in its wall, as in +-- 24 --+. This draws the wall through it.
pub fn mend_walls(drawn: Grid, items: [Item]) -> Grid {
  var sketch = copy drawn
  for item in items {
    if item.meaning is not :length(_) { continue }

    west = past_one_blank(drawn, item.spot, :west)
    east = past_one_blank(drawn, item.spot.toward(:east, item.width - 1), :east)
    if is_gap(drawn.at(west), drawn.at(east), :dash) {
      for column in west.column + 1..east.column { sketch.put(Spot { ..west, column }, :dash) }
    }

    for cell in item.cells() {
      if is_gap(drawn.at(cell.toward(:north)), drawn.at(cell.toward(:south)), :bar) {
        sketch.put(cell, :bar)
      }
    }
  }

  sketch
}

fn past_one_blank(sketch: Grid, spot: Spot, direction: grid.Direction) -> Spot {
  spot.toward(direction, if sketch.at(spot.toward(direction)) is :blank { 2 } else { 1 })
}

// Two corners don't make a gap, since they may be the mouth of a notch.
fn is_gap(one_end: Mark, other_end: Mark, line: Mark) -> Bool {
  [one_end, other_end].has(line)
    and [one_end, other_end].all(end => end == line or end is :corner(_))
}
