// Draws walls and lettering on a page, which is rows of bytes. It calls none of the program's code.

// A cell, or the crossing at its top left.
pub data Point { row: Int, column: Int }

pub data Side { from: Point, to: Point }

pub fn Side.is_horizontal(self) -> Bool { @from.row == @to.row }

// `rows` and `columns` say where the lines of a building's table are on the page.
pub fn on_page(side: Side, rows: [Int], columns: [Int]) -> Side {
  Side {
    from: Point { row: rows[side.from.row], column: columns[side.from.column] },
    to: Point { row: rows[side.to.row], column: columns[side.to.column] },
  }
}

// A new page with these sides of a building on it. It ends at the table's last lines.
pub fn draw_walls(sides: [Side], rows: [Int], columns: [Int]) -> List<List<u8>> {
  var page = List.filled(rows[rows.size - 1], List.filled(columns[columns.size - 1], u8(' ')))
  for side in sides {
    Side { from, to } = on_page(side, rows, columns)
    for column in from.column..to.column { page[from.row][column] = '-' }
    for row in from.row..to.row { page[row][from.column] = '|' }
    page[from.row][from.column] = '+'
    page[to.row][to.column] = '+'
  }

  page
}

pub fn write(edit page: [List<u8>], row: Int, column: Int, text: Str) {
  for offset, byte in text.bytes { page[row][column + offset] = byte }
}

// A page's text, with other characters in some of its cells.
pub fn redrawn(page: [List<u8>], changes: Map<Point, Char>) -> Text {
  var text = ""
  for row, line in page {
    for column, byte in line {
      text.push_char(changes.get(Point { row, column }) else Char(byte))
    }

    text.add("\n")
  }

  text
}

// Every box-drawing character that's a whole line or a corner, by the arms that its name in Unicode
// gives it. North, east, south and west are the bits of an index, and the plain one comes first.
pub const box_shapes: List<Text> = [
  "", "", "", "└┕┖┗╘╙╚╰", "", "│┃┆┇┊┋╎╏║╽╿", "┌┍┎┏╒╓╔╭", "├┝┞┟┠┡┢┣╞╟╠", "", "┘┙┚┛╛╜╝╯",
  "─━┄┅┈┉╌╍═╼╾", "┴┵┶┷┸┹┺┻╧╨╩", "┐┑┒┓╕╖╗╮", "┤┥┦┧┨┩┪┫╡╢╣", "┬┭┮┯┰┱┲┳╤╥╦", "┼┽┾┿╀╁╂╃╄╅╆╇╈╉╊╋╪╫╬",
]

// The arms of each cell of these walls on a page, as an index of `box_shapes`.
pub fn arms_of(walls: [Side]) -> Map<Point, Int> {
  var arms = Map<Point, Int>()
  for wall in walls {
    (onward, back) = if wall.is_horizontal() { (2, 8) } else { (4, 1) }
    for row in wall.from.row..=wall.to.row {
      for column in wall.from.column..=wall.to.column {
        cell = Point { row, column }
        if cell != wall.to { arms.get_or_insert(cell, 0) += onward }
        if cell != wall.from { arms.get_or_insert(cell, 0) += back }
      }
    }
  }

  arms
}
