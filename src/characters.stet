// Reads the text of a sketch into a grid, with a mark for each character.
import unicode
import ./grid { Grid, Mark, Mistake, Spot }
import ./hyphens

const tab_width = 8

pub fn read(text: Str) -> Grid {
  var rows = List<List<Mark>>()
  for line in unicode.nfc(text.trim_prefix("\u{feff}")).lines() {
    (before_note, _) = line.cut('#')
    rows.push(read_row(before_note, rows.size))
  }

  var typed = Grid { rows }
  for spot in hyphens.find(typed) { typed.put(spot, :letter('-')) }
  typed
}

fn read_row(line: Str, row: Int) -> List<Mark> {
  var marks = List<Mark>()
  for char in line.chars {
    spot = Spot { row, column: marks.size }
    if char == '\t' {
      marks.grow_by(tab_width - marks.size % tab_width, :blank)
    } else if char is '\u{2500}'..='\u{257f}' {
      mark = box_mark(char) else fail Mistake {
        spot,
        message: "{char} is neither a wall nor a corner. Draw walls with - and |, and + at the corners",
      }

      marks.push(mark)
    } else if unicode.char_width(char) == 1 and not char.is_unsafe_to_print() {
      marks.push(mark_of(char))
    } else {
      fail Mistake {
        spot,
        message: "character U+{Int(char).hex(4).upper_ascii()} isn't one column wide",
      }
    }
  }

  marks
}

// Only a box-drawing character's shape is kept, so that its kind of line can't change the report.
table box_mark(char: Char) -> Mark? {
  '─' or '━' or '┄' or '┅' or '┈' or '┉' or '╌' or '╍' or '═' or '╼' or '╾' => :dash
  '│' or '┃' or '┆' or '┇' or '┊' or '┋' or '╎' or '╏' or '║' or '╽' or '╿' => :bar
  '┌'..='┏' or '╒'..='╔' or '╭' => :corner('┌')
  '┐'..='┓' or '╕'..='╗' or '╮' => :corner('┐')
  '└'..='┗' or '╘'..='╚' or '╰' => :corner('└')
  '┘'..='┛' or '╛'..='╝' or '╯' => :corner('┘')
  '├'..='┣' or '╞'..='╠'        => :corner('├')
  '┤'..='┫' or '╡'..='╣'        => :corner('┤')
  '┬'..='┳' or '╤'..='╦'        => :corner('┬')
  '┴'..='┻' or '╧'..='╩'        => :corner('┴')
  '┼'..='╋' or '╪'..='╬'        => :corner('┼')
  else                          => none
}

// Word processors curl the marks for feet and inches, so those are put back. They also change
// hyphens to other dashes, which are never walls, and all become one here.
fn mark_of(char: Char) -> Mark {
  match char {
    ' ' | '\u{a0}' => :blank
    '-' => :dash
    '|' => :bar
    '+' => :corner(char)
    '’' | '′' => :letter('\'')
    '”' | '\u{2033}' => :letter('"')
    '\u{2010}'..='\u{2014}' => :letter('–')
    else => :letter(char)
  }
}

expect read("+-| a").rows == [[:corner('+'), :dash, :bar, :blank, :letter('a')]]
expect read("\u{feff}┌─┐\r\n│6’│") == read("┌-┐\n|6'|")
expect read("ab\t|\t|") == read("ab      |       |")
expect read("|# Parcel 12-345").rows == [[:bar]]
expect read("-2-S-").rows == [[:dash, :letter('2'), :letter('-'), :letter('S'), :dash]]

test "a character that would push the walls out of line is refused" {
  expect read(each("\n |家", "\n |\u{1b}")) fails Mistake { spot: Spot { row: 1, column: 2 }, .. }
}
