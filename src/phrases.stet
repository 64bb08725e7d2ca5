// Cuts a row's lettering into words, and groups those into phrases.
import ./grid { Mark, Spot }

// Lettering with no blank in it, which takes up `width` cells from `spot` eastward.
pub data Word { spot: Spot, width: Int, text: Text }

pub fn Word.last_cell(self) -> Spot { @spot.toward(:east, @width - 1) }

// These may stand around a word without being part of it.
pub const punctuation = ascii_set(",;:()[]?")

// A phrase is words with single blanks between them.
pub fn in_row(row: Int, marks: [Mark]) -> List<List<Word>> {
  var found = List<List<Word>>(), column = 0, phrase_end: Int? = none
  while column < marks.size {
    start = column
    var text = ""
    while marks.get(column) is some(:letter(char)) {
      text.push_char(char)
      column += 1
    }

    if column > start {
      if phrase_end != start - 1 or marks[start - 1] is not :blank { found.push([]) }
      found[found.size - 1].push(Word {
        spot: Spot { row, column: start },
        width: column - start,
        text,
      })

      phrase_end = column
    }

    column += 1
  }

  found
}
