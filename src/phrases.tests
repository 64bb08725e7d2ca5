import ./characters

fn texts(line: Str) -> List<List<Text>> {
  in_row(0, characters.read(line).rows[0]).map(phrase => phrase.map(word => word.text))
}

test "two blanks or a wall end a phrase, and one blank only ends a word" {
  expect texts("2 CAR{each("  ", "|", " | ", "--")}(12')") == [["2", "CAR"], ["(12')"]]
}

expect texts("+--+") == []
