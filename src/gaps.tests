import ./characters

fn mended(text: Str) -> Grid {
  typed = characters.read(text)
  mend_walls(typed, lettering.read(typed)).grid
}

expect mended(each("+-- 24 --+", "+---24'--+", "+ 24 ----+")) == characters.read("+--------+")
expect mended(each("+- 24.3 -+", "+-24.3'--+")) == characters.read("+--------+")
expect mended(" |\n24'\n +").at(Spot { row: 1, column: 1 }) == :bar

test "only a length in a gap becomes a wall" {
  text = each("-+ 10 +-", "| 10 |", "-- PORCH --", "--  10  --", "+\n8\n+")
  expect mended(text) == characters.read(text)
}

fn refused_at(text: Str) -> Spot? {
  typed = characters.read(text)
  items = lettering.read(typed)
  refuse_filled_walls(mend_walls(typed, items), items) catch mistake { return mistake.spot }
  none
}

test "a length that fills a wall is found, even if that leaves a loose end" {
  bent = "+--+-----+\n|  |     |\n|  + 12  |\n|        |\n+--------+"
  expect refused_at(bent.replace("12  |", "12 -+")) is none
  expect refused_at(bent.replace(" 12  |", "  12 +")) is none
  expect refused_at(bent.replace(" 12  |", " 120 +")) == Spot { row: 2, column: 5 }
}

test "outdoors reaches between corners that touch, unless they're joined" {
  text = """
    ┌──┐┌────┐
    │ ┌┘└──┐ │
    │ ├ 12 ┤ │
    │ └────┘ │
    └────────┘
    """
  expect refused_at(text) is none
  expect refused_at(text.replace("┐┌", "┬┬")) == Spot { row: 2, column: 4 }
}
