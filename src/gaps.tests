fn mended(text: Str) -> Grid {
  sketch = Grid.read(text)
  mend_walls(sketch, lettering.read(sketch))
}

expect mended(each("+-- 24 --+", "+---24'--+", "+ 24 ----+")) == Grid.read("+--------+")
expect mended(each("+- 24.3 -+", "+-24.3'--+")) == Grid.read("+--------+")
expect mended(" |\n24'\n +").at(Spot { row: 1, column: 1 }) == :bar

test "only a length in a gap becomes a wall" {
  text = each("-+ 10 +-", "| 10 |", "-- PORCH --", "--  10  --", "+\n8\n+")
  expect mended(text) == Grid.read(text)
}
