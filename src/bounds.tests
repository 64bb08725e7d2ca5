fn bound(from: Line, to: Line, at_least: Offset) -> Bound {
  Bound { from, to, at_least, cause: :wall(0) }
}

expect solve(3, [bound(0, 1, 5), bound(1, 2, 7), bound(2, 0, -12)]) == :places([0, 5, 12])

test "a contradiction holds only the bounds that make it" {
  :contradiction(chain) =
    solve(3, [bound(0, 1, 5), bound(1, 2, 7), bound(1, 0, -4)]) else panic("5 is more than 4")
  expect chain.map(each => each.at_least).sorted() == [-4, 5]
}

test "a chain has to be joined, closed and too long to be a contradiction" {
  expect is_contradiction([bound(0, 1, 5), bound(1, 0, -4)])
  expect not is_contradiction([bound(0, 1, 5), bound(1, 0, -5)])
  expect not is_contradiction([bound(0, 1, 5), bound(2, 0, -4)])
  expect not is_contradiction([bound(0, 1, 5), bound(1, 2, -4)])
}

type FewLines = Int where 0 <= it <= 4

test "the places satisfy every bound" (given: List<(FewLines, FewLines, i8)>) {
  bounds = given.map(((from, to, at_least)) => bound(from, to, Int(at_least)))
  if solve(5, bounds) is :places(places) {
    expect bounds.all(each => places[each.to] - places[each.from] >= each.at_least)
  }
}
