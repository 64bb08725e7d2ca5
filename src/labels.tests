import ./grid { Grid, Mistake }

fn label(text: Str) -> Section? { read(lettering.read(Grid.read(text))) }

expect label("Main House\n2 floors") == Section { name: "Main House", kind: :living, floors: 2 }
expect label("2-car garage") == Section { name: "2-car garage", kind: :garage, floors: 1 }
expect label(each("2 CAR GARAGE", "GARAGE\n2 CAR"))?.kind == :garage
expect label("2-CAR PORCH")?.kind == :porch
expect label("SUN-PORCH") == Section { name: "SUN-PORCH", kind: :porch, floors: 1 }
expect label("3 STORY") == Section { name: "", kind: :living, floors: 3 }
expect label("open courtyard") is none

test "a section isn't taken for living space unless it says so" {
  expect label(each("", "GARGE", "2 STORY BARN", "GREENHOUSE"))?.kind == :unlabeled
}

test "labels that disagree are refused" {
  expect label(
    each("HOUSE GARAGE", "LIVING/GARAGE", "1 floor\n2 floors", "PORCH COURTYARD")
  ) fails Mistake { .. }
}

test "punctuation doesn't hide a count of floors" {
  expect label(each("HOUSE, TWO FLOORS.", "HOUSE TWO STY.", "HOUSE TWO–STORY"))
    == Section { name: "HOUSE", kind: :living, floors: 2 }
  expect label(each("TWO-STORY/HOUSE", "HOUSE TWO STORY/BSMT")) fails Mistake { .. }
}

test "nor a second use" {
  expect label(each("HOUSE GARAGE*", "HOUSE &GARAGE")) fails Mistake { .. }
}

expect label("STORAGE, NON-LIVING")?.kind == :unlabeled

test "a use that a label denies counts for nothing" {
  use = each("HOUSE", "LIVING", "HOME", "DWELLING", "PORCH", "GARAGE", "COURTYARD")
  denial = each("NON", "Not", "no") + each("-", " ", "  ", "\n") + use
  expect label(denial)?.kind == :unlabeled
  expect label(each("PORCH ({denial})", "{denial} PORCH"))?.kind == :porch
}
