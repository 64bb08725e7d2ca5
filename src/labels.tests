import ./grid { Grid, Mistake }

fn label(text: Str) -> Section? { read(lettering.read(Grid.read(text))) }

expect label("Main House\n2 floors") == Section { name: "Main House", kind: :living, floors: 2 }
expect label("2-car garage") == Section { name: "2-car garage", kind: :garage, floors: 1 }
expect label(each("2 CAR GARAGE", "GARAGE\n2 CAR"))?.kind == :garage
expect label("2-CAR PORCH")?.kind == :porch
expect label("SUN-PORCH") == Section { name: "SUN-PORCH", kind: :porch, floors: 1 }
expect label("3 STORY") == Section { name: "", kind: :living, floors: 3 }
expect label("open courtyard") is none

test "a section isn't taken for living space unless it says so" {
  expect label(each("", "GARGE", "2 STORY BARN", "GREENHOUSE"))?.kind == :unlabeled
}

test "labels that disagree are refused" {
  expect label(
    each("HOUSE GARAGE", "LIVING/GARAGE", "1 floor\n2 floors", "PORCH COURTYARD")
  ) fails Mistake { .. }
}

test "punctuation doesn't hide a count of floors" {
  expect label(each("HOUSE, TWO FLOORS.", "HOUSE TWO STY.", "HOUSE TWO–STORY"))
    == Section { name: "HOUSE", kind: :living, floors: 2 }
  expect label(each("TWO-STORY/HOUSE", "HOUSE TWO STORY/BSMT")) fails Mistake { .. }
}

test "nor a second use" {
  expect label(each("HOUSE GARAGE*", "HOUSE &GARAGE")) fails Mistake { .. }
}

expect label("STORAGE, NON-LIVING")?.kind == :unlabeled

test "a use that a label denies counts for nothing" {
  use = each("HOUSE", "LIVING", "HOME", "DWELLING", "PORCH", "GARAGE", "COURTYARD")
  denial = each("NON", "Not", "no") + each("-", " ", "  ", "\n") + use
  expect label(denial)?.kind == :unlabeled
  expect label(each("PORCH ({denial})", "{denial} PORCH"))?.kind == :porch
}

// README.md's lists, written out here so that a word can't drop out of the code unnoticed.
const floor_words = "FLOOR FLOORS FLR FLRS STORY STORIES STOREY STOREYS STORIED STY ST LEVEL LEVELS"
const counting_words = "ONE TWO THREE FOUR FIVE SIX SEVEN EIGHT NINE TEN"

test "every word for floors is counted, however its count is written" {
  noun = each(floor_words.words().list())
  counts = counting_words.words().list()
  floors = each(1..=10)
  for count in [copy counts[floors - 1], "{floors}"] {
    for phrase in ["{count} {noun}", "{count}-{noun}.", "({count} - {noun})".lower_ascii()] {
      expect label("HOUSE {phrase}") == Section { name: "HOUSE", kind: :living, floors }
      expect label(phrase) == Section { name: "", kind: :living, floors }
    }
  }
}

test "and it's refused if it has no plain count" {
  noun = each(floor_words.words().list())
  before = each("", "SPLIT ", "BI-", "TWO  ", "TWO\n", "TWO/", "1.5 ", "0 ", "2ND ", "2 FLOORS ")
  expect label("HOUSE {before}{noun}{each("", ".", "/BSMT")}") fails Mistake { .. }
}

test "a word that only has one in it changes nothing" {
  name = each("EAST HOUSE", "STONE HOUSE", "LEVELED HOUSE", "TWO FAMILY HOUSE")
  expect label(name) == Section { name, kind: :living, floors: 1 }
}
