import ./characters
import ./grid { Mistake, Spot }

// It's none for a courtyard.
fn section(text: Str) -> Section? {
  if read(lettering.read(characters.read(text))) is :section(found) { found } else { none }
}

// A section that has one layer.
data Simple { name: Text, kind: Kind, quarters: Int }

fn label(text: Str) -> Simple? {
  Section { name, layers } = try section(text)
  [only] = layers else panic("it has several layers")
  Simple { name, kind: only.kind, quarters: only.quarters }
}

expect label("Main House\n2 floors") == Simple { name: "Main House", kind: :house, quarters: 8 }
expect label("2-car garage") == Simple { name: "2-car garage", kind: :garage, quarters: 4 }
expect label(each("2 CAR GARAGE", "GARAGE\n2 CAR"))?.kind == :garage
expect label("2-CAR PORCH")?.kind == :porch
expect label("SUN-PORCH") == Simple { name: "SUN-PORCH", kind: :porch, quarters: 4 }
expect label("3 STORY") == Simple { name: "", kind: :house, quarters: 12 }
expect label("open courtyard") is none

test "a section isn't taken for living space unless it says so" {
  expect label(each("", "GARGE", "2 STORY SHOP", "WAREHOUSE"))?.kind == :unlabeled
}

test "labels that disagree are refused" {
  expect label(
    each("HOUSE GARAGE", "LIVING/GARAGE", "1 floor\n2 floors", "PORCH COURTYARD")
  ) fails Mistake { .. }
}

test "punctuation doesn't hide a count of floors" {
  expect label(each("HOUSE, TWO FLOORS.", "HOUSE TWO STY.", "HOUSE TWO–STORY"))
    == Simple { name: "HOUSE", kind: :house, quarters: 8 }
  expect label(each("TWO-STORY/HOUSE", "HOUSE TWO STORY/BSMT")) fails Mistake { .. }
}

test "punctuation doesn't hide a second use" {
  expect label(each("HOUSE GARAGE*", "HOUSE &GARAGE")) fails Mistake { .. }
}

expect label("STORAGE, NON-LIVING")?.kind == :unlabeled

// README.md's words for uses, with the report's name for each.
const use_words: List<(Text, Text)> = [
  ("HOUSE", "house"),
  ("LIVING", "house"),
  ("HOME", "house"),
  ("DWELLING", "house"),
  ("PORCH", "porch"),
  ("GARAGE", "garage"),
  ("DECK", "deck"),
  ("PATIO", "patio"),
  ("CARPORT", "carport"),
  ("OUTBUILDING", "outbuilding"),
  ("SHED", "outbuilding"),
  ("BARN", "outbuilding"),
  ("POOL HOUSE", "outbuilding"),
  ("GREENHOUSE", "outbuilding"),
]

test "each word names its use, and two different uses are refused" {
  (word, use) = each(use_words)
  expect label(each(copy word, "old {word.lower_ascii()}*", "2 STORY {word}"))?.kind.name == use

  (other_word, other_use) = each(use_words)
  if other_use == use {
    expect label("{word} {other_word}")?.kind.name == use
  } else {
    expect refusal_of("{word} {other_word}").message.contains("second use")
  }
}

test "only a garage or a carport may have 2 CAR" {
  (word, use) = each(use_words)
  if use is "garage" | "carport" {
    expect label("2 CAR {word}")?.kind.name == use
  } else {
    expect refusal_of("2 CAR {word}").message.starts_with("2 CAR isn't in")
  }
}

test "a use that a label denies counts for nothing" {
  use = each(use_words.map(((word, _)) => word) + ["COURTYARD"])
  denial = each("NON", "Not", "no") + each("-", " ", "  ", "\n") + use
  expect label(denial)?.kind == :unlabeled
  expect label(each("PORCH ({denial})", "{denial} PORCH"))?.kind == :porch
}

// README.md's lists, written out here so that a word can't drop out of the code unnoticed.
const floor_words = "FLOOR FLOORS FLR FLRS STORY STORIES STOREY STOREYS STORIED STY ST LEVEL LEVELS"
const counting_words = "ONE TWO THREE FOUR FIVE SIX SEVEN EIGHT NINE TEN"

test "every word for floors is counted, however its count is written" {
  noun = each(floor_words.words().list())
  counts = counting_words.words().list()
  floors = each(1..=10)
  for count in [copy counts[floors - 1], "{floors}"] {
    for phrase in ["{count} {noun}", "{count}-{noun}.", "({count} - {noun})".lower_ascii()] {
      expect label("HOUSE {phrase}") == Simple { name: "HOUSE", kind: :house, quarters: 4 * floors }
      expect label(phrase) == Simple { name: "", kind: :house, quarters: 4 * floors }
    }
  }
}

test "a word for floors is refused if it has no plain count" {
  noun = each(floor_words.words().list())
  before = each("", "SPLIT ", "BI-", "TWO  ", "TWO\n", "TWO/", "1.3 ", "0 ", "2ND ", "2 FLOORS ")
  expect label("HOUSE {before}{noun}{each("", ".", "/BSMT")}") fails Mistake { .. }
}

test "a word that only contains a word for floors changes nothing" {
  name = each("EAST HOUSE", "STONE HOUSE", "LEVELED HOUSE", "TWO FAMILY HOUSE")
  expect label(name) == Simple { name, kind: :house, quarters: 4 }
}

test "a count of floors that's the last of several is refused, however the label is laid out" {
  first = each("SINGLE {counting_words}".words().list())
  joiner = each("&", "AND", "or", "To", "AND/OR")
  count = each("TWO STORY", "3 LEVELS", "single-storied", "1 1/2 STORY", "½ STORY")
  for before in [copy " ", "  ", "\n", ", ", " - ", "", "-"] {
    // These would run together into some other word.
    if before == "" and joiner != "&" { continue }

    for after in [copy " ", "  ", "\n", " - "] {
      lead = "HOUSE {first}{before}{joiner}{after}"
      lines = "{lead}.".lines()
      spot = Spot { row: lines.size - 1, column: lines[lines.size - 1].size - 1 }
      refusal = refusal_of(lead + count)
      expect refusal.spot == spot and refusal.message.starts_with(count)
      expect refusal.message.contains("each part as its own section")
    }
  }
}

fn refusal_of(text: Str) -> Mistake {
  _ = section(text) catch mistake { return mistake }
  panic("it was accepted")
}

test "two counts that are typed as one word get the advice to draw each part" {
  text = each("ONE&TWO STORY", "ONE &TWO STORY", "ONE-TO-TWO-STORY")
  expect refusal_of(text).message.contains("each part as its own section")
}

test "a number word that doesn't open a range of counts is just a word" {
  expect label("THREE SEASON PORCH")
    == Simple { name: "THREE SEASON PORCH", kind: :porch, quarters: 4 }
  expect label(
    each(
      "ONE FAMILY TWO STORY",
      "SINGLE FAMILY TWO STORY",
      "ONE - TWO STORY",
      "ONE / TWO STORY",
      "UNIT ONE TWO STORY",
      "BRICK & TWO STORY",
      "ONE FAMILY & TWO STORY",
      "ONE OR TWO FAMILY TWO STORY",
      "TWO STORY ONE & TWO",
      "TWO STORY & TWO STORY",
      "UNIT ONE TWO STORY & TWO STORY",
    )
  )?.quarters == 8
}

const outbuilding_words: List<Text> = ["POOL", "Hen", "green", "BOAT", "PUMP", "WELL"]

test "an outbuilding's HOUSE is never living space" {
  gap = each("", "-", " ", "  ", "\n", "/", ", ", " 2 STORY ")
  name = each(outbuilding_words) + gap + "HOUSE"
  expect label(each(copy name, "OLD {name}.", "2 STORY {name}"))?.kind == :outbuilding
  for use in ["PORCH", "GARAGE", "HOUSE"] {
    expect refusal_of("{use} ({name})").message.contains("second use")
    expect refusal_of("{name} {use}").message.contains("second use")
  }
}

test "a word such as POOL takes away no other use, and no HOUSE that isn't right after it" {
  word = each(outbuilding_words)
  expect label("{word} PORCH")?.kind == :porch and label("{word} GARAGE")?.kind == :garage
  expect label("{word} COURTYARD") is none
  expect label(
    each("{word} HOME", "{word} LIVING", "{word} DWELLING", "HOUSE {word}", "{word} SIDE HOUSE")
  )?.kind == :house
  expect label("MAX{word} HOUSE")?.kind == :house
  expect label(each("MAX{word}HOUSE", "{word}HOUSEBOAT"))?.kind == :unlabeled
}

test "a fraction isn't read apart from a number word before it" {
  text =
    "HOUSE {each("ONE", "two", "SINGLE")}{each(" ", "  ", "\n", " - ")}{each("1/2", "¾")} STORY"
  expect refusal_of(text).message.contains("several counts")
}

test "a section needs a whole floor on the ground" {
  expect refusal_of(each("3/4 STORY", "PORCH ½ STORY")).message.contains("less than the one floor")
}

test "HALF or PARTIAL is refused beside a count, and is just a word without one" {
  word = each("HALF", "partial", "(HALF)", "AND-A-HALF")
  refusal =
    refusal_of(each("TWO STORY\n{word}", "HOUSE\n{word} 2 STORY", "PORCH 1.5 STORY\n{word}"))
  expect refusal.spot == Spot { row: 1, column: 0 }
  expect refusal.message.contains("1 1/2 STORY") and refusal.message.contains("its own section")
  expect label("HOUSE {word} BRICK")?.quarters == 4
}

expect label("HALFWAY HOUSE 2 STORY")?.quarters == 8

expect refusal_of(each("HALF STORY", "ONE AND A HALF STORY", "STORY AND A HALF")).message
  .contains("1 1/2 STORY")

// A label's layers, as in "house 0.5, garage 1".
fn layers_of(text: Str) -> Text {
  found = section(text) else panic("it's a courtyard")
  found.layers.map(layer => "{layer.kind.name} {F64(layer.quarters) / 4.0}").join(", ")
}

test "OVER divides a label, whatever marks touch it" {
  gaps: List<Text> = [" ", "  ", "\n", "-", " - ", "/", ", ", ".", "*"]
  text = "LIVING{each(gaps)}{each("OVER", "over")}{each(gaps)}GARAGE"
  expect layers_of(text) == "house 1, garage 1"
}

expect layers_of(each("OVERSIZED GARAGE", "COVERED GARAGE", "LEFTOVER GARAGE")) == "garage 1"
expect layers_of("2 STORY (OVER-GARAGE)") == "house 2, garage 1"
expect layers_of("POOL OVER HOUSE") == "unlabeled 1, house 1"
expect refusal_of("DECK-OVER-ONE& TWO STORY").message.contains("several counts")

test "each layer is read as it would be by itself" {
  wordings: List<Text> = [
    "HOUSE", "2 STORY", "1¾ STORY GARAGE", "2 CAR CARPORT", "BONUS ROOM", "2 STORY SHOP", "NOT",
    "POOL", "POOL HOUSE", "NON-LIVING", "ONE &", "HALF",
  ]
  (top, middle, bottom) = (each(wordings), each(wordings), each(wordings))
  expect layers_of("{top} OVER {middle}\nOVER {bottom}")
    == "{layers_of(top)}, {layers_of(middle)}, {layers_of(bottom)}"
}

test "what's refused as a whole label is refused as a layer" {
  bad = each("HOUSE PORCH", "2 CAR", "1 FLOOR 2 FLOORS", "ONE & TWO STORY", "2 STORY HALF")
  expect refusal_of(each("{bad} OVER GARAGE", "GARAGE OVER {bad}")).message
    == refusal_of(bad).message
}

expect refusal_of("HOUSE WITH GARAGE").message.contains("OVER")

test "a label with OVER keeps its counts in its name" {
  text = each("1/2 STORY OVER 2 CAR GARAGE", "1¾ Story over slab", "TWO-STORY HOUSE-OVER-PATIO")
  expect section(text)?.name == text
}

test "a slab or a crawl space is no layer, if it's last and has no use or count" {
  word = each("SLAB", "crawl", "CRAWLSPACE", "CRAWL SPACE", "DIRT CRAWL-SPACE", "SLAB, NO GARAGE")
  expect layers_of("2 STORY OVER {word}") == "house 2"
  expect layers_of("HOUSE OVER {word} PATIO") == "house 1, patio 1"
  expect layers_of("HOUSE OVER 1 LEVEL {word}") == "house 1, unlabeled 1"
  expect layers_of("HOUSE OVER {word} OVER {word}") == "house 1, unlabeled 1"
  expect layers_of(word) == "unlabeled 1"
}

expect layers_of("2 STORY OVER PARTIAL CRAWL") == "house 2"
expect section("HOUSE OVER 1 LEVEL PARTIAL CRAWL") fails Mistake { .. }

test "an OVER needs something on each side" {
  text = each(
    "\nOVER",
    "\nOVER GARAGE",
    "\nOVER SLAB",
    "HOUSE\nOVER",
    "HOUSE\nOVER OVER GARAGE",
    "\nOVER-SIZED GARAGE",
  )
  expect refusal_of(text) == Mistake {
    spot: Spot { row: 1, column: 0 },
    message: "OVER needs a use on each side, as in LIVING OVER GARAGE",
  }
}

test "a courtyard has no layers" {
  text = each(
    "DECK OVER COURTYARD",
    "COURTYARD OVER GARAGE",
    "COURTYARD OVER SLAB",
    "HOUSE OVER COURTYARD SLAB",
  )
  expect refusal_of(text).message.starts_with("OVER can't be in a courtyard's label")
}

test "only the ground layer needs a whole floor" {
  expect layers_of("¼ STORY OVER 1 STORY") == "house 0.25, house 1"
  text = each("HOUSE OVER\n¾ STORY", "\n¾ STORY OVER SLAB")
  expect refusal_of(text) == Mistake {
    spot: Spot { row: 1, column: 0 },
    message: "¾ STORY is less than the one floor that a section needs on the ground",
  }
}

const basement_words: List<Text> = ["BASEMENT", "bsmt", "BSMT.", "CELLAR"]

test "an attic and a basement are layers with their own counts" {
  word = each(basement_words)
  expect layers_of("ATTIC OVER 2 STORY OVER {word}") == "attic 1, house 2, basement 1"
  expect layers_of("¼ STORY ATTIC OVER BARN OVER 2 LEVEL {word} OVER SLAB")
    == "attic 0.25, outbuilding 1, basement 2"
  expect layers_of("HOUSE OVER CRAWL {word}") == "house 1, basement 1"
  expect layers_of("HOUSE, NO {word}, NO ATTIC") == "house 1"
  expect refusal_of(each("HOUSE WITH {word}", "LIVING ATTIC")).message.contains("OVER")
}

test "neither an attic nor a basement may be HALF or PARTIAL" {
  share = each("HALF", "PARTIAL")
  text = each("HOUSE OVER {share} {each(basement_words)}", "ATTIC ({share}) OVER HOUSE")
  expect refusal_of(text).message.starts_with("{share} can't be counted")
}

test "a stack is read just if it stands on a whole floor, with any basement right below that" {
  choices: List<Text> = ["1 STORY", "¾ STORY", "GARAGE", "SHOP", "ATTIC", "BSMT", "½ STORY BSMT"]
  var stack = List<Text>()
  for _ in 0..each(1..=3) { stack.push(each(choices)) }
  text = stack.join(" OVER ") + each("", " OVER SLAB")

  if stack[stack.size - 1].ends_with("BSMT") { _ = stack.pop() }
  ground = stack.last() else ""
  if ground is "1 STORY" | "GARAGE" | "SHOP" and not stack.any(layer => layer.ends_with("BSMT")) {
    found = section(text) else panic("it's a courtyard")
    expect found.ground().kind == label(ground)?.kind
  } else {
    expect section(text) fails Mistake { .. }
  }
}

test "a stack that can't stand is refused at the layer that's at fault" {
  for (text, complaint) in [
    ("HOUSE OVER\nOLD CELLAR OVER GARAGE", "OLD CELLAR has to be the lowest layer"),
    ("\nBSMT OVER SLAB", "BSMT needs a ground floor above it"),
    ("HOUSE OVER\nATTIC OVER BSMT", "ATTIC needs a ground floor below it"),
  ] {
    refusal = refusal_of(text)
    expect refusal.spot == Spot { row: 1, column: 0 } and refusal.message.starts_with(complaint)
  }
}

// Expects a label to be refused at the word or count that has a ^ before it.
fn expect_refused_at(marked: Str, culprit: Str) {
  lines = "{marked.cut('^').0}.".lines()
  refusal = refusal_of(marked.replace("^", ""))
  expect refusal.spot == Spot { row: lines.size - 1, column: lines[lines.size - 1].size - 1 }
  expect refusal.message.starts_with("{culprit} ")
}

test "ABOVE, BELOW and UNDER are refused anywhere in a label" {
  word = each("ABOVE", "below", "Under") + each("", ".", "-GRADE", "/OVER")
  others =
    each("2-STORY GARAGE", "LIVING GARAGE", "HOUSE OVER SLAB", "COURTYARD", "SHOP").words().list()
  at = each(0..=others.size)
  expect_refused_at("{others[..at].join(" ")}\n^{word} {others[at..].join(" ")}", word)
}

expect layers_of("HOUSE OVER UNDERGROUND GARAGE") == "house 1, garage 1"

// The words that part a count from its use, and some that don't.
const parting_words: List<Text> = [
  "WITH", "without", "W/", "w/o", "ON", "AND", "NO", "NOT", "&", "/", "W/OLD", "OLD&NEW", "ADD-ON",
]

const plain_words: List<Text> = ["FRAME", "W", "N/W", "NW/OLD", "BRICK/STONE", "STONE", "NONE", "*"]

test "floors go to a use other than house only if nothing says that they may be another's" {
  (use_word, use) = each(use_words + [("ATTIC", "attic"), ("BSMT", "basement")])
  (above, below) =
    each(("", ""), ("", " OVER DECK"), ("DECK OVER ", ""), ("DECK OVER ", " OVER DECK"))

  // An attic can't be on the ground, and a basement has to be under it.
  if (use == "attic" and below == "") or (use == "basement" and (above == "" or below != "")) {
    return
  }

  counted = layers_of("{above}2 STORY {use_word}{below}")
  expect counted.contains("{use} 2")

  for word in parting_words + plain_words {
    gap = if word.size % 2 == 0 { " " } else { "\n" }
    is_parted = parting_words.has(word) and use != "house"
    is_late = above != "" and use != "house"

    count_first = "{above}2 STORY{gap}^{word}{gap}OLD {use_word}{below}"
    if is_parted {
      expect_refused_at(count_first, word)
    } else {
      expect layers_of(count_first.replace("^", "")) == counted
    }

    if is_late {
      expect_refused_at("{above}{use_word}{gap}{word}{gap}^2 STORY{below}", "2 STORY")
    } else if is_parted {
      expect_refused_at("{above}{use_word}{gap}^{word}{gap}2 STORY{below}", word)
    } else {
      expect layers_of("{above}{use_word}{gap}{word}{gap}2 STORY{below}") == counted
    }

    // It's harmless anywhere else, as it is with no count.
    expect layers_of("{above}{word} OLD 2 STORY {use_word} {word}{below}") == counted
    expect layers_of("{above}OLD {word} OLD {use_word}{below}") == counted.replace("2", "1")
  }
}

test "what parts a count from its use goes by the order of the words, even if marks join them" {
  word = each("W/GARAGE", "SHOP&GARAGE", "ON-GARAGE")
  expect_refused_at("2 STORY ^{word}", word)
  expect refusal_of("2 STORY {word}-OVER-BSMT").message.contains("is between 2 STORY and GARAGE")
  expect layers_of("2 STORY {each("GARAGE&SHOP", "GARAGE-ON-SLAB", "GARAGE W/LOFT")}") == "garage 2"
}

test "each count has to reach one of the words for its use" {
  expect layers_of(each("2 STORY BARN & SHED", "SHED & 2 STORY BARN")) == "outbuilding 2"
  expect layers_of("DECK OVER POOL 2 STORY HOUSE") == "deck 1, outbuilding 2"
  expect_refused_at("2 STORY BARN ^& 2 STORY", "&")
  expect_refused_at("HOUSE OVER 1 LEVEL BSMT\n^1 LEVEL", "1 LEVEL")
}

test "a layer with no use has nothing to be parted from" {
  expect layers_of(each("2 STORY NO GARAGE", "2 STORY WITH SHOP")) == "unlabeled 2"
  expect layers_of("HOUSE OVER SHOP 2 STORY") == "house 1, unlabeled 2"
}

test "a courtyard has no count" {
  count = each("1 STORY", "TWO-STORY", "1/2 STORY")
  expect_refused_at(each("^{count} COURTYARD UNIT", "COURTYARD WITH\n^{count}"), count)
}
