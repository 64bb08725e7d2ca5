// What a space may be used for, and the words that say so.

// The report's totals come in this order, under these names. Most are left out of it unless the
// sketch has that use.
pub table Kind | is_always_listed: Bool {
  house        | true
  porch        | true
  garage       | true
  deck         | false
  patio        | false
  carport      | false
  outbuilding  | false
  attic        | false
  basement     | false
  unlabeled    | false
}

// A courtyard is enclosed, but isn't part of the building.
pub type Use = built(Kind) | courtyard

table use_of(word: Str) -> Use? {
  "house" or "living" or "home" or "dwelling" => :built(:house)
  "porch"                                     => :built(:porch)
  "garage"                                    => :built(:garage)
  "deck"                                      => :built(:deck)
  "patio"                                     => :built(:patio)
  "carport"                                   => :built(:carport)
  "outbuilding" or "shed" or "barn"           => :built(:outbuilding)
  "attic"                                     => :built(:attic)
  "basement" or "bsmt" or "cellar"            => :built(:basement)
  "courtyard"                                 => :courtyard
  else                                        => none
}

// As in NON-LIVING.
const denials: List<Text> = ["non", "not", "no"]

// As in POOL HOUSE or POOLHOUSE.
const outbuildings: List<Text> = ["pool", "hen", "green", "boat", "pump", "well"]

// The use that these words end with, unless the word before it denies it. They're in lower case.
pub fn last_use(words: [Text]) -> Use? {
  word = try words.last()
  (use, length): (Use?, Int) = if words is [.., first, "house"] and outbuildings.has(first) {
    (:built(:outbuilding), 2)
  } else if word.strip_suffix("house") is some(first) and outbuildings.has(first) {
    (:built(:outbuilding), 1)
  } else {
    (use_of(word), 1)
  }

  if words[..words.size - length].last() is some(previous) and denials.has(previous) { return none }
  use
}
