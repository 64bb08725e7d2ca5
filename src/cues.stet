// Finds what one layer's wording says about its use and its floors, and whether the two go
// together.
import ./floors { Quarters, one_floor }
import ./lettering { Item, has_letters }
import ./uses { Kind, Use }

// A count or a term that matters, and the item that it's in.
pub type Cue { role: Role, item: Item }

type Role =
  | count(Quarters)
  | end_of_range    // The count in ONE & TWO STORY.
  | use(Use, Text)  // The text is the term that names it, as it was typed.
  | divider         // The WITH in 2 STORY WITH GARAGE.

// W/O begins with W/.
const dividers: List<Text> = ["with", "without", "w/", "on", "and", "no", "not", "&", "/"]

// Returns the cues in the order that they were typed.
pub fn find(wording: [Item]) -> List<Cue> {
  var cues = List<Cue>(), words = List<Text>()
  for index, item in wording {
    if item.meaning is :floors(count) {
      is_in_range = opens_range(wording[..index], count)
      cues.push(Cue { role: if is_in_range { :end_of_range } else { :count(count) }, item })
      continue
    }

    for term in item.terms() {
      word = term.lower_ascii()
      if dividers.has(word) { cues.push(Cue { role: :divider, item }) }

      // Only another word parts POOL from HOUSE, or NO from GARAGE. A count or an & doesn't.
      if not has_letters(term) { continue }
      words.push(word)
      if uses.last_use(words) is some(use) { cues.push(Cue { role: :use(use, term), item }) }
    }
  }

  cues
}

const joiners: List<Text> = ["&", "and", "or", "to"]

// Whether a wording so far ends as in ONE & or ONE AND/OR, so that a count would be its second. A
// fraction needs nothing to join it, as in ONE 1/2 STORY.
fn opens_range(wording: [Item], count: Quarters) -> Bool {
  var is_joined = count < one_floor
  for item in reverse wording {
    for term in reverse item.terms() {
      word = term.lower_ascii()
      if word == "/" { continue }
      if not joiners.has(word) {
        return is_joined and lettering.number_named(word) is not none
      }

      is_joined = true
    }
  }

  false
}

// Returns the one use and the one count that the cues give, if any. A second of either is refused.
pub fn agree(cues: [Cue]) -> (Use?, Quarters?) {
  var use: Use? = none, count: Quarters? = none
  for Cue { role, item } in cues {
    match role {
      :end_of_range =>
        fail item.mistake("is one of several counts. Draw each part as its own section")
      :count(quarters) => {
        if count is some(earlier) and earlier != quarters {
          fail item.mistake("disagrees with this section's other count of floors")
        }

        count = quarters
      }
      :use(named, _) => {
        if use is some(earlier) and earlier != named {
          fail item.mistake(
            "gives this section a second use. Is a wall missing? "
              + "If one is above the other, write OVER between them"
          )
        }

        use = named
      }
      :divider => {}
    }
  }

  (use, count)
}

// A count alone is living space, so one that doesn't plainly go with another use may be the
// house's.
pub fn refuse_doubtful_count(cues: [Cue], kind: Kind, is_after_over: Bool) {
  first_use = cues.find_where(cue => cue.role is :use(_, _)) else return
  :use(_, term) = cues[first_use].role else panic("it was found as a use")
  (before, after) = (cues[..first_use], cues[first_use + 1..])

  if is_after_over and after.first_where(cue => cue.role is :count(_)) is some(count) {
    fail count.item.mistake(
      "follows {term}, but may be meant for a layer above it. "
        + "Put each count just before its use, as in 2 STORY HOUSE OVER 1 STORY BASEMENT"
    )
  }

  if (parted_before_use(before) else parted_after_use(after)) is some(Parted { count, divider }) {
    fail divider.mistake(
      "is between {count.text} and {term}. If those floors are the {kind.name}'s, "
        + "put their count just before its use. Otherwise write OVER between two layers, "
        + "or move the rest to a note"
    )
  }
}

// A count that reaches no term for its layer's use, and the divider that's in its way.
data Parted { count: Item, divider: Item }

// As in 2 STORY WITH GARAGE. These are the cues before the first use.
fn parted_before_use(cues: [Cue]) -> Parted? {
  count = try cues.find_where(cue => cue.role is :count(_))
  divider = try cues[count..].first_where(cue => cue.role is :divider)
  Parted { count: cues[count].item, divider: divider.item }
}

// As in GARAGE WITH 2 FLOORS. These are the cues after the first use. A count may still reach a
// later one, as in SHED & 2 STORY BARN.
fn parted_after_use(cues: [Cue]) -> Parted? {
  for at in 0..cues.size {
    [divider, count, ..] = cues[at..] else break
    if divider.role is not :divider or count.role is not :count(_) { continue }
    reached = cues[at + 1..].first_where(cue => cue.role is not :count(_))
    if reached?.role is not some(:use(_, _)) {
      return Parted { count: count.item, divider: divider.item }
    }
  }

  none
}
