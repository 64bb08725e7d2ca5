// Keeps rounding from passing for a conflict.
//
// 10.3 and 10.3 make 20.6, but 10'4" and 10'4" don't make 20'7". Nothing was measured wrong, and
// nothing says which wall should lose the inch, so that's left to whoever typed them.
import ./geometry { is_impossible_as_typed }
import ./grid { Mistake }
import ./layout { Budget, Conflict, OutOfTries }
import ./length
import ./sketch { Sketch }

pub fn refuse_false_conflicts(drawn: Sketch, found: [Conflict], tries: Int) {
  // Rule 5, for the lengths as they were typed.
  claim if succeeds {
    every conflict in found { is_not_from_rounding(drawn, conflict) }
  }

  // A sketch with no length to round is never refused here.
  claim if every each in drawn.measurements { each.rounded_by == 0 } { succeeds }

  var budget = Budget { tries }
  for conflict in found {
    rounded = conflict.members.filter(index => drawn.measurements[index].rounded_by != 0)
    longest = rounded.max_by(index => drawn.measurements[index].inches) else continue

    // A conflict that there are no tries left for may be a false one too.
    typed = conflict.members.map(index => drawn.measurements[index])
    may_fit = layout.fit_as_typed(drawn.plan, typed, edit budget) catch OutOfTries(_) { true }
    if may_fit { fail cannot_round(drawn, longest, conflict.members) }
  }
}

// Whether a conflict has no length that was rounded, or would be one even if none had been.
pub spec fn is_not_from_rounding(drawn: Sketch, conflict: Conflict) -> Bool {
  typed = conflict.members.map(index => drawn.measurements[index])
  (every each in typed { each.rounded_by == 0 }) or is_impossible_as_typed(drawn.plan, typed)
}

fn cannot_round(drawn: Sketch, culprit: Size, members: [Size]) -> Mistake {
  lengths = members.map(index => {
    "{length.show(drawn.measurements[index].inches)} ({drawn.typed_at[index]})"
  })

  Mistake {
    spot: drawn.typed_at[culprit],
    message: "{drawn.typed_as[culprit]} can't be taken to the nearest inch, since these wouldn't "
      + "fit together: {lengths.join(", ")}. Write them in feet and inches that do fit, "
      + "or move one to a note, after a # at the end of a line",
  }
}
