import json { Json }
import ../fixtures { c_as_saved, fortran_as_saved }
import ./convention { c, fortran }
import ./habit { Habit }

// Only the whole drill is written as JSON, so a part needs something to hold it.
data Holder is Json { verdict: Verdict? = none, follow_up: FollowUp? = none }

test "each kind of verdict is written and read in its saved form" {
  cases: List<(Verdict, Text)> = [
    (:right, `"right"`),
    (:explained(:convention(c)), "\{\"right_under\":{c_as_saved}}"),
    (:explained(:slip(:forgotten_product)), `{"slipped":"forgotten_product"}`),
    (:unexplained, `"unexplained"`),
  ]
  for (verdict, spelled) in cases {
    text = "\{\"verdict\":{spelled}}"
    expect json.encode(Holder { verdict }) == text and json.decode<Holder>(text).verdict == verdict
  }
}

fn follow_up_text(kind: Str, dimensions: Int, suspected: Str, slip: Str) -> Text {
  missed = "\{\"kind\":\"{kind}\",\"dimensions\":{dimensions},\"stated\":{c_as_saved}}"
  slipped = if slip.is_empty() { "" } else { ",\"slip\":\"{slip}\"" }
  "\{\"follow_up\":\{\"missed\":{missed},\"suspected\":{suspected}{slipped},\"turn\":3,\"streak\":2}}"
}

test "each kind of follow-up is written and read in its saved form" {
  (subject, text) = each(
    (Habit.convention(fortran), follow_up_text("slice", 3, fortran_as_saved, "")),
    (Habit.slip(:i_swapped_with_j), follow_up_text("slice", 3, c_as_saved, "i_swapped_with_j")),
  )
  current = FollowUp {
    missed: Topic { kind: :slice, dimensions: 3, stated: c },
    subject,
    turn: 3,
    streak: 2,
  }

  expect json.encode(Holder { follow_up: current }) == text
  expect json.decode<Holder>(text).follow_up == current
}

fn opens_follow_up(kind: Str, dimensions: Int, suspected: Str, slip: Str) -> Bool {
  json.try_decode<Holder>(follow_up_text(kind, dimensions, suspected, slip)) is not none
}

test opens_follow_up {
  "loops", 2, fortran_as_saved, ""                   => true
  "loops", 2, c_as_saved, ""                         => false
  "locate", 3, c_as_saved, "forgotten_product"       => true
  "locate", 3, fortran_as_saved, "forgotten_product" => false
  "locate", 2, c_as_saved, "forgotten_product"       => false
  "loops", 3, c_as_saved, "forgotten_product"        => false
}
