import json { Json }
import ./convention { c }

const in_c = `{"order":"row_major","first_index":0,"first_position":0,"sizing":"as_written"}`

// Only the whole drill is written as JSON, so a part needs something to hold it.
data Holder is Json { verdict: Verdict? = none }

test "each kind of verdict is written and read in its saved form" {
  cases: List<(Verdict, Text)> = [
    (:right, `"right"`),
    (:explained(:convention(c)), "\{\"right_under\":{in_c}}"),
    (:explained(:slip(:forgotten_product)), `{"slipped":"forgotten_product"}`),
    (:unexplained, `"unexplained"`),
  ]
  for (verdict, spelled) in cases {
    text = "\{\"verdict\":{spelled}}"
    expect json.encode(Holder { verdict }) == text and json.decode<Holder>(text).verdict == verdict
  }
}
