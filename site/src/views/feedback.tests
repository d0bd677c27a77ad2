import test_tabs { BrowserTab, css }
import ../fixtures {
  each_of, element_in_c, element_in_halo, loops_in_fortran, open_on, padded_element, padded_slice,
  slice_in_fortran, slice_in_halo, solid_in_c, solid_in_fortran,
}
import ../learner
import ../rules/convention { Convention, Extents, Sizing, c }
import ../rules/layout { Element }

with test_tabs

fn after_picking(asked: Question, positions: [Int]) -> BrowserTab {
  tab = open_on(asked)
  learner.click_positions(tab, positions)
  tab.click("Check")
  tab
}

fn verdict(tab: BrowserTab) -> List<Text> { tab.texts(css("#verdict > *")) }

test "a right answer is shown with its working" {
  tab = after_picking(element_in_c, [11])
  expect verdict(tab) == ["Right.", "You picked A[2][1]."]
  expect tab.texts(css(".sum")) == ["2 × 5 + 1 = 11"]
}

test "swapped axes are named, along with another mix-up that fits as well" {
  tab = after_picking(element_in_c, [5])
  expect verdict(tab) == [
    "That looks like swapped axes.",
    "You picked A[1][0]. You'd be right if the storage were column-major. "
      + "You'd get the same answer if the indices began at 1.",
  ]
  expect tab.texts(css(".sum")) == ["2 × 5 + 1 = 11", "1 × 3 + 2 = 5"]
  expect tab.texts(css(".working small"))
    == ["Strides: 5 for i, 1 for j", "Strides: 1 for i, 3 for j"]
  expect tab.texts(css(".bead.is-right, .is-right .position")) == ["11", "11"]
  expect tab.texts(css(".bead.is-wrong, .is-wrong .position")) == ["5", "5"]
}

test "picking A[1][2] for A[2][1] is swapped axes, and nothing else" {
  tab = after_picking(Question { ..element_in_c, extents: Extents { first: 6, second: 4 } }, [6])
  expect verdict(tab)[0] == "That looks like swapped axes."
  expect verdict(tab)[1]
    == "You picked A[1][2]. "
      + "You'd be right if the indices were read backward (as in a column-major 4 × 6 array)."
  expect tab.texts(css(".sum")) == ["2 × 4 + 1 = 9", "1 × 4 + 2 = 6"]
}

test "each other mix-up gets its own name, condition and working" {
  backward = "the indices were read backward (as in a column-major 5 × 3 array)"
  (position, name, condition, runner_up, working) = each(
    (12, "a wrong origin", "memory were numbered from 1", "", "1 + 2 × 5 + 1 = 12"),
    (7, "miscounted strides", "the strides were those of a 5 × 3 array", backward, "2 × 3 + 1 = 7"),
    (13, "miscounted strides", "the strides were those of a 4 × 6 array", "", "2 × 6 + 1 = 13"),
    (
      9,
      "miscounted strides",
      "the strides were those of a 2 × 4 array, with no check on the bounds",
      "",
      "2 × 4 + 1 = 9",
    ),
    (
      1,
      "swapped axes and a wrong origin",
      "the storage were column-major and the indices began at 1",
      "{backward} and the indices began at 1",
      "(1 − 1) × 3 + (2 − 1) = 1",
    ),
  )
  tab = after_picking(element_in_c, [position])
  ending = if runner_up.is_empty() { "" } else { " You'd get the same answer if {runner_up}." }
  expect verdict(tab)[0] == "That looks like {name}."
  expect verdict(tab)[1].ends_with("You'd be right if {condition}.{ending}")
  expect tab.texts(css(".is-wrong .sum")) == [working]
}

test "forgetting to multiply two lengths is miscounted strides, and nothing else" {
  tab = after_picking(solid_in_c, [9])
  expect verdict(tab)[0] == "That looks like miscounted strides."
  expect verdict(tab)[1].contains("two lengths weren't multiplied")
  expect tab.texts(css(".sum")) == ["1 × 12 + 1 × 4 + 2 = 18", "1 × 3 + 1 × 4 + 2 = 9"]
}

test "picking A(1,3,2) for A(1,2,3) is swapped axes" {
  tab = after_picking(solid_in_fortran, [15])
  expect verdict(tab) == [
    "That looks like swapped axes.",
    "You picked A(1,3,2). You'd get that if j were swapped with k, as in A(1,3,2).",
  ]
  expect tab.texts(css(".sum"))
    == ["(3 − 1) × 9 + (2 − 1) × 3 + (1 − 1) = 21", "(2 − 1) × 9 + (3 − 1) × 3 + (1 − 1) = 15"]
  expect tab.texts(css(".working small"))
    == ["Strides: 1 for i, 3 for j, 9 for k", "Strides: 1 for i, 9 for j, 3 for k"]
}

test "each other slip in an element or a slice is named, and worked out to the answer" {
  slice = Question { ..solid_in_c, request: :slice(Element { i: 2, j: 1, k: 0 }, :k) }
  cases: List<(Question, List<Int>, Text, Text, Text)> = [
    (
      solid_in_fortran,
      [9],
      "miscounted strides",
      "two lengths weren't multiplied",
      "(3 − 1) × 3 + (2 − 1) × 3 + (1 − 1) = 9",
    ),
    (
      solid_in_fortran,
      [19],
      "swapped axes",
      "i were swapped with j, as in A(2,1,3).",
      "(3 − 1) × 9 + (1 − 1) × 3 + (2 − 1) = 19",
    ),
    (
      slice,
      [10, 11, 12, 13],
      "miscounted strides",
      "two lengths weren't multiplied",
      "2 × 3 + 1 × 4 + 0 = 10 in steps of 1: 10, 11, 12, 13",
    ),
    (
      slice,
      [20, 21, 22, 23],
      "swapped axes",
      "i were swapped with j, as in A[1][2][:].",
      "1 × 12 + 2 × 4 + 0 = 20 in steps of 1: 20, 21, 22, 23",
    ),
  ]
  (asked, positions, name, condition, working) = each_of(cases)
  tab = after_picking(asked, positions)
  expect verdict(tab)[0] == "That looks like {name}."
  expect verdict(tab)[1].contains("You'd get that if {condition}")
  expect tab.texts(css(".is-wrong .sum")).join(" ") == working
}

test "a swap moves a slice's colon, and can leave the array" {
  slice = Question { ..solid_in_c, request: :slice(Element { i: 1, j: 2, k: 0 }, :k) }
  tab = after_picking(slice, [14, 18, 22, 26])
  expect verdict(tab)[1]
    .contains("j were swapped with k, as in A[1][:][2], with no check on the bounds.")
  expect tab.texts(css(".is-wrong .sum"))
    == ["1 × 12 + 0 × 4 + 2 = 14", "in steps of 4: 14, 18, 22, 26"]
}

test "a convention wins a tie with a slip, which is the runner-up" {
  asked = Question { ..solid_in_fortran, request: :locate(Element { i: 1, j: 2, k: 2 }) }
  expect verdict(after_picking(asked, [6])) == [
    "That looks like miscounted strides.",
    "You picked A(1,3,1). You'd be right if the strides were those of a 2 × 2 × 3 array. "
      + "You'd get the same answer if two lengths weren't multiplied, "
      + "so that k's stride were the length of j alone (a forgotten product).",
  ]
  expect verdict(after_picking(asked, [12]))[0] == "Right."
}

test "reversing a square's size reads the same, so it's no runner-up" {
  (length, sizing, position, ending) = each(
    (4, Sizing.with_halo, 9, "the strides were those of a 4 × 4 array with no halo."),
    (6, Sizing.one_shorter, 13, "the strides were those of a 6 × 6 array."),
  )
  asked = Question {
    ..element_in_c,
    extents: Extents { first: length, second: length },
    stated: Convention { ..c, sizing },
  }

  said = verdict(after_picking(asked, [position]))[1]
  expect said.ends_with("You'd be right if {ending}") and not said.contains("the same answer")
}

test "a guess isn't given an explanation" {
  expect verdict(after_picking(element_in_c, [0]))
    == ["Not quite.", "You picked A[0][0]. None of the usual mix-ups leads to that."]
}

test "a guess is marked wrong, in its feedback and in the course's progress" {
  (position, mark) = each((11, "right"), (0, "wrong"))
  tab = after_picking(element_in_c, [position])
  expect tab.count(css(".verdict.is-{mark}")) == 1 and tab.count(css(".progress .is-{mark}")) == 1
}

test "a slice is worked out from its start and its stride" {
  tab = after_picking(slice_in_fortran, [22, 14, 18])
  expect verdict(tab)[1]
    == "You picked A(1,2,3), A(1,1,4) and A(1,3,4). You'd be right if the storage were row-major."
  expect tab.texts(css(".sum")) == [
    "(3 − 1) × 6 + (1 − 1) × 2 + (2 − 1) = 13",
    "in steps of 2: 13, 15, 17",
    "(2 − 1) × 12 + (1 − 1) × 4 + (3 − 1) = 14",
    "in steps of 4: 14, 18, 22",
  ]
}

test "loops are judged by how often they jump" {
  tab = open_on(loops_in_fortran)

  // These read positions 0 1, 6 7, 2 3, 8 9, 4 5, 10 11.
  learner.order_loops(tab, ["j", "k", "i"])
  tab.click("Check")
  expect verdict(tab)[0] == "Not quite."
  expect verdict(tab)[1].starts_with("Your loops jump on 5 of their 11 steps.")
  expect tab.texts(css(".sum")) == ["outer to inner: k, j, i"]
}

test "a forgotten halo is named, and worked out beside the right answer" {
  tab = after_picking(element_in_halo, [11])
  expect verdict(tab) == [
    "That looks like miscounted strides.",
    "You picked A(5,1). It looks as if the halo was forgotten. "
      + "You'd be right if the strides were those of a 4 × 3 array with no halo.",
  ]
  expect tab.texts(css(".sum")) == ["2 × 6 + 3 = 15", "2 × 4 + 3 = 11"]
}

test "the other mix-ups keep their names beside a halo" {
  (position, name, condition, is_forgotten) = each(
    (8, "a wrong origin", "the indices began at 1.", false),
    (6, "a wrong origin and miscounted strides", "the indices began at 1 and the strides", true),
    (13, "miscounted strides", "the strides were those of a 5 × 4 array with no halo.", false),
    (17, "swapped axes", "the storage were row-major.", false),
    (
      20,
      "swapped axes",
      "the indices were read backward (as in a row-major 3 × 4 array with a halo).",
      false,
    ),
  )
  said = verdict(after_picking(element_in_halo, [position]))
  expect said[0] == "That looks like {name}." and said[1].contains("You'd be right if {condition}")
  expect said[1].contains("forgotten") == is_forgotten
}

test "a slice of the interior means the same indices, whatever the mix-up" {
  cases: List<(List<Int>, Text, Text, Text)> = [
    ([8, 12, 16], "miscounted strides", "no halo, with no check on the bounds.", "1 × 4 + 4 = 8"),
    ([3, 9, 15], "a wrong origin", "the indices began at 1.", "(1 − 1) × 6 + (4 − 1) = 3"),
    ([21, 22, 23], "swapped axes", "the storage were column-major.", "4 × 5 + 1 = 21"),
  ]
  (positions, name, ending, working) = each_of(cases)
  tab = after_picking(slice_in_halo, positions)
  expect verdict(tab)[0] == "That looks like {name}." and verdict(tab)[1].ends_with(ending)
  expect verdict(tab)[1].contains("the halo was forgotten") == (positions[0] == 8)
  expect tab.texts(css(".sum"))[..3] == ["1 × 6 + 4 = 10", "in steps of 6: 10, 16, 22", working]
}

test "a padded array's feedback gives the leading dimension, and says when padding was picked" {
  (position, headline, said) = each(
    (11, "Right.", "You picked A(4,2)."),
    (
      8,
      "That looks like miscounted strides.",
      "You picked A(1,2). It looks as if the padding was forgotten. You'd be right if the strides were those of a 5 × 3 array with no padding.",
    ),
    (
      13,
      "That looks like swapped axes.",
      "You picked padding. You'd be right if the storage were row-major.",
    ),
    (23, "Not quite.", "You picked padding. None of the usual mix-ups leads to that."),
  )
  expect verdict(after_picking(padded_element, [position]))
    == [headline, "{said} Each column has 5 elements, and the leading dimension is 8."]
}

test "a padded slice can pick elements and padding together" {
  cases: List<(List<Int>, Text, Text)> = [
    ([3, 11, 19], "Right.", "A[0][3], A[1][3] and A[2][3]. Each row has 5 elements"),
    (
      [3, 8, 13],
      "That looks like miscounted strides.",
      "A[0][3], A[1][0] and padding. It looks as if the padding was forgotten.",
    ),
    ([2, 10, 18], "That looks like a wrong origin.", "A[0][2], A[1][2] and A[2][2]. You'd be"),
    ([5, 8, 23], "Not quite.", "A[1][0] and 2 positions of padding."),
  ]
  (positions, headline, picked) = each_of(cases)
  said = verdict(after_picking(padded_slice, positions))
  expect said[0] == headline and said[1].starts_with("You picked {picked}")
}

test "passing over a halo or padding isn't a jump, and isn't called consecutive" {
  set_time_limit(120s)
  passing = "Your loops make no jumps. They never step backward, and only pass over the"
  (array, outer, inner, headline, said) = each(
    (element_in_halo, "j", "i", "Right.", "{passing} halo."),
    (
      element_in_halo,
      "i",
      "j",
      "That looks like swapped axes.",
      "Your loops jump on 11 of their 11 steps.",
    ),
    (padded_slice, "i", "j", "Right.", "{passing} padding."),
    (
      padded_slice,
      "j",
      "i",
      "That looks like swapped axes.",
      "Your loops jump on 14 of their 14 steps.",
    ),
  )
  tab = open_on(Question { ..array, request: :loops })
  expect tab.is_visible("Drag the loops into the order that never steps backward in memory.")
  learner.order_loops(tab, [outer, inner])
  tab.click("Check")
  expect verdict(tab)[0] == headline and verdict(tab)[1].starts_with(said)
  expect not verdict(tab)[1].contains("next to the last")
}
