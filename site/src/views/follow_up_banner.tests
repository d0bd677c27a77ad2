import test_tabs { BrowserTab, css, open_tab }
import ../fixtures {
  element_in_c, element_in_halo, open_on, padded_element, solid_in_c, solid_in_fortran,
}
import ../learner
import ../rules/convention { Extents }
import ../rules/layout { Element }
import ../rules/question { Question }

with test_tabs

fn after_missing(position: Int) -> BrowserTab {
  tab = open_on(element_in_c)
  learner.click_positions(tab, [position])
  tab.click("Check")
  tab.click("Continue")
  tab
}

test "after each mix-up, questions alternate between its convention and the stated one" {
  set_time_limit(120s)
  (position, label, theirs) = each(
    (5, "Storage order", "Column-major"),
    (12, "First position", "1"),
    (7, "Size", "reversed"),
    (9, "Size", "mesh points"),
    (13, "Size", "mesh cells"),
  )
  tab = after_missing(position)
  for turn in 0..4 {
    is_theirs = turn % 2 == 0
    expect tab.texts(css(".alternates dt")) == [label]
    expect tab.texts(css(".alternates strong"))[0].ends_with(theirs) == is_theirs
    expect tab.is_visible("This array really follows the convention that you used.") == is_theirs
    expect tab.is_visible("{turn} of 4 in a row")
    learner.answer(tab)
    expect tab.is_visible("Right.")
    expect tab.is_visible("You've told the two conventions apart.") == (turn == 3)
    tab.click("Continue")
  }

  expect tab.count(css(".banner, .alternates")) == 0
}

test "a wrong origin in a slice is followed up with slices and then elements, and not loops" {
  set_time_limit(120s)
  tab = open_on(Question {
    ..element_in_c,
    extents: Extents { first: 5, second: 3 },
    request: :slice(Element { i: 2, j: 0 }, :j),
  })

  learner.click_positions(tab, [7, 8, 9])
  tab.click("Check")
  expect tab.is_visible("That looks like a wrong origin.")
  expect tab.has_text(css("#verdict"), "You'd be right if memory were numbered from 1.")
  for prompt in ["Where is the slice", "Where is A["] {
    for first_position in ["1", "0"] {
      tab.click("Continue")
      expect tab.has_text(css("h2"), prompt) and learner.stated_facts(tab)[3] == first_position
      learner.answer(tab)
    }
  }

  expect tab.is_visible("You've told the two conventions apart.")
}

test "a relapse starts the count again, and the questions go on alternating" {
  tab = after_missing(5)
  learner.answer(tab)
  tab.click("Continue")
  learner.answer(tab, habit: :swaps_axes)
  expect tab.is_visible("That looks like swapped axes.") and tab.is_visible("0 of 4 in a row")
  tab.click("Continue")
  tab.reload()
  expect learner.stated_facts(tab)[0] == "Column-major"
}

test "someone who reverses every nest of loops is only asked for loops, and never clears them" {
  set_time_limit(120s)
  tab = open_tab("/")
  for button in ["Start over", "Only Fortran"] { tab.click(button) }
  for lesson in 0..3 {
    learner.answer(tab, habit: if lesson == 2 { :swaps_axes } else { :careful })
    tab.click("Continue")
  }

  for turn in 0..10 {
    expect tab.texts(css("h2")) == ["Which loop goes inside?"]
    expect learner.stated_facts(tab)[0] == if turn % 2 == 0 { "Row-major" } else { "Column-major" }
    learner.answer(tab, habit: :swaps_axes)
    tab.click("Continue")
  }

  expect tab.is_visible("0 of 4 in a row")
  tab.click("Skip these")
  for _ in 0..3 {
    learner.answer(tab)
    tab.click("Continue")
  }

  expect tab.texts(css(".findings .badge"))[0] == "In 11 answers, follow-up skipped"
}

test "skipping drops a half-made answer, and goes to the next lesson" {
  tab = after_missing(5)
  tab.click("Position 2")
  tab.click("Skip these")
  expect tab.count(css(".banner, .slot.is-chosen")) == 0
  expect tab.has_text(css("h2"), "Where is the slice")
}

test "on a phone, the page scrolls back up to the banner and the new question" {
  tab = open_on(element_in_c)
  tab.resize(390, 700)
  learner.answer(tab, habit: :swaps_axes)
  tab.click("Continue")
  expect 0.0 <= tab.bounding_box(css(".banner")).y < 300.0
}

test "a double click on Skip leaves the follow-up that was waiting" {
  tab = after_missing(5)
  learner.answer(tab, habit: :numbers_memory_from_one)
  tab.click("Continue")
  tab.double_click("Skip these")
  expect tab.texts(css(".banner strong")) == ["Following up on a wrong origin."]
}

test "a slip is followed up in the missed question's convention, until there are four in a row" {
  set_time_limit(120s)
  tab = open_on(solid_in_c)
  learner.answer(tab, habit: :forgets_product)
  for turn, streak in [0, 1, 2, 0, 1, 2, 3] {
    tab.click("Continue")
    before = tab.screen()
    tab.reload()
    expect tab.screen() == before and tab.is_visible("{streak} of 4 in a row")
    expect tab.texts(css(".banner strong")) == ["Following up on a forgotten product."]
    expect tab.has_text(css("h2"), if streak < 2 { "Where is A[" } else { "the slice A[" })
    [order, first_index, size, first_position] = learner.stated_facts(tab) else panic("no facts")
    expect order == "Row-major" and first_index == "0" and first_position == "0"
    expect size.char_count() == "3 × 3 × 4".char_count() and tab.count(css(".alternates")) == 0
    learner.answer(tab, habit: if turn == 2 { :forgets_product } else { :careful })
    expect tab.is_visible(if turn == 2 { "That looks like miscounted strides." } else { "Right." })
    expect not tab.has_text(css(".banner"), "convention")
  }

  expect tab.is_visible("You've kept clear of that slip.")
  tab.click("Continue")
  expect tab.count(css(".banner")) == 0 and tab.is_visible("1 of 12 done")
  for _ in 0..11 {
    learner.answer(tab)
    tab.click("Continue")
  }

  expect tab.texts(css(".findings .badge"))
    == ["Not seen", "Not seen", "In 2 answers, then cleared"]
  expect tab.texts(css("tbody .warning")) == ["miscounted strides", "miscounted strides"]
}

test "the banner says which two indices were swapped, and its follow-up can be skipped" {
  (position, name) = each((19, "i swapped with j"), (15, "j swapped with k"))
  tab = open_on(solid_in_fortran)
  for button in ["Position {position}", "Check", "Continue"] { tab.click(button) }
  expect tab.texts(css(".banner strong")) == ["Following up on {name}."]
  expect not tab.has_text(css(".banner"), "convention")
  expect learner.stated_facts(tab)[..2] == ["Column-major", "1"]
  tab.click("Skip these")
  expect tab.count(css(".banner")) == 0 and tab.is_visible("1 of 12 done")
}

test "the banner says how to keep clear of a slip" {
  (asked, position, name, remark) = each(
    (
      solid_in_c,
      9,
      "a forgotten product",
      "The slowest index's stride is two lengths multiplied together.",
    ),
    (
      solid_in_fortran,
      19,
      "i swapped with j",
      "The indices are written i, j, k, and each takes its own axis's stride.",
    ),
  )
  tab = open_on(asked)
  for button in ["Position {position}", "Check", "Continue"] { tab.click(button) }
  expect tab.texts(css(".banner p")) == ["Following up on {name}. {remark}"]
}

test "forgotten padding leads to plain and padded arrays in turn, until there are four in a row" {
  set_time_limit(120s)
  tab = open_on(padded_element)
  for button in ["Position 8", "Check"] { tab.click(button) }
  for turn, streak in [0, 1, 2, 0, 1, 2, 3] {
    tab.click("Continue")
    before = tab.screen()
    tab.reload()
    expect tab.screen() == before and tab.is_visible("{streak} of 4 in a row")
    expect tab.texts(css(".language, .alternates dt")) == ["It's written in Fortran.", "Size"]
    size = learner.stated_facts(tab)[2]
    expect size.ends_with("padded") == (turn % 2 == 1) and not size.starts_with("4")
    learner.answer(tab, habit: if turn == 2 { :pads_anyway } else { :careful })
    expect tab.is_visible(if turn == 2 { "That looks like miscounted strides." } else { "Right." })
    expect tab.has_text(css("#verdict"), "array padded to a leading dimension of") == (turn == 2)
  }

  tab.click("Continue")
  expect tab.count(css(".banner")) == 0 and tab.is_visible("1 of 12 done")
}

test "a forgotten halo's follow-up says when the language changes" {
  tab = open_on(element_in_halo)
  for button in ["Position 11", "Check", "Continue"] { tab.click(button) }
  expect learner.stated_facts(tab)[..2] == ["Column-major", "0"] and tab.count(css(".halo")) == 0
  expect tab.texts(css(".language")) == ["It's written in NumPy with order='F'."]
  learner.answer(tab)
  tab.click("Continue")
  expect learner.stated_facts(tab)[2].ends_with("with a halo")
  expect tab.has_text(css(".language"), "It's written in Fortran, and declared as A(0:")
}
