import test_tabs { css }
import ../fixtures { element_in_c, open_on }
import ../learner
import ../rules/course { Course }
import ../rules/drill { Drill }

with test_tabs

test "the summary counts lessons, and tells a cleared mix-up from a skipped one" {
  set_time_limit(120s)
  tab = open_on(element_in_c)

  // The axes are swapped in the first lesson, and again in its follow-up, which is then cleared.
  for number in 0..6 {
    learner.answer(tab, habit: if number < 2 { :swaps_axes } else { :careful })
    tab.click("Continue")
  }

  // The next lesson that asks for an element is answered one position too high.
  for number in 0..3 {
    learner.answer(tab, habit: if number == 2 { :numbers_memory_from_one } else { :careful })
    tab.click("Continue")
  }

  tab.click("Skip these")
  for _ in 0..8 {
    learner.answer(tab)
    tab.click("Continue")
  }

  expect tab.texts(css("h2")) == ["10 of 12 right the first time"]
  expect tab.texts(css(".findings .badge"))
    == ["In 2 answers, then cleared", "In 1 answer, follow-up skipped", "Not seen"]
  expect tab.texts(css("tbody :is(td, th):not(:empty)"))[..6].join(" | ")
    == "1 | A[2][1] | 3 × 5, row-major, from 0 | 5 | 11 | swapped axes"
  expect tab.count(css("tbody .success")) == 14 and tab.count(css("tbody .warning")) == 3

  tab.click("Only C")
  expect tab.is_visible("0 of 6 done") and tab.is_focused(css("#prompt"))
}

test "the advice on strides only speaks of a halo or padding after a drill that had one" {
  (choice, addition) = each(
    (Course.c_only, ""),
    (Course.halos_and_padding, " The faster axes' lengths include the halo or padding."),
  )
  var run = Drill(choice, 1)
  while run.phase != :finished { fixtures.answer_as(edit run, run.question.stated) }
  given = fixtures.open_at(run).texts(css(".findings p"))
  expect not given[..2].any(text => text.contains("padding"))
  expect given[2]
    == "An axis's stride is the product of the lengths of all the faster axes. "
      + "Its own length plays no part.{addition}"
}
