import test_tabs { BrowserTab, css }
import ../fixtures { element_in_c, open_on }
import ../learner
import ../rules/course { Course }
import ../rules/drill { Drill }
import ../rules/moves { answer_as }

with test_tabs

fn finish_rightly(tab: BrowserTab, lessons: Int) {
  for _ in 0..lessons {
    learner.answer(tab)
    tab.click("Continue")
  }
}

fn log_rows(tab: BrowserTab) -> List<List<Text>> {
  tab.texts(css("tbody :is(td, th):not(:empty)")).chunks(6).map(row => row.map(cell => cell))
}

test "the summary counts lessons, and tells a cleared mix-up from a skipped one" {
  set_time_limit(120s)
  tab = open_on(element_in_c)

  // The axes are swapped in the first lesson, and again in its follow-up, which is then cleared.
  for number in 0..6 {
    learner.answer(tab, habit: if number < 2 { :swaps_axes } else { :careful })
    tab.click("Continue")
  }

  // The next lesson that asks for an element is answered one position too high.
  for number in 0..3 {
    learner.answer(tab, habit: if number == 2 { :numbers_memory_from_one } else { :careful })
    tab.click("Continue")
  }

  tab.click("Skip these")
  finish_rightly(tab, 8)
  expect tab.texts(css("h2")) == ["10 of 12 right the first time"]
  expect tab.texts(css(".findings .badge"))
    == ["In 2 answers, then cleared", "In 1 answer, follow-up skipped", "Not seen"]
  expect log_rows(tab)[0].join(" | ")
    == "1 | A[2][1] | 3 × 5, row-major, from 0 | 5 | 11 | swapped axes"
  expect tab.count(css("tbody .success")) == 14 and tab.count(css("tbody .warning")) == 3

  tab.click("Only C")
  expect tab.is_visible("0 of 6 done") and tab.is_focused(css("#prompt"))
}

test "the advice on strides only speaks of a halo or padding after a drill that had one" {
  (choice, addition) = each(
    (Course.c_only, ""),
    (Course.halos_and_padding, " The faster axes' lengths include the halo or padding."),
  )
  var run = Drill(choice, 1)
  while run.phase != :finished { answer_as(edit run, run.question.stated) }
  given = fixtures.open_at(run).texts(css(".findings p"))
  expect not given[..2].any(text => text.contains("padding"))
  expect given[2]
    == "An axis's stride is the product of the lengths of all the faster axes. "
      + "Its own length plays no part.{addition}"
}

test "one answer with two mix-ups counts toward both, and so does skipping its follow-up" {
  set_time_limit(120s)
  tab = open_on(element_in_c)
  for button in ["Position 1", "Check", "Continue"] { tab.click(button) }
  expect tab.texts(css(".banner strong, .language strong"))
    == ["Following up on swapped axes and a wrong origin.", "Fortran"]
  expect tab.texts(css(".alternates dt")) == ["Storage order", "First index"]
  tab.click("Skip these")
  finish_rightly(tab, 11)
  expect tab.texts(css("h2")) == ["11 of 12 right the first time"]
  expect tab.texts(css(".findings .badge"))
    == ["In 1 answer, follow-up skipped", "In 1 answer, follow-up skipped", "Not seen"]
}

test "a guess costs its lesson, and is logged with no mix-up and no follow-up" {
  set_time_limit(120s)
  tab = open_on(element_in_c)
  expect tab.is_visible("Pick 1 position in the row above.")
  for button in ["Position 0", "Check", "Continue"] { tab.click(button) }
  expect tab.count(css(".banner")) == 0
  finish_rightly(tab, 11)
  expect tab.texts(css("h2")) == ["11 of 12 right the first time"]
  expect tab.texts(css(".findings .badge")) == ["Not seen", "Not seen", "Not seen"]
  rows = log_rows(tab)
  expect rows[0] == ["1", "A[2][1]", "3 × 5, row-major, from 0", "0", "11", "no usual mix-up"]
  expect rows[2][1] == "Loops" and rows[2][3..] == ["i, j", "i, j", "right"]
}
