import test_tabs { BrowserTab, css, open_tab }
import ./fixtures { column_major, each_of }
import ./learner
import ./rules/convention { Convention, c }
import ./rules/drill { Drill }
import ./rules/moves { answer_as }

with test_tabs

test "each question states enough to be answered from the screen alone" {
  set_time_limit(120s)
  tab = open_tab("/")
  for lesson in 0..12 {
    expected: List<Text> = if lesson / 3 % 2 == 0 {
      ["Row-major", "0"]
    } else {
      ["Column-major", "1"]
    }

    expect learner.stated_facts(tab)[..2] == expected
    expect tab.count(css(".bead, .indices, .thread")) == 0
    learner.answer(tab)
    expect tab.is_visible("Right.") and tab.count(css(".bead")) >= 12
    tab.click("Continue")
  }

  expect tab.texts(css("h2")) == ["12 of 12 right the first time"]
}

test "the course on halos and padding can be finished from the screen alone" {
  set_time_limit(120s)
  tab = open_tab("/")
  for button in ["Start over", "Halos and padding"] { tab.click(button) }
  expect tab.texts(css(".progress li"))
    == ["C with a halo", "Fortran with a halo", "C padded", "Fortran padded"]
  for (language, order, first_index, packing) in [
    ("C", "Row-major", "0", "with a halo"),
    ("Fortran", "Column-major", "0", "with a halo"),
    ("C", "Row-major", "0", "padded"),
    ("Fortran", "Column-major", "1", "padded"),
  ] {
    for prompt in ["Where is A", "Where is the slice", "Which loop"] {
      facts = learner.stated_facts(tab)
      expect facts[0] == order and facts[1] == first_index and facts[3] == "0"
      expect facts[2].ends_with(packing) and tab.texts(css(".language strong")) == [language]
      expect tab.has_text(css("h2"), prompt) and tab.count(css(".banner, .box > *")) == 0
      learner.answer(tab)
      expect tab.is_visible("Right.")
      tab.click("Continue")
    }
  }

  expect tab.texts(css("h2")) == ["12 of 12 right the first time"]
  for packing in ["with a halo", "padded"] {
    expect tab.texts(css("td")).count(cell => cell.contains(packing)) == 6
  }

  tab.click("Halos and padding")
  expect tab.is_visible("0 of 12 done")
}

test "the page fits a phone" {
  set_time_limit(120s)
  tab = fixtures.open_on(
    each(fixtures.slice_in_fortran, fixtures.loops_in_fortran, fixtures.slice_in_halo)
  )
  tab.resize(360, 740)
  learner.answer(tab, habit: :swaps_axes)
  expect not tab.overflows_horizontally(css("html"))
  for button in ["Continue", "Explore", "3D"] {
    tab.click(button)
    expect not tab.overflows_horizontally(css("html"))
  }
}

test "random use doesn't break the page" {
  set_time_limit(120s)
  tab = open_tab("/")
  tab.run_random_steps(80)
  expect tab.count(css(".board")) == 1
}

// Each of these is followed by a screen on which a second press could do harm.
type Press = check_answer | go_on_to_loops | skip_to_follow_up | skip_to_loops | go_on_to_summary

fn open_before(press: Press) -> (BrowserTab, Text) {
  var drill = Drill(:c_only, 1)
  (right_answers, button) = match press {
    :check_answer => (2, "Check")
    :go_on_to_loops => (1, "Continue")
    :skip_to_follow_up => (0, "Skip these")
    :skip_to_loops => (1, "Skip these")
    :go_on_to_summary => (5, "Continue")
  }

  for _ in 0..right_answers { answer_as(edit drill, c) }
  if button == "Continue" { drill.submit(drill.question.right_answer()) }
  if button == "Skip these" { answer_as(edit drill, column_major) }
  if press == :skip_to_follow_up {
    answer_as(edit drill, Convention { ..column_major, first_position: 1 })
  }

  (fixtures.open_at(drill), button)
}

fn progress_shown(tab: BrowserTab) -> List<Text> {
  tab.texts(css(".progress small, .banner strong, #verdict h3, .summary h2"))
}

test "a double click moves the drill on just as far as a click does" {
  set_time_limit(120s)
  press = each_of(Press.all)
  (width, height) = each((1280, 700), (390, 700))
  (tab, button) = open_before(press)
  tab.resize(width, height)
  (saved, before) = (tab.stored(:local, "drill"), progress_shown(tab))
  tab.click(button)
  after_one = progress_shown(tab)
  expect after_one != before

  tab.store(:local, "drill", saved)
  tab.reload()
  tab.double_click(button)
  expect progress_shown(tab) == after_one
}
