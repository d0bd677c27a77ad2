import test_tabs { css, open_tab }
import ./fixtures
import ./learner

with test_tabs

test "each question states enough to be answered from the screen alone" {
  set_time_limit(120s)
  tab = open_tab("/")
  for lesson in 0..12 {
    expected: List<Text> = if lesson / 3 % 2 == 0 {
      ["Row-major", "0"]
    } else {
      ["Column-major", "1"]
    }

    expect learner.stated_facts(tab)[..2] == expected
    expect tab.count(css(".bead, .indices, .thread")) == 0
    learner.answer(tab)
    expect tab.is_visible("Right.") and tab.count(css(".bead")) >= 12
    tab.click("Continue")
  }

  expect tab.texts(css("h2")) == ["12 of 12 right the first time"]
}

test "the page fits a phone" {
  set_time_limit(120s)
  tab = fixtures.open_on(each(fixtures.slice_in_fortran, fixtures.loops_in_fortran))
  tab.resize(360, 740)
  learner.answer(tab, habit: :swaps_axes)
  expect not tab.overflows_horizontally(css("html"))
  for button in ["Continue", "Explore", "3D"] {
    tab.click(button)
    expect not tab.overflows_horizontally(css("html"))
  }
}

test "random use doesn't break the page" {
  set_time_limit(120s)
  tab = open_tab("/")
  tab.run_random_steps(80)
  expect tab.count(css(".board")) == 1
}
