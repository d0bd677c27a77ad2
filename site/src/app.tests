import test_tabs { css, open_tab }
import ./learner

with test_tabs

test "each question states enough to be answered from the screen alone" {
  set_time_limit(120s)
  tab = open_tab("/")
  for lesson in 0..12 {
    expected: List<Text> = if lesson / 3 % 2 == 0 {
      ["Row-major", "0"]
    } else {
      ["Column-major", "1"]
    }

    expect learner.stated_facts(tab)[..2] == expected
    expect tab.count(css(".bead, .indices, .thread")) == 0
    learner.answer(tab)
    expect tab.is_visible("Right.") and tab.count(css(".bead")) >= 12
    tab.click("Continue")
  }

  expect tab.texts(css("h2")) == ["12 of 12 right the first time"]
}
