import test_tabs { BrowserTab, css }
import ../fixtures { element_in_c, open_on }
import ../learner

with test_tabs

// Counts the lessons that are right, wrong, open and still to come.
fn pips(tab: BrowserTab) -> List<Int> {
  ["right", "wrong", "chosen", "unmarked"].map(mark => tab.count(css(".progress .is-{mark}")))
}

test "a follow-up's questions don't count as lessons" {
  tab = open_on(element_in_c)
  expect tab.texts(css(".progress li")) == ["C, 2D", "Fortran, 2D", "C, 3D", "Fortran, 3D"]
  expect pips(tab) == [0, 0, 1, 11]
  learner.answer(tab, habit: :swaps_axes)
  tab.click("Continue")
  expect pips(tab) == [0, 1, 0, 11]
  learner.answer(tab)
  tab.click("Skip these")
  learner.answer(tab)
  expect pips(tab) == [1, 1, 0, 10] and tab.is_visible("2 of 12 done")
}

test "starting over asks first, and then leaves nothing of the old drill" {
  tab = open_on(element_in_c)
  learner.answer(tab, habit: :swaps_axes)
  tab.click("Continue")
  tab.click("Position 1")
  tab.click("Start over")
  tab.click("Cancel")
  expect tab.is_visible("1 of 12 done") and tab.count(css(".banner, .slot.is-chosen")) == 2

  tab.click("Start over")
  tab.click("Only Fortran")
  expect tab.is_visible("0 of 6 done") and tab.count(css("dialog, .banner, .slot.is-chosen")) == 0
  expect learner.stated_facts(tab)[0] == "Column-major"
}
