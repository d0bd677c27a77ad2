import test_tabs { BrowserTab, css }
import ../fixtures { element_in_c, open_on }
import ../learner
import ../rules/convention { Convention, Extents, c }
import ../rules/drill { Drill }

with test_tabs

// Counts the lessons that are right, wrong, open and still to come.
fn pips(tab: BrowserTab) -> List<Int> {
  ["right", "wrong", "chosen", "unmarked"].map(mark => tab.count(css(".progress .is-{mark}")))
}

test "a follow-up's questions don't count as lessons" {
  tab = open_on(element_in_c)
  expect tab.texts(css(".progress li")) == ["C, 2D", "Fortran, 2D", "C, 3D", "Fortran, 3D"]
  expect pips(tab) == [0, 0, 1, 11]
  learner.answer(tab, habit: :swaps_axes)
  tab.click("Continue")
  expect pips(tab) == [0, 1, 0, 11]
  learner.answer(tab)
  tab.click("Skip these")
  learner.answer(tab)
  expect pips(tab) == [1, 1, 0, 10] and tab.is_visible("2 of 12 done")
}

test "starting over asks first, and then leaves nothing of the old drill" {
  tab = open_on(element_in_c)
  learner.answer(tab, habit: :swaps_axes)
  tab.click("Continue")
  tab.click("Position 1")
  tab.click("Start over")
  tab.click("Cancel")
  expect tab.is_visible("1 of 12 done") and tab.count(css(".banner, .slot.is-chosen")) == 2

  tab.click("Start over")
  tab.click("Only Fortran")
  expect tab.is_visible("0 of 6 done") and tab.count(css("dialog, .banner, .slot.is-chosen")) == 0
  expect learner.stated_facts(tab)[0] == "Column-major"
}

test "a quiz has one stage, and starting over offers the four courses" {
  (stated, title) = each(
    (c, "C, 2D"),
    (fixtures.column_major, "NumPy, 2D"),
    (Convention { ..fixtures.halo_in_c, first_index: 1 }, "Pascal with a halo"),
  )
  tab = fixtures.open_at(Drill(fixtures.quiz_on(stated, Extents { first: 3, second: 4 }), 1))
  expect tab.texts(css(".progress li")) == [title] and pips(tab) == [0, 0, 1, 2]
  tab.click("Start over")
  expect tab.texts(css("dialog button"))
    == ["C and Fortran", "Only C", "Only Fortran", "Halos and padding", "Cancel"]
}
