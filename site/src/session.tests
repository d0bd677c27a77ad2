import test_tabs { css, open_tab }
import ./learner

with test_tabs

test "a reload keeps the question and its answer" {
  tab = open_tab("/")
  learner.answer(tab, habit: :swaps_axes)
  before = tab.screen()
  tab.reload()
  expect tab.screen() == before and tab.count(css(".slot.is-wrong")) == 1
}

test "a half-made answer lasts through a visit to the sandbox" {
  tab = open_tab("/")
  tab.click("Position 3")
  tab.click("Explore")
  tab.click("Drill")
  expect tab.texts(css(".slot.is-chosen")) == ["3"]
}

test "a half-made answer is dropped when another tab goes on" {
  (tab, other) = (open_tab("/"), open_tab("/"))
  tab.click("Position 3")
  learner.answer(other)
  other.click("Continue")
  expect tab.texts(css("h2")) == other.texts(css("h2"))
  expect tab.count(css(".slot.is-chosen")) == 0
}

test "a saved follow-up is only loaded if its question exposes the mix-up" {
  (element, is_loaded) = each((`{"i":2,"j":1}`, true), (`{"i":0,"j":0}`, false))
  (stated, theirs) =
    (`{"order":"row_major","first_index":0}`, `{"order":"column_major","first_index":0}`)
  tab = open_tab("/")
  tab.store(
    :local,
    "drill",
    """
      \{"course":"both",
      "question":\{"extents":\{"first":3,"second":5},"stated":{theirs},"request":\{"locate":{element}}},
      "follow_up":\{"missed":\{"kind":"locate","dimensions":2,"stated":{stated}},"suspected":{theirs}}}
      """,
  )
  tab.reload()
  expect (learner.stated_facts(tab)[0] == "Column-major") == is_loaded
}
