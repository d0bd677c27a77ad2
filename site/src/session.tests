import test_tabs { css, open_tab }
import ./fixtures { element_in_c, open_on }
import ./learner
import ./rules/convention { Convention, Extents, c }
import ./rules/layout { Element }
import ./rules/question { Question }

with test_tabs

test "a reload keeps the question and its answer" {
  tab = open_tab("/")
  learner.answer(tab, habit: :swaps_axes)
  before = tab.screen()
  tab.reload()
  expect tab.screen() == before and tab.count(css(".slot.is-wrong")) == 1
}

test "a half-made answer lasts through a visit to the sandbox" {
  tab = open_tab("/")
  tab.click("Position 3")
  tab.click("Explore")
  tab.click("Drill")
  expect tab.texts(css(".slot.is-chosen")) == ["3"]
}

test "a half-made answer is dropped when another tab goes on" {
  (tab, other) = (open_tab("/"), open_tab("/"))
  tab.click("Position 3")
  learner.answer(other)
  other.click("Continue")
  expect tab.texts(css("h2")) == other.texts(css("h2"))
  expect tab.count(css(".slot.is-chosen")) == 0
}

test "a saved follow-up is only loaded if its question exposes the mix-up" {
  (element, is_loaded) = each((`{"i":2,"j":1}`, true), (`{"i":0,"j":0}`, false))
  (stated, theirs) =
    (`{"order":"row_major","first_index":0}`, `{"order":"column_major","first_index":0}`)
  tab = open_tab("/")
  tab.store(
    :local,
    "drill",
    """
      \{"course":"both",
      "question":\{"extents":\{"first":3,"second":5},"stated":{theirs},"request":\{"locate":{element}}},
      "follow_up":\{"missed":\{"kind":"locate","dimensions":2,"stated":{stated}},"suspected":{theirs}}}
      """,
  )
  tab.reload()
  expect (learner.stated_facts(tab)[0] == "Column-major") == is_loaded
}

test "a saved question that leaves its array, or has two right answers, gives way to a new drill" {
  tab = open_on(
    each(
      Question { ..element_in_c, request: :locate(Element { i: 7, j: 7 }) },
      // This one's position is in memory, though it isn't in the array.
      Question { ..element_in_c, request: :locate(Element { i: 0, j: 6 }) },
      Question { ..element_in_c, request: :slice(Element { i: 3, j: 0 }, :j) },
      Question { ..element_in_c, request: :slice(Element { i: 1, j: 1 }, :k) },
      // A 1 × 4 array is read consecutively by its loops in either order.
      Question {
        extents: Extents { first: 2, second: 5 },
        stated: Convention { ..c, sizing: :one_shorter },
        request: :loops,
      },
    )
  )

  name = tab.texts(css("h2 code")).join("")
  expect tab.texts(css("h2")) == ["Where is {name}?"]
  learner.answer(tab)
  expect tab.texts(css("#verdict > *")) == ["Right.", "You picked {name}."]
}
