import json
import test_tabs { BrowserTab, css, open_tab }
import ./fixtures { each_of, element_in_c, open_on }
import ./learner
import ./rules/convention { Convention, Extents, c }
import ./rules/layout { Element }
import ./rules/moves { answer_as }
import ./rules/question { Question }

with test_tabs

test "a reload keeps the question and its answer" {
  tab = open_tab("/")
  learner.answer(tab, habit: :swaps_axes)
  before = tab.screen()
  tab.reload()
  expect tab.screen() == before and tab.count(css(".slot.is-wrong")) == 1
}

test "a half-made answer lasts through a visit to Explore" {
  tab = open_tab("/")
  tab.click("Position 3")
  tab.click("Explore")
  tab.click("Drill")
  expect tab.texts(css(".slot.is-chosen")) == ["3"]
}

test "a half-made answer is dropped when another tab goes on" {
  (tab, other) = (open_tab("/"), open_tab("/"))
  tab.click("Position 3")
  learner.answer(other)
  other.click("Continue")
  expect tab.texts(css("h2")) == other.texts(css("h2"))
  expect tab.count(css(".slot.is-chosen")) == 0
}

test "a saved follow-up is only loaded if its question exposes the mix-up" {
  (element, is_loaded) = each((`{"i":2,"j":1}`, true), (`{"i":0,"j":0}`, false))
  (stated, theirs) =
    (`{"order":"row_major","first_index":0}`, `{"order":"column_major","first_index":0}`)
  tab = open_tab("/")
  tab.store(
    :local,
    "drill",
    """
      \{"course":"both",
      "question":\{"extents":\{"first":3,"second":5},"stated":{theirs},"request":\{"locate":{element}}},
      "follow_up":\{"missed":\{"kind":"locate","dimensions":2,"stated":{stated}},"suspected":{theirs}}}
      """,
  )
  tab.reload()
  expect (learner.stated_facts(tab)[0] == "Column-major") == is_loaded
}

test "a saved question that leaves its array, or has two right answers, gives way to a new drill" {
  tab = open_on(
    each(
      Question { ..element_in_c, request: :locate(Element { i: 7, j: 7 }) },
      // This one's position is in memory, though it isn't in the array.
      Question { ..element_in_c, request: :locate(Element { i: 0, j: 6 }) },
      Question { ..element_in_c, request: :slice(Element { i: 3, j: 0 }, :j) },
      Question { ..element_in_c, request: :slice(Element { i: 1, j: 1 }, :k) },
      // A 1 × 4 array is read consecutively by its loops in either order.
      Question {
        extents: Extents { first: 2, second: 5 },
        stated: Convention { ..c, sizing: :one_shorter },
        request: :loops,
      },
    )
  )

  name = tab.texts(css("h2 code")).join("")
  expect tab.texts(css("h2")) == ["Where is {name}?"]
  learner.answer(tab)
  expect tab.texts(css("#verdict > *")) == ["Right.", "You picked {name}."]
}

// Saves what's in the other tab without telling this one, as happens while a tab is frozen.
fn fall_behind(tab: BrowserTab, other: BrowserTab) {
  tab.store(:local, "drill", other.stored(:local, "drill"), is_heard: false)
}

// The same drill, in a browser of its own.
fn open_copy(tab: BrowserTab) -> BrowserTab {
  other = open_tab("/", browser: "other")
  other.store(:local, "drill", tab.stored(:local, "drill"))
  other
}

test "a tab that has fallen behind doesn't answer a question that it never showed" {
  tab = open_on(element_in_c)
  other = open_copy(tab)
  learner.answer(other, habit: :swaps_axes)
  other.click("Continue")
  tab.click("Position 11")
  fall_behind(tab, other)
  tab.click("Check")
  expect tab.texts(css("h2")) == other.texts(css("h2"))
  expect tab.count(css("#verdict, .slot.is-chosen")) == 0
}

test "a tab that has fallen behind doesn't skip a follow-up that it never showed" {
  tab = open_on(element_in_c)
  learner.answer(tab, habit: :swaps_axes)
  tab.click("Continue")
  other = open_copy(tab)
  learner.answer(other, habit: :numbers_memory_from_one)
  other.click("Skip these")
  fall_behind(tab, other)
  expect tab.texts(css(".banner strong")) == ["Following up on swapped axes."]
  tab.click("Skip these")
  expect tab.texts(css(".banner strong")) == ["Following up on a wrong origin."]
}

test "a tab that has fallen behind doesn't go on from feedback that it never showed" {
  tab = open_on(element_in_c)
  learner.answer(tab)
  other = open_copy(tab)
  other.click("Continue")
  learner.answer(other)
  fall_behind(tab, other)
  tab.click("Continue")
  expect tab.texts(css("h2")) == other.texts(css("h2")) and tab.is_visible("Right.")
}

fn finished_drill() -> Drill {
  var run = Drill(:c_only, 1)
  for _ in 0..6 { answer_as(edit run, c) }
  run
}

test "a tab that was left on the summary doesn't erase a drill that began in another" {
  tab = fixtures.open_at(finished_drill())
  other = open_copy(tab)
  other.click("C and Fortran")
  learner.answer(other)
  fall_behind(tab, other)
  tab.click("Only C")
  expect tab.is_visible("1 of 12 done")
}

test "a tab that has fallen behind asks before a quiz replaces answers that it never showed" {
  tab = open_on(element_in_c)
  other = open_copy(tab)
  learner.answer(other)
  tab.click("Explore")
  fall_behind(tab, other)
  tab.click("Quiz me on this")
  expect tab.is_visible("Replace your drill?")
  expect tab.stored(:local, "drill") == other.stored(:local, "drill")

  // It falls behind again while it's asking, so a yes only brings the question back.
  other.click("Continue")
  fall_behind(tab, other)
  tab.click("Start the quiz")
  expect tab.stored(:local, "drill") == other.stored(:local, "drill")
  tab.click("Start the quiz")
  expect tab.is_visible("0 of 3 done")
}

// Each kind of screen, with the presses that save something from it.
fn screens() -> List<(Drill, List<Text>)> {
  var run = Drill(:c_only, 1), found = List<(Drill, List<Text>)>()
  found.push((run, ["Position 1", "Check"]))
  run.submit(run.question.answer_under(fixtures.column_major))
  found.push((run, ["Continue"]))
  run.advance(1)
  found.push((run, ["Skip these"]))
  run.submit(run.question.right_answer())
  found.push((run, ["Start over", "Only C"]))
  found.push((finished_drill(), ["Only C"]))
  found
}

test "a press only changes the saved drill if that's the one on the screen" {
  set_time_limit(120s)
  (shown, presses) = each_of(screens())
  tab = open_tab("/")
  for (newest, _) in screens() {
    text = json.encode(newest)
    tab.store(:local, "drill", json.encode(shown))
    tab.store(:local, "drill", text, is_heard: false)
    for button in presses { tab.click(button) }
    expect (tab.stored(:local, "drill") != text) == (newest == shown)

    // Either way, the tab has caught up.
    after_press = tab.screen()
    tab.reload()
    expect tab.screen() == after_press
  }
}

test "the drill goes on, and can start over, when it can't be saved or the last save can't be read" {
  tab = open_on(element_in_c)
  if each(true, false) { tab.set_storage_full(true) } else { tab.store(:local, "drill", "[") }
  for _ in 0..2 {
    learner.answer(tab)
    tab.click("Continue")
  }

  expect tab.is_visible("2 of 12 done")
  for button in ["Start over", "Only C"] { tab.click(button) }
  expect tab.is_visible("0 of 6 done")
}
