// Drills as earlier versions of the page saved them. They're written out, so that they stay as they
// were when the types change. The first three are from before it knew of slips, and each later one
// says when it's from.
import test_tabs { css }
import ./fixtures { c_as_saved, fortran_as_saved, open_with }
import ./learner

with test_tabs

fn element(stated: Str, i: Int, j: Int, k: Int) -> Text {
  """
    \{"extents":\{"first":3,"second":3,"third":4},"stated":{stated},
    "request":\{"locate":\{"i":{i},"j":{j},"k":{k}}}}
    """
}

fn on_feedback(asked: Str, position: Int, verdict: Str, waiting: Str = "") -> Text {
  """
    \{"course":"both","question":{asked},"phase":"answered",
    "attempts":[\{"question":{asked},"answer":\{"positions":[{position}]},
    "verdict":{verdict},"is_lesson":true}],
    "waiting":[{waiting}],"closed":[]}
    """
}

fn c_read_as_fortran(turn: Int) -> Text {
  """
    \{"missed":\{"kind":"locate","dimensions":3,"stated":{c_as_saved}},
    "suspected":{fortran_as_saved},"turn":{turn},"streak":0}
    """
}

test "an answer that was saved as unexplained stays so, and gets no follow-up" {
  tab = open_with(on_feedback(element(fortran_as_saved, 1, 2, 3), 15, `"unexplained"`))
  expect tab.texts(css("#verdict > *"))
    == ["Not quite.", "You picked A(1,3,2). None of the usual mix-ups leads to that."]
  tab.click("Continue")
  expect tab.count(css(".banner")) == 0 and tab.is_visible("1 of 12 done")
  expect tab.has_text(css("h2"), "Where is the slice")
}

test "a convention that was blamed is still blamed, and still followed up" {
  verdict = "\{\"right_under\":{fortran_as_saved}}"
  tab = open_with(
    on_feedback(element(c_as_saved, 1, 1, 2), 9, verdict, waiting: c_read_as_fortran(0))
  )
  expect tab.is_visible("That looks like swapped axes and a wrong origin.")
  expect tab.has_text(css("#verdict"), "the same answer if two lengths weren't multiplied")
  for order in ["Column-major", "Row-major"] {
    tab.click("Continue")
    expect learner.stated_facts(tab)[0] == order
    learner.answer(tab)
  }

  expect tab.is_visible("2 of 4 in a row")
}

test "a follow-up that was under way goes on alternating, and one that was closed is kept" {
  tab = open_with("""
    \{"course":"both","question":{element(c_as_saved, 2, 1, 1)},"phase":"asking","attempts":[],
    "follow_up":{c_read_as_fortran(1)},"waiting":[],"closed":[{c_read_as_fortran(2)}]}
    """)
  expect tab.is_visible("This one is back to the original convention.")
  learner.answer(tab)
  tab.click("Continue")
  expect learner.stated_facts(tab)[0] == "Column-major"
  expect (tab.stored(:local, "drill") else "").contains(c_read_as_fortran(2).replace("\n", ""))
}

// The page saved this after it knew of slips, and before it knew of halos or padding.
test "a drill that was saved in the middle of a follow-up opens where it was" {
  longer = c_as_saved.replace("as_written", "one_longer")
  (missed, first) = (element(c_as_saved, 1, 1, 2), element(longer, 1, 1, 1))
  tab = open_with("""
    \{"course":"c_only","question":{element(c_as_saved, 1, 2, 1)},"phase":"asking","attempts":[
    \{"question":{missed},"answer":\{"positions":[27]},
    "verdict":\{"right_under":{longer}},"is_lesson":true},
    \{"question":{first},"answer":\{"positions":[26]},"verdict":"right","is_lesson":false}],
    "follow_up":\{"missed":\{"kind":"locate","dimensions":3,"stated":{c_as_saved}},
    "suspected":{longer},"turn":1,"streak":1},"waiting":[],"closed":[]}
    """)
  expect tab.texts(css("h2, .banner strong"))
    == ["Following up on miscounted strides.", "Where is A[1][2][1]?"]
  expect tab.is_visible("1 of 4 in a row") and tab.is_visible("1 of 6 done")
  learner.answer(tab)
  tab.click("Continue")
  expect tab.is_visible("2 of 4 in a row") and learner.stated_facts(tab)[2].ends_with("mesh cells")
}

// The page saved this before it knew of quizzes.
test "a saved drill on halos and padding goes on to its next lesson" {
  with_halo = c_as_saved.replace("as_written", "with_halo")
  asked = """
    \{"extents":\{"first":2,"second":6},"stated":{with_halo},"request":\{"locate":\{"i":1,"j":3}}}
    """
  tab = open_with("""
    \{"course":"halos_and_padding","question":{asked},"phase":"answered","attempts":[
    \{"question":{asked},"answer":\{"positions":[11]},"verdict":"right","is_lesson":true}],
    "waiting":[],"closed":[]}
    """)
  expect tab.is_visible("Right.") and tab.is_visible("1 of 12 done")
  tab.click("Continue")
  expect tab.has_text(css("h2"), "Where is the slice")
  expect learner.stated_facts(tab)[2].ends_with("with a halo")
}

// The page saved this when a follow-up's kinds went by its turn, so two elements have counted.
test "a saved count is kept, and the rest of its four are of the kind that was missed" {
  set_time_limit(120s)
  by_columns = c_as_saved.replace("row_major", "column_major")
  (first, second) = (element(by_columns, 1, 1, 2), element(c_as_saved, 1, 1, 2))
  tab = open_with("""
    \{"course":"c_only","question":{second},"phase":"answered","attempts":[
    \{"question":{first},"answer":\{"positions":[22]},"verdict":"right","is_lesson":false},
    \{"question":{second},"answer":\{"positions":[18]},"verdict":"right","is_lesson":false}],
    "follow_up":\{"missed":\{"kind":"loops","dimensions":3,"stated":{c_as_saved}},
    "suspected":{by_columns},"turn":3,"streak":2},"waiting":[],"closed":[]}
    """)
  for streak, order in ["Column-major", "Row-major"] {
    tab.click("Continue")
    expect tab.is_visible("{streak + 2} of 4 in a row") and learner.stated_facts(tab)[0] == order
    expect tab.texts(css("h2")) == ["Which loop goes inside?"]
    learner.answer(tab)
  }

  expect tab.is_visible("You've told the two conventions apart.")
}
