// "Quiz me on this", from Explore's controls to the summary.
import test_tabs { BrowserTab, css, open_tab }
import ./fixtures { element_in_c, open_explorer, open_on, set_up_explorer }
import ./learner
import ./rules/convention { c }
import ./rules/drill { Drill }
import ./rules/moves { answer_as }

with test_tabs

const plain_advice = "An axis's stride is the product of the lengths of all the faster axes. "
  + "Its own length plays no part."

fn open_quiz(buttons: [Str], lengths: [Int] = []) -> BrowserTab {
  tab = open_explorer(buttons, lengths)
  tab.click("Quiz me on this")
  tab
}

// The order, the first index, the size, the first position, the language and the count of
// positions.
fn array_shown(tab: BrowserTab) -> Text {
  words = learner.stated_facts(tab) + tab.texts(css(".language strong"))
  "{words.join(", ")}, {tab.count(css(".slot"))}"
}

// Clicks the element that's asked for where these strides would put it, counting from 0.
fn locate_with(tab: BrowserTab, strides: [Int]) {
  indices = tab.texts(css("h2 code"))[0].bytes.filter_map(byte => byte.to_digit(10))
  expect indices.size == strides.size
  var position = 0
  for axis, index in indices { position += Int(index) * strides[axis] }
  learner.click_positions(tab, [position])
  tab.click("Check")
}

fn go_on_from_right_answer(tab: BrowserTab) {
  expect tab.is_visible("Right.")
  tab.click("Continue")
}

fn finish_from_slice(tab: BrowserTab, array: Str, outermost_first: [Str]) {
  expect array_shown(tab) == array and tab.has_text(css("h2"), "Where is the slice")
  expect tab.count(css(".banner")) == 0
  learner.answer(tab)
  go_on_from_right_answer(tab)
  expect array_shown(tab) == array
  learner.order_loops(tab, outermost_first)
  tab.click("Check")
  go_on_from_right_answer(tab)
}

test "on a first visit, the button goes straight to three lessons on Explore's first array" {
  set_time_limit(120s)
  (tab, array) = (open_quiz([]), "Row-major, 0, 3 × 5, 0, C, 15")
  expect tab.texts(css(".progress li")) == ["C, 2D"] and tab.is_visible("0 of 3 done")
  expect array_shown(tab) == array and tab.is_focused(css("#prompt"))
  locate_with(tab, [5, 1])
  go_on_from_right_answer(tab)
  finish_from_slice(tab, array, ["i", "j"])
  expect tab.texts(css("h2")) == ["3 of 3 right the first time"]
  expect tab.texts(css(".findings .badge")) == ["Not seen", "Not seen", "Not seen"]
  expect tab.texts(css(".findings p"))[2] == plain_advice
  expect tab.texts(css(".again button"))
    == ["C and Fortran", "Only C", "Only Fortran", "Halos and padding"]
}

test "README.md's example runs as it's shown" {
  tab = open_quiz([])
  expect tab.texts(css("h2")) == ["Where is A[2][0]?"]
  for button in ["Position 2", "Check"] { tab.click(button) }
  expect tab.texts(css("#verdict > *")) == [
    "That looks like swapped axes.",
    "You picked A[0][2]. You'd be right if the storage were column-major. "
      + "You'd get the same answer if the indices were read backward (as in a column-major 5 × 3 array).",
  ]
  expect tab.texts(css(".working :is(h4, small, .sum)")) == [
    "As stated",
    "Strides: 5 for i, 1 for j",
    "2 × 5 + 0 = 10",
    "As you answered",
    "Strides: 1 for i, 3 for j",
    "0 × 3 + 2 = 2",
  ]
}

const in_numpy = "Column-major, 0, 5 × 4, 0, NumPy with order='F', 20"

test "swapped axes in a quiz are followed up, and then it goes back to its array" {
  set_time_limit(120s)
  tab = open_quiz(["Column-major"], [5, 4])
  expect array_shown(tab) == in_numpy
  locate_with(tab, [4, 1])
  expect tab.is_visible("That looks like swapped axes.")
  tab.click("Continue")
  for order in ["Row-major", "Column-major", "Row-major", "Column-major"] {
    expect learner.stated_facts(tab)[0] == order and tab.count(css(".banner")) == 1
    learner.answer(tab)
    go_on_from_right_answer(tab)
  }

  finish_from_slice(tab, in_numpy, ["j", "i"])
  expect tab.texts(css("h2")) == ["2 of 3 right the first time"]
}

test "a quiz with a halo declares it, and loops over the interior" {
  set_time_limit(120s)
  tab = open_quiz(["Column-major", "Halo"], [4, 3])
  for lesson in 0..3 {
    expect array_shown(tab) == "Column-major, 0, 4 × 3 with a halo, 0, Fortran, 30"
    expect tab.texts(css(".language code")) == ["A(0:5,0:4)"]
    match lesson {
      0 => locate_with(tab, [1, 6])
      1 => learner.answer(tab)
      else => {
        learner.order_loops(tab, ["j", "i"])
        tab.click("Check")
        expect tab.texts(css(".nest li code")) == ["do j = 1, 3", "do i = 1, 4"]
      }
    }

    go_on_from_right_answer(tab)
  }
}

test "forgotten padding in a quiz is named, and the summary's advice speaks of padding" {
  set_time_limit(120s)
  (tab, array) = (open_quiz(["Padded"]), "Row-major, 0, 3 × 5 padded, 0, C, 24")
  expect array_shown(tab) == array
  if each(true, false) {
    locate_with(tab, [8, 1])
    go_on_from_right_answer(tab)
  } else {
    locate_with(tab, [5, 1])
    expect tab.has_text(css("#verdict"), "It looks as if the padding was forgotten.")
    for button in ["Continue", "Skip these"] { tab.click(button) }
  }

  finish_from_slice(tab, array, ["i", "j"])
  expect tab.texts(css(".findings p"))[2]
    == "{plain_advice} The faster axes' lengths include the halo or padding."
}

test "a quiz in 3D has Explore's three lengths, and no halo that was chosen in 2D" {
  set_time_limit(120s)
  (tab, array) = (open_quiz([each("Plain", "Halo"), "3D"]), "Row-major, 0, 2 × 4 × 3, 0, C, 24")
  expect array_shown(tab) == array
  locate_with(tab, [12, 3, 1])
  go_on_from_right_answer(tab)
  finish_from_slice(tab, array, ["i", "j", "k"])
}

test "a quiz has whichever order, first index and halo or padding were chosen" {
  set_time_limit(120s)
  (order, first_index) = (each("Row-major", "Column-major"), each("0", "1"))
  choice = each("Plain", "Halo", "Padded", "3D")
  tab = open_quiz([order, "From {first_index}", choice])
  [stated_order, stated_index, size, first_position] =
    learner.stated_facts(tab) else panic("a fact is missing")
  expect (stated_order, stated_index, first_position) == (order, first_index, "0")
  expect size.ends_with("with a halo") == (choice == "Halo")
  expect size.ends_with("padded") == (choice == "Padded")
  expect (size.words().list().count(word => word == "×") == 2) == (choice == "3D")
  learner.answer(tab)
  expect tab.is_visible("Right.")
}

test "a lesson says so if it couldn't keep a square's lengths, and a follow-up doesn't" {
  set_time_limit(120s)
  tab = open_quiz([], [6, 6])
  note = "This is the closest size to yours that makes a good question."
  expect learner.stated_facts(tab)[2] is "5 × 6" | "6 × 5" and tab.is_visible(note)
  learner.answer(tab, habit: :swaps_axes)
  tab.click("Continue")
  expect not tab.is_visible(note)
  tab.click("Skip these")
  expect learner.stated_facts(tab)[2] is "5 × 6" | "6 × 5" and tab.is_visible(note)
  learner.answer(tab)
  tab.click("Continue")
  expect learner.stated_facts(tab)[2] == "6 × 6" and not tab.is_visible(note)
}

test "changing Explore afterward doesn't change the quiz, even after a reload" {
  set_time_limit(120s)
  tab = open_quiz(["Column-major"], [5, 4])
  locate_with(tab, [1, 5])
  go_on_from_right_answer(tab)
  before = tab.screen()
  set_up_explorer(tab, ["Row-major"], [3, 5])
  if each(true, false) { tab.reload() } else { tab.click("Drill") }
  expect tab.screen() == before
  finish_from_slice(tab, in_numpy, ["j", "i"])
}

fn is_asking(tab: BrowserTab) -> Bool {
  tab.count(css("dialog")) == 1 and tab.is_visible("Replace your drill?")
}

test "the button asks before it replaces a drill that has an answer" {
  set_time_limit(120s)
  tab = open_on(element_in_c)
  learner.answer(tab)
  if each(true, false) { tab.click("Continue") }
  (before, saved) = (tab.screen(), tab.stored(:local, "drill"))
  for button in ["Explore", "Quiz me on this"] { tab.click(button) }
  expect is_asking(tab)
  if each(true, false) { tab.click("Cancel") } else { tab.press("escape") }
  expect not is_asking(tab) and tab.count(css(".explorer")) == 1
  tab.click("Drill")
  expect tab.is_visible("1 of 12 done") and tab.screen() == before
  expect tab.stored(:local, "drill") == saved

  for button in ["Explore", "Quiz me on this", "Start the quiz"] { tab.click(button) }
  expect tab.is_visible("0 of 3 done") and tab.is_focused(css("#prompt"))
}

test "a drill is unfinished until its summary shows, and then the button doesn't ask" {
  set_time_limit(120s)
  var run = Drill(:c_only, 1)
  for _ in 0..5 { answer_as(edit run, c) }
  run.submit(run.question.right_answer())
  tab = fixtures.open_at(run)
  for button in ["Explore", "Quiz me on this"] { tab.click(button) }
  expect is_asking(tab)
  for button in ["Cancel", "Drill", "Continue", "Explore", "Quiz me on this"] { tab.click(button) }
  expect not is_asking(tab) and tab.is_visible("0 of 3 done")
}

test "an answer that hasn't been checked isn't asked about, or carried into the quiz" {
  tab = open_tab("/")
  for button in ["Position 3", "Explore", "Quiz me on this"] { tab.click(button) }
  expect tab.is_visible("0 of 3 done") and tab.count(css("dialog, .slot.is-chosen")) == 0
}

test "the button asks about answers that couldn't be saved" {
  tab = open_on(element_in_c)
  tab.set_storage_full(true)
  learner.answer(tab)
  for button in ["Explore", "Quiz me on this"] { tab.click(button) }
  expect is_asking(tab)
  tab.click("Start the quiz")
  expect tab.is_visible("0 of 3 done")
}

test "a double press doesn't answer the question that it raises" {
  set_time_limit(120s)
  tab = open_on(element_in_c)
  (width, height) = each((1280, 700), (390, 700))
  tab.resize(width, height)
  learner.answer(tab)
  saved = tab.stored(:local, "drill")
  tab.click("Explore")
  tab.double_click("Quiz me on this")
  expect is_asking(tab) and tab.is_focused("Cancel") and tab.stored(:local, "drill") == saved
}
