import test_tabs { BrowserTab, css, wait }
import ../fixtures {
  each_of, element_in_c, element_in_halo, loops_in_fortran, open_on, padded_element,
  slice_in_fortran, slice_in_halo, with_halo_or_padding,
}
import ../learner
import ../rules/convention { Convention, Extents, Sizing, c, fortran }
import ../rules/layout { Axis, Element }

with test_tabs

test "a second pick for an element replaces the first" {
  tab = open_on(element_in_c)
  expect tab.texts(css("h2")) == ["Where is A[2][1]?"] and tab.is_disabled("Check")
  learner.click_positions(tab, [4, 11])
  expect tab.texts(css(".slot.is-chosen")) == ["11"] and not tab.is_disabled("Check")
}

test "the array doesn't give away which element a pick has landed on" {
  tab = open_on(element_in_c)
  tab.click("Position 11")
  expect tab.count(css(".cell.is-unmarked")) == 15
  tab.click("Check")
  expect tab.count(css(".cell.is-unmarked")) == 14
}

test "a slice can't be checked with too few positions or too many" {
  tab = open_on(slice_in_fortran)
  expect tab.texts(css("h2")) == ["Where is the slice A(2,:,3)?"]
  expect learner.stated_facts(tab) == ["Column-major", "1", "2 × 3 × 4", "0"]
  learner.click_positions(tab, [13, 15])
  expect tab.is_visible("2 of 3 picked") and tab.is_disabled("Check")
  learner.click_positions(tab, [16, 17])
  expect tab.has_text(css(".tally"), "1 too many") and tab.is_disabled("Check")
  tab.click("Position 16")
  tab.click("Check")
  expect tab.is_visible("Right.") and tab.is_disabled("Position 0, A(1,1,1)")
}

test "a slice and a nest of loops each say how they're to be read" {
  expect open_on(slice_in_fortran)
    .is_visible("The colon stands for every j. Click all 3 positions in memory.")
  expect open_on(loops_in_fortran).is_visible("The top loop is the outermost.")
}

test "the order that 2D loops start in is no hint" {
  (first, second, stated, outermost) =
    each((3, 5, c, "i"), (3, 5, fortran, "i"), (5, 3, c, "j"), (5, 3, fortran, "j"), (4, 4, c, "j"))
  tab = open_on(Question { extents: Extents { first, second }, stated, request: :loops })
  expect tab.texts(css(".nest li code"))[0].contains("{outermost} = ")
}

test "the loops can be dragged into order" {
  tab = open_on(loops_in_fortran)
  tab.drag(css(".nest code", text: "do k = 1, 2"), css(".nest code", text: "do j = 1, 3"))
  expect tab.texts(css(".nest code"))
    == ["do k = 1, 2", "do j = 1, 3", "do i = 1, 2", "total = total + A(i,j,k)"]
  tab.click("Check")
  expect tab.is_visible("Right.")
  expect tab.has_text(css("#verdict"), "Each read is next to the last")
}

test "the focus goes to Continue, and then to the next question, which starts blank" {
  tab = open_on(element_in_c)
  learner.answer(tab)
  expect tab.is_focused("Continue")
  tab.press("enter")
  expect tab.is_focused(css("#prompt")) and tab.count(css(".slot.is-chosen")) == 0
}

// The page scrolls as it changes, which can bring one of these buttons under a pointer that has
// just pressed the other.
test "a double click on Check doesn't skip the feedback" {
  set_time_limit(120s)
  tab = open_on(element_in_c)
  tab.resize(1280, each(660, 680, 700))
  tab.click("Position 11")
  tab.double_click("Check")
  expect tab.is_visible("Right.")
}

test "a loop that's still held when Check is clicked is marked where it's seen" {
  set_time_limit(120s)
  tab = open_on(loops_in_fortran)
  tab.press_in(css(".nest button[aria-label*='over k']"), "space")
  tab.press("up")
  tab.press("up")
  if each(false, true) { tab.press("space") }
  tab.click("Check")
  expect tab.texts(css(".locked code")) == ["do k = 1, 2", "do j = 1, 3", "do i = 1, 2"]
  expect tab.is_visible("Right.")
}

test "a loop that was held at Check isn't held in the next question, and Escape still sends one back" {
  set_time_limit(120s)
  tab = open_on(loops_in_fortran)
  tab.press_in(css(".nest button[aria-label*='over i']"), "space")
  tab.press("up")
  if each(true, false) { tab.click("Check") } else { tab.fire_event("Check", "click") }
  expect tab.is_visible("That looks like swapped axes.")
  tab.click("Continue")
  blank = loops_seen(tab)
  expect blank.map(header => header.words().list()[1]) == ["j", "i", "k"]

  tab.press_in(css(".nest button[aria-label*='over k']"), "space")
  tab.press("up")
  expect loops_seen(tab) != blank
  tab.press("escape")
  tab.click("Check")
  expect tab.texts(css(".locked code")) == blank
}

// Space lifts a loop or drops it, and so does a click on its handle. A finger drags one to the top,
// and stays down.
type Gesture =
  | space(Axis)
  | click_handle(Axis)
  | up
  | down
  | escape
  | focus_check
  | hold_at_top(Axis)

type Gestures = List<Gesture> where it.size <= 5

// Voice control can send a click with no press before it.
type Press = mouse | finger | keys | click_alone

fn loop_row(axis: Axis) -> Text {
  css(".nest li:has(button[aria-label*='over {axis.name}']) code")
}

// A held loop is drawn away from its place in the document, so this goes by height on the screen.
fn loops_seen(tab: BrowserTab) -> List<Text> {
  wait(1s)
  (headers, boxes) = (tab.texts(css(".nest li code")), tab.bounding_boxes(css(".nest li code")))
  List
    .filled_by(headers.size, at => at)
    .sorted_by(at => boxes[at].y.to_int() else panic("it's on the screen"))
    .map(at => headers[at])
}

fn expect_check_to_mark_what_is_seen(gestures: [Gesture], press: Press) {
  tab = open_on(loops_in_fortran)
  tab.resize(1280, 1000)
  for gesture in gestures {
    match gesture {
      :space(axis) => tab.press_in(css(".nest button[aria-label*='over {axis.name}']"), "space")
      :click_handle(axis) => tab.click(css(".nest button[aria-label*='over {axis.name}']"))
      :up => tab.press("up")
      :down => tab.press("down")
      :escape => tab.press("escape")
      :focus_check => tab.focus("Check")
      :hold_at_top(axis) => {
        tab.finger_down(loop_row(axis), 20.0, 8.0, finger: 2)
        wait(1s)
        tab.finger_move(css(".nest"), 100.0, 10.0, finger: 2)
        break
      }
    }

    wait(1s)
  }

  if press == :keys { tab.focus("Check") }
  seen = loops_seen(tab)
  match press {
    :mouse => tab.click("Check")
    :finger => tab.tap("Check")
    :keys => tab.press("enter")
    :click_alone => tab.fire_event("Check", "click")
  }

  // The browser makes no click of a tap while another finger is down.
  if press == :finger and gestures.any(gesture => gesture is :hold_at_top(_)) {
    expect tab.is_visible("0 of 12 done") and loops_seen(tab) == seen
    return
  }

  expect tab.texts(css(".locked code")) == seen
  expect tab.is_visible("Right.") == (seen == ["do k = 1, 2", "do j = 1, 3", "do i = 1, 2"])
}

test "Check marks a loop that's held, even if it was moved while Check had the focus" {
  set_time_limit(120s)
  press = each_of(Press.all)
  expect_check_to_mark_what_is_seen([:space(:k), :up, :focus_check, :up], press)
  expect_check_to_mark_what_is_seen([:focus_check, :hold_at_top(:k)], press)
}

test "Check marks the loops that are seen, however they were moved and it's pressed" (
  lifted: Axis,
  gestures: Gestures,
  press: Press,
) {
  set_time_limit(120s)
  expect_check_to_mark_what_is_seen(
    [Gesture.space(lifted), if lifted == :j { :down } else { :up }] + gestures,
    press,
  )
}

test "a question says what its storage order and its origins mean" {
  expect open_on(element_in_c).texts(css(".facts small"))[0] == "The last index changes fastest."
  expect open_on(slice_in_fortran).texts(css(".facts small")) == [
    "The first index changes fastest.",
    "Each axis counts from 1.",
    "The length of i comes first.",
    "Memory is numbered from 0.",
  ]
}

fn size_words(sizing: Sizing, run: Str) -> (Text, Text) {
  halo = "The size is the interior's, and each axis has one more element at each end."
  padding = "Every {run} is followed by unused positions, up to a multiple of 4."
  match sizing {
    :as_written => ("", "The length of i comes first.")
    :reversed => (", reversed", "The length of i comes last, as in an image's width × height.")
    :one_shorter => (" mesh points", "A holds the cells between them, so each axis is one shorter.")
    :one_longer => (" mesh cells", "A holds their corners, so each axis is one longer.")
    :with_halo => (" with a halo", "The length of i comes first. {halo}")
    :reversed_with_halo => (" with a halo, reversed", "The length of i comes last. {halo}")
    :padded => (" padded", "The length of i comes first. {padding}")
    :reversed_padded => (" padded, reversed", "The length of i comes last. {padding}")
  }
}

// Each fact's label, value and meaning.
fn words_for(stated: Convention, size: Str) -> List<Text> {
  (order, fastest, run) = if stated.order == :row_major {
    ("Row-major", "last", "row")
  } else {
    ("Column-major", "first", "column")
  }

  (unit, size_meaning) = size_words(stated.sizing, run)
  aside = if stated.sizing is :with_halo | :reversed_with_halo {
    ", which is in the halo"
  } else {
    ""
  }

  [
    "Storage order | {order} | The {fastest} index changes fastest.",
    "First index | {stated.first_index} | Each axis counts from {stated.first_index}{aside}.",
    "Size | {size}{unit} | {size_meaning}",
    "First position | {stated.first_position} | Memory is numbered from {stated.first_position}.",
  ]
}

fn words_shown(tab: BrowserTab) -> List<Text> {
  tab.texts(css(".facts :is(dt, strong, small)")).chunks(3).map(words => words.join(" | "))
}

test "every convention is stated in full, and is the one that the answer is judged by" {
  set_time_limit(120s)
  stated = each_of(convention.plain)
  tab = open_on(Question {
    extents: Extents { first: 4, second: 5 },
    stated,
    request: :locate(Element { i: 2, j: 1 }),
  })

  expect words_shown(tab) == words_for(stated, "4 × 5")
  learner.answer(tab)
  expect tab.is_visible("Right.") and words_shown(tab) == words_for(stated, "4 × 5")
}

test "slices and loops state their conventions too, even on a phone" {
  set_time_limit(120s)
  (asked, size) = each((slice_in_fortran, "2 × 3 × 4"), (loops_in_fortran, "2 × 3 × 2"))
  tab = open_on(asked)
  for width in [1280, 360] {
    tab.resize(width, 740)
    expect words_shown(tab) == words_for(asked.stated, size)
  }
}

test "every kind of question names its language" {
  (order, first_index, name) = each(
    (layout.Order.row_major, 0, "C"),
    (layout.Order.row_major, 1, "Pascal"),
    (layout.Order.column_major, 0, "NumPy with order='F'"),
    (layout.Order.column_major, 1, "Fortran"),
  )
  asked = each(element_in_c, slice_in_fortran, loops_in_fortran)
  tab = open_on(Question {
    ..asked,
    extents: Extents { first: 3, second: 4, third: asked.extents.third },
    stated: Convention { order, first_index },
  })

  expect tab.texts(css(".language")) == ["It's written in {name}."]
}

test "every halo and padding is stated in full, and is the one that the answer is judged by" {
  set_time_limit(120s)
  stated = each_of(with_halo_or_padding)
  tab = open_on(Question {
    extents: Extents { first: 3, second: 5 },
    stated,
    request: :slice(Element { i: 2, j: 2 }, :j),
  })

  expect words_shown(tab) == words_for(stated, "3 × 5")
  learner.answer(tab)
  expect tab.is_visible("Right.") and words_shown(tab) == words_for(stated, "3 × 5")
}

test "a question with a halo shows its declaration, and sets the halo apart" {
  tab = open_on(element_in_halo)
  expect tab.texts(css("h2, .language"))
    == ["Where is A(3,2)?", "It's written in Fortran, and declared as A(0:5,0:4)."]
  expect tab.count(css(".slot")) == 30 and tab.count(css(".cell")) == 30
  expect tab.count(css(".cell.halo")) == 18 and tab.count(css(".slot .halo")) == 0
  learner.answer(tab)
  expect tab.count(css(".slot .halo")) == 18 and tab.count(css(".slot.is-right .halo")) == 0
}

test "a slice of a halo's interior gives its range in words" {
  expect open_on(slice_in_halo).texts(css("#prompt > *, .language")) == [
    "Where is the slice A[i][4], for i from 1 to 3?",
    "Click all 3 positions in memory.",
    "It's written in C, and declared as A[5][6].",
  ]
}

test "a row-major halo from 1 is declared in Pascal, and worked out from 1" {
  tab = open_on(Question {
    extents: Extents { first: 3, second: 4 },
    stated: Convention { ..fixtures.halo_in_c, first_index: 1 },
    request: :slice(Element { i: 3, j: 2 }, :j),
  })

  expect tab.texts(css("h2, .language")) == [
    "Where is the slice A[3,j], for j from 2 to 5?",
    "It's written in Pascal, and declared as A[1..5,1..6].",
  ]
  expect tab.count(css(".slot")) == 30
  learner.click_positions(tab, [13, 14, 15, 16])
  tab.click("Check")
  expect tab.is_visible("Right.")
  expect tab.texts(css(".sum")) == ["(3 − 1) × 6 + (2 − 1) = 13", "in steps of 1: 13, 14, 15, 16"]
}

test "padding looks like any other position until Check, and is marked afterward" {
  tab = open_on(padded_element)
  expect tab.count(css(".slot.is-unmarked:enabled")) == 24 and tab.count(css(".box > *")) == 0
  expect tab.count(css(".cell")) == 15 and not tab.screen().contains("leading dimension")
  for position in 0..24 { tab.click("Position {position}") }
  tab.click("Check")
  expect tab.texts(css(".slot:has(.padding) .position")).join(" ") == "5 6 7 13 14 15 21 22 23"
  expect tab.is_disabled("Position 23, padding") and tab.is_disabled("Position 8, A(1,2)")
}
