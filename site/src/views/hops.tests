import test_tabs { BrowserTab, css }
import ../fixtures {
  each_of, element_in_c, halo_in_c, loops_in_fortran, open_explorer, open_on, padded_in_c,
  slice_in_fortran, solid_in_c, solid_in_fortran,
}
import ../learner
import ../rules/arithmetic { Arithmetic }
import ../rules/convention { Convention, Extents, c }
import ../rules/diagnosis
import ../rules/drill { Attempt }
import ../rules/layout { Element }
import ../rules/question { Answer, Question }
import ../rules/route

with test_tabs

fn labels(tab: BrowserTab, mark: Mark) -> Text {
  tab.texts(css(".hops.is-{mark.name} span")).join(" ")
}

test "the right walk and the mistaken one take their own strides" {
  tab = open_on(element_in_c)
  learner.answer(tab, habit: :swaps_axes)
  expect labels(tab, :right) == "+5 +5 +1" and labels(tab, :wrong) == "+3 +1 +1"
}

test "a forgotten product's walk takes the short stride" {
  tab = open_on(solid_in_c)
  learner.answer(tab, habit: :forgets_product)
  expect labels(tab, :right) == "+12 +4 +1 +1" and labels(tab, :wrong) == "+3 +4 +1 +1"
}

test "a swap's walk takes each stride as many times as the other index says" {
  tab = open_on(solid_in_fortran)
  tab.click("Position 15")
  tab.click("Check")
  expect labels(tab, :right) == "+9 +9 +3" and labels(tab, :wrong) == "+9 +3 +3"
}

test "a right answer has only one walk" {
  tab = open_on(slice_in_fortran)
  learner.answer(tab)
  expect labels(tab, :right) == "+2 +2" and tab.count(css(".hops")) == 1
}

test "a hop runs between the middles of its slots, however they're numbered" {
  tab = open_on(Question { ..element_in_c, stated: Convention { ..c, first_position: each(0, 1) } })
  learner.answer(tab)

  // The second hop starts 5.5 slots along a row of 15, and spans 5.
  style = tab.attribute(css(".hop:nth-child(2)"), "style") else ""
  expect style.contains("36.67%") and style.contains("33.33%")
}

test "backward loops are drawn through the memory that was stated" {
  tab = open_on(loops_in_fortran)

  // These read positions 0 6, 2 8, 4 10, 1 7, 3 9, 5 11.
  learner.answer(tab, habit: :swaps_axes)
  expect tab.count(css(".is-wrong .hop")) == 11 and tab.count(css(".is-wrong .back")) == 5
  expect tab.count(css(".is-right .hop")) == 11 and tab.count(css(".is-right .back")) == 0
}

test "loops that no mix-up explains are drawn as they were ordered" {
  tab = open_on(loops_in_fortran)

  // These read positions 0 1, 6 7, 2 3, 8 9, 4 5, 10 11.
  learner.order_loops(tab, ["j", "k", "i"])
  tab.click("Check")
  expect tab.count(css(".is-wrong .back")) == 2
  expect tab.count(css(".is-wrong .back:is(:nth-child(4), :nth-child(8))")) == 2
}

// The hops that a walk's labels tell of, from left to right. "+1×2" is two hops of 1.
fn hops_read(tab: BrowserTab, mark: Mark) -> List<Text> {
  tab.texts(css(".hops.is-{mark.name} span")).flat_map(label => {
    (hop, times) = label.cut_text("×")
    List.filled((times else "1").to_int() else panic("it isn't a number"), "{hop}")
  })
}

fn expect_labels_apart(tab: BrowserTab) {
  if tab.texts(css(".hops span")).is_empty() { return }
  boxes = tab.bounding_boxes(css(".hops span"))
  for at, box in boxes { expect not boxes[..at].any(other => other.overlaps(box)) }
}

test "the two short hops to position 17 of a 3 × 4 × 3 array can be read on a phone" {
  set_time_limit(120s)
  tab = open_explorer(["3D"], [3])
  tab.click("Position 17, A[1][1][2]")
  for width in [320, 360, 430, 1280] {
    tab.resize(width, 800)
    expect_labels_apart(tab)
    expect hops_read(tab, :chosen) == ["+12", "+3", "+1", "+1"]
    expect labels(tab, :chosen) == if width == 1280 { "+12 +3 +1 +1" } else { "+12 +3 +1×2" }
  }

  // With room enough, each label is over the middle of its hop.
  arcs = tab.bounding_boxes(css(".hop"))
  for at, box in tab.bounding_boxes(css(".hops span")) {
    expect (box.x + box.width / 2.0 - arcs[at].x - arcs[at].width / 2.0).abs() < 1.0
  }
}

// Each hop that stays in memory has to be told of once, by a label that's inside the board.
fn expect_walk_labeled(tab: BrowserTab, mark: Mark, stored: Layout, stops: [Int]) {
  var expected = List<Text>()
  for step in 1..stops.size {
    (from, to) = (stops[step - 1], stops[step])
    if stored.has_position(from) and stored.has_position(to) {
      expected.push(if to < from { "−{from - to}" } else { "+{to - from}" })
    }
  }

  expect hops_read(tab, mark).sorted() == expected.sorted()
  if expected.is_empty() { return }
  board = tab.bounding_box(css(".board"))
  for box in tab.bounding_boxes(css(".hops.is-{mark.name} span")) {
    expect board.x <= box.x and box.x + box.width <= board.x + board.width
  }
}

// These have the longest memories, and so the shortest hops.
test "no two labels overlap, whichever position of a large array is picked in Explore" {
  set_time_limit(120s)
  (order, first, second, third) = each<(
    layout.Order,
    convention.Extent,
    convention.Extent,
    convention.Extent?,
  )>(
    (layout.Order.row_major, 6, 6, none),
    (layout.Order.row_major, 3, 4, some(3)),
    (layout.Order.column_major, 2, 4, some(3)),
  )
  stored = Convention { ..c, order }.layout(Extents { first, second, third })
  tab = open_explorer(
    [
      if third is none { "2D" } else { "3D" },
      if order == :row_major { "Row-major" } else { "Column-major" },
    ],
    [first, second],
  )
  tab.resize(each(320, 600), 1400)
  for position, element in stored.elements() {
    tab.click(css("#slot-{position}"))
    expect_labels_apart(tab)
    expect_walk_labeled(
      tab,
      :chosen,
      stored,
      route.to_element(Arithmetic { layout: stored }, element),
    )
  }
}

fn loops_of(stated: Convention, extents: Extents) -> Question {
  Question { extents, stated, request: :loops }
}

test "a walk of nine hops has labels, and one of eleven has none" {
  set_time_limit(120s)
  (first, second, hops, labeled) = each((2, 5, 9, 9), (3, 4, 11, 0))
  tab = open_on(loops_of(c, Extents { first, second }))
  tab.resize(1280, 800)
  learner.answer(tab)
  expect tab.count(css(".is-right .hop")) == hops
  expect labels(tab, :right) == List.filled(labeled, "+1").join(" ")
}

// Wrong loops go back and forth over the same positions, a wrong origin can step backward, and a
// guess at a slice can make any hops.
fn awkward_answers() -> List<(Question, Answer)> {
  cube = loops_of(c, Extents { first: 2, second: 2, third: 2 })
  six_by_six = Question { ..element_in_c, extents: Extents { first: 6, second: 6 } }
  column = Question { ..six_by_six, request: :slice(Element { i: 0, j: 1 }, :i) }
  [
    (cube, :loops([:k, :j, :i])),
    (cube, :loops([:j, :k, :i])),
    (cube, :loops([:k, :i, :j])),
    (loops_of(halo_in_c, Extents { first: 2, second: 5 }), :loops([:j, :i])),
    (loops_of(halo_in_c, Extents { first: 5, second: 2 }), :loops([:j, :i])),
    (loops_of(padded_in_c, Extents { first: 2, second: 5 }), :loops([:j, :i])),
    (Question { ..six_by_six, request: :locate(Element { i: 5, j: 0 }) }, :positions([23])),
    (Question { ..six_by_six, request: :locate(Element { i: 5, j: 5 }) }, :positions([30])),
    (column, :positions([0, 1, 3, 4, 6, 7])),
    (column, :positions([28, 29, 31, 32, 34, 35])),
  ]
}

test "no two labels overlap in the feedback, at any width" {
  set_time_limit(120s)
  (asked, answer) = each_of(awkward_answers())
  tab = open_on(asked)
  match answer {
    :loops(axes) => learner.order_loops(tab, axes.map(axis => axis.name))
    :positions(picked) => learner.click_positions(tab, picked)
  }

  tab.click("Check")
  attempt = Attempt {
    question: asked,
    answer,
    verdict: diagnosis.diagnose(asked, answer),
    is_lesson: true,
  }

  for width in [320, 360, 430, 600, 768, 895, 896, 1280] {
    tab.resize(width, 800)
    expect_labels_apart(tab)
    expect_walk_labeled(tab, :right, asked.layout(), route.under(asked, :convention(asked.stated)))
    expect_walk_labeled(tab, :wrong, asked.layout(), route.mistaken(attempt))
  }
}
