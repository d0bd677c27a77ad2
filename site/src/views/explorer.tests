import test_tabs { BrowserTab, css, wait }
import ../fixtures { open_explorer }

with test_tabs

fn indices(tab: BrowserTab, axis: Str) -> Text { tab.texts(css(".index-{axis}")).join("") }

test "the chosen element stays put while the conventions change its name and position" {
  tab = open_explorer()
  expect tab.texts(css("h2, .sum")) == ["A[2][1] is at position 11", "2 × 5 + 1 = 11"]
  expect indices(tab, "i") == "000001111122222" and indices(tab, "j") == "012340123401234"
  place = tab.attribute(css(".bead.is-chosen"), "transform")
  expect place == "translate(130 178)"

  tab.click("Column-major")
  tab.click("From 1")
  expect tab.texts(css("h2, .sum")) == ["A(3,2) is at position 5", "(2 − 1) × 3 + (3 − 1) = 5"]
  expect indices(tab, "i") == "123123123123123" and indices(tab, "j") == "111222333444555"
  expect tab.is_visible("This is the layout of Fortran.")
  expect tab.texts(css(".tick-i")) == ["1", "2", "3"]
  expect tab.texts(css(".tick-j")) == ["1", "2", "3", "4", "5"]
  expect tab.texts(css(".bead.is-chosen")) == ["5"]
  expect tab.attribute(css(".bead.is-chosen"), "transform") == place
  expect tab.count(css(".thread")) == 5 and tab.count(css(".thread.jump")) == 1
}

test "three dimensions have three strides" {
  tab = open_explorer()
  tab.click("3D")
  tab.click("Position 20, A[1][2][2]")
  expect tab.texts(css(".sum")) == ["1 × 12 + 2 × 3 + 2 = 20"]
  expect tab.is_visible("Strides: 12 for i, 3 for j, 1 for k")
  expect tab.texts(css(".tick-k")) == ["k = 0", "k = 1", "k = 2"]

  // That's the third column and the second row of the top sheet, whose corner is at (498, 58).
  expect tab.attribute(css(".bead.is-chosen"), "transform") == "translate(618 130)"
}

test "a walk stops at the end, even if the array shrinks on the way" {
  tab = open_explorer()
  tab.click("Walk through memory")
  wait(step_time * 9 + 10ms)
  expect tab.texts(css("h2")) == ["A[1][4] is at position 9"]
  tab.type("Length of j", "2")
  expect tab.texts(css("h2")) == ["A[1][1] is at position 3"]
  wait(10s)
  expect tab.texts(css("h2")) == ["A[2][1] is at position 5"]
  expect tab.is_visible("Walk through memory")
}

test "picking a position ends a walk, and the arrow keys go on from there" {
  tab = open_explorer()
  tab.click("Walk through memory")
  tab.click("Position 7, A[1][2]")
  wait(2s)
  expect tab.texts(css("h2")) == ["A[1][2] is at position 7"]
  tab.press("right")
  tab.press("enter")
  expect tab.texts(css("h2")) == ["A[1][3] is at position 8"]
}

test "an element that's clicked in the picture has its row's color in memory" {
  tab = open_explorer()
  tab.click(css(".cell:nth-of-type(9)"))
  expect tab.texts(css("h2")) == ["A[1][3] is at position 8"]
  for part in [".cell.is-chosen", ".is-chosen .indices"] {
    expect (tab.attribute(css(part), "style") else "").contains("--row: 1")
  }
}

test "padding moves the elements, and holds none itself" {
  tab = open_explorer()
  tab.click("Padded")
  expect tab.texts(css("h2, .sum")) == ["A[2][1] is at position 17", "2 × 8 + 1 = 17"]
  expect tab.has_text(css(".about"), "the leading dimension is 8.")
  tab.click("Position 6, padding")
  expect tab.texts(css("h2, .sum")) == ["Position 6 holds no element", "It's padding."]
  expect tab.count(css(".bead.is-chosen, .hop")) == 0 and tab.count(css(".slot.is-chosen")) == 1
  tab.click("Column-major")
  expect tab.texts(css("h2")) == ["A[2,1] is at position 6"]
}

test "rows of 4 are the same padded or not" {
  tab = open_explorer()
  tab.type("Length of j", "4")
  before = tab.texts(css("h2, .sum, .slot"))
  tab.click("Padded")
  expect tab.texts(css("h2, .sum, .slot")) == before and tab.count(css(".padding")) == 0
}

test "a walk passes over padding, and ends at the last element" {
  tab = open_explorer()
  for button in ["Padded", "Position 6, padding", "Walk through memory"] { tab.click(button) }
  wait(10ms)
  for position in [0, 1, 2, 3, 4, 8, 9, 10, 11, 12, 16, 17, 18, 19, 20, 20] {
    expect tab.texts(css(".bead.is-chosen")) == ["{position}"]
    wait(step_time)
  }

  expect tab.is_visible("Walk through memory")
}

fn size_shown(tab: BrowserTab) -> (Text, Int) {
  (tab.texts(css(".lengths b")).join(" × "), tab.count(css(".slot")))
}

test "lengths that wouldn't fit are shortened, but not the one that's being set" {
  tab = open_explorer()
  for axis in ["i", "j"] { tab.type("Length of {axis}", "6") }
  tab.click("Halo")
  expect size_shown(tab) == ("4 × 4", 36) and tab.value("Length of i") == "4"
  tab.type("Length of i", "6")
  expect size_shown(tab) == ("6 × 2", 32)
  tab.type("Length of j", "5")
  expect size_shown(tab) == ("3 × 5", 35)
  tab.click("Padded")
  tab.type("Length of i", "6")
  expect size_shown(tab) == ("6 × 4", 24)
  tab.type("Length of j", "5")
  expect size_shown(tab) == ("4 × 5", 32)
}

test "a column-major halo is Fortran's, and 3D has neither a halo nor padding" {
  tab = open_explorer()
  for button in ["Halo", "Column-major"] { tab.click(button) }
  expect tab.texts(css("h2, .about")) == [
    "A(2,1) is at position 7",
    "This is the layout of Fortran. The lengths are the interior's, and it's declared as A(0:4,0:6).",
  ]
  tab.click("3D")
  expect size_shown(tab) == ("2 × 4 × 3", 24) and not tab.is_visible("Halo")
  tab.click("2D")
  expect tab.count(css(".cell.halo")) == 20
}

test "2D and 3D each keep their own lengths" {
  tab = open_explorer()
  tab.type("Length of i", "4")
  tab.type("Length of j", "6")
  tab.click("3D")
  expect size_shown(tab) == ("2 × 4 × 3", 24)
  tab.type("Length of i", "3")
  tab.click("2D")
  expect size_shown(tab) == ("4 × 6", 24)
  tab.click("From 1")
  expect tab.texts(css("h2, .about"))
    == ["A[3,2] is at position 13", "This is the layout of Pascal's array[1..n]."]
  tab.click("3D")
  expect size_shown(tab) == ("3 × 4 × 3", 36)
}

test "lengths that were shortened don't come back" {
  tab = open_explorer([], [6, 6])
  for button in ["Halo", "Plain"] { tab.click(button) }
  expect size_shown(tab) == ("4 × 4", 16)
}
