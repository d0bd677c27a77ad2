// Pages that open on a chosen question, so that a test's answers can be worked out by hand.
import json
import test_tabs { BrowserTab, open_tab }
import ./rules/convention { Convention, Dimensions, Extents, c, fortran }
import ./rules/course { Course, OwnArray }
import ./rules/drill { Attempt, Drill, Phase }
import ./rules/follow_up { FollowUp }
import ./rules/layout { Element }
import ./rules/question { Question }

// Runs the test once with each item.
pub fn each_of<T: Copy>(items: [T]) -> T { items[each(0..items.size)] }

pub const column_major = Convention { ..c, order: :column_major }

// A[2][1] of a 3 × 5 array is at position 11.
pub const element_in_c = Question {
  extents: Extents { first: 3, second: 5 },
  stated: c,
  request: :locate(Element { i: 2, j: 1 }),
}

// A(2,:,3) of a 2 × 3 × 4 array is at positions 13, 15 and 17.
pub const slice_in_fortran = Question {
  extents: Extents { first: 2, second: 3, third: 4 },
  stated: fortran,
  request: :slice(Element { i: 2, j: 1, k: 3 }, :j),
}

// A[1][1][2] of a 3 × 3 × 4 array is at position 18.
pub const solid_in_c = Question {
  extents: Extents { first: 3, second: 3, third: 4 },
  stated: c,
  request: :locate(Element { i: 1, j: 1, k: 2 }),
}

// A(1,2,3) of a 3 × 3 × 4 array is at position 21.
pub const solid_in_fortran = Question {
  ..solid_in_c,
  stated: fortran,
  request: :locate(Element { i: 1, j: 2, k: 3 }),
}

pub const loops_in_fortran = Question {
  extents: Extents { first: 2, second: 3, third: 2 },
  stated: fortran,
  request: :loops,
}

pub const with_halo_or_padding = convention.all.filter(stated => stated.packing() != :plain)
pub const halo_in_c = Convention { ..c, sizing: :with_halo }
pub const halo_in_fortran = Convention { ..column_major, sizing: :with_halo }
pub const padded_in_c = Convention { ..c, sizing: :padded }
pub const padded_in_fortran = Convention { ..fortran, sizing: :padded }

// A(3,2) of A(0:5,0:4) is at position 15.
pub const element_in_halo = Question {
  extents: Extents { first: 4, second: 3 },
  stated: halo_in_fortran,
  request: :locate(Element { i: 3, j: 2 }),
}

// A[i][4] of A[5][6], for i from 1 to 3, is at positions 10, 16 and 22.
pub const slice_in_halo = Question {
  extents: Extents { first: 3, second: 4 },
  stated: halo_in_c,
  request: :slice(Element { i: 1, j: 4 }, :i),
}

// A(4,2) of a padded 5 × 3 array is at position 11.
pub const padded_element = Question {
  extents: Extents { first: 5, second: 3 },
  stated: padded_in_fortran,
  request: :locate(Element { i: 4, j: 2 }),
}

// A[:][3] of a padded 3 × 5 array is at positions 3, 11 and 19.
pub const padded_slice = Question {
  extents: Extents { first: 3, second: 5 },
  stated: padded_in_c,
  request: :slice(Element { i: 0, j: 3 }, :i),
}

pub fn quiz_on(stated: Convention, extents: Extents) -> Course {
  :quiz(OwnArray { stated, extents })
}

// Each way to set Explore's order, first index, dimensions, and halo or padding.
pub fn explorable() -> List<(Convention, Dimensions)> {
  from_zero = convention.all.filter(stated => stated.first_position == 0)
  flat = from_zero.filter(stated => stated.sizing is :as_written | :with_halo | :padded)
  solid = from_zero.filter(stated => stated.sizing == :as_written)
  flat.map(stated => (stated, Dimensions(2))) + solid.map(stated => (stated, Dimensions(3)))
}

// A drill as it might be written by hand, with nothing to keep it true.
pub data Saved {
  course: Course = :both,
  question: Question = element_in_c,
  phase: Phase = :asking,
  attempts: List<Attempt> = [],
  follow_up: FollowUp? = none,
}

pub Saved is json.Json

// These are written out, so that they stay as they were saved when the types change.
pub const c_as_saved =
  `{"order":"row_major","first_index":0,"first_position":0,"sizing":"as_written"}`

pub const fortran_as_saved =
  `{"order":"column_major","first_index":1,"first_position":0,"sizing":"as_written"}`

pub fn open_on(asked: Question) -> BrowserTab {
  course: Course = if asked.stated.packing() == :plain { :both } else { :halos_and_padding }
  open_with(json.encode(Saved { course, question: asked }))
}

pub fn open_at(reached: Drill) -> BrowserTab { open_with(json.encode(reached)) }

pub fn open_with(saved: Str) -> BrowserTab {
  tab = open_tab("/")
  tab.store(:local, "drill", saved)
  tab.reload()
  tab
}

pub fn open_explorer(buttons: [Str] = [], lengths: [Int] = []) -> BrowserTab {
  tab = open_tab("/")
  set_up_explorer(tab, buttons, lengths)
  tab
}

// Goes to Explore, presses the buttons, and sets the lengths from i onward.
pub fn set_up_explorer(tab: BrowserTab, buttons: [Str], lengths: [Int] = []) {
  tab.click("Explore")
  for button in buttons { tab.click(button) }
  for axis, length in lengths { tab.type("Length of {["i", "j", "k"][axis]}", "{length}") }
}

pub fn is_answerable(asked: Question) -> Bool {
  asked.makes_sense_under(asked.stated) and asked.accepts(asked.right_answer())
}
