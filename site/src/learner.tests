// A learner for the page tests. It only knows what's on the screen, and works out its answers by
// writing the array out in full, with none of the page's rules.
import test_tabs { BrowserTab, css }

pub type Habit = careful | swaps_axes | numbers_memory_from_one | forgets_product | pads_anyway

pub fn stated_facts(tab: BrowserTab) -> List<Text> { tab.texts(css(".facts strong")) }

pub fn click_positions(tab: BrowserTab, positions: [Int]) {
  for position in positions { tab.click("Position {position}") }
}

// Moves each loop to the top with the keys, starting with the one that's to be innermost.
pub fn order_loops(tab: BrowserTab, outermost_first: [Str]) {
  for name in outermost_first.reversed() {
    tab.press_in(css(".nest button[aria-label*='over {name}']"), "space")
    for key in ["up", "up", "space"] { tab.press(key) }
  }
}

pub fn answer(tab: BrowserTab, habit: Habit = :careful) {
  [order, first_index, size, first_position] = stated_facts(tab) else panic("a fact is missing")
  axis_lengths = lengths(size, tab.texts(css(".facts small"))[2])
  is_row_major = (order == "Row-major") != (habit == :swaps_axes)
  if tab.texts(css("h2 code")).first() is some(name) {
    wanted = name.bytes.filter(byte => byte.is_digit() or byte is ':' | 'i' | 'j')
    range = digits(tab.texts(css("h2"))[0].cut_text(" from ").1 else "")
    elements = written_out(axis_lengths, digits(first_index)[0], is_row_major)
    run = axis_lengths[if is_row_major { axis_lengths.size - 1 } else { 0 }]
    memory = if size.contains("padded") or habit == :pads_anyway {
      padded(elements, run)
    } else {
      elements
    }

    start = if habit == :numbers_memory_from_one { 1 } else { digits(first_position)[0] }
    for offset, indices in memory {
      if indices.is_empty() or not is_wanted(indices, wanted, range) { continue }
      shortfall = if habit == :forgets_product {
        steps_lost(indices, memory[0], axis_lengths, is_row_major)
      } else {
        0
      }

      click_positions(tab, [start + offset - shortfall])
    }
  } else {
    names = ["i", "j", "k"][..axis_lengths.size]
    if is_row_major { order_loops(tab, names) } else { order_loops(tab, names.reversed()) }
  }

  tab.click("Check")
}

// Each step of the slowest index passes a whole sheet, and not just the length of j.
fn steps_lost(indices: [Int], first: [Int], axis_lengths: [Int], is_row_major: Bool) -> Int {
  (slowest, fastest) = if is_row_major { (0, 2) } else { (2, 0) }
  (indices[slowest] - first[slowest]) * axis_lengths[1] * (axis_lengths[fastest] - 1)
}

fn digits(text: Str) -> List<Int> {
  text.bytes.filter_map(byte => byte.to_digit(10).map(digit => Int(digit)))
}

// A size and the sentence below it have to agree, since a reader may go by either.
fn lengths(size: Str, meaning: Str) -> List<Int> {
  expect size.ends_with("reversed") == meaning.contains("i comes last")
  expect size.ends_with("mesh points") == meaning.contains("one shorter")
  expect size.ends_with("mesh cells") == meaning.contains("one longer")
  expect size.contains("with a halo") == meaning.contains("one more element at each end")
  expect size.contains("padded") == meaning.contains("up to a multiple of 4")
  written =
    digits(size).map(length => if size.contains("with a halo") { length + 2 } else { length })
  if size.ends_with("reversed") { return written.reversed() }
  if size.ends_with("mesh points") { return written.map(length => length - 1) }
  if size.ends_with("mesh cells") { return written.map(length => length + 1) }
  written
}

fn written_out(axis_lengths: [Int], first: Int, is_row_major: Bool) -> List<List<Int>> {
  var memory: List<List<Int>> = [[]]
  for length in axis_lengths {
    memory = memory.flat_map(start => List.filled_by(length, step => start + [first + step]))
  }

  if is_row_major { memory } else { memory.sorted_by(indices => indices.reversed()) }
}

// Padding has no indices.
fn padded(elements: [List<Int>], run: Int) -> List<List<Int>> {
  var memory = List<List<Int>>()
  for chunk in elements.chunks(run) {
    memory.extend(chunk)
    while memory.size % 4 != 0 { memory.push([]) }
  }

  memory
}

// The range is that of the index which is written as a letter, if there is one.
fn is_wanted(indices: [Int], wanted: [u8], range: [Int]) -> Bool {
  for at, subscript in wanted {
    if subscript is 'i' | 'j' and not (range[0] <= indices[at] <= range[1]) { return false }
    if subscript.to_digit(10) is some(digit) and Int(digit) != indices[at] { return false }
  }

  true
}
