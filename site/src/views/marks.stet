// The positions that stand out. The array and the row of memory show the same ones.

pub type Mark = unmarked | chosen | right | wrong

pub data Marks { chosen: List<Int> = [], right: List<Int> = [] }

// A choice is only shown to be wrong once the right positions are shown too.
pub fn Marks.at(self, position: Int) -> Mark {
  if @right.has(position) { return :right }
  if not @chosen.has(position) { return :unmarked }
  if @right.is_empty() { :chosen } else { :wrong }
}
