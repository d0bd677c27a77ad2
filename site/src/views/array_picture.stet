// The array as a grid. Once it's revealed, each element is a bead that shows its position.
import ../rules/layout { Element, Layout }
import ../words/notation
import ./geometry { margin, middle, pitch }
import ./marks { Mark, Marks }

// `thread` has the elements to join up, in order. A click is only a shortcut, since the row of
// memory has a button for each element.
pub view ArrayPicture(
  stored: Layout,
  marks: Marks,
  is_revealed: Bool,
  thread: [Element],
  on.pick: Int,
) {
  size = geometry.picture_size(stored.shape)
  surround = if stored.packing == :halo { " with a halo" } else { "" }

  <svg
    class="array"
    viewBox="0 0 {size.x} {size.y}"
    style.max-width="{size.x * 5 / 4}px"
    role="img"
    aria-label="The array A, which is {notation.size_name(stored)}{surround}"
  >
    for sheet in 0..stored.shape.length(:k) { <Sheet stored={stored} sheet={sheet}/> }
    for position in stored.positions() {
      element = stored.element_at(position) else continue
      at = geometry.center(stored, element)
      // Before the answer, a mark would tell someone which element they had picked.
      mark: Mark = if is_revealed { marks.at(position) } else { :unmarked }
      <rect
        class="cell tinted is-{mark.name}"
        class.halo={not stored.is_interior(element)}
        style.--row="{stored.steps(element, :i)}"
        x={at.x - 21}
        y={at.y - 21}
        width="42"
        height="42"
        rx="8"
        role="presentation"
        on.click={on.pick(position)}
      />
    }
    if stored.packing == :halo and not is_revealed {
      <text class="halo-name" x={margin + middle(0)} y={margin + middle(0)}>"halo"</text>
    }
    <Thread stored={stored} thread={thread}/>
    if is_revealed {
      for position in stored.positions() {
        element = stored.element_at(position) else continue
        at = geometry.center(stored, element)
        <g class="bead is-{marks.at(position).name}" transform="translate({at.x} {at.y})">
          <circle r="14"/>
          <text>"{position}"</text>
        </g>
      }
    }
  </svg>
}

view Sheet(stored: Layout, sheet: Int) {
  (shape, first) = (stored.shape, stored.first_index)
  at = geometry.corner(shape, sheet)
  (width, height) = (shape.j * pitch, shape.i * pitch)

  <g transform="translate({at.x} {at.y})">
    <rect class="backing" x="-3" y="-3" width={width + 6} height={height + 6} rx="12"/>
    for step in 0..shape.j {
      <text class="tick-j" x={middle(step)} y="-17">"{first + step}"</text>
    }
    if shape.k is not none {
      <text class="tick-k" x={width / 2} y={height + 20}>"k = {first + sheet}"</text>
    }
    if sheet == 0 {
      for step in 0..shape.i {
        <text class="tick-i" x="-17" y={middle(step)}>"{first + step}"</text>
      }
      <text class="axis" x={width / 2} y={16 - margin}>"j →"</text>
      <text class="axis" x={14 - margin} y={height / 2 - 11}>"i"</text>
      <text class="axis" x={14 - margin} y={height / 2 + 11}>"↓"</text>
    }
  </g>
}

view Thread(stored: Layout, thread: [Element]) {
  for step in 1..thread.size {
    (from, to) = (geometry.center(stored, thread[step - 1]), geometry.center(stored, thread[step]))
    <line
      class="thread"
      class.jump={not geometry.are_neighbors(from, to)}
      style.--step="{step}"
      x1={from.x}
      y1={from.y}
      x2={to.x}
      y2={to.y}
      pathLength="1"
    />
  }
}
