// Nested loops, which can be put in another order.
import extra/sortable
import ../rules/layout { Axis, Layout }
import ../words/notation

fn after(move: sortable.Move<Axis>, take loops: List<Axis>) -> List<Axis> {
  move.apply(edit loops, axis => axis)
  loops
}

pub helper loop_sorter(loops: List<Axis>, on.reorder: List<Axis>) {
  pub live board = sortable.board(
    [loops],
    axis => axis,
    axis => "loop over {axis.name}",
    on.move: on.reorder(after(value, loops)),
  )

  // The order that's on the screen while a loop is held. `loops` doesn't change until the drop.
  pub live held_order = @board.planned.map(move => after(move, loops))
}

pub view LoopNest(stored: Layout, loops: List<Axis>, is_locked: Bool, sorter: loop_sorter) {
  <div class="nest">
    if is_locked {
      <ul class="locked">
        for axis in loops key axis {
          <li><Header stored={stored} loops={loops} axis={axis}/></li>
        }
      </ul>
    } else {
      <sortable.Column board={sorter.board} index={0} label="Loops, outermost first">
        view row(axis) { <Header stored={stored} loops={loops} axis={axis}/> }
      </sortable.Column>
    }
    <code class="body" style.--depth="{loops.size}">{notation.loop_body(stored)}</code>
  </div>
}

view Header(stored: Layout, loops: [Axis], axis: Axis) {
  <code style.--depth="{loops.find(axis) else 0}">{notation.loop_header(stored, axis)}</code>
}
