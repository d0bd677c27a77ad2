// Nested loops, which can be put in another order.
import extra/sortable { Sortable }
import ../rules/layout { Axis, Layout }
import ../words/notation

pub view LoopNest(stored: Layout, loops: List<Axis>, is_locked: Bool, on.reorder: List<Axis>) {
  fn drop(move: sortable.Move<Axis>) {
    var moved = loops
    move.apply(edit moved, axis => axis)
    on.reorder(moved)
  }

  <div class="nest">
    if is_locked {
      <ul class="locked">
        for axis in loops key axis {
          <li><Header stored={stored} loops={loops} axis={axis}/></li>
        }
      </ul>
    } else {
      <Sortable
        items={loops}
        id={axis => axis}
        name={axis => "loop over {axis.name}"}
        label="Loops, outermost first"
        on.move={drop(value)}
      >
        view row(axis) { <Header stored={stored} loops={loops} axis={axis}/> }
      </Sortable>
    }
    <code class="body" style.--depth="{loops.size}">{notation.loop_body(stored)}</code>
  </div>
}

view Header(stored: Layout, loops: [Axis], axis: Axis) {
  <code style.--depth="{loops.find(axis) else 0}">{notation.loop_header(stored, axis)}</code>
}
