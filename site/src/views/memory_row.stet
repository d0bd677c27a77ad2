// Memory as one long row of buttons. Once it's revealed, each shows its element's indices.
import widgets/list_keys
import ../rules/layout { Layout }
import ../words/notation
import ./marks { Marks }

pub view MemoryRow(
  stored: Layout,
  marks: Marks,
  is_revealed: Bool,
  is_locked: Bool = false,
  on.pick: Int,
) {
  // The row is one stop for the Tab key, and the arrow keys move along it.
  var last_focused: Size = 0
  live tab_stop = min(@last_focused, stored.shape.count() - 1)

  fn move_focus(move: list_keys.Move) {
    offset =
      list_keys.item_after(move, @tab_stop, stored.shape.count(), :stop, _ => true) else return
    Window.focus("slot-{offset}")
  }

  <div class="memory">
    <div class="legend" aria-hidden="true">
      if is_revealed {
        for axis in stored.shape.axes() { <span>{axis.name}</span> }
      }
    </div>
    <div
      class="slots"
      role="group"
      aria-label="Memory"
      on.keydown={
        move_focus(list_keys.move_for(event.key, :row) else return)
        event.prevent_default()
      }
    >
      for offset, position in stored.positions() key offset {
        element = stored.element_at(position)
        contents = if is_revealed { ", {notation.element_name(stored, element)}" } else { "" }
        <button
          id="slot-{offset}"
          class="plain slot is-{marks.at(position).name}"
          aria-label="Position {position}{contents}"
          aria-pressed={marks.chosen.has(position)}
          tabindex={if offset == @tab_stop { 0 } else { -1 }}
          disabled={is_locked}
          on.focus={@last_focused = offset}
          on.click={on.pick(position)}
        >
          <span class="box">
            if is_revealed {
              <span
                class="indices tinted"
                style.--row="{stored.steps(element, :i)}"
                style.--step="{offset}"
              >
                for axis in stored.shape.axes() {
                  <span class="index-{axis.name}">"{stored.index(element, axis)}"</span>
                }
              </span>
            }
          </span>
          <span class="position">"{position}"</span>
        </button>
      }
    </div>
  </div>
}
