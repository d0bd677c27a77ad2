// Memory as one long row of buttons. Once it's revealed, each shows its element's indices.
import widgets/list_keys
import ../rules/layout { Layout }
import ../words/notation
import ./marks { Marks }

pub view MemoryRow(
  stored: Layout,
  marks: Marks,
  is_revealed: Bool,
  is_locked: Bool = false,
  on.pick: Int,
) {
  // The row is one stop for the Tab key, and the arrow keys move along it.
  var last_focused: Size = 0
  live tab_stop = min(@last_focused, stored.position_count() - 1)

  fn move_focus(move: list_keys.Move) {
    offset =
      list_keys.item_after(move, @tab_stop, stored.position_count(), :stop, _ => true) else return
    Window.focus("slot-{offset}")
  }

  <div class="memory">
    <div class="legend" aria-hidden="true">
      if is_revealed {
        for axis in stored.shape.axes() { <span>{axis.name}</span> }
      }
    </div>
    <div
      class="slots"
      role="group"
      aria-label="Memory"
      on.keydown={
        move_focus(list_keys.move_for(event.key, :row) else return)
        event.prevent_default()
      }
    >
      for offset, position in stored.positions() key offset {
        contents = if is_revealed { ", {contents_name(stored, position)}" } else { "" }
        <button
          id="slot-{offset}"
          class="plain slot is-{marks.at(position).name}"
          aria-label="Position {position}{contents}"
          aria-pressed={marks.chosen.has(position)}
          tabindex={if offset == @tab_stop { 0 } else { -1 }}
          disabled={is_locked}
          on.focus={@last_focused = offset}
          on.click={on.pick(position)}
        >
          <span class="box">
            if is_revealed { <Contents stored={stored} position={position}/> }
          </span>
          <span class="position">"{position}"</span>
        </button>
      }
    </div>
  </div>
}

fn contents_name(stored: Layout, position: Int) -> Text {
  element = stored.element_at(position) else return "padding"
  notation.element_name(stored, element)
}

view Contents(stored: Layout, position: Int) {
  if stored.element_at(position) is some(element) {
    <span
      class="indices tinted"
      class.halo={not stored.is_interior(element)}
      style.--row="{stored.steps(element, :i)}"
      style.--step="{position - stored.first_position}"
    >
      for axis in stored.shape.axes() {
        <span class="index-{axis.name}">"{stored.index(element, axis)}"</span>
      }
    </span>
  } else {
    <span class="padding">"pad"</span>
  }
}
