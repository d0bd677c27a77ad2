// A sandbox, where nothing is hidden and the shape and the conventions can be changed.
import icons { Icon }
import ../rules/layout { Element, Layout, Length, Order, Origin, Shape }
import ../rules/route
import ../rules/slip { Arithmetic }
import ../words/notation
import ./array_picture { ArrayPicture }
import ./hops { Hops }
import ./marks { Marks }
import ./memory_row { MemoryRow }

const step_time = 450ms

var is_3d = false
var order = Order.row_major
var first_index: Origin = 0

// Each number of dimensions keeps its own lengths, since three axes have to be shorter to fit.
var flat_lengths: List<Length> = [3, 5]
var solid_lengths: List<Length> = [2, 4, 3]

// The cursor counts from 0, so that it stays on its element when the conventions change.
var cursor = Element { i: 2, j: 1, k: 1 }

live shape = if @is_3d {
  Shape { i: @solid_lengths[0], j: @solid_lengths[1], k: @solid_lengths[2] }
} else {
  Shape { i: @flat_lengths[0], j: @flat_lengths[1] }
}

live stored = Layout { shape: @shape, order: @order, first_index: @first_index }
live from_zero = Layout { ..@stored, first_index: 0 }

// If the array has shrunk away from the cursor, this is the nearest element's position.
live position = @from_zero.position_of(Element {
  i: min(@cursor.i, @shape.i - 1),
  j: min(@cursor.j, @shape.j - 1),
  k: min(@cursor.k else 0, @shape.length(:k) - 1),
})

fn go_to(target: Int) {
  @cursor = @from_zero.element_at(target) else panic("there is no padding")
}

fn pick(target: Int) {
  walk.stop()
  go_to(target)
}

action walk() {
  skip if running

  go_to(0)
  loop {
    await sleep(step_time)
    if not @stored.has_position(@position + 1) { return }
    go_to(@position + 1)
  }
}

pub view Explorer() {
  live marks = Marks { chosen: [@position] }
  live element = @stored.element_at(@position) else panic("the cursor is always on an element")
  live arithmetic = Arithmetic { layout: @stored }

  <article class="board explorer">
    <div class="brief">
      <hgroup>
        <h2>
          <code>{notation.element_name(@stored, @element)}</code>" is at position {@position}"
        </h2>
        <p>"Click an element or a position, and see what moves when you change the conventions."</p>
      </hgroup>
      <Controls/>
      <p class="muted">"This is the layout of {notation.language_of(@stored).title}."</p>
    </div>
    <ArrayPicture
      stored={@stored}
      marks={@marks}
      is_revealed={true}
      thread={@stored.elements()[..@position + 1]}
      on.pick={pick(value)}
    />
    <section class="whole" aria-label="Memory, as one long row">
      <Hops stored={@stored} stops={route.to_element(@arithmetic, @element)} mark={:chosen}/>
      <MemoryRow stored={@stored} marks={@marks} is_revealed={true} on.pick={pick(value)}/>
    </section>
    <footer class="whole row">
      <button class="primary" on.click={if walk.running { walk.stop() } else { walk() }}>
        if walk.running {
          <Icon name={icons.square}/>"Stop"
        } else {
          <Icon name={icons.footprints}/>"Walk through memory"
        }
      </button>
      <p class="end muted">"Strides: {notation.strides(@arithmetic)}"</p>
      <p class="sum">{notation.working(@arithmetic, @element)}</p>
    </footer>
  </article>
}

view Controls() {
  <div class="row controls">
    <Toggle
      label="Storage order"
      off_label="Row-major"
      on_label="Column-major"
      is_on={@order == :column_major}
      on.set={@order = if value { :column_major } else { :row_major }}
    />
    <Toggle
      label="First index"
      off_label="From 0"
      on_label="From 1"
      is_on={@first_index == 1}
      on.set={@first_index = if value { 1 } else { 0 }}
    />
    <Toggle label="Dimensions" off_label="2D" on_label="3D" is_on={@is_3d} on.set={@is_3d = value}/>
  </div>
  if @is_3d {
    <Lengths lengths={edit @solid_lengths} limits={[3, 4, 3]}/>
  } else {
    <Lengths lengths={edit @flat_lengths} limits={[6, 6]}/>
  }
}

view Toggle(label: Str, off_label: Str, on_label: Str, is_on: Bool, on.set: Bool) {
  <div>
    <p class="eyebrow">{label}</p>
    <div class="segmented" role="group" aria-label={label}>
      <button aria-pressed={not is_on} on.click={on.set(false)}>{off_label}</button>
      <button aria-pressed={is_on} on.click={on.set(true)}>{on_label}</button>
    </div>
  </div>
}

view Lengths(edit lengths: List<Length>, limits: [Int]) {
  <div class="lengths">
    for at, limit in limits key at {
      name = layout.Axis.all[at].name
      <label>
        <span>"Length of {name}: " <b>"{@lengths[at]}"</b></span>
        <input
          type="range"
          aria-label="Length of {name}"
          min="2"
          max={limit}
          value={edit @lengths[at]}
        />
      </label>
    }
  </div>
}
