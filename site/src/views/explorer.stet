// A sandbox, where nothing is hidden and the shape and the conventions can be changed.
import icons { Icon }
import ../rules/convention { Convention, Extent, Extents, Sizing }
import ../rules/course { OwnArray }
import ../rules/layout { Axis, Element, Layout, Order, Origin }
import ../rules/route
import ../rules/sandbox
import ../rules/slip { Arithmetic }
import ../words/explanation
import ../words/notation
import ./array_picture { ArrayPicture }
import ./hops { Hops }
import ./marks { Marks }
import ./memory_row { MemoryRow }

const step_time = 450ms

var is_3d = false
var order = Order.row_major
var first_index: Origin = 0
var flat_sizing = Sizing.as_written

// Each number of dimensions keeps its own lengths, since three axes have to be shorter to fit.
var flat_lengths: List<Extent> = [3, 5]
var solid_lengths: List<Extent> = [2, 4, 3]

// The cursor counts from 0, so that it stays on its element when the conventions change.
var cursor = Element { i: 2, j: 1, k: 1 }

// Padding that has been clicked is shown in place of the cursor, until anything else changes.
var picked_padding: Int? = none

live flat = Convention { order: @order, first_index: @first_index, sizing: @flat_sizing }

live array = if @is_3d {
  OwnArray {
    stated: Convention { ..@flat, sizing: :as_written },
    extents: Extents {
      first: @solid_lengths[0],
      second: @solid_lengths[1],
      third: @solid_lengths[2],
    },
  }
} else {
  OwnArray { stated: @flat, extents: Extents { first: @flat_lengths[0], second: @flat_lengths[1] } }
}

live stored = @array.stated.layout(@array.extents)
live shape = @stored.shape
live from_zero = Layout { ..@stored, first_index: 0 }

// If the array has shrunk away from the cursor, this is the nearest element's position.
live position = @picked_padding else @from_zero.position_of(Element {
  i: min(@cursor.i, @shape.i - 1),
  j: min(@cursor.j, @shape.j - 1),
  k: min(@cursor.k else 0, @shape.length(:k) - 1),
})

fn go_to(target: Int) {
  held = @from_zero.element_at(target)
  @picked_padding = if held is none { target } else { none }
  if held is some(element) { @cursor = element }
}

// Every control ends with this.
fn rearrange(kept: Axis? = none) {
  @picked_padding = none
  fitting = sandbox.shortened(@flat_lengths[0], @flat_lengths[1], @flat, kept)
  @flat_lengths = [fitting.first, fitting.second]
}

fn set_length(axis: Axis, length: Extent) {
  if @is_3d { @solid_lengths[Int(axis)] = length } else { @flat_lengths[Int(axis)] = length }
  rearrange(kept: axis)
}

fn pick(target: Int) {
  walk.stop()
  go_to(target)
}

action walk() {
  skip if running

  go_to(0)
  loop {
    await sleep(step_time)
    next = @stored.elements().first_where(element => @stored.position_of(element) > @position)
      else return
    go_to(@stored.position_of(next))
  }
}

pub view Explorer(on.quiz: OwnArray) {
  live marks = Marks { chosen: [@position] }
  live element = @stored.element_at(@position)
  live arithmetic = Arithmetic { layout: @stored }
  live stops = @element.map(element => route.to_element(@arithmetic, element)) else []

  <article class="board explorer">
    <div class="brief">
      <hgroup>
        <h2>
          if @element is some(element) {
            <code>{notation.element_name(@stored, element)}</code>" is at position {@position}"
          } else {
            "Position {@position} holds no element"
          }
        </h2>
        <p>"Click an element or a position, and see what moves when you change the conventions."</p>
      </hgroup>
      <Controls/>
      <p class="muted about">
        "This is the layout of {notation.language_of(@stored).title}."
        match @stored.packing {
          :plain => {}
          :halo => " The lengths are the interior's, and it's declared as {notation.declaration(@stored)}."
          :padded => " {explanation.leading_dimension(@stored)}"
        }
      </p>
    </div>
    <ArrayPicture
      stored={@stored}
      marks={@marks}
      is_revealed={true}
      thread={@stored.elements().filter(element => @stored.position_of(element) <= @position)}
      on.pick={pick(value)}
    />
    <section class="whole" aria-label="Memory, as one long row">
      <Hops stored={@stored} stops={@stops} mark={:chosen}/>
      <MemoryRow stored={@stored} marks={@marks} is_revealed={true} on.pick={pick(value)}/>
    </section>
    <footer class="whole row">
      <button class="primary" on.click={if walk.running { walk.stop() } else { walk() }}>
        if walk.running {
          <Icon name={icons.square}/>"Stop"
        } else {
          <Icon name={icons.footprints}/>"Walk through memory"
        }
      </button>
      <button on.click={on.quiz(@array)}>
        <Icon name={icons.graduation_cap}/>"Quiz me on this"
      </button>
      <p class="end muted">"Strides: {notation.strides(@arithmetic)}"</p>
      <p class="sum">
        if @element is some(element) {
          {notation.working(@arithmetic, element)}
        } else {
          "It's padding."
        }
      </p>
    </footer>
  </article>
}

view Controls() {
  <div class="row controls">
    <Toggle
      label="Storage order"
      off_label="Row-major"
      on_label="Column-major"
      is_on={@order == :column_major}
      on.set={
        @order = if value { :column_major } else { :row_major }
        rearrange()
      }
    />
    <Toggle
      label="First index"
      off_label="From 0"
      on_label="From 1"
      is_on={@first_index == 1}
      on.set={
        @first_index = if value { 1 } else { 0 }
        rearrange()
      }
    />
    <Toggle
      label="Dimensions"
      off_label="2D"
      on_label="3D"
      is_on={@is_3d}
      on.set={
        @is_3d = value
        rearrange()
      }
    />
    if not @is_3d { <Packings/> }
  </div>
  if @is_3d {
    <Lengths lengths={@solid_lengths} limits={[3, 4, 3]}/>
  } else {
    <Lengths lengths={@flat_lengths} limits={[6, 6]}/>
  }
}

view Toggle(label: Str, off_label: Str, on_label: Str, is_on: Bool, on.set: Bool) {
  <div>
    <p class="eyebrow">{label}</p>
    <div class="segmented" role="group" aria-label={label}>
      <button aria-pressed={not is_on} on.click={on.set(false)}>{off_label}</button>
      <button aria-pressed={is_on} on.click={on.set(true)}>{on_label}</button>
    </div>
  </div>
}

view Packings() {
  <div>
    <p class="eyebrow">"Halo or padding"</p>
    <div class="segmented" role="group" aria-label="Halo or padding">
      for (sizing, label) in [
        (Sizing.as_written, "Plain"),
        (:with_halo, "Halo"),
        (:padded, "Padded"),
      ]
          key sizing {
        <button
          aria-pressed={sizing == @flat_sizing}
          on.click={
            @flat_sizing = sizing
            rearrange()
          }
        >
          {label}
        </button>
      }
    </div>
  </div>
}

view Lengths(lengths: List<Extent>, limits: [Int]) {
  <div class="lengths">
    for at, limit in limits key at {
      axis = Axis.all[at]
      <label>
        <span>"Length of {axis.name}: " <b>"{lengths[at]}"</b></span>
        <input
          type="range"
          aria-label="Length of {axis.name}"
          min="2"
          max={limit}
          value={lengths[at]}
          on.input={set_length(axis, value)}
        />
      </label>
    }
  </div>
}
