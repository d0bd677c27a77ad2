// Explore, where nothing is hidden and the shape and the conventions can be changed.
import icons { Icon }
import ../rules/arithmetic { Arithmetic }
import ../rules/convention { Dimensions, Extent, Extents }
import ../rules/course { OwnArray }
import ../rules/explore { Change, Setup }
import ../rules/layout { Axis, Element, Layout }
import ../rules/route
import ../words/explanation
import ../words/notation
import ./array_picture { ArrayPicture }
import ./hops { Hops }
import ./marks { Marks }
import ./memory_row { MemoryRow }

const step_time = 450ms

var setup = Setup()

// The cursor counts from 0, so that it stays on its element when the conventions change.
var cursor = Element { i: 2, j: 1, k: 1 }

// Padding that has been clicked is shown in place of the cursor, until anything else changes.
var picked_padding: Int? = none

live array = @setup.array()
live stored = @array.stated.layout(@array.extents)
live shape = @stored.shape
live from_zero = Layout { ..@stored, first_index: 0 }

// If the array has shrunk away from the cursor, this is the nearest element's position.
live position = @picked_padding else @from_zero.position_of(Element {
  i: min(@cursor.i, @shape.i - 1),
  j: min(@cursor.j, @shape.j - 1),
  k: min(@cursor.k else 0, @shape.length(:k) - 1),
})

fn go_to(target: Int) {
  held = @from_zero.element_at(target)
  @picked_padding = if held is none { target } else { none }
  if held is some(element) { @cursor = element }
}

fn apply(change: Change) {
  @picked_padding = none
  @setup.apply(change)
}

fn pick(target: Int) {
  walk.stop()
  go_to(target)
}

action walk() {
  skip if running

  go_to(0)
  loop {
    await sleep(step_time)
    next = @stored.elements().first_where(element => @stored.position_of(element) > @position)
      else return
    go_to(@stored.position_of(next))
  }
}

pub view Explorer(on.quiz: OwnArray) {
  live marks = Marks { chosen: [@position] }
  live element = @stored.element_at(@position)
  live arithmetic = Arithmetic { layout: @stored }
  live stops = @element.map(element => route.to_element(@arithmetic, element)) else []

  <article class="board explorer">
    <div class="brief">
      <hgroup>
        <h2>
          if @element is some(element) {
            <code>{notation.element_name(@stored, element)}</code>" is at position {@position}"
          } else {
            "Position {@position} holds no element"
          }
        </h2>
        <p>"Click an element or a position, and see what moves when you change the conventions."</p>
      </hgroup>
      <Controls/>
      <p class="muted about">
        "This is the layout of {notation.language_of(@stored).title}."
        match @stored.packing {
          :plain => {}
          :halo => " The lengths are the interior's, and it's declared as {notation.declaration(@stored)}."
          :padded => " {explanation.leading_dimension(@stored)}"
        }
      </p>
    </div>
    <ArrayPicture
      stored={@stored}
      marks={@marks}
      is_revealed={true}
      thread={@stored.elements().filter(element => @stored.position_of(element) <= @position)}
      on.pick={pick(value)}
    />
    <section class="whole" aria-label="Memory, as one long row">
      <Hops stored={@stored} stops={@stops} mark={:chosen}/>
      <MemoryRow stored={@stored} marks={@marks} is_revealed={true} on.pick={pick(value)}/>
    </section>
    <footer class="whole row">
      <button class="primary" on.click={if walk.running { walk.stop() } else { walk() }}>
        if walk.running {
          <Icon name={icons.square}/>"Stop"
        } else {
          <Icon name={icons.footprints}/>"Walk through memory"
        }
      </button>
      <button on.click={on.quiz(@array)}>
        <Icon name={icons.graduation_cap}/>"Quiz me on this"
      </button>
      <p class="end muted">"Strides: {notation.strides(@arithmetic)}"</p>
      <p class="sum">
        if @element is some(element) {
          {notation.working(@arithmetic, element)}
        } else {
          "It's padding."
        }
      </p>
    </footer>
  </article>
}

view Controls() {
  <div class="row controls">
    <Choices
      label="Storage order"
      options={[(:order(:row_major), "Row-major"), (:order(:column_major), "Column-major")]}
      chosen={:order(@setup.order)}
    />
    <Choices
      label="First index"
      options={[(:first_index(0), "From 0"), (:first_index(1), "From 1")]}
      chosen={:first_index(@setup.first_index)}
    />
    <Choices
      label="Dimensions"
      options={[(:dimensions(2), "2D"), (:dimensions(3), "3D")]}
      chosen={:dimensions(@setup.dimensions)}
    />
    if @setup.dimensions == 2 {
      <Choices
        label="Halo or padding"
        options={[
          (:flat_sizing(:as_written), "Plain"),
          (:flat_sizing(:with_halo), "Halo"),
          (:flat_sizing(:padded), "Padded"),
        ]}
        chosen={:flat_sizing(@setup.flat_sizing)}
      />
    }
  </div>

  // The sliders start over with their new limits, so that an old one can't clamp a length.
  <Lengths key={@setup.dimensions} extents={@array.extents}/>
}

view Choices(label: Str, options: List<(Change, Text)>, chosen: Change) {
  <div>
    <p class="eyebrow">{label}</p>
    <div class="segmented" role="group" aria-label={label}>
      for (change, name) in options key name {
        <button aria-pressed={change == chosen} on.click={apply(change)}>{name}</button>
      }
    </div>
  </div>
}

table longest(dimensions: Dimensions, axis: Axis) -> Extent {
  2 | _  => 6
  _ | :j => 4
  _ | _  => 3
}

view Lengths(extents: Extents) {
  <div class="lengths">
    for axis in Axis.all {
      length = extents.length(axis) else continue
      <label>
        <span>"Length of {axis.name}: " <b>"{length}"</b></span>
        <input
          type="range"
          aria-label="Length of {axis.name}"
          min="2"
          max={longest(extents.dimensions(), axis)}
          value={length}
          on.input={apply(:length(axis, value))}
        />
      </label>
    }
  </div>
}
