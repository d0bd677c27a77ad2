// A walk through memory, drawn as arcs above or below the row.
import ../rules/layout { Layout }
import ./marks { Mark }

// With more hops than this, a phone has no room for their labels.
const most_labels = 10

// Its ends are counted in slots from the start of memory. Equal hops in a row can be taken as one
// that's made several times.
data Hop { key step: Int, from: Int, to: Int, times: Int = 1 }

fn Hop.distance(self) -> Int { (@to - @from).abs() / @times }
fn Hop.is_by_one(self) -> Bool { @to - @from == @times }
fn Hop.height(self) -> Int { min(22 + 8 * @distance(), 75) }

fn Hop.label(self) -> Text {
  sign = if @to < @from { "−" } else { "+" }
  if @times == 1 { "{sign}{@distance()}" } else { "{sign}{@distance()}×{@times}" }
}

fn hops_between(stops: [Int], stored: Layout) -> List<Hop> {
  var hops = List<Hop>()
  for step in 1..stops.size {
    (from, to) = (stops[step - 1], stops[step])

    // A mistaken walk can stray past the ends of memory.
    if not stored.has_position(from) or not stored.has_position(to) { continue }
    hops.push(Hop { step, from: from - stored.first_position, to: to - stored.first_position })
  }

  hops
}

// Joins each run of hops of 1.
fn joined(hops: [Hop]) -> List<Hop> {
  var runs = List<Hop>()
  for hop in hops {
    if runs.last() is some(run) and run.to == hop.from and run.is_by_one() and hop.is_by_one() {
      runs[runs.size - 1] = Hop { ..run, to: hop.to, times: run.times + 1 }
    } else {
      runs.push(hop)
    }
  }

  runs
}

pub view Hops(stored: Layout, stops: [Int], mark: Mark) {
  is_crowded = stops.size - 1 > most_labels
  slot_width = 100.0 / F64(stored.position_count())
  hops = hops_between(stops, stored)

  <div
    class="hops is-{mark.name}"
    class.crowded={is_crowded}
    style.--slot="{slot_width}%"
    aria-hidden="true"
  >
    for hop in hops {
      left = F64(min(hop.from, hop.to)) + 0.5
      <div
        class="hop"
        class.back={hop.to < hop.from}
        style.left="{(left * slot_width).round_to(2)}%"
        style.width="{(F64(hop.distance()) * slot_width).round_to(2)}%"
        style.height="{hop.height()}%"
        style.--step="{hop.step}"
      ></div>
    }
    if not is_crowded {
      // The styles show the joined labels if a slot is too narrow for a label of its own.
      <div class="one-slot" style.--slots="{stored.position_count()}">
        <div class="labels apart"><Labels hops={hops} slot_width={slot_width}/></div>
        <div class="labels joined"><Labels hops={joined(hops)} slot_width={slot_width}/></div>
      </div>
    }
  </div>
}

// A place along the row: a share of its width, and then some characters more.
data Edge { percent: F64, characters: F64 = 0.0 }

// Where a label ends if it's over the middle of its hop.
fn Hop.label_end(self, slot_width: F64) -> Edge {
  Edge {
    percent: F64(@from + @to + 1) / 2.0 * slot_width,
    characters: F64(@label().char_count()) / 2.0,
  }
}

// The labels share one line of boxes, so they can't overlap. Each box reaches from the last label's
// end to its own, and an empty one fills the line. If a label needs more room, the others give way.
view Labels(hops: [Hop], slot_width: F64) {
  in_order = hops.sorted_by(hop => hop.from + hop.to)
  ends = in_order.map(hop => hop.label_end(slot_width)) + [Edge { percent: 100.0 }]

  for at, end in ends key at {
    start = if at == 0 { Edge { percent: 0.0 } } else { ends[at - 1] }
    (percent, characters) = (end.percent - start.percent, end.characters - start.characters)
    <div style.flex-basis="calc({percent.round_to(2)}% + {characters}ch)">
      if in_order.get(at) is some(hop) {
        <span style.bottom="{hop.height()}%" style.--step="{hop.step}">{hop.label()}</span>
      }
    </div>
  }
}
