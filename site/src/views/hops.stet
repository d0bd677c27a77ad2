// A walk through memory, drawn as arcs above or below the row.
import ../rules/layout { Layout }
import ./marks { Mark }

// With more hops than this, their labels would run together.
const most_labels = 10

pub view Hops(stored: Layout, stops: [Int], mark: Mark) {
  is_crowded = stops.size - 1 > most_labels
  slot_width = 100.0 / F64(stored.position_count())

  <div
    class="hops is-{mark.name}"
    class.crowded={is_crowded}
    style.--slot="{slot_width}%"
    aria-hidden="true"
  >
    for step in 1..stops.size {
      (from, to) = (stops[step - 1], stops[step])

      // A mistaken walk can stray past the ends of memory.
      if not stored.has_position(from) or not stored.has_position(to) { continue }
      distance = (to - from).abs()
      left = F64(min(from, to) - stored.first_position) + 0.5
      <div
        class="hop"
        class.back={to < from}
        style.left="{(left * slot_width).round_to(2)}%"
        style.width="{(F64(distance) * slot_width).round_to(2)}%"
        style.height="{min(22 + 8 * distance, 75)}%"
        style.--step="{step}"
      >
        if not is_crowded {
          <span>
            if to < from { "−{distance}" } else { "+{distance}" }
          </span>
        }
      </div>
    }
  </div>
}
