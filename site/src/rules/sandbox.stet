// Keeping the sandbox's 2D array small enough to draw.
import ./convention { Convention, Extent, Extents }
import ./layout { Axis, most_positions }

// The lengths that fill the most of memory without overflowing it. Only the axis that isn't `kept`
// is shortened, so that a slider stays where it's put.
pub fn shortened(first: Extent, second: Extent, stated: Convention, kept: Axis? = none) -> Extents {
  claim stated.layout(result).position_count() <= 36
  claim result.first <= first and result.second <= second and result.third is none
  claim (kept != Axis.i or result.first == first) and (kept != Axis.j or result.second == second)
  claim if stated.layout(Extents { first, second }).position_count() <= 36 {
    result == Extents { first, second }
  }

  wanted = Extents { first, second }
  if stated.layout(wanted).position_count() <= most_positions { return wanted }
  var shorter = List<Extents>()
  for i in 2..=first {
    for j in 2..=second { shorter.push(Extents { first: i, second: j }) }
  }

  fitting = shorter.filter(size => {
    stated.layout(size).position_count() <= most_positions
      and (kept != Axis.i or size.first == first)
      and (kept != Axis.j or size.second == second)
  })

  fitting.max_by(size => (stated.layout(size).position_count(), size.first * size.second))
    else panic("an axis of 2 always fits")
}

test "some lengths are always found" {
  stated = convention.all[each(0..64)]
  for first in 2..=6 {
    for second in 2..=6 {
      for kept in [none, some(Axis.i), some(Axis.j)] {
        expect stated.layout(shortened(first, second, stated, kept)).positions().size <= 36
      }
    }
  }
}
