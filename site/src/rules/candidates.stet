// All the questions that could be asked on a topic, before any is checked against a mix-up.
import ./convention { Dimensions, Extents }
import ./layout { Layout, most_positions }
import ./question { Kind, Question, Request, Topic }

// A smaller array is too easy to guess in, and a wider one is too hard to read. The columns are
// counted across all the sheets of its picture.
const fewest_elements = 12
const most_columns = 12

// Someone's own array is never too small to ask about, so a quiz's lessons can have any size.
pub type Sizes = large_enough | however_small

pub fn on_topic(topic: Topic, sizes: Sizes) -> List<Question> {
  claim every asked in result { asked.fits(topic) and has_a_fair_size(asked) }

  stated = topic.stated
  all_extents(topic.dimensions)
    .filter(extents => is_worth_drawing(stated.layout(extents), sizes))
    .flat_map(extents => {
      requests(topic.kind, stated.layout(extents))
        .map(request => Question { extents, stated, request })
    })
}

// Memory has 36 positions at most, and a padded array really has some padding.
pub spec fn has_a_fair_size(asked: Question) -> Bool {
  stored = asked.layout()
  stored.position_count() <= 36
    and (stored.packing != :padded or stored.position_count() > stored.shape.count())
}

pub fn all_extents(dimensions: Dimensions) -> List<Extents> {
  claim every extents in result { (extents.third is none) == (dimensions == 2) }

  var found = List<Extents>()
  for first in 2..=6 {
    for second in 2..=6 {
      if dimensions == 2 {
        found.push(Extents { first, second })
      } else {
        for third in 2..=4 { found.push(Extents { first, second, third }) }
      }
    }
  }

  found
}

fn is_worth_drawing(stored: Layout, sizes: Sizes) -> Bool {
  shape = stored.shape
  longest = if shape.k is none { 6 } else { 4 }
  (sizes == :however_small or shape.count() >= fewest_elements)
    and stored.position_count() <= most_positions
    and shape.j * shape.length(:k) <= most_columns
    and shape.axes().all(axis => 2 <= stored.interior_length(axis) <= longest)
    and (stored.packing == :plain or shape.k is none)
    and (stored.packing != :padded or stored.position_count() > shape.count())
}

pub fn requests(kind: Kind, stored: Layout) -> List<Request> {
  claim every request in result {
    match request {
      :locate(element) => kind == :locate and stored.is_interior(element)
      :slice(start, axis) =>
        kind == :slice and stored.is_interior(start) and stored.shape.axes().has(axis)
      :loops => kind == :loops
    }
  }

  match kind {
    :locate => stored.interior().map(element => Request.locate(element))
    :slice => stored.interior().flat_map(start => {
      stored.shape.axes()
        .filter(axis => stored.index(start, axis) == stored.interior_start(axis))
        .map(axis => Request.slice(start, axis))
    })
    :loops => [:loops]
  }
}
