// A question, and the answer that each convention gives to it.
import ./convention { Convention, Dimensions, Extents }
import ./layout { Axis, Element, Index, Layout, most_positions }

pub type Kind = locate | slice | loops

// A slice runs the whole length of one axis, apart from any halo, through an element.
pub type Request = locate(Element) | slice(through: Element, along: Axis) | loops

// Positions are in rising order, and the outermost loop comes first.
pub type Answer = positions(List<Int>) | loops(List<Axis>)

pub data Question { extents: Extents, stated: Convention, request: Request }

// What a question is about, before its lengths and indices have been chosen.
pub data Topic { kind: Kind, dimensions: Dimensions, stated: Convention }

pub fn Answer.picked(self) -> List<Int> {
  if self is :positions(positions) { positions } else { [] }
}

pub fn Question.layout(self) -> Layout { @stated.layout(@extents) }

pub fn Question.kind(self) -> Kind {
  match @request {
    :locate(_) => :locate
    :slice(_, _) => :slice
    :loops => :loops
  }
}

pub fn Question.topic(self) -> Topic {
  Topic { kind: @kind(), dimensions: @extents.dimensions(), stated: @stated }
}

pub spec fn Question.fits(self, topic: Topic) -> Bool {
  @is_well_posed()
    and @stated == topic.stated
    and @kind() == topic.kind
    and (@extents.third is none) == (topic.dimensions == 2)
}

pub fn Question.has_halo(self) -> Bool { @stated.packing() == :halo }

pub fn Question.is_open_to_slips(self) -> Bool {
  @extents.third is not none and @request is not :loops
}

// The elements that someone who follows a convention looks for. The page says how many to find, so
// that number doesn't depend on the convention.
pub fn Question.targets_under(self, reading: Convention) -> List<Element> {
  match @request {
    :locate(element) => [element]
    :slice(through, along) => List.filled_by(
      @layout().interior_length(along),
      step => through.moved(along, @slice_start(reading) + step),
    )
    :loops => []
  }
}

// A colon starts at the reader's own first index. With a halo, the range is given in words.
pub fn Question.slice_start(self, reading: Convention) -> Index {
  if @has_halo() { @stated.first_index + 1 } else { reading.first_index }
}

pub fn Question.targets(self) -> List<Element> { @targets_under(@stated) }

pub fn Question.answer_under(self, reading: Convention) -> Answer {
  imagined = reading.layout(@extents)
  if @request is :loops { return :loops(imagined.slowest_first()) }
  :positions(@targets_under(reading).map(element => imagined.position_of(element)))
}

pub fn Question.right_answer(self) -> Answer { @answer_under(@stated) }

// Whether all that's asked for is inside the array, as a convention has it.
pub fn Question.makes_sense_under(self, reading: Convention) -> Bool {
  @targets_under(reading).all(element => reading.layout(@extents).has(element))
}

// Whether it stays inside its array, and has just one right answer. If an axis had only one
// element, its loop could go anywhere. Halos and padding are for small 2D arrays, and nothing is
// asked about a halo.
pub fn Question.is_well_posed(self) -> Bool {
  stored = @layout()
  shape = stored.shape
  @makes_sense_under(@stated)
    and shape.i > 1
    and shape.j > 1
    and shape.k != 1
    and (stored.packing == :plain
      or (shape.k is none
        and stored.position_count() <= most_positions
        and @targets().all(element => stored.is_interior(element))))
}

// What the page shows before anything has been picked or moved. The loops start in an order that
// only depends on the size, so it's no hint.
pub fn Question.blank_answer(self) -> Answer {
  if @request is not :loops { return :positions([]) }
  if @extents.third is not none { return :loops([:j, :i, :k]) }
  :loops(if @extents.first < @extents.second { [:i, :j] } else { [:j, :i] })
}

// The answer after a click on a position. Where only one is wanted, it replaces the last.
pub fn Question.toggled(self, answer: Answer, position: Int) -> Answer {
  picked = answer.picked()
  if picked.has(position) { return :positions(picked.filter(other => other != position)) }
  :positions(if @request is :locate(_) { [position] } else { (picked + [position]).sorted() })
}

// Whether an answer is a complete one that the page lets someone give.
pub fn Question.accepts(self, answer: Answer) -> Bool {
  stored = @layout()
  match (@request, answer) {
    (:loops, :loops(axes)) => axes.sorted_by(axis => Int(axis)) == stored.shape.axes()
    (:locate(_) | :slice(_, _), :positions(picked)) => picked.size == @targets().size
      and picked == stored.positions().filter(position => picked.has(position))
    else => false
  }
}

// Whether someone who follows the suspected convention, or just some parts of it, is sure to get
// this question wrong.
pub fn Question.exposes(self, suspected: Convention) -> Bool {
  right = @right_answer()
  @answer_under(suspected) != right and convention.all.all(blend => {
    blend == @stated or not blend.is_blend_of(@stated, suspected) or @answer_under(blend) != right
  })
}

// Whether getting to the answer takes each stride that has to be worked out, so that any miscount
// of one stride shows.
pub fn Question.takes_every_stride(self) -> Bool {
  stored = @layout()
  @request is :loops or stored.shape.axes().all(axis => {
    stored.stride(axis) == 1 or @targets().any(element => stored.steps(element, axis) != 0)
  })
}

pub proof fn no_part_of_a_mix_up_gets_through(
  question: Question,
  suspected: Convention,
  blend: Convention,
) {
  require question.exposes(suspected) and blend != question.stated

  spec stated = question.stated
  claim if [stated.order, suspected.order].has(blend.order)
      and [stated.first_index, suspected.first_index].has(blend.first_index)
      and [stated.first_position, suspected.first_position].has(blend.first_position)
      and [stated.sizing, suspected.sizing].has(blend.sizing) {
    question.answer_under(blend) != question.right_answer()
  }

  convention.none_is_left_out(blend)
}
