// What the page says about an answer.
import ../rules/convention { Convention, MixUp }
import ../rules/diagnosis
import ../rules/drill { Attempt }
import ../rules/habit { Habit }
import ../rules/layout { Axis, Layout, Packing }
import ../rules/question { Answer, Question }
import ../rules/route
import ../rules/slip { Slip }
import ./facts
import ./notation

table mix_up_name(mix_up: MixUp) -> Str {
  :swapped_axes       => "swapped axes"
  :wrong_origin       => "a wrong origin"
  :miscounted_strides => "miscounted strides"
}

table packing_name(packing: Packing) -> Str {
  :plain  => "nothing"
  :halo   => "halo"
  :padded => "padding"
}

// Joins items as a sentence does: "a, b and c".
fn listed(items: [Text]) -> Text {
  if items.size < 2 { return items.join("") }
  "{items[..items.size - 1].join(", ")} and {items[items.size - 1]}"
}

pub fn mix_up_names(stated: Convention, theirs: Habit) -> Text {
  listed(theirs.mix_ups(stated).map(mix_up => "{mix_up_name(mix_up)}"))
}

pub fn answer_text(answer: Answer) -> Text {
  match answer {
    :positions(positions) => positions.map(position => "{position}").join(", ")
    :loops(loops) => loops.map(axis => axis.name).join(", ")
  }
}

pub fn headline(attempt: Attempt) -> Text {
  if attempt.verdict is :right { return "Right." }
  theirs = attempt.verdict.blamed() else return "Not quite."
  "That looks like {mix_up_names(attempt.question.stated, theirs)}."
}

pub fn sentences(attempt: Attempt) -> List<Text> {
  (asked, answer, stored) = (attempt.question, attempt.answer, attempt.question.layout())
  var said: List<Text> = [outcome(stored, answer)]
  if attempt.verdict is :unexplained { said.push("None of the usual mix-ups leads to that.") }
  if attempt.verdict.blamed() is some(theirs) {
    if theirs.forgets(asked.stated) {
      said.push("It looks as if the {packing_name(stored.packing)} was forgotten.")
    }

    opening = if theirs is :slip(_) { "You'd get that" } else { "You'd be right" }
    caveat = if theirs.stays_inside(asked) { "" } else { ", with no check on the bounds" }
    reason = condition(asked, theirs)
    said.push("{opening} if {reason}{caveat}.")

    // Two habits can read the same, as a square's size and its reverse do.
    others = diagnosis.runners_up(asked, answer, theirs).map(other => condition(asked, other))
    if others.first_where(other => other != reason) is some(runner_up) {
      said.push("You'd get the same answer if {runner_up}.")
    }
  }

  if stored.packing == :padded { said.push(leading_dimension(stored)) }
  said
}

pub fn leading_dimension(stored: Layout) -> Text {
  (run, length) = (facts.run_name(stored.order), stored.shape.length(stored.fastest()))
  "Each {run} has {length} elements, and the leading dimension is {stored.leading_dimension()}."
}

fn condition(asked: Question, theirs: Habit) -> Text {
  match theirs {
    :convention(reading) => convention_condition(asked, reading)
    :slip(made) => slip_condition(asked, made)
  }
}

fn slip_condition(asked: Question, made: Slip) -> Text {
  slowest = asked.layout().slowest_first()[0].name
  misread = notation.request_name(Habit.slip(made).restate(asked))
  match made {
    :forgotten_product => "two lengths weren't multiplied, "
      + "so that {slowest}'s stride were the length of j alone (a forgotten product)"
    :i_swapped_with_j => "i were swapped with j, as in {misread}"
    :j_swapped_with_k => "j were swapped with k, as in {misread}"
  }
}

// What would have to be different for their convention to be the true one.
fn convention_condition(asked: Question, theirs: Convention) -> Text {
  array = imagined_array(asked, theirs)
  order = facts.order_name(theirs.order).lower_ascii()
  listed(theirs.mistakes(asked.stated).map(part => match part {
    :order if theirs.transposes(asked.stated) =>
      "the indices were read backward (as in a {order} {array})"
    :order => "the storage were {order}"
    :first_index => "the indices began at {theirs.first_index}"
    :first_position => "memory were numbered from {theirs.first_position}"
    :sizing => "the strides were those of a {array}"
  }))
}

fn imagined_array(asked: Question, theirs: Convention) -> Text {
  imagined = theirs.layout(asked.extents)
  "{notation.size_name(imagined)} array" + match (imagined.packing, asked.stated.packing()) {
    (:halo, _) => " with a halo"
    (:padded, _) => " padded to a leading dimension of {imagined.leading_dimension()}"
    (:plain, :plain) => ""
    (:plain, stated) => " with no {packing_name(stated)}"
  }
}

// What an answer really reaches.
fn outcome(stored: Layout, answer: Answer) -> Text {
  match answer {
    :positions(positions) => "You picked {listed(contents(stored, positions))}."
    :loops(loops) => loop_outcome(stored, loops)
  }
}

fn contents(stored: Layout, positions: [Int]) -> List<Text> {
  elements = positions.filter_map(position => stored.element_at(position))
  names = elements.map(element => notation.element_name(stored, element))
  match positions.size - elements.size {
    0 => names
    1 => names + ["padding"]
    unused => names + ["{unused} positions of padding"]
  }
}

fn loop_outcome(stored: Layout, loops: [Axis]) -> Text {
  reads = route.of_loops(stored, loops)
  jumps = route.jumps(reads)
  if jumps > 0 {
    "Your loops jump on {jumps} of their {reads.size - 1} steps. In a large array, each jump can miss the cache."
  } else if reads[reads.size - 1] - reads[0] == reads.size - 1 {
    "Each read is next to the last, so every cache line is used in full."
  } else {
    "Your loops make no jumps. They never step backward, and only pass over the {packing_name(stored.packing)}."
  }
}

pub fn layout_summary(stored: Layout) -> Text {
  order = facts.order_name(stored.order).lower_ascii()
  numbering = if stored.first_position == 0 { "" } else { ", memory from 1" }
  packing = match stored.packing {
    :plain => ""
    :halo => " with a halo"
    :padded => " padded"
  }

  "{notation.size_name(stored)}{packing}, {order}, from {stored.first_index}{numbering}"
}

// The lines of arithmetic by which a habit reaches its answer.
pub fn worked_lines(asked: Question, followed: Habit) -> List<Text> {
  used = followed.arithmetic(asked)
  answer = answer_text(followed.answer_to(asked))
  reading = followed.reading_of(asked.stated)
  match asked.request {
    :locate(element) => [notation.working(used, element)]
    :slice(through, along) => [
      notation.working(used, through.moved(along, asked.slice_start(reading))),
      "in steps of {used.stride(along)}: {answer}",
    ]
    :loops => ["outer to inner: {answer}"]
  }
}
