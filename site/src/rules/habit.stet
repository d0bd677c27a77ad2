// All that a wrong answer can be put down to.
import ./arithmetic { Arithmetic }
import ./convention { Convention, MixUp }
import ./question { Answer, Question }
import ./slip { Slip }

// A slip follows the stated convention in everything else, so it never comes with another mistake.
pub type Habit = convention(Convention) | slip(Slip)

pub const slips: List<Habit> = Slip.all.map(made => Habit.slip(made))
pub const all: List<Habit> = convention.all.map(reading => Habit.convention(reading)) + slips

// The convention that someone with this habit follows.
pub fn Habit.reading_of(self, stated: Convention) -> Convention {
  if self is :convention(reading) { reading } else { stated }
}

pub fn Habit.mistake_count(self, stated: Convention) -> Int {
  match self {
    :convention(reading) => reading.mistakes(stated).size
    :slip(_) => 1
  }
}

pub fn Habit.mix_ups(self, stated: Convention) -> List<MixUp> {
  match self {
    :convention(reading) => stated.mix_ups(reading)
    :slip(made) => [made.mix_up]
  }
}

// Whether its only miscount is to leave out the stated halo or padding.
pub fn Habit.forgets(self, stated: Convention) -> Bool {
  self is :convention(reading) and reading.forgets(stated)
}

pub fn Habit.arithmetic(self, asked: Question) -> Arithmetic {
  match self {
    :convention(reading) => Arithmetic { layout: reading.layout(asked.extents) }
    :slip(made) if asked.is_open_to_slips() => Arithmetic { layout: asked.layout(), slip: made }
    :slip(_) => Arithmetic { layout: asked.layout() }
  }
}

// A slip makes no difference to loops, or in two dimensions.
pub fn Habit.answer_to(self, asked: Question) -> Answer {
  match self {
    :convention(reading) => asked.answer_under(reading)
    :slip(_) if asked.is_open_to_slips() =>
      :positions(asked.targets().map(element => @arithmetic(asked).position_of(element)))
    :slip(_) => asked.right_answer()
  }
}

// The question as someone with this habit understands it.
pub fn Habit.restate(self, asked: Question) -> Question {
  match self {
    :convention(reading) => Question { ..asked, stated: reading }
    :slip(made) => Question {
      ..asked,
      request: match asked.request {
        :locate(element) => :locate(made.misread(element))
        :slice(through, along) => :slice(made.misread(through), made.place_of(along))
        :loops => :loops
      },
    }
  }
}

// Whether all that they look for is inside the array that they imagine.
pub fn Habit.stays_inside(self, asked: Question) -> Bool {
  match self {
    :convention(reading) => asked.makes_sense_under(reading)
    :slip(made) => asked.targets().all(element => asked.layout().has(made.misread(element)))
  }
}

// Whether someone who has this habit, or just some parts of it, is sure to get a question wrong.
pub fn Habit.is_exposed_by(self, asked: Question) -> Bool {
  claim if result { @answer_to(asked) != asked.right_answer() }

  match self {
    :convention(reading) => asked.exposes(reading)
    :slip(_) => @answer_to(asked) != asked.right_answer()
  }
}

pub proof fn none_is_left_out(theirs: Habit) {
  claim all.has(theirs)

  match theirs {
    :convention(reading) => convention.none_is_left_out(reading)
    :slip(made) => prove all[convention.all.size + Int(made)] == theirs
  }
}

// Other claims and the code both go through a Habit's methods, so these say what they come to.
pub proof fn a_convention_is_itself(asked: Question, reading: Convention) {
  spec theirs = Habit.convention(reading)
  claim theirs.answer_to(asked) == asked.answer_under(reading)
  claim theirs.is_exposed_by(asked) == asked.exposes(reading)
  claim theirs.mistake_count(asked.stated) == reading.mistakes(asked.stated).size
}

pub proof fn a_slip_is_one_mistake_in_the_stated_array(asked: Question, made: Slip) {
  require asked.extents.third is not none and asked.request is not :loops

  spec theirs = Habit.slip(made)
  spec used = Arithmetic { layout: asked.layout(), slip: made }
  claim theirs.answer_to(asked) == :positions(asked.targets().map(at => used.position_of(at)))
  claim theirs.mistake_count(asked.stated) == 1
  claim theirs.mix_ups(asked.stated)
    == [if made == :forgotten_product { MixUp.miscounted_strides } else { :swapped_axes }]
}
