import ../fixtures { Saved, column_major, each_of, element_in_c, explorable, quiz_on, solid_in_c }
import ./convention { Extents, MixUp, c }
import ./layout { Axis, Element, Order }
import ./moves {
  answer_as, answer_rightly, answer_with, conventions_stated, guess, questions_asked, scattered,
  starting_on, stumble, wrong_answers,
}
import ./question { Kind }
import ./slip { Slip }

test "someone who makes no mistakes gets the twelve lessons and no more" {
  var drill = Drill(:both, 1)
  answer_rightly(edit drill, 12)
  expect drill.phase == :finished and drill.closed.is_empty()
  expect conventions_stated(drill) == Course.both.lessons().map(topic => topic.stated)
}

test "a mix-up is followed by its own convention and the stated one, in turn" {
  var drill = Drill(:both, 1)
  answer_as(edit drill, column_major)
  answer_rightly(edit drill, 4)
  expect conventions_stated(drill) == [c, column_major, c, column_major, c]
  expect questions_asked(drill).map(asked => asked.kind())
    == [:locate, :locate, :locate, :slice, :slice]
  expect drill.follow_up is none and drill.closed.map(ended => ended.is_cleared()) == [true]
  expect drill.lessons_answered().size == 1 and drill.question.kind() == :slice
}

test "someone who keeps to one convention never clears the follow-up" {
  habit = each(c, column_major)
  var drill = Drill(:both, 1)
  answer_as(edit drill, column_major)
  for _ in 0..20 { answer_as(edit drill, habit) }
  expect drill.follow_up?.turn == 20 and drill.waiting.is_empty()
}

type Miss = guess | relapse | new_mix_up

test "any wrong answer starts the four in a row again" {
  (miss, right_first) = (each(Miss.guess, Miss.relapse, Miss.new_mix_up), each(0..4))
  var drill = Drill(:both, 1)
  answer_as(edit drill, column_major)
  answer_rightly(edit drill, right_first)
  expect drill.follow_up?.streak == right_first

  (asked, rival) = (drill.question, drill.follow_up?.rival() else panic("there's no follow-up"))
  drill.submit(match miss {
    :guess => guess(asked)
    :relapse => rival.answer_to(asked)
    :new_mix_up => asked.answer_under(Convention { ..asked.stated, first_position: 1 })
  })

  expect drill.phase == :answered and drill.waiting.is_empty() == (miss != :new_mix_up)
  drill.advance(1)

  for streak in 0..4 {
    expect drill.follow_up?.streak == streak and drill.closed.is_empty()
    answer_rightly(edit drill, 1)
  }

  expect drill.closed.map(ended => ended.is_cleared()) == [true]
}

test "a miss after two right loops goes back to loops, and then on to elements" {
  var drill = Drill(:fortran_only, each(0..5))
  answer_rightly(edit drill, 2)
  answer_as(edit drill, c)
  var orders = [Order.row_major, :column_major]
  if each(true, false) {
    answer_rightly(edit drill, 2)
    expect drill.question.kind() == :locate
    drill.submit(guess(drill.question))
    drill.advance(1)
    orders.reverse()
  }

  for kind in [Kind.loops, :locate] {
    for order in orders {
      expect drill.question.kind() == kind and drill.question.stated.order == order
      expect drill.closed.is_empty()
      answer_rightly(edit drill, 1)
    }
  }

  expect drill.closed.map(ended => ended.is_cleared()) == [true]
}

// Each number is how many right answers come before a miss.
type Streak = Int where 0 <= it <= 3
type Stumbles = List<Streak> where it.size <= 4

test "the four that clear a follow-up are two of the missed kind, and two of the next" (
  missed: Topic,
  theirs: Habit,
  stumbles: Stumbles,
) {
  set_time_limit(120s)
  if missed.dimensions == 3 and missed.stated.packing() != :plain { return }
  can_be_blamed = match theirs {
    :convention(reading) => reading != missed.stated
      and reading.is_tried_for(missed.stated)
      and diagnosis.is_believable(theirs, missed.stated)
    :slip(_) => missed.dimensions == 3 and missed.kind != :loops
  }

  if not can_be_blamed { return }
  current = FollowUp { missed, subject: theirs }
  var drill =
    json.decode<Drill>(json.encode(Saved { question: current.question([], 1), follow_up: current }))

  for streak in stumbles {
    answer_rightly(edit drill, streak)
    drill.submit(wrong_answers(drill.question)[0])
    drill.advance(streak)
  }

  next: Kind = match missed.kind {
    :locate => :slice
    :slice if theirs is :convention(_) => :loops
    :slice | :loops => :locate
  }

  for kind in [missed.kind, missed.kind, next, next] {
    expect drill.closed.is_empty()

    // Left to itself, the picker gives this kind, or an element if the kind can't be asked.
    (topic, rival) =
      (Topic { ..missed, kind, stated: drill.question.stated }, drill.follow_up?.rival())
    expect drill.question.kind()
      == diagnostic.pick(topic, rival else panic("there's no follow-up"), [], 1).kind()
    answer_rightly(edit drill, 1)
  }

  expect drill.closed.map(ended => ended.is_cleared()) == [true]
}

test "a second mix-up waits until the first follow-up is over" {
  var drill = Drill(:both, 1)
  answer_as(edit drill, column_major)
  second = Convention { ..column_major, first_position: 1 }
  answer_as(edit drill, second)
  expect drill.question.stated == c
  drill.skip_follow_up(1)
  expect drill.question.stated == second
  expect drill.closed.map(ended => ended.is_cleared()) == [false]
}

test "someone who's known to count everything from 1 doesn't get the next lesson right that way" {
  from_one = Convention { ..c, first_index: 1, first_position: 1 }
  asked = Question { ..element_in_c, extents: Extents { first: 6, second: 4 } }
  var drill = starting_on(asked)
  answer_as(edit drill, from_one)
  expect drill.follow_up?.subject == Habit.convention(from_one)
  drill.skip_follow_up(each(0..10))
  expect drill.question.answer_under(from_one) != drill.question.right_answer()
}

// Counts the indices and memory from 1, and gives the names that the answer is called by.
fn count_from_one(edit drill: Drill) -> List<MixUp> {
  stated = drill.question.stated
  answer_as(edit drill, Convention { ..stated, first_index: 1, first_position: 1 })
  drill.attempts.last()?.verdict.blamed()?.mix_ups(stated) else []
}

test "counting everything from 1 is a wrong origin in the first lesson, and again in the slice" {
  set_time_limit(120s)
  seed = each(0..50)
  var drill = Drill(each(Course.both, Course.halos_and_padding), seed)
  expect count_from_one(edit drill) == [:wrong_origin]
  answer_rightly(edit drill, 3)
  drill.submit(drill.question.right_answer())
  drill.advance(seed)
  expect drill.follow_up is none and drill.question.kind() == :slice
  expect count_from_one(edit drill) == [:wrong_origin]
}

test "after a right answer to the first lesson, the slice can be a column or a row" {
  var axes = Set<Axis>()
  for seed in 0..20 {
    var drill = Drill(:both, seed)
    drill.submit(drill.question.right_answer())
    drill.advance(seed)
    if drill.question.request is :slice(_, along) { axes.add(along) }
  }

  expect axes.has(:i) and axes.has(:j)
}

test "a quiz on column-major 5 × 4 calls counting everything from 1 a wrong origin" {
  extents = Extents { first: 5, second: 4 }
  var drill = Drill(quiz_on(column_major, extents), each(0..20))
  expect drill.question.request != :locate(Element { i: 1, j: 2 })
  expect count_from_one(edit drill) == [:wrong_origin]
  first = drill.attempts[0]
  expect first.answer.picked() == first.question.right_answer().picked().map(right => right - 5)
  answer_rightly(edit drill, 6)
  expect drill.lessons_answered().map(attempt => attempt.question.extents)
    == [extents, extents, extents]
}

// The seventh lesson on halos and padding is a padded C element. Each one that would name the habit
// is got right by a part of what has been blamed: a halo's stride, with memory numbered from 1.
test "someone who always counts everything from 1 is told so wherever a course's rules allow" {
  set_time_limit(120s)
  (choice, expected): (Course, List<Int>) =
    each((Course.both, List<Int>()), (Course.halos_and_padding, [7]))
  seed = each(0..10)
  var drill = Drill(choice, seed), misnamed = List<Int>()
  while drill.phase != :finished {
    if drill.question.kind() == :loops {
      answer_rightly(edit drill, 1)
      continue
    }

    if count_from_one(edit drill) != [:wrong_origin] {
      misnamed.push(drill.lessons_answered().size)
    }

    drill.skip_follow_up(seed)
  }

  expect misnamed == expected
}

test "a quiz keeps its lengths where no question of that size names counting everything from 1" {
  extents = Extents { first: 3, second: 5 }
  var drill = Drill(quiz_on(column_major, extents), each(0..5))
  expect drill.question.extents == extents and count_from_one(edit drill) != [:wrong_origin]
}

test "a slip in a slice is followed up with slices, and then with elements" {
  var drill =
    starting_on(Question { ..solid_in_c, request: :slice(Element { i: 2, j: 1, k: 0 }, :k) })
  answer_with(edit drill, :slip(:i_swapped_with_j))
  answer_rightly(edit drill, 4)
  expect questions_asked(drill).map(asked => asked.kind())
    == [:slice, :slice, :slice, :locate, :locate]
  expect conventions_stated(drill) == [c, c, c, c, c] and drill.follow_up is none
}

test "a slip in a convention's follow-up waits, and keeps the convention that it was made in" {
  var drill = starting_on(Question { ..solid_in_c, request: :locate(Element { i: 2, j: 1, k: 1 }) })
  answer_with(edit drill, :convention(column_major))
  answer_with(edit drill, :slip(:forgotten_product))
  expect drill.question.stated == c and drill.waiting.size == 1
  answer_rightly(edit drill, 8)
  expect conventions_stated(drill)[2..]
    == [c, column_major, c, column_major, column_major, column_major, column_major, column_major]
  expect drill.closed.map(ended => ended.subject)
    == [:convention(column_major), :slip(:forgotten_product)]
}

test "other mix-ups in a slip's follow-up wait their turn, once each" {
  from_one = Habit.convention(Convention { ..c, first_position: 1 })
  swap = Habit.slip(:j_swapped_with_k)
  var drill = starting_on(solid_in_c)
  answer_with(edit drill, :slip(:forgotten_product))
  for theirs in [from_one, swap, from_one, swap] {
    // The follow-up may ask something that another mix-up gets right, such as A[1][1][1].
    while not theirs.is_exposed_by(drill.question) {
      answer_with(edit drill, :slip(:forgotten_product))
    }

    answer_with(edit drill, theirs)
  }

  expect drill.waiting.map(next => next.subject) == [from_one, swap]
}

test "someone who keeps to a slip gets no 3D element or slice right, and none of its follow-up" {
  (theirs, seed) = (each_of(habit.slips), each(0..5))
  var drill = Drill(:both, seed), caught = 0
  while drill.phase != :finished {
    if not drill.question.is_open_to_slips()
        or not drill.question.accepts(theirs.answer_to(drill.question)) {
      answer_rightly(edit drill, 1)
      continue
    }

    drill.submit(theirs.answer_to(drill.question))
    drill.advance(seed)
    caught += 1
    rival = drill.follow_up?.subject else panic("there's no follow-up")
    expect rival.mix_ups(drill.question.stated) == theirs.mix_ups(drill.question.stated)
    if rival == theirs {
      for _ in 0..6 { answer_with(edit drill, theirs) }
      expect drill.follow_up?.streak == 0 and drill.waiting.is_empty()
    }

    drill.skip_follow_up(seed)
  }

  expect caught >= 3
}

test "answering or going on twice does no more than doing it once" {
  var drill = Drill(:both, 1)
  drill.submit(drill.question.right_answer())
  drill.submit(drill.question.answer_under(column_major))
  drill.advance(1)
  drill.advance(2)
  expect drill.attempts.size == 1 and drill.question.kind() == :slice
}

test "after any run of guesses, right answers reach the end" {
  seed = each(0..40)
  var drill = Drill([Course.both, :c_only, :fortran_only][seed % 3], seed)
  for step in 0..40 {
    stumble(edit drill, scattered(convention.plain, seed, step), step)
  }

  for _ in 0..200 {
    if drill.phase != :finished { answer_rightly(edit drill, 1) }
  }

  expect drill.phase == :finished and drill.closed.all(ended => ended.is_cleared())
  expect drill.lessons_answered().size == drill.course.lessons().size
}

fn loads(saved: Saved) -> Bool { json.try_decode<Drill>(json.encode(saved)) is not none }

fn picking(position: Int, verdict: Verdict) -> Attempt {
  Attempt { question: element_in_c, answer: :positions([position]), verdict, is_lesson: true }
}

fn loads_answer(position: Int, verdict: Verdict) -> Bool {
  loads(Saved { attempts: [picking(position, verdict)], phase: :answered })
}

test loads_answer {
  11, :right                               => true
  5, :right                                => false
  5, :explained(:convention(column_major)) => true
  6, :explained(:convention(column_major)) => false
  11, :explained(:convention(c))           => false
  0, :unexplained                          => true
  11, :unexplained                         => false
  42, :unexplained                         => false
}

test "saved feedback has to be about the question that's shown" {
  other = Question { ..element_in_c, request: :loops }
  expect not loads(Saved { question: other, attempts: [picking(11, :right)], phase: :answered })
  expect loads(Saved { question: other, attempts: [picking(11, :right)], phase: :asking })
}

test "an earlier question has to be inside its array too" {
  outside = Question { ..element_in_c, request: :locate(Element { i: 7, j: 7 }) }
  attempt = Attempt { ..picking(0, :unexplained), question: outside }
  expect not loads(Saved { attempts: [attempt] })
}

test "a saved streak has to have its right answers" {
  theirs = Question { ..element_in_c, stated: column_major }
  (position, verdict, streak, is_loaded) = each(
    (5, Verdict.right, 1, true),
    (5, Verdict.right, 2, false),
    (0, Verdict.unexplained, 0, true),
    (0, Verdict.unexplained, 1, false),
  )
  attempts: List<Attempt> = [
    picking(5, :explained(:convention(column_major))),
    Attempt { ..picking(position, verdict), question: theirs },
  ]
  missed = Topic { kind: :locate, dimensions: 2, stated: c }
  current = FollowUp { missed, subject: :convention(column_major), turn: 1, streak }
  expect loads(Saved { attempts, follow_up: current }) == is_loaded
}

test "a saved slip has to give the answer, in three dimensions" {
  (asked, position, is_loaded) =
    each((solid_in_c, 9, true), (solid_in_c, 10, false), (element_in_c, 11, false))
  attempt = Attempt { ..picking(position, :explained(:slip(:forgotten_product))), question: asked }
  expect loads(Saved { question: asked, attempts: [attempt], phase: :answered }) == is_loaded
}

test "a slip's saved follow-up has to ask something that the slip gets wrong" {
  (made, is_loaded) = each((Slip.j_swapped_with_k, true), (Slip.i_swapped_with_j, false))
  current = FollowUp {
    missed: Topic { kind: :locate, dimensions: 3, stated: c },
    subject: :slip(made),
  }

  expect loads(Saved { question: solid_in_c, follow_up: current }) == is_loaded
}

test "after any run of mix-ups about halos and padding, right answers reach the end" {
  set_time_limit(120s)
  seed = each(0..40)
  var drill = Drill(:halos_and_padding, seed)
  for step in 0..60 {
    stumble(edit drill, scattered(convention.all, seed, step), step, skip_every: 3)
  }

  while drill.phase != :finished { answer_rightly(edit drill, 1) }
  expect drill.lessons_answered().size == 12
  expect questions_asked(drill).all(asked => asked.layout().positions().size <= 36)
  expect json.decode<Drill>(json.encode(drill)) == drill
}

test "someone who always forgets the halo or padding gets no element or slice with one right" {
  seed = each(0..10)
  var drill = Drill(:halos_and_padding, seed), caught = 0
  while drill.phase != :finished {
    if drill.question.kind() == :loops {
      answer_rightly(edit drill, 1)
      continue
    }

    stated = drill.question.stated
    plain = Convention { ..stated, sizing: :as_written }
    answer_with(edit drill, :convention(plain))
    caught += 1
    for _ in 0..4 {
      expect drill.question.stated == plain
      answer_rightly(edit drill, 1)
      expect drill.question.stated == stated
      answer_with(edit drill, :convention(plain))
    }

    expect drill.follow_up?.streak == 0 and drill.waiting.is_empty()
    drill.skip_follow_up(seed)
  }

  expect caught == 8
}

test "after any run of mix-ups, a quiz has asked three lessons in its own layout" {
  set_time_limit(120s)
  (stated, dimensions) = each_of(explorable())
  seed = each(0..25)
  extents = Extents {
    first: 2 + seed % 5,
    second: 2 + seed / 5,
    third: if dimensions == 3 { 3 } else { none },
  }

  var drill = Drill(quiz_on(stated, extents), seed)
  for step in 0..20 {
    stumble(edit drill, scattered(convention.all, seed, step), step, skip_every: 3)
    expect json.decode<Drill>(json.encode(drill)) == drill
  }

  while drill.phase != :finished { answer_rightly(edit drill, 1) }
  lessons = drill.lessons_answered().map(attempt => attempt.question)
  expect lessons.map(asked => asked.kind()) == [:locate, :slice, :loops]
  expect lessons.all(
    asked => asked.stated == stated and asked.layout().shape.axes().size == dimensions
  )
}

test "a quiz's follow-ups choose their own sizes, and its lessons go back to its own" {
  extents = Extents { first: 2, second: 3 }
  var drill = Drill(quiz_on(c, extents), each(0..10))
  answer_as(edit drill, column_major)
  answer_rightly(edit drill, 6)
  expect questions_asked(drill).map(asked => asked.extents == extents)
    == [false, false, false, false, false, true, true]
}

data SavedCourse is Json { course: Course }

fn loads_quiz(sizing: Str, first_position: Int, third: Str) -> Bool {
  json.try_decode<SavedCourse>("""
    \{"course":\{"quiz":\{"extents":\{"first":3,"second":4,"third":{third}},
    "stated":\{"order":"row_major","first_index":0,"first_position":{first_position},"sizing":"{sizing}"}}}}
    """)
    is not none
}

// Some other layouts have no lessons.
test loads_quiz {
  "as_written", 0, "3"     => true
  "padded", 0, "null"      => true
  "padded", 0, "3"         => false
  "with_halo", 0, "3"      => false
  "one_shorter", 0, "null" => false
  "as_written", 1, "null"  => false
}

test "a saved quiz's lessons have to be laid out as its array is" {
  (stated, is_loaded) = each((c, true), (column_major, false))
  quiz = quiz_on(stated, element_in_c.extents)
  expect loads(Saved { course: quiz }) == is_loaded
  expect loads(Saved { course: quiz, attempts: [picking(11, :right)], phase: :finished })
    == is_loaded
}
