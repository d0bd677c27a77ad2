import json
import ../fixtures { Saved, column_major, element_in_halo, slice_in_halo, solid_in_c }
import ./convention { c }
import ./diagnosis
import ./drill { Drill }
import ./layout { Element, Order }
import ./moves {
  answer_as, answer_rightly, answer_with, conventions_stated, guess, questions_asked, starting_on,
  wrong_answers,
}

test "a mix-up is followed by its own convention and the stated one, in turn" {
  var drill = Drill(:both, 1)
  answer_as(edit drill, column_major)
  answer_rightly(edit drill, 4)
  expect conventions_stated(drill) == [c, column_major, c, column_major, c]
  expect questions_asked(drill).map(asked => asked.kind())
    == [:locate, :locate, :locate, :slice, :slice]
  expect drill.follow_up is none and drill.closed.map(ended => ended.is_cleared()) == [true]
  expect drill.lessons_answered().size == 1 and drill.question.kind() == :slice
}

test "someone who keeps to one convention never clears the follow-up" {
  habit = each(c, column_major)
  var drill = Drill(:both, 1)
  answer_as(edit drill, column_major)
  for _ in 0..20 { answer_as(edit drill, habit) }
  expect drill.follow_up?.turn == 20 and drill.waiting.is_empty()
}

type Miss = guess | relapse | new_mix_up

test "any wrong answer starts the four in a row again" {
  (miss, right_first) = (each(Miss.guess, Miss.relapse, Miss.new_mix_up), each(0..4))
  var drill = Drill(:both, 1)
  answer_as(edit drill, column_major)
  answer_rightly(edit drill, right_first)
  expect drill.follow_up?.streak == right_first

  (asked, rival) = (drill.question, drill.follow_up?.rival() else panic("there's no follow-up"))
  drill.submit(match miss {
    :guess => guess(asked)
    :relapse => rival.answer_to(asked)
    :new_mix_up => asked.answer_under(Convention { ..asked.stated, first_position: 1 })
  })

  expect drill.phase == :answered and drill.waiting.is_empty() == (miss != :new_mix_up)
  drill.advance(1)

  for streak in 0..4 {
    expect drill.follow_up?.streak == streak and drill.closed.is_empty()
    answer_rightly(edit drill, 1)
  }

  expect drill.closed.map(ended => ended.is_cleared()) == [true]
}

test "a miss after two right loops goes back to loops, and then on to elements" {
  var drill = Drill(:fortran_only, each(0..5))
  answer_rightly(edit drill, 2)
  answer_as(edit drill, c)
  var orders = [Order.row_major, :column_major]
  if each(true, false) {
    answer_rightly(edit drill, 2)
    expect drill.question.kind() == :locate
    drill.submit(guess(drill.question))
    drill.advance(1)
    orders.reverse()
  }

  for kind in [Kind.loops, :locate] {
    for order in orders {
      expect drill.question.kind() == kind and drill.question.stated.order == order
      expect drill.closed.is_empty()
      answer_rightly(edit drill, 1)
    }
  }

  expect drill.closed.map(ended => ended.is_cleared()) == [true]
}

// Each number is how many right answers come before a miss.
type Streak = Int where 0 <= it <= 3
type Stumbles = List<Streak> where it.size <= 4

test "the four that clear a follow-up are two of the missed kind, and two of the next" (
  missed: Topic,
  theirs: Habit,
  stumbles: Stumbles,
) {
  set_time_limit(120s)
  if missed.dimensions == 3 and missed.stated.packing() != :plain { return }
  can_be_blamed = match theirs {
    :convention(reading) => reading != missed.stated
      and reading.is_tried_for(missed.stated)
      and diagnosis.is_believable(theirs, missed.stated)
    :slip(_) => missed.dimensions == 3 and missed.kind != :loops
  }

  if not can_be_blamed { return }
  current = FollowUp { missed, subject: theirs }
  var drill =
    json.decode<Drill>(json.encode(Saved { question: current.question([], 1), follow_up: current }))

  for streak in stumbles {
    answer_rightly(edit drill, streak)
    drill.submit(wrong_answers(drill.question)[0])
    drill.advance(streak)
  }

  next: Kind = match missed.kind {
    :locate => :slice
    :slice if theirs is :convention(_) => :loops
    :slice | :loops => :locate
  }

  for kind in [missed.kind, missed.kind, next, next] {
    expect drill.closed.is_empty()

    // Left to itself, the picker gives this kind, or an element if the kind can't be asked.
    (topic, rival) =
      (Topic { ..missed, kind, stated: drill.question.stated }, drill.follow_up?.rival())
    expect drill.question.kind()
      == diagnostic.pick(topic, rival else panic("there's no follow-up"), [], 1).kind()
    answer_rightly(edit drill, 1)
  }

  expect drill.closed.map(ended => ended.is_cleared()) == [true]
}

test "a second mix-up waits until the first follow-up is over" {
  var drill = Drill(:both, 1)
  answer_as(edit drill, column_major)
  second = Convention { ..column_major, first_position: 1 }
  answer_as(edit drill, second)
  expect drill.question.stated == c
  drill.skip_follow_up(1)
  expect drill.question.stated == second
  expect drill.closed.map(ended => ended.is_cleared()) == [false]
}

test "a slip in a slice is followed up with slices, and then with elements" {
  var drill =
    starting_on(Question { ..solid_in_c, request: :slice(Element { i: 2, j: 1, k: 0 }, :k) })
  answer_with(edit drill, :slip(:i_swapped_with_j))
  answer_rightly(edit drill, 4)
  expect questions_asked(drill).map(asked => asked.kind())
    == [:slice, :slice, :slice, :locate, :locate]
  expect conventions_stated(drill) == [c, c, c, c, c] and drill.follow_up is none
}

test "a slip in a convention's follow-up waits, and keeps the convention that it was made in" {
  var drill = starting_on(Question { ..solid_in_c, request: :locate(Element { i: 2, j: 1, k: 1 }) })
  answer_with(edit drill, :convention(column_major))
  answer_with(edit drill, :slip(:forgotten_product))
  expect drill.question.stated == c and drill.waiting.size == 1
  answer_rightly(edit drill, 8)
  expect conventions_stated(drill)[2..]
    == [c, column_major, c, column_major, column_major, column_major, column_major, column_major]
  expect drill.closed.map(ended => ended.subject)
    == [:convention(column_major), :slip(:forgotten_product)]
}

test "other mix-ups in a slip's follow-up wait their turn, once each" {
  from_one = Habit.convention(Convention { ..c, first_position: 1 })
  swap = Habit.slip(:j_swapped_with_k)
  var drill = starting_on(solid_in_c)
  answer_with(edit drill, :slip(:forgotten_product))
  for theirs in [from_one, swap, from_one, swap] {
    // The follow-up may ask something that another mix-up gets right, such as A[1][1][1].
    while not theirs.is_exposed_by(drill.question) {
      answer_with(edit drill, :slip(:forgotten_product))
    }

    answer_with(edit drill, theirs)
  }

  expect drill.waiting.map(next => next.subject) == [from_one, swap]
}

test "the same slip in another convention gets a follow-up of its own" {
  var drill = starting_on(Question { ..solid_in_c, request: :locate(Element { i: 2, j: 1, k: 1 }) })
  answer_with(edit drill, :convention(column_major))
  for _ in 0..2 { answer_with(edit drill, :slip(:forgotten_product)) }
  expect drill.waiting.map(next => next.missed.stated) == [column_major, c]
}

test "a forgotten halo's follow-up from 0 is all elements" {
  var drill = starting_on(each(element_in_halo, slice_in_halo))
  answer_with(edit drill, :convention(Convention { ..drill.question.stated, sizing: :as_written }))
  answer_rightly(edit drill, 4)
  expect questions_asked(drill)[1..].all(asked => asked.kind() == :locate)
    and drill.closed.size == 1
}
