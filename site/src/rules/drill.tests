import ../fixtures { column_major, each_of }
import ./moves {
  answer_rightly, answer_with, conventions_stated, questions_asked, scattered, stumble,
}

test "someone who makes no mistakes gets the twelve lessons and no more" {
  var drill = Drill(:both, 1)
  answer_rightly(edit drill, 12)
  expect drill.phase == :finished and drill.closed.is_empty()
  expect conventions_stated(drill) == Course.both.lessons().map(topic => topic.stated)
}

test "someone who keeps to a slip gets no 3D element or slice right, and none of its follow-up" {
  (theirs, seed) = (each_of(habit.slips), each(0..5))
  var drill = Drill(:both, seed), caught = 0
  while drill.phase != :finished {
    if not drill.question.is_open_to_slips()
        or not drill.question.accepts(theirs.answer_to(drill.question)) {
      answer_rightly(edit drill, 1)
      continue
    }

    drill.submit(theirs.answer_to(drill.question))
    drill.advance(seed)
    caught += 1
    rival = drill.follow_up?.subject else panic("there's no follow-up")
    expect rival.mix_ups(drill.question.stated) == theirs.mix_ups(drill.question.stated)
    if rival == theirs {
      for _ in 0..6 { answer_with(edit drill, theirs) }
      expect drill.follow_up?.streak == 0 and drill.waiting.is_empty()
    }

    drill.skip_follow_up(seed)
  }

  expect caught >= 3
}

test "answering or going on twice does no more than doing it once" {
  var drill = Drill(:both, 1)
  drill.submit(drill.question.right_answer())
  drill.submit(drill.question.answer_under(column_major))
  drill.advance(1)
  drill.advance(2)
  expect drill.attempts.size == 1 and drill.question.kind() == :slice
}

test "after any run of guesses, right answers reach the end" {
  seed = each(0..40)
  var drill = Drill([Course.both, :c_only, :fortran_only][seed % 3], seed)
  for step in 0..40 {
    stumble(edit drill, scattered(convention.plain, seed, step), step)
  }

  for _ in 0..200 {
    if drill.phase != :finished { answer_rightly(edit drill, 1) }
  }

  expect drill.phase == :finished and drill.closed.all(ended => ended.is_cleared())
  expect drill.lessons_answered().size == drill.course.lessons().size
}

test "after any run of mix-ups about halos and padding, right answers reach the end" {
  set_time_limit(120s)
  seed = each(0..40)
  var drill = Drill(:halos_and_padding, seed)
  for step in 0..60 {
    stumble(edit drill, scattered(convention.all, seed, step), step, skip_every: 3)
  }

  while drill.phase != :finished { answer_rightly(edit drill, 1) }
  expect drill.lessons_answered().size == 12
  expect questions_asked(drill).all(asked => asked.layout().positions().size <= 36)
  expect json.decode<Drill>(json.encode(drill)) == drill
}

test "someone who always forgets the halo or padding gets no element or slice with one right" {
  seed = each(0..10)
  var drill = Drill(:halos_and_padding, seed), caught = 0
  while drill.phase != :finished {
    if drill.question.kind() == :loops {
      answer_rightly(edit drill, 1)
      continue
    }

    stated = drill.question.stated
    plain = Convention { ..stated, sizing: :as_written }
    answer_with(edit drill, :convention(plain))
    caught += 1
    for _ in 0..4 {
      expect drill.question.stated == plain
      answer_rightly(edit drill, 1)
      expect drill.question.stated == stated
      answer_with(edit drill, :convention(plain))
    }

    expect drill.follow_up?.streak == 0 and drill.waiting.is_empty()
    drill.skip_follow_up(seed)
  }

  expect caught == 8
}
