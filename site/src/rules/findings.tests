import ../fixtures { column_major }

test "a mix-up that comes back and is skipped doesn't count as cleared" {
  var run = Drill(:c_only, 1)
  for number in 0..6 {
    reading = if number is 0 | 5 { column_major } else { run.question.stated }
    run.submit(run.question.answer_under(reading))
    run.advance(number)
  }

  run.skip_follow_up(1)
  expect run.closed.map(ended => ended.is_cleared()) == [true, false]
  expect standing(run, :swapped_axes) == :skipped and times_seen(run, :swapped_axes) == 2
}

test "a guess doesn't score, and isn't put down to any mix-up" {
  var run = Drill(:c_only, 1)
  for number in 0..5 {
    run.submit(run.question.right_answer())
    run.advance(number)
  }

  run.submit(:loops([:j, :i, :k]))
  expect run.reviewed()?.verdict is some(:unexplained) and score(run) == 5
  expect MixUp.all.all(
    mix_up => times_seen(run, mix_up) == 0 and standing(run, mix_up) == :never_seen
  )
}
