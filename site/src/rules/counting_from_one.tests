import ../fixtures { column_major, element_in_c, quiz_on }
import ./convention { Extents, MixUp, c }
import ./course { Course }
import ./drill { Drill }
import ./habit { Habit }
import ./layout { Axis, Element }
import ./moves { answer_as, answer_rightly, starting_on }

// Counts the indices and memory from 1, and gives the names that the answer is called by.
fn count_from_one(edit drill: Drill) -> List<MixUp> {
  stated = drill.question.stated
  answer_as(edit drill, Convention { ..stated, first_index: 1, first_position: 1 })
  drill.attempts.last()?.verdict.blamed()?.mix_ups(stated) else []
}

test "someone who's known to count everything from 1 doesn't get the next lesson right that way" {
  from_one = Convention { ..c, first_index: 1, first_position: 1 }
  asked = Question { ..element_in_c, extents: Extents { first: 6, second: 4 } }
  var drill = starting_on(asked)
  answer_as(edit drill, from_one)
  expect drill.follow_up?.subject == Habit.convention(from_one)
  drill.skip_follow_up(each(0..10))
  expect drill.question.answer_under(from_one) != drill.question.right_answer()
}

test "counting everything from 1 is a wrong origin in the first lesson, and again in the slice" {
  set_time_limit(120s)
  seed = each(0..50)
  var drill = Drill(each(Course.both, Course.halos_and_padding), seed)
  expect count_from_one(edit drill) == [:wrong_origin]
  answer_rightly(edit drill, 3)
  drill.submit(drill.question.right_answer())
  drill.advance(seed)
  expect drill.follow_up is none and drill.question.kind() == :slice
  expect count_from_one(edit drill) == [:wrong_origin]
}

test "after a right answer to the first lesson, the slice can be a column or a row" {
  var axes = Set<Axis>()
  for seed in 0..20 {
    var drill = Drill(:both, seed)
    drill.submit(drill.question.right_answer())
    drill.advance(seed)
    if drill.question.request is :slice(_, along) { axes.add(along) }
  }

  expect axes.has(:i) and axes.has(:j)
}

// The seventh lesson on halos and padding is a padded C element. Each one that would name the habit
// is got right by a part of what has been blamed: a halo's stride, with memory numbered from 1.
test "someone who always counts everything from 1 is told so wherever a course's rules allow" {
  set_time_limit(120s)
  (choice, expected): (Course, List<Int>) =
    each((Course.both, List<Int>()), (Course.halos_and_padding, [7]))
  seed = each(0..10)
  var drill = Drill(choice, seed), misnamed = List<Int>()
  while drill.phase != :finished {
    if drill.question.kind() == :loops {
      answer_rightly(edit drill, 1)
      continue
    }

    if count_from_one(edit drill) != [:wrong_origin] {
      misnamed.push(drill.lessons_answered().size)
    }

    drill.skip_follow_up(seed)
  }

  expect misnamed == expected
}

test "a quiz on column-major 5 × 4 calls counting everything from 1 a wrong origin" {
  extents = Extents { first: 5, second: 4 }
  var drill = Drill(quiz_on(column_major, extents), each(0..20))
  expect drill.question.request != :locate(Element { i: 1, j: 2 })
  expect count_from_one(edit drill) == [:wrong_origin]
  first = drill.attempts[0]
  expect first.answer.picked() == first.question.right_answer().picked().map(right => right - 5)
  answer_rightly(edit drill, 6)
  expect drill.lessons_answered().map(attempt => attempt.question.extents)
    == [extents, extents, extents]
}

test "a quiz keeps its lengths where no question of that size names counting everything from 1" {
  extents = Extents { first: 3, second: 5 }
  var drill = Drill(quiz_on(column_major, extents), each(0..5))
  expect drill.question.extents == extents and count_from_one(edit drill) != [:wrong_origin]
}
