// A quiz's lessons, over whole drills. The page's side of a quiz is in ../quiz.tests.
import json
import ../fixtures { column_major, each_of, explorable, quiz_on }
import ./convention { Extents, c }
import ./drill { Drill }
import ./moves { answer_as, answer_rightly, questions_asked, scattered, stumble }

test "after any run of mix-ups, a quiz has asked three lessons in its own layout" {
  set_time_limit(120s)
  (stated, dimensions) = each_of(explorable())
  seed = each(0..25)
  extents = Extents {
    first: 2 + seed % 5,
    second: 2 + seed / 5,
    third: if dimensions == 3 { 3 } else { none },
  }

  var drill = Drill(quiz_on(stated, extents), seed)
  for step in 0..20 {
    stumble(edit drill, scattered(convention.all, seed, step), step, skip_every: 3)
    expect json.decode<Drill>(json.encode(drill)) == drill
  }

  while drill.phase != :finished { answer_rightly(edit drill, 1) }
  lessons = drill.lessons_answered().map(attempt => attempt.question)
  expect lessons.map(asked => asked.kind()) == [:locate, :slice, :loops]
  expect lessons.all(
    asked => asked.stated == stated and asked.layout().shape.axes().size == dimensions
  )
}

test "a quiz's follow-ups choose their own sizes, and its lessons go back to its own" {
  extents = Extents { first: 2, second: 3 }
  var drill = Drill(quiz_on(c, extents), each(0..10))
  answer_as(edit drill, column_major)
  answer_rightly(edit drill, 6)
  expect questions_asked(drill).map(asked => asked.extents == extents)
    == [false, false, false, false, false, true, true]
}
