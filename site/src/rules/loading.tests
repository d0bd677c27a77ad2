// What a saved drill has to be like to be loaded.
import json { Json }
import ../fixtures { Saved, column_major, element_in_c, quiz_on, solid_in_c }
import ./convention { c }
import ./course { Course }
import ./diagnosis { Verdict }
import ./drill { Attempt, Drill }
import ./follow_up { FollowUp }
import ./layout { Element }
import ./question { Question, Topic }
import ./slip { Slip }

fn loads(saved: Saved) -> Bool { json.try_decode<Drill>(json.encode(saved)) is not none }

fn picking(position: Int, verdict: Verdict) -> Attempt {
  Attempt { question: element_in_c, answer: :positions([position]), verdict, is_lesson: true }
}

fn loads_answer(position: Int, verdict: Verdict) -> Bool {
  loads(Saved { attempts: [picking(position, verdict)], phase: :answered })
}

test loads_answer {
  11, :right                               => true
  5, :right                                => false
  5, :explained(:convention(column_major)) => true
  6, :explained(:convention(column_major)) => false
  11, :explained(:convention(c))           => false
  0, :unexplained                          => true
  11, :unexplained                         => false
  42, :unexplained                         => false
}

test "saved feedback has to be about the question that's shown" {
  other = Question { ..element_in_c, request: :loops }
  expect not loads(Saved { question: other, attempts: [picking(11, :right)], phase: :answered })
  expect loads(Saved { question: other, attempts: [picking(11, :right)], phase: :asking })
}

test "an earlier question has to be inside its array too" {
  outside = Question { ..element_in_c, request: :locate(Element { i: 7, j: 7 }) }
  attempt = Attempt { ..picking(0, :unexplained), question: outside }
  expect not loads(Saved { attempts: [attempt] })
}

test "a saved streak has to have its right answers" {
  theirs = Question { ..element_in_c, stated: column_major }
  (position, verdict, streak, is_loaded) = each(
    (5, Verdict.right, 1, true),
    (5, Verdict.right, 2, false),
    (0, Verdict.unexplained, 0, true),
    (0, Verdict.unexplained, 1, false),
  )
  attempts: List<Attempt> = [
    picking(5, :explained(:convention(column_major))),
    Attempt { ..picking(position, verdict), question: theirs },
  ]
  missed = Topic { kind: :locate, dimensions: 2, stated: c }
  current = FollowUp { missed, subject: :convention(column_major), turn: 1, streak }
  expect loads(Saved { attempts, follow_up: current }) == is_loaded
}

test "a saved slip has to give the answer, in three dimensions" {
  (asked, position, is_loaded) =
    each((solid_in_c, 9, true), (solid_in_c, 10, false), (element_in_c, 11, false))
  attempt = Attempt { ..picking(position, :explained(:slip(:forgotten_product))), question: asked }
  expect loads(Saved { question: asked, attempts: [attempt], phase: :answered }) == is_loaded
}

test "a slip's saved follow-up has to ask something that the slip gets wrong" {
  (made, is_loaded) = each((Slip.j_swapped_with_k, true), (Slip.i_swapped_with_j, false))
  current = FollowUp {
    missed: Topic { kind: :locate, dimensions: 3, stated: c },
    subject: :slip(made),
  }

  expect loads(Saved { question: solid_in_c, follow_up: current }) == is_loaded
}

test "a saved quiz's lessons have to be laid out as its array is" {
  (stated, is_loaded) = each((c, true), (column_major, false))
  quiz = quiz_on(stated, element_in_c.extents)
  expect loads(Saved { course: quiz }) == is_loaded
  expect loads(Saved { course: quiz, attempts: [picking(11, :right)], phase: :finished })
    == is_loaded
}

data SavedCourse is Json { course: Course }

fn loads_quiz(sizing: Str, first_position: Int, third: Str) -> Bool {
  json.try_decode<SavedCourse>("""
    \{"course":\{"quiz":\{"extents":\{"first":3,"second":4,"third":{third}},
    "stated":\{"order":"row_major","first_index":0,"first_position":{first_position},"sizing":"{sizing}"}}}}
    """)
    is not none
}

// Some other layouts have no lessons.
test loads_quiz {
  "as_written", 0, "3"     => true
  "padded", 0, "null"      => true
  "padded", 0, "3"         => false
  "with_halo", 0, "3"      => false
  "one_shorter", 0, "null" => false
  "as_written", 1, "null"  => false
}
