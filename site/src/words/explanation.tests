import ../fixtures { each_of }
import ../rules/convention { Extents }
import ../rules/question { Request }

// The conditions that the feedback gives for an answer, in order.
fn conditions_given(attempt: Attempt) -> List<Text> {
  sentences(attempt).filter(sentence => sentence.starts_with("You'd")).map(sentence => {
    rest = sentence.cut_text(" if ").1 else panic("it has no condition")
    rest.replace(", with no check on the bounds", "").replace(".", "")
  })
}

fn questions_on(stated: Convention, extents: Extents) -> List<Question> {
  stored = stated.layout(extents)
  requests = stored.interior().flat_map(element => {
    [Request.locate(element)]
      + stored.shape.axes()
        .filter(axis => stored.index(element, axis) == stored.interior_start(axis))
        .map(axis => Request.slice(element, axis))
  })

  (requests + [:loops])
    .map(request => Question { extents, stated, request })
    .filter(asked => asked.is_well_posed())
}

// Any habit that fits can be the one that's blamed, since it may be the one being followed up.
test "the runner-up is the first that reads differently, and is left out if there's none" {
  set_time_limit(120s)
  stated = each_of(convention.all)
  extents = each(
    Extents { first: 4, second: 4 },
    Extents { first: 3, second: 4 },
    Extents { first: 3, second: 2, third: 3 },
  )
  for asked in questions_on(stated, extents) {
    for theirs in habit.all {
      answer = theirs.answer_to(asked)
      if not asked.accepts(answer) { continue }
      verdict = diagnosis.diagnose(asked, answer, suspected: theirs)
      if verdict.blamed() != theirs { continue }

      fitting = [theirs] + diagnosis.runners_up(asked, answer, theirs)
      var different = List<Text>()
      for wording in Set.of(fitting.map(other => condition(asked, other))) {
        if different.size < 2 { different.push(wording) }
      }

      expect conditions_given(Attempt { question: asked, answer, verdict, is_lesson: false })
        == different
    }
  }
}
