// The drill that's under way, which is saved in the browser, and the answer that's being put
// together, which isn't.
import storage
import ./rules/course { Course }
import ./rules/drill { Drill }
import ./rules/question { Answer }

var first_drill = Drill(:both, new_seed())
var entered: Answer? = none

live saved = storage.slot("drill", @first_drill, on.outside_change: @entered = none)

pub live current = @saved.value
pub live draft = @current.reviewed()?.answer else @entered else @current.question.blank_answer()

fn new_seed() -> Int { Random.below(1_000_000_000) }

pub fn enter(answer: Answer) { @entered = answer }

// These three only act on the question that's shown, since another tab may have gone on from it.
pub fn check() {
  (asked, answer) = (@current.question, @draft)
  @saved.change(it => if it.question == asked { it.submit(answer) })
}

pub fn next() {
  (asked, seed) = (@current.question, new_seed())
  @saved.change(it => if it.question == asked { it.advance(seed) })
  show_question()
}

pub fn skip_follow_up() {
  (asked, seed) = (@current.question, new_seed())
  @saved.change(it => if it.question == asked { it.skip_follow_up(seed) })
  show_question()
}

pub fn start(choice: Course) {
  @saved.set(Drill(choice, new_seed()))
  show_question()
}

fn show_question() {
  @entered = none
  Window.focus("prompt")
  Window.scroll_to("prompt")
}
