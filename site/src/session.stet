// The drill that's under way, which is saved in the browser, and the answer that's being put
// together, which isn't.
import storage
import ./rules/course { Course }
import ./rules/drill { Drill }
import ./rules/question { Answer }

var first_drill = Drill(:both, new_seed())
var entered: Answer? = none

live saved = storage.slot("drill", @first_drill, on.outside_change: @entered = none)

pub live current = @saved.value
pub live draft = @current.reviewed()?.answer else @entered else @current.question.blank_answer()

fn new_seed() -> Int { Random.below(1_000_000_000) }

pub fn enter(answer: Answer) { @entered = answer }

// Every save goes through this. A tab can miss another's saves, and then it only catches up.
fn change_shown(make_change: pure fn(edit Drill)) {
  shown = @current
  @saved.change(it => if it == shown { make_change(edit it) })
}

pub fn check() {
  answer = @draft
  change_shown(it => it.submit(answer))
}

pub fn next() {
  seed = new_seed()
  change_shown(it => it.advance(seed))
  show_question()
}

pub fn skip_follow_up() {
  seed = new_seed()
  change_shown(it => it.skip_follow_up(seed))
  show_question()
}

pub fn start(choice: Course) {
  seed = new_seed()
  change_shown(it => it = Drill(choice, seed))
  show_question()
}

fn show_question() {
  @entered = none
  Window.focus("prompt")
  Window.scroll_to("prompt")
}
