// The drill that's under way, which is saved in the browser, and the answer that's being put
// together, which isn't.
import storage
import ./rules/course { Course }
import ./rules/drill { Drill }
import ./rules/question { Answer }

var first_drill = Drill(:both, new_seed())
var entered: Answer? = none

live saved = storage.slot("drill", @first_drill, on.outside_change: @entered = none)

pub live current = @saved.value
pub live draft = @current.reviewed()?.answer else @entered else @current.question.blank_answer()

fn new_seed() -> Int { Random.below(1_000_000_000) }

pub fn enter(answer: Answer) { @entered = answer }

// Every save goes through this. A tab can miss another's saves, and then it only catches up, and
// this returns false.
fn change_shown(make_change: pure fn(edit Drill)) -> Bool {
  shown = @current
  @saved.change(it => {
    if it != shown { return false }
    make_change(edit it)
    true
  })
}

pub fn check() {
  answer = @draft
  _ = change_shown(it => it.submit(answer))
}

pub fn next() {
  seed = new_seed()
  _ = change_shown(it => it.advance(seed))
  show_question()
}

pub fn skip_follow_up() {
  seed = new_seed()
  _ = change_shown(it => it.skip_follow_up(seed))
  show_question()
}

// Returns false if the tab only caught up.
pub fn start(choice: Course) -> Bool {
  seed = new_seed()
  has_started = change_shown(it => it = Drill(choice, seed))
  show_question()
  has_started
}

fn show_question() {
  @entered = none
  Window.focus("prompt")
  Window.scroll_to("prompt")
}
