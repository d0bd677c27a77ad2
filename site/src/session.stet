// The drill that's under way, and the answer that's being put together.
import ./rules/drill { Drill }
import ./rules/question { Answer }

pub var current = Drill(:both, new_seed())

var entered: Answer? = none

pub live draft = @current.reviewed()?.answer else @entered else @current.question.blank_answer()

fn new_seed() -> Int { Random.below(1_000_000_000) }

pub fn enter(answer: Answer) { @entered = answer }

pub fn check() { @current.submit(@draft) }

pub fn next() {
  @entered = none
  @current.advance(new_seed())
}
