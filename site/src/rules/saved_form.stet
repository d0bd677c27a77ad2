// How a saved drill spells what's blamed. It has one place for a convention and another for a slip,
// where the rest of the code has a Habit. Changing a name or a default here would lose saved
// drills.
import ./convention { Convention }
import ./diagnosis { Verdict }
import ./slip { Slip }

pub type SavedVerdict = right | right_under(Convention) | slipped(Slip) | unexplained

pub fn of_verdict(verdict: Verdict) -> SavedVerdict {
  match verdict {
    :right => :right
    :explained(:convention(reading)) => :right_under(reading)
    :explained(:slip(made)) => :slipped(made)
    :unexplained => :unexplained
  }
}

pub fn SavedVerdict.opened(self) -> Verdict {
  match self {
    :right => :right
    :right_under(reading) => :explained(:convention(reading))
    :slipped(made) => :explained(:slip(made))
    :unexplained => :unexplained
  }
}

pub proof fn a_verdict_reads_back(verdict: Verdict, saved: SavedVerdict) {
  claim (saved.opened() == verdict) == (of_verdict(verdict) == saved)
}
