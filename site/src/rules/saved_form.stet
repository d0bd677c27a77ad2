// How a saved drill spells what's blamed. It has one place for a convention and another for a slip,
// where the rest of the code has a Habit. Saved drills depend on the names and defaults here.
import ./convention { Convention }
import ./diagnosis { Verdict }
import ./follow_up { FollowUp }
import ./question { Topic }
import ./slip { Slip }

pub type SavedVerdict = right | right_under(Convention) | slipped(Slip) | unexplained

pub fn of_verdict(verdict: Verdict) -> SavedVerdict {
  match verdict {
    :right => :right
    :explained(:convention(reading)) => :right_under(reading)
    :explained(:slip(made)) => :slipped(made)
    :unexplained => :unexplained
  }
}

pub fn SavedVerdict.opened(self) -> Verdict {
  match self {
    :right => :right
    :right_under(reading) => :explained(:convention(reading))
    :slipped(made) => :explained(:slip(made))
    :unexplained => :unexplained
  }
}

// After a slip, `suspected` just repeats the convention that was stated.
pub data SavedFollowUp {
  missed: Topic,
  suspected: Convention,
  slip: Slip? = none,
  turn: Size = 0,
  streak: Size = 0,
}
  where if slip is none {
    suspected != missed.stated
  } else {
    suspected == missed.stated and missed.dimensions == 3 and missed.kind != :loops
  }

pub fn of_follow_up(current: FollowUp) -> SavedFollowUp {
  FollowUp { missed, subject, turn, streak } = current
  match subject {
    :convention(reading) => SavedFollowUp { missed, suspected: reading, turn, streak }
    :slip(made) => SavedFollowUp { missed, suspected: missed.stated, slip: made, turn, streak }
  }
}

pub fn SavedFollowUp.opened(self) -> FollowUp {
  FollowUp {
    missed: @missed,
    subject: if @slip is some(made) { :slip(made) } else { :convention(@suspected) },
    turn: @turn,
    streak: @streak,
  }
}

pub proof fn a_verdict_reads_back(verdict: Verdict, saved: SavedVerdict) {
  claim (saved.opened() == verdict) == (of_verdict(verdict) == saved)
}

pub proof fn a_follow_up_reads_back(current: FollowUp, saved: SavedFollowUp) {
  claim (saved.opened() == current) == (of_follow_up(current) == saved)
}
