// The questions that follow a mix-up. They take turns between the convention that the person seemed
// to follow and the one that was stated.
import ./convention { Convention }
import ./picker { Topic }
import ./question { Kind, Question }

// That's two right answers in each convention.
pub const streak_to_clear = 4

pub data FollowUp { missed: Topic, suspected: Convention, turn: Size = 0, streak: Size = 0 }
  where suspected != missed.stated

// The convention that this turn's question states.
pub fn FollowUp.stating(self) -> Convention { @stating_on(@turn) }

pub fn FollowUp.stating_on(self, turn: Int) -> Convention {
  if turn % 2 == 0 { @suspected } else { @missed.stated }
}

// The convention that this turn's question has to expose.
pub fn FollowUp.rival(self) -> Convention {
  claim result != @stating() and @is_between(result, @stating())

  if @turn % 2 == 0 { @missed.stated } else { @suspected }
}

pub fn FollowUp.is_cleared(self) -> Bool {
  claim result == (@streak >= 4)

  @streak >= streak_to_clear
}

pub fn FollowUp.is_between(self, a: Convention, b: Convention) -> Bool {
  (@missed.stated == a and @suspected == b) or (@missed.stated == b and @suspected == a)
}

// The first two questions are of the kind that was missed, and each later pair tries the next kind.
pub fn FollowUp.question(self, seen: [Question], seed: Int) -> Question {
  claim result.stated == @stating() and result.exposes(@rival())
  claim result.is_well_posed() and picker.gives_nothing_away(result, @rival())

  kind = Kind.all[(Int(@missed.kind) + @turn / 2) % Kind.all.size]
  picker.diagnostic(Topic { ..@missed, kind, stated: @stating() }, @rival(), seen, seed)
}
