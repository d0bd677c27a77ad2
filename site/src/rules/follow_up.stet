// The questions that follow a mix-up. They take turns between the convention that the person seemed
// to follow and the one that was stated. After a slip, they all keep the one that was stated.
import ./convention { Convention }
import ./diagnostic
import ./habit { Habit }
import ./question { Kind, Question, Topic }
import ./slip { Slip }

// Where conventions take turns, that's two right answers in each.
pub const streak_to_clear = 4

// Someone who made a slip followed the stated convention in all else, so that's their `suspected`.
pub data FollowUp {
  missed: Topic,
  suspected: Convention,
  slip: Slip? = none,
  turn: Size = 0,
  streak: Size = 0,
}
  where if slip is none {
    suspected != missed.stated
  } else {
    suspected == missed.stated and missed.dimensions == 3 and missed.kind != :loops
  }

// What's being followed up.
pub fn FollowUp.subject(self) -> Habit {
  if @slip is some(made) { :slip(made) } else { :convention(@suspected) }
}

// The convention that this turn's question states.
pub fn FollowUp.stating(self) -> Convention { @stating_on(@turn) }

pub fn FollowUp.stating_on(self, turn: Int) -> Convention {
  if turn % 2 == 0 { @suspected } else { @missed.stated }
}

// The habit that this turn's question has to expose.
pub fn FollowUp.rival(self) -> Habit {
  claim result != :convention(@stating()) and @is_between(@stating(), result)

  if @stating() == @missed.stated { @subject() } else { :convention(@missed.stated) }
}

pub fn FollowUp.is_cleared(self) -> Bool {
  claim result == (@streak >= 4)

  @streak >= streak_to_clear
}

pub fn FollowUp.is_between(self, stated: Convention, theirs: Habit) -> Bool {
  (@missed.stated == stated and @subject() == theirs)
    or (theirs == :convention(@missed.stated) and @subject() == :convention(stated))
}

// The first two questions of each count are of the kind that was missed, and the other two are of
// the next kind. Loops can't show a slip. The count stands for the last questions in `seen`.
pub fn FollowUp.question(self, seen: [Question], seed: Int) -> Question {
  require @streak <= seen.size
  claim result.stated == @stating() and @rival().is_exposed_by(result)
  claim result.is_well_posed() and diagnostic.gives_nothing_away(result, @rival())

  kinds: List<Kind> = if @slip is none { Kind.all } else { [:locate, :slice] }

  // A count that an earlier version saved may have been earned on other kinds.
  has_shown_missed_kind = @streak >= 2
    and seen[seen.size - @streak..].any(
      asked => asked.kind() == @missed.kind and asked.stated == @stating()
    )
  kind = if has_shown_missed_kind {
    kinds[(Int(@missed.kind) + 1) % kinds.size]
  } else {
    @missed.kind
  }

  diagnostic.pick(Topic { ..@missed, kind, stated: @stating() }, @rival(), seen, seed)
}
