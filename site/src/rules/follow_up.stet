// The questions that follow a mix-up. They take turns between the convention that the person seemed
// to follow and the one that was stated. After a slip, they all keep the one that was stated.
import ./convention { Convention }
import ./diagnostic
import ./habit { Habit }
import ./question { Kind, Question, Topic }
import ./saved_form { SavedFollowUp }

// Where conventions take turns, that's two right answers in each.
pub const streak_to_clear = 4

// `subject` is the habit that the missed question's answer was put down to.
pub data FollowUp { missed: Topic, subject: Habit, turn: Size = 0, streak: Size = 0 }
  where match subject {
    :convention(reading) => reading != missed.stated
    :slip(_) => missed.dimensions == 3 and missed.kind != :loops
  }

pub FollowUp is StandIn {
  is_lossless = true

  fn stand_in(self) -> SavedFollowUp { saved_form.of_follow_up(self) }
  fn from_stand_in(take saved: SavedFollowUp) -> FollowUp? { saved.opened() }
}

// The convention that this turn's question states.
pub fn FollowUp.stating(self) -> Convention { @stating_on(@turn) }

pub fn FollowUp.stating_on(self, turn: Int) -> Convention {
  if turn % 2 == 0 { @subject.reading_of(@missed.stated) } else { @missed.stated }
}

// The habit that this turn's question has to expose.
pub fn FollowUp.rival(self) -> Habit {
  claim result != :convention(@stating()) and @is_between(@stating(), result)

  if @stating() == @missed.stated { @subject } else { :convention(@missed.stated) }
}

pub fn FollowUp.is_cleared(self) -> Bool {
  claim result == (@streak >= 4)

  @streak >= streak_to_clear
}

pub fn FollowUp.is_between(self, stated: Convention, theirs: Habit) -> Bool {
  (@missed.stated == stated and @subject == theirs)
    or (theirs == :convention(@missed.stated) and @subject == :convention(stated))
}

// The first two questions of each count are of the kind that was missed, and the other two are of
// the next kind. Loops can't show a slip. The count stands for the last questions in `seen`.
pub fn FollowUp.question(self, seen: [Question], seed: Int) -> Question {
  require @streak <= seen.size
  claim result.stated == @stating() and @rival().is_exposed_by(result)
  claim result.is_well_posed() and diagnostic.gives_nothing_away(result, @rival())

  kinds: List<Kind> = if @subject is :slip(_) { [:locate, :slice] } else { Kind.all }

  // A count that an earlier version saved may have been earned on other kinds.
  has_shown_missed_kind = @streak >= 2
    and seen[seen.size - @streak..].any(
      asked => asked.kind() == @missed.kind and asked.stated == @stating()
    )
  kind = if has_shown_missed_kind {
    kinds[(Int(@missed.kind) + 1) % kinds.size]
  } else {
    @missed.kind
  }

  diagnostic.pick(Topic { ..@missed, kind, stated: @stating() }, @rival(), seen, seed)
}
