// What a finished drill has found out.
import ./convention { MixUp }
import ./drill { Drill }

pub type Standing = never_seen | cleared | skipped

pub fn score(finished: Drill) -> Int {
  finished.lessons_answered().count(attempt => attempt.verdict is :right)
}

pub fn times_seen(finished: Drill, mix_up: MixUp) -> Int {
  finished.attempts.count(attempt => {
    attempt.verdict.blamed() is some(theirs) and theirs.mix_ups(attempt.question.stated).has(mix_up)
  })
}

pub fn standing(finished: Drill, mix_up: MixUp) -> Standing {
  about_it = finished.closed.filter(ended => ended.subject.mix_ups(ended.missed.stated).has(mix_up))
  if about_it.is_empty() { return :never_seen }
  if about_it.all(ended => ended.is_cleared()) { :cleared } else { :skipped }
}

pub fn had_halo_or_padding(finished: Drill) -> Bool {
  finished.attempts.any(attempt => attempt.question.stated.packing() != :plain)
}
