// The search among a topic's candidates, for a sharp question that passes the caller's checks.
import random
import ./candidates { Sizes, has_a_fair_size }
import ./convention { Convention, Extents }
import ./question { Question, Topic }
import ./watch_list

// No two sizes are farther apart than this.
const farthest = 14

// The sharpest of this many questions is asked. A longer list would always give the same few,
// and sooner with a halo or padding, where few questions pass the checks.
fn shortlist_size(stated: Convention) -> Int {
  if stated.packing() == :plain { 12 } else { 5 }
}

pub fn choose_near(
  near: Extents?,
  topic: Topic,
  seen: [Question],
  seed: Int,
  is_suitable: pure fn(Question) -> Bool,
) -> Question? {
  claim if result is some(chosen) {
    chosen.fits(topic) and has_a_fair_size(chosen) and is_suitable(chosen)
  }

  // It passes over nothing closer, and only gives up once every size has failed.
  claim if near is some(target) {
    every other in candidates.on_topic(topic, :however_small) {
      (result is some(chosen) and chosen.extents.distance(target) <= other.extents.distance(target))
        or not is_suitable(other)
    }
  }

  claim if near is none and result is none {
    every other in candidates.on_topic(topic, :large_enough) { not is_suitable(other) }
  }

  wanted = near else return choose(topic, seen, seed, is_suitable)
  for distance in 0..=farthest {
    invariant every other in candidates.on_topic(topic, :however_small) {
      other.extents.distance(wanted) >= distance or not is_suitable(other)
    }

    found = choose(
      topic,
      seen,
      seed,
      candidate => candidate.extents.distance(wanted) == distance and is_suitable(candidate),
      sizes: :however_small,
    )
    if found is not none { return found }
  }

  none
}

pub fn choose(
  topic: Topic,
  seen: [Question],
  seed: Int,
  is_suitable: pure fn(Question) -> Bool,
  sizes: Sizes = :large_enough,
) -> Question? {
  claim if result is some(chosen) {
    chosen.fits(topic) and has_a_fair_size(chosen) and is_suitable(chosen)
  }

  // So whether it finds one doesn't depend on the seed, or on what has been seen.
  claim if result is none {
    every other in candidates.on_topic(topic, sizes) { not is_suitable(other) }
  }

  var rng = random.new(seed)
  var pool = candidates.on_topic(topic, sizes)
  var shortlist = List<Question>()
  rng.shuffle(edit pool)
  for at, candidate in pool {
    invariant every listed in shortlist {
      listed.fits(topic) and has_a_fair_size(listed) and is_suitable(listed)
    }

    invariant if shortlist.is_empty() {
      every tried in pool[..at] { not is_suitable(tried) }
    }

    if is_suitable(candidate) { shortlist.push(candidate) }
    if shortlist.size == shortlist_size(topic.stated) { break }
  }

  shortlist.max_by(candidate => (not seen.has(candidate), sharpness(candidate)))
}

// A question is sharper if the common habits lead to more different answers, and then if more of
// them stay inside the array, which makes them easier to explain.
fn sharpness(candidate: Question) -> (Int, Int) {
  mistakes = watch_list.habits_to_name(candidate)
  answers = mistakes.map(mistake => mistake.answer_to(candidate))
  distinct = Set.of(answers.filter(answer => candidate.accepts(answer))).size
  (distinct, mistakes.count(mistake => mistake.stays_inside(candidate)))
}
