// The search among a topic's candidates, for a question that passes the caller's checks.
import random
import ./candidates { Sizes, has_a_fair_size }
import ./convention { Convention, Extents }
import ./question { Question, Topic }
import ./watch_list

// No two sizes are farther apart than this.
const farthest = 14

// The sharpest of this many questions is asked. A longer list would always give the same few,
// and sooner with a halo or padding, where few questions pass the checks.
fn shortlist_size(stated: Convention) -> Int {
  if stated.packing() == :plain { 12 } else { 5 }
}

// A suitable question whose lengths are as close as can be to `near`, if that's given. Among those,
// it's a preferred one if there's any.
pub fn choose(
  topic: Topic,
  seen: [Question],
  seed: Int,
  is_suitable: pure fn(Question) -> Bool,
  is_preferred: pure fn(Question) -> Bool,
  near: Extents? = none,
) -> Question? {
  spec sizes = if near is none { Sizes.large_enough } else { :however_small }
  claim if result is some(chosen) {
    chosen.fits(topic) and has_a_fair_size(chosen) and is_suitable(chosen)
  }

  // So whether it finds one doesn't depend on the seed, or on what has been seen.
  claim if near is none and result is none {
    every other in candidates.on_topic(topic, sizes) { not is_suitable(other) }
  }

  // It passes over nothing closer, and only gives up once every size has failed.
  claim if near is some(target) {
    every other in candidates.on_topic(topic, sizes) {
      (result is some(chosen) and chosen.extents.distance(target) <= other.extents.distance(target))
        or not is_suitable(other)
    }
  }

  // Nor does it pass over a preferred question that's as close.
  claim if result is some(chosen) and not is_preferred(chosen) {
    every other in candidates.on_topic(topic, sizes) {
      (near is some(target) and other.extents.distance(target) > chosen.extents.distance(target))
        or not (is_preferred(other) and is_suitable(other))
    }
  }

  wanted =
    near else return best(shuffled(topic, :large_enough, seed), seen, is_suitable, is_preferred)
  pool = shuffled(topic, :however_small, seed)
  for distance in 0..=farthest {
    invariant every other in pool {
      other.extents.distance(wanted) >= distance or not is_suitable(other)
    }

    equally_close = pool.filter(candidate => candidate.extents.distance(wanted) == distance)
    if best(equally_close, seen, is_suitable, is_preferred) is some(found) { return found }
  }

  none
}

fn shuffled(topic: Topic, sizes: Sizes, seed: Int) -> List<Question> {
  claim is_permutation(result, candidates.on_topic(topic, sizes))

  var rng = random.new(seed)
  var pool = candidates.on_topic(topic, sizes)
  rng.shuffle(edit pool)
  pool
}

// The sharpest that's suitable, unless that isn't preferred and another is.
fn best(
  pool: [Question],
  seen: [Question],
  is_suitable: pure fn(Question) -> Bool,
  is_preferred: pure fn(Question) -> Bool,
) -> Question? {
  claim if result is some(chosen) { pool.has(chosen) and is_suitable(chosen) }
  claim if result is none {
    every other in pool { not is_suitable(other) }
  }

  claim if result is some(chosen) and not is_preferred(chosen) {
    every other in pool { not (is_preferred(other) and is_suitable(other)) }
  }

  found = try sharpest(pool, seen, is_suitable)
  if is_preferred(found) { return found }
  sharpest(pool, seen, candidate => is_preferred(candidate) and is_suitable(candidate)) else found
}

// It shortlists the first few that pass, and takes one that hasn't been seen if it can.
fn sharpest(pool: [Question], seen: [Question], passes: pure fn(Question) -> Bool) -> Question? {
  claim if result is some(chosen) { pool.has(chosen) and passes(chosen) }
  claim if result is none {
    every candidate in pool { not passes(candidate) }
  }

  var shortlist = List<Question>()
  for at, candidate in pool {
    invariant every listed in shortlist { pool.has(listed) and passes(listed) }
    invariant if shortlist.is_empty() {
      every tried in pool[..at] { not passes(tried) }
    }

    if passes(candidate) { shortlist.push(candidate) }
    if shortlist.size == shortlist_size(candidate.stated) { break }
  }

  shortlist.max_by(candidate => (not seen.has(candidate), sharpness(candidate)))
}

// A question is sharper if the habits to name lead to more different answers, and then if more of
// them stay inside the array, which makes them easier to explain.
fn sharpness(candidate: Question) -> (Int, Int) {
  mistakes = watch_list.habits_to_name(candidate)
  answers = mistakes.map(mistake => mistake.answer_to(candidate))
  distinct = Set.of(answers.filter(answer => candidate.accepts(answer))).size
  (distinct, mistakes.count(mistake => mistake.stays_inside(candidate)))
}
