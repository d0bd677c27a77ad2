import codec
import json
import sha256
import ./drill { Drill }
import ./habit { Habit }
import ./moves { scattered, stumble }

// A drill with a mistake at about every third question, and a follow-up skipped now and then.
fn stumbled_through(choice: Course, seed: Int) -> Drill {
  var run = Drill(choice, seed)
  conventions = if choice == :halos_and_padding { convention.all } else { convention.plain }
  for step in 0..40 {
    theirs: Habit = if step % 3 == 0 {
      scattered(conventions, seed, step)
    } else if step % 7 == 1 {
      habit.slips[step % 3]
    } else {
      :convention(run.question.stated)
    }

    stumble(edit run, theirs, step, skip_every: 5)
  }

  run
}

// This sums up every question, verdict and follow-up of ten such drills.
fn fingerprint(choice: Course) -> Text {
  var hash = sha256.Sha256()
  for seed in 0..10 { hash.add(json.encode(stumbled_through(choice, seed))) }
  codec.hex(hash.digest()[..6])
}

// These should only be taken again when a rule about questions or verdicts is meant to change.
test fingerprint {
  :both              => "bb9a4a3dfc84"
  :c_only            => "a6ab715b71ad"
  :fortran_only      => "8f9bc2d90e58"
  :halos_and_padding => "cbd62ecb5fdc"
}
