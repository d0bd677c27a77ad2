// How far the course has got, and the way to start another.
import icons { Icon }
import widgets/dialog
import ../rules/course { Course, Stage }
import ../rules/drill { Drill }
import ../rules/question { Kind }
import ../session
import ../words/notation
import ./marks { Mark }

// A quiz can only be started from Explore.
const offered: List<(Course, Text)> = [
  (:both, "C and Fortran"),
  (:c_only, "Only C"),
  (:fortran_only, "Only Fortran"),
  (:halos_and_padding, "Halos and padding"),
]

fn stage_title(stage: Stage) -> Text {
  stated = stage.stated
  name = notation.language(stated.order, stated.first_index, stated.packing()).short_title
  match stated.packing() {
    :plain => "{name}, {stage.dimensions}D"
    :halo => "{name} with a halo"
    :padded => "{name} padded"
  }
}

fn lesson_mark(current: Drill, lesson: Int) -> Mark {
  answered = current.lessons_answered()
  if answered.get(lesson) is some(attempt) {
    return if attempt.verdict is :right { :right } else { :wrong }
  }

  is_open = lesson == answered.size and current.phase == :asking and current.follow_up is none
  if is_open { :chosen } else { :unmarked }
}

pub view Progress(current: Drill) {
  var is_restarting = false

  <div class="progress">
    <ol aria-label="Stages">
      for number, stage in current.course.stages() key number {
        <li>
          <span class="eyebrow" class.long={stage.stated.packing() != :plain}>
            {stage_title(stage)}
          </span>
          for step in 0..Kind.all.size {
            <span class="pip is-{lesson_mark(current, number * Kind.all.size + step).name}"></span>
          }
        </li>
      }
    </ol>
    <small class="muted">
      "{current.lessons_answered().size} of {current.course.lessons().size} done"
    </small>
    <button class="ghost small" on.click={@is_restarting = true}>
      <Icon name={icons.rotate_ccw}/>"Start over"
    </button>
  </div>
  if @is_restarting {
    <dialog.Dialog aria-label="Start over?" on.close={@is_restarting = false}>
      <div class="stack">
        <h2>"Start over?"</h2>
        <p>
          "Choose what to practice. You'll get new questions, and your answers so far will be cleared."
        </p>
        <div class="row"><CourseButtons on.start={@is_restarting = false}/></div>
        <div class="row">
          <button class="ghost end" autofocus on.click={@is_restarting = false}>"Cancel"</button>
        </div>
      </div>
    </dialog.Dialog>
  }
}

pub view CourseButtons(on.start) {
  for (choice, title) in offered key title {
    <button
      on.click={
        _ = session.start(choice)
        on.start()
      }
    >
      {title}
    </button>
  }
}
