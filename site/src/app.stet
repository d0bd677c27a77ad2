// A drill on where the elements of an array sit in memory.
import widgets/dialog
import widgets/tabs
import ./rules/course { OwnArray }
import ./session
import ./views/explorer { Explorer }
import ./views/progress { Progress }
import ./views/question_board { QuestionBoard }
import ./views/summary { Summary }

table Mode | title: Str {
  drill    | "Drill"
  explore  | "Explore"
}

var mode = Mode.drill

// A quiz only starts if there's nothing to lose, or after a yes.
claim before session.start(choice) {
  choice is not :quiz(_)
    or not session.current.has_answers_to_lose()
    or dialog.confirm returned true
}

action start_quiz(array: OwnArray) {
  skip if running

  // A tab that had fallen behind goes around again, with the drill that it has caught up with.
  loop {
    if session.current.has_answers_to_lose() {
      is_agreed = await dialog.confirm(
        "Replace your drill?",
        detail: "You haven't finished it. Starting a quiz on this array will clear your answers so far.",
        accept: "Start the quiz",
        is_destructive: true,
      )
      if not is_agreed { return }
    }

    if session.start(:quiz(array)) { break }
  }

  @mode = :drill
}

view Page() {
  <main>
    <header class="masthead">
      <hgroup>
        <h1>"Walking Through an Array"</h1>
        <p>"An array has many dimensions, but memory has only one."</p>
      </hgroup>
      <tabs.Tabs
        id="modes"
        aria-label="Mode"
        items={Mode.all}
        selected={@mode}
        on.select={@mode = value}
      >
        view label(tab) { {tab.title} }
      </tabs.Tabs>
    </header>
    <tabs.Panel id="modes">
      match @mode {
        :drill => {
          <Progress current={session.current}/>
          if session.current.phase == :finished {
            <Summary finished={session.current}/>
          } else {
            <QuestionBoard/>
          }
        }
        :explore => <Explorer on.quiz={start_quiz(value)}/>
      }
    </tabs.Panel>
    <dialog.ConfirmDialog/>
  </main>
}
