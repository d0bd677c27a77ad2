// A drill on where the elements of an array sit in memory.
import widgets/tabs
import ./session
import ./views/explorer { Explorer }
import ./views/progress { Progress }
import ./views/question_board { QuestionBoard }
import ./views/summary { Summary }

table Mode | title: Str {
  drill    | "Drill"
  explore  | "Explore"
}

var mode = Mode.drill

view Page() {
  <main>
    <header class="masthead">
      <hgroup>
        <h1>"Walking Through an Array"</h1>
        <p>"An array has many dimensions, but memory has only one."</p>
      </hgroup>
      <tabs.Tabs
        id="modes"
        aria-label="Mode"
        items={Mode.all}
        selected={@mode}
        on.select={@mode = value}
      >
        view label(tab) { {tab.title} }
      </tabs.Tabs>
    </header>
    <tabs.Panel id="modes">
      match @mode {
        :drill => {
          <Progress current={session.current}/>
          if session.current.phase == :finished {
            <Summary finished={session.current}/>
          } else {
            <QuestionBoard/>
          }
        }
        :explore => <Explorer/>
      }
    </tabs.Panel>
  </main>
}
