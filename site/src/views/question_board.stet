// One question, with its conventions, its array and its memory.
import browser
import ../rules/convention { Part }
import ../rules/drill { Attempt }
import ../rules/habit { Habit }
import ../rules/question { Question }
import ../rules/route
import ../session
import ../words/facts
import ../words/notation
import ./array_picture { ArrayPicture }
import ./feedback { Feedback }
import ./follow_up_banner { FollowUpBanner }
import ./hops { Hops }
import ./loop_nest { LoopNest, loop_sorter }
import ./marks { Marks }
import ./memory_row { MemoryRow }

pub view QuestionBoard() {
  live asked = session.current.question
  live stored = @asked.layout()
  live is_answered = session.current.reviewed() is not none
  live marks = Marks {
    chosen: session.draft.picked(),
    right: if @is_answered { @asked.right_answer().picked() } else { [] },
  }

  live sorter = loop_sorter(
    if session.draft is :loops(loops) { loops } else { [] },
    on.reorder: session.enter(:loops(value)),
  )

  if session.current.follow_up is some(current) {
    // With a key, each follow-up has a new Skip button, which the rest of a double click can't
    // press.
    <FollowUpBanner
      key={session.current.closed.size}
      current={current}
      on.skip={session.skip_follow_up()}
    />
  }
  <article class="board">
    <div class="brief">
      <Prompt asked={@asked}/>
      <p class="language">
        "It's written in " <strong>{notation.written_in(@stored)}</strong>
        if @asked.has_halo() {
          ", and declared as " <code>{notation.declaration(@stored)}</code>
        }
        "."
      </p>
      <Facts asked={@asked} rival={session.current.follow_up?.rival()}/>
      if session.current.has_changed_lengths() {
        <p class="muted">"This is the closest size to yours that makes a good question."</p>
      }
      if session.draft is :loops(loops) {
        <LoopNest stored={@stored} loops={loops} is_locked={@is_answered} sorter={@sorter}/>
      }
    </div>
    <ArrayPicture
      stored={@stored}
      marks={@marks}
      is_revealed={@is_answered}
      thread={if @is_answered { @stored.elements() } else { [] }}
    />
    <Memory asked={@asked} marks={@marks} reviewed={session.current.reviewed()}/>
    if session.current.reviewed() is some(attempt) {
      <Feedback attempt={attempt} on.next={session.next()}/>
    } else {
      <CheckBar asked={@asked} sorter={@sorter}/>
    }
  </article>
}

view Prompt(asked: Question) {
  stored = asked.layout()

  <hgroup id="prompt" tabindex="-1">
    match asked.request {
      :locate(element) => {
        <h2>"Where is " <code>{notation.element_name(stored, element)}</code> "?"</h2>
        <p>"Click the position in memory that holds this element."</p>
      }
      :slice(through, along) => {
        <h2>
          "Where is the slice " <code>{notation.slice_name(stored, through, along)}</code>
          "{notation.slice_range(stored, along)}?"
        </h2>
        <p>
          if not asked.has_halo() { "The colon stands for every {along.name}. " }
          "Click all {asked.targets().size} positions in memory."
        </p>
      }
      :loops => {
        <h2>"Which loop goes inside?"</h2>
        <p>
          if stored.packing == :plain {
            "Drag the loops into the order that reads memory consecutively."
          } else {
            "Drag the loops into the order that never steps backward in memory."
          }
        </p>
      }
    }
  </hgroup>
}

// In a follow-up, the facts that change from one question to the next stand out.
view Facts(asked: Question, rival: Habit?) {
  <dl class="facts">
    for part in [Part.order, :first_index, :sizing, :first_position] key part {
      fact = facts.fact(asked.stated, asked.extents, part)
      <div
        class.alternates={
          rival is some(:convention(other)) and not other.agrees_on(asked.stated, part)
        }
      >
        <dt class="eyebrow">{fact.label}</dt>
        <dd><strong>{fact.value}</strong><small>{fact.detail}</small></dd>
      </div>
    }
  </dl>
}

view Memory(asked: Question, marks: Marks, reviewed: Attempt?) {
  (stored, is_answered) = (asked.layout(), reviewed is not none)
  mistaken = reviewed.map(attempt => route.mistaken(attempt)) else []

  <section class="whole">
    if is_answered {
      <Hops stored={stored} stops={route.under(asked, :convention(asked.stated))} mark={:right}/>
    } else {
      <h3 class="eyebrow">"Memory, one long row"</h3>
    }
    <MemoryRow
      stored={stored}
      marks={marks}
      is_revealed={is_answered}
      is_locked={is_answered or asked.request is :loops}
      on.pick={session.enter(asked.toggled(session.draft, value))}
    />
    if mistaken.size > 1 { <Hops stored={stored} stops={mistaken} mark={:wrong}/> }
  </section>
}

view CheckBar(asked: Question, sorter: loop_sorter) {
  // A click or a key outside the loops sends a held one back, before the button would hear of it.
  // The window hears first, while the order that's on the screen can still be kept.
  fn listen(check: HTMLElement) {
    window.on_click(press => keep_held_order(check, press), capture: true)
    window.on_keydown(press => keep_held_order(check, press), capture: true)
  }

  fn keep_held_order(check: HTMLElement, press: browser.Event) {
    if sorter.held_order is some(loops) and check.contains(press.target?.as<Node>()) {
      session.enter(:loops(loops))
    }
  }

  (picked, wanted) = (session.draft.picked().size, asked.targets().size)

  <footer class="whole row">
    <button
      class="primary"
      disabled={not asked.accepts(session.draft)}
      on.mount={listen(element)}
      on.click={session.check()}
    >
      "Check"
    </button>
    <p class="muted tally" role="status">
      if asked.request is :loops {
        "The top loop is the outermost."
      } else if picked == 0 {
        "Pick {wanted.with_noun("position", "positions")} in the row above."
      } else if picked > wanted {
        "That's {picked - wanted} too many. Click a position again to let it go."
      } else {
        "{picked} of {wanted} picked"
      }
    </p>
  </footer>
}
