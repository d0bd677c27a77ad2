// The verdict on an answer, with the right working beside the person's own.
import icons { Icon }
import ../rules/convention { Convention }
import ../rules/drill { Attempt }
import ../rules/question { Question }
import ../rules/slip { Arithmetic }
import ../words/explanation
import ../words/notation

pub view Feedback(attempt: Attempt, on.next) {
  (asked, is_right) = (attempt.question, attempt.verdict is :right)

  <footer class="whole feedback">
    <div class="verdict" class.is-right={is_right} class.is-wrong={not is_right}>
      <div id="verdict">
        <h3>{explanation.headline(attempt)}</h3>
        <p>{explanation.sentences(attempt).join(" ")}</p>
      </div>
      <button class="primary" autofocus aria-describedby="verdict" on.click={on.next()}>
        "Continue"
        <Icon name={icons.arrow_right}/>
      </button>
    </div>
    <div class="workings">
      <Working asked={asked} reading={asked.stated}/>
      if attempt.verdict is :right_under(theirs) { <Working asked={asked} reading={theirs}/> }
    </div>
  </footer>
}

view Working(asked: Question, reading: Convention) {
  is_stated = reading == asked.stated

  <div class="working" class.is-right={is_stated} class.is-wrong={not is_stated}>
    <header>
      <h4 class="eyebrow">
        if is_stated { "As stated" } else { "As you answered" }
      </h4>
      <small class="muted">"Strides: {notation.strides(Arithmetic { layout: reading.layout(asked.extents) })}"</small>
    </header>
    for line in explanation.worked_lines(asked, reading) { <p class="sum">{line}</p> }
  </div>
}
