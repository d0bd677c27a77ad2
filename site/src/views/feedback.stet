// The verdict on an answer, with the right working beside the person's own.
import icons { Icon }
import ../rules/drill { Attempt }
import ../rules/habit { Habit }
import ../rules/question { Question }
import ../words/explanation
import ../words/notation

pub view Feedback(attempt: Attempt, on.next) {
  (asked, is_right) = (attempt.question, attempt.verdict is :right)

  <footer class="whole feedback">
    <div class="verdict" class.is-right={is_right} class.is-wrong={not is_right}>
      <div id="verdict">
        <h3>{explanation.headline(attempt)}</h3>
        <p>{explanation.sentences(attempt).join(" ")}</p>
      </div>
      <button class="primary" autofocus aria-describedby="verdict" on.click={on.next()}>
        "Continue"
        <Icon name={icons.arrow_right}/>
      </button>
    </div>
    <div class="workings">
      <Working asked={asked} followed={:convention(asked.stated)}/>
      if attempt.verdict.blamed() is some(theirs) { <Working asked={asked} followed={theirs}/> }
    </div>
  </footer>
}

view Working(asked: Question, followed: Habit) {
  is_stated = followed == :convention(asked.stated)

  <div class="working" class.is-right={is_stated} class.is-wrong={not is_stated}>
    <header>
      <h4 class="eyebrow">
        if is_stated { "As stated" } else { "As you answered" }
      </h4>
      <small class="muted">"Strides: {notation.strides(followed.arithmetic(asked))}"</small>
    </header>
    for line in explanation.worked_lines(asked, followed) { <p class="sum">{line}</p> }
  </div>
}
