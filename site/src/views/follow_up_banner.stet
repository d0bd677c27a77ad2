// Says why the conventions keep changing, and how near the follow-up is to its end.
import icons { Icon }
import ../rules/follow_up { FollowUp, streak_to_clear }
import ../words/explanation

pub view FollowUpBanner(current: FollowUp, on.skip) {
  <aside class="banner" aria-label="Follow-up">
    <Icon name={icons.arrow_left_right}/>
    <p>
      <strong>
        "Following up on {explanation.mix_up_names(current.missed.stated, current.suspected)}. "
      </strong>
      <span class="turn">
        if current.is_cleared() {
          "You've told the two conventions apart."
        } else if current.stating() == current.suspected {
          "This array really follows the convention that you used."
        } else {
          "This one is back to the original convention."
        }
      </span>
    </p>
    <div class="streak">
      for pip in 0..streak_to_clear {
        <span class="pip" class.is-right={pip < current.streak}></span>
      }
      <small>"{current.streak} of {streak_to_clear} in a row"</small>
    </div>
    <button class="ghost small" disabled={current.is_cleared()} on.click={on.skip()}>
      "Skip these"
    </button>
  </aside>
}
