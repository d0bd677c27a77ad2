// Says what's being followed up, and how near the follow-up is to its end.
import icons { Icon }
import ../rules/follow_up { FollowUp, streak_to_clear }
import ../rules/slip { Slip }
import ../words/explanation

pub view FollowUpBanner(current: FollowUp, on.skip) {
  <aside class="banner" aria-label="Follow-up">
    <Icon name={if current.subject is :slip(_) { icons.repeat } else { icons.arrow_left_right }}/>
    <p>
      <strong>"Following up on {title(current)}. "</strong>
      <span class="turn">{remark(current)}</span>
    </p>
    <div class="streak">
      for pip in 0..streak_to_clear {
        <span class="pip" class.is-right={pip < current.streak}></span>
      }
      <small>"{current.streak} of {streak_to_clear} in a row"</small>
    </div>
    <button class="ghost small" disabled={current.is_cleared()} on.click={on.skip()}>
      "Skip these"
    </button>
  </aside>
}

table slip_name(made: Slip) -> Str {
  :forgotten_product => "a forgotten product"
  :i_swapped_with_j  => "i swapped with j"
  :j_swapped_with_k  => "j swapped with k"
}

fn title(current: FollowUp) -> Text {
  if current.subject is :slip(made) { return slip_name(made) }
  explanation.mix_up_names(current.missed.stated, current.subject)
}

fn remark(current: FollowUp) -> Text {
  match current.subject {
    :slip(_) if current.is_cleared() => "You've kept clear of that slip."
    :slip(:forgotten_product) => "The slowest index's stride is two lengths multiplied together."
    :slip(:i_swapped_with_j | :j_swapped_with_k) =>
      "The indices are written i, j, k, and each takes its own axis's stride."
    :convention(_) if current.is_cleared() => "You've told the two conventions apart."
    :convention(theirs) if current.stating() == theirs =>
      "This array really follows the convention that you used."
    :convention(_) => "This one is back to the original convention."
  }
}
