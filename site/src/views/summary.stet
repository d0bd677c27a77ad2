// The end of a drill: the score, the mix-ups that showed, and every answer.
import ../rules/convention { MixUp }
import ../rules/drill { Drill }
import ../rules/findings
import ./answer_log { AnswerLog }
import ./progress { CourseButtons }

table title(mix_up: MixUp) -> Str {
  :swapped_axes       => "Swapped axes"
  :wrong_origin       => "Wrong origins"
  :miscounted_strides => "Miscounted strides"
}

fn advice(mix_up: MixUp) -> Text {
  match mix_up {
    :swapped_axes => "The last index changes fastest in C, and the first in Fortran. "
      + "Give the fastest index the innermost loop."
    :wrong_origin => "Subtract the first index from every index before you multiply by a stride. "
      + "Then check where memory's numbers start."
    :miscounted_strides => "An axis's stride is the product of the lengths of all the faster axes. "
      + "Its own length plays no part."
  }
}

pub view Summary(finished: Drill) {
  <article class="board summary">
    <hgroup id="prompt" tabindex="-1">
      <h2>"{findings.score(finished)} of {finished.course.lessons().size} right the first time"</h2>
      <p>"That's the end of the walk. Here's what your answers showed."</p>
    </hgroup>
    <div class="again">
      <p class="eyebrow">"Go again, with new questions"</p>
      <div class="row"><CourseButtons/></div>
    </div>
    <ul class="whole findings">
      for mix_up in MixUp.all { <Finding finished={finished} mix_up={mix_up}/> }
    </ul>
    <section class="whole"><AnswerLog attempts={finished.attempts}/></section>
  </article>
}

view Finding(finished: Drill, mix_up: MixUp) {
  seen = findings.times_seen(finished, mix_up).with_noun("answer", "answers")

  <li class="tinted" style.--row="{Int(mix_up)}">
    <h3>{title(mix_up)}</h3>
    match findings.standing(finished, mix_up) {
      :never_seen => <span class="badge">"Not seen"</span>
      :cleared => <span class="badge success">"In {seen}, then cleared"</span>
      :skipped => <span class="badge warning">"In {seen}, follow-up skipped"</span>
    }
    <p>
      {advice(mix_up)}
      if mix_up == :miscounted_strides and findings.had_halo_or_padding(finished) {
        " The faster axes' lengths include the halo or padding."
      }
    </p>
  </li>
}
