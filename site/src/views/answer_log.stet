// A table of every question that was answered.
import fields
import extra/data_table
import ../rules/drill { Attempt }
import ../words/explanation
import ../words/notation

data Entry { number: Int, asked: Text, array: Text, given: Text, right: Text, verdict: Text }
pub Entry is fields.Fields

fn entry(number: Int, attempt: Attempt) -> Entry {
  (asked, stored) = (attempt.question, attempt.question.layout())
  Entry {
    number,
    asked: notation.request_name(asked),
    array: explanation.layout_summary(stored),
    given: explanation.answer_text(attempt.answer),
    right: explanation.answer_text(asked.right_answer()),
    verdict: match attempt.verdict.blamed() {
      some(theirs) => explanation.mix_up_names(asked.stated, theirs)
      none if attempt.verdict is :right => "right"
      none => "no usual mix-up"
    },
  }
}

pub view AnswerLog(attempts: [Attempt]) {
  live entries = List.filled_by(attempts.size, at => entry(at + 1, attempts[at]))
  live columns = [
    data_table.column("number", "No.", width: 64),
    data_table.column("asked", "Question", sortable: false, width: 160),
    data_table.column("array", "Array", sortable: false, width: 280),
    data_table.column("given", "Your answer", sortable: false),
    data_table.column("right", "Right answer", sortable: false),
    data_table.column("verdict", "Verdict"),
  ]
  live table = data_table.table(@entries, row => "{row.number}", @columns, is_paged: false)

  <data_table.Table table={@table} label="Your answers">
    view cell(row, field) {
      if field == "verdict" {
        <span
          class="status"
          class.success={row.given == row.right}
          class.warning={row.given != row.right}
        >
          {row.verdict}
        </span>
      } else {
        {@table.cell_text(row, field)}
      }
    }
  </data_table.Table>
}
