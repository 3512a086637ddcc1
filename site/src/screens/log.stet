// The rolls behind the findings, as a table that can be sorted.
import fields
import extra/data_table
import ../rules/drill { Attempt }
import ../rules/lining_up { Verdict }
import ../words

data Row {
  number: Int,
  yard: Text,
  viewpoint: Text,
  choice: Text,
  ending: Text,
  finding: Text,
  second_choice: Text,
  second_result: Text,
}

Row is fields.Fields

fn row_for(attempt: Attempt) -> Row {
  Row {
    number: attempt.turn + 1,
    yard: attempt.card.layout.title,
    viewpoint: words.viewpoint_name(attempt.card.viewpoint),
    choice: words.choice_name(attempt.choice),
    ending: words.ending_name(attempt.ending),
    finding: if attempt.fault is some(fault) { words.fault_name(fault) } else { "Passed" },
    second_choice: if attempt.second is some(it) { words.choice_name(it.choice) } else { "" },
    second_result: if attempt.second is some(it) { result_name(it.verdict) } else { "" },
  }
}

fn result_name(verdict: Verdict) -> Text {
  match verdict {
    :lined_up(bend) => "{words.verdict_name(verdict)} at {bend}°"
    :still_bent(bend) => "{words.verdict_name(verdict)} at {bend}°"
    :mistake(_) => words.verdict_name(verdict)
  }
}

pub view Log(attempts: List<Attempt>) {
  live has_seconds = attempts.any(attempt => attempt.second is not none)
  live columns = [
    data_table.column("yard", "Yard"),
    data_table.column("viewpoint", "Seen"),
    data_table.column("choice", "Your choice"),
    data_table.column("ending", "What happened"),
    data_table.column("finding", "Finding"),
    data_table.column("second_choice", "Second steer", hidden: not @has_seconds),
    data_table.column("second_result", "Its result", hidden: not @has_seconds),
  ]
  live table =
    data_table.table(attempts.map(row_for), row => "{row.number}", @columns, is_paged: false)

  <data_table.Table table={@table} label="Your rolls">
    view cell(row, field) {
      if field == "finding" {
        <span
          class="badge"
          class.success={row.finding == "Passed"}
          class.danger={row.finding != "Passed"}
        >
          {row.finding}
        </span>
      } else {
        "{@table.cell_text(row, field)}"
      }
    }
  </data_table.Table>
}
