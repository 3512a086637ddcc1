// The rolls behind the findings, as a table that can be sorted.
import fields
import extra/data_table
import ../rules/drill { Attempt }
import ../rules/results { Result }
import ../words

data Row {
  number: Int,
  yard: Text,
  viewpoint: Text,
  choice: Text,
  ending: Text,
  finding: Text,
  passes: Bool,
  second_choice: Text,
  second_result: Text,
}

Row is fields.Fields

fn row_for(attempt: Attempt) -> Row {
  Row {
    number: attempt.turn + 1,
    yard: attempt.card.layout.title,
    viewpoint: words.viewpoint_name(attempt.card.viewpoint),
    choice: words.choice_name(attempt.choice),
    ending: words.ending_name(attempt.ending),
    finding: words.result_in_log(Result.of_first_roll(attempt.fault)),
    passes: attempt.passes(),
    second_choice: if attempt.second is some(it) { words.choice_name(it.choice) } else { "" },
    second_result: if attempt.second is some(it) {
      words.result_in_log(Result.of_second_steer(it.verdict))
    } else {
      ""
    },
  }
}

pub view Log(attempts: List<Attempt>) {
  live has_seconds = attempts.any(attempt => attempt.second is not none)
  live columns = [
    data_table.column("yard", "Yard"),
    data_table.column("viewpoint", "Seen"),
    data_table.column("choice", "Your choice"),
    data_table.column("ending", "What happened"),
    data_table.column("finding", "Finding"),
    data_table.column("second_choice", "Second steer", hidden: not @has_seconds),
    data_table.column("second_result", "Its result", hidden: not @has_seconds),
  ]
  live table =
    data_table.table(attempts.map(row_for), row => "{row.number}", @columns, is_paged: false)

  <data_table.Table table={@table} label="Your rolls">
    view cell(row, field) {
      if field == "finding" {
        <span class="badge" class.success={row.passes} class.danger={not row.passes}>
          {row.finding}
        </span>
      } else {
        "{@table.cell_text(row, field)}"
      }
    }
  </data_table.Table>
}
