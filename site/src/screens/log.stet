// The rolls behind the findings, as a table that can be sorted.
import fields
import extra/data_table
import ../rules/drill { Attempt }
import ../words

data Row { number: Int, yard: Text, viewpoint: Text, choice: Text, ending: Text, finding: Text }
Row is fields.Fields

fn row_for(attempt: Attempt) -> Row {
  Row {
    number: attempt.turn + 1,
    yard: attempt.card.layout.title,
    viewpoint: words.viewpoint_name(attempt.card.viewpoint),
    choice: words.choice_name(attempt.choice),
    ending: words.ending_name(attempt.ending),
    finding: if attempt.fault is some(fault) { words.fault_name(fault) } else { "Passed" },
  }
}

pub view Log(attempts: List<Attempt>) {
  live columns = [
    data_table.column("yard", "Yard"),
    data_table.column("viewpoint", "Seen"),
    data_table.column("choice", "Your choice"),
    data_table.column("ending", "What happened"),
    data_table.column("finding", "Finding"),
  ]
  live table =
    data_table.table(attempts.map(row_for), row => "{row.number}", @columns, is_paged: false)

  <data_table.Table table={@table} label="Your rolls">
    view cell(row, field) {
      if field == "finding" {
        <span
          class="badge"
          class.success={row.finding == "Passed"}
          class.danger={row.finding != "Passed"}
        >
          {row.finding}
        </span>
      } else {
        "{@table.cell_text(row, field)}"
      }
    }
  </data_table.Table>
}
