// Every sample that failed. It has no pages and no filter, so nothing can take one off the list.
import fields
import extra/data_table
import ../rules/review { Failure, Outcome }
import ../rules/units { Mm }
import ../state
import ../words
import ./long_table { LongTable }
import ./outcome_badge { OutcomeBadge }

data Row {
  id: Text,
  name: Text,
  cavity: Int,
  shot: Int,
  measured: Mm,
  miss: Mm,
  note: Text,
  forecast: Mm,
  outcome: Outcome,
}

pub Row is fields.Fields

const columns = [
  data_table.column("name", "Dimension", width: 128, cell_class: "wrap"),
  data_table.column("cavity", "Cavity", width: 88),
  data_table.column("shot", "Shot", width: 76),
  data_table.column("measured", "Measured", width: 108),
  data_table.column("miss", "Out by", width: 88),
  data_table.column("note", "Note", width: 124),
  data_table.column("forecast", "After plan", width: 108),
  data_table.column("outcome", "Outcome", width: 116),
]

fn row_for(failure: Failure) -> Row {
  sample = failure.sample
  Row {
    id: "{failure.id}-{sample.cavity}-{sample.shot}",
    name: failure.name,
    cavity: sample.cavity,
    shot: sample.shot,
    measured: sample.size,
    miss: failure.miss,
    note: note_for(failure),
    forecast: failure.forecast,
    outcome: failure.outcome,
  }
}

fn note_for(failure: Failure) -> Text {
  if failure.miss == 0 { return "Was passing" }
  if failure.has_good_average { "Average passes" } else { "" }
}

pub view FailureTable(is_on_sheet: Bool = false) {
  live shown = columns.map(column => data_table.Column { ..column, sortable: not is_on_sheet })
  live rows = state.failures.map(row_for)
  live table = data_table.table(@rows, row => row.id, @shown, is_paged: false)

  <LongTable
    table={@table}
    label="Failing samples"
    empty="No sample is outside its limits."
    class="failures pin-first"
    is_on_sheet={is_on_sheet}
  >
    view cell(row, field) {
      match field {
        "miss" => "{words.signed(row.miss)}"
        "outcome" => <OutcomeBadge outcome={row.outcome}/>
        else => "{@table.cell_text(row, field)}"
      }
    }
  </LongTable>
}
