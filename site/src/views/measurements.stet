// The screen where steel sizes and samples are typed or pasted in, as in a spreadsheet.
import extra/data_table
import extra/data_table/grid
import ../state
import ./measurement_rows { Row, cell_for, columns_for, rows_for }
import ./no_dimensions { NoDimensions }
import ./open_cell { OpenCellWatch }

pub view Measurements() {
  <header>
    <hgroup>
      <h1>"Measurements"</h1>
      <p>"Pick a cell and type a size in mm, or paste a block from a spreadsheet."</p>
    </hgroup>
    <span id="count" class="muted">
      "{state.tally.measured.with_noun("sample", "samples")}, {state.tally.failed} out of limits"
    </span>
  </header>
  if state.dimensions.is_empty() { <NoDimensions/> } else { <Readings/> }
}

view Readings() {
  live rows = rows_for(state.dimensions, state.setup)
  live columns = columns_for(state.setup)
  live table = data_table.table(@rows, row => "{row.id}-{row.cavity}", @columns, is_paged: false)
  live cursor =
    grid.cursor(@table, can_edit: (_, field) => cell_for(field) is not none, on.edit: record(value))

  <OpenCellWatch cursor={@cursor}/>
  <grid.Grid table={@table} cursor={@cursor} label="Measurements" class="readings pin-first">
    view cell(row, field) {
      shot = row.shown_shot(cell_for(field))
      is_out = shot?.is_out else false

      // The mark comes first, where a long name can't push it out of sight.
      if row.is_doubtful and field == "name" { <b class="doubtful">"Doubtful"</b> " " }
      <span class.repeated={row.cavity > 1 and field is "name" | "limits"} class.out={is_out}>
        if shot is some(it) { "{it.size}" } else { "{@table.cell_text(row, field)}" }
      </span>
      if is_out { <span class="sr-only">" out of limits"</span> }
    }
    view editor(editing) {
      <div class="editor" on.keydown.escape={open_cell.forget()}>
        <grid.Editor cursor={@cursor} editing={editing}/>
      </div>
    }
  </grid.Grid>
}

// The rest of each row is as the grid last saw it, so only the cells that were edited are taken.
fn record(edits: List<grid.Edit<Row>>) {
  open_cell.forget()
  state.change(
    trial => for change in edits {
      for cell in change.fields.filter_map(cell_for) { change.after.enter(cell, edit trial) }
    }
  )
}
