// The screen where steel sizes and samples are typed or pasted in, as in a spreadsheet.
import fields
import extra/data_table
import extra/data_table/grid
import ../rules/dimension { Dimension }
import ../rules/doubt { doubtful_cavities }
import ../rules/reading {
  Entry, ShotReading, SteelReading, shot_of, shot_reading, steel_of, steel_reading,
}
import ../rules/trial { Setup, max_shots }
import ../rules/units { Length, Mm }
import ../state
import ../words
import ./no_dimensions { NoDimensions }
import ./unkept_size

// One dimension in one cavity. A table's column can't be an item of a list, so each shot that a
// trial may have is a field. It holds the shot as it was entered, which is rounded as it's drawn.
data Row {
  id: Int,
  name: Text,
  // The dimension and the cavity, for messages.
  place: Text,
  limits: Text,
  cavity: Int,
  steel: SteelReading?,
  shot_1: ShotReading?,
  shot_2: ShotReading?,
  shot_3: ShotReading?,
  shot_4: ShotReading?,
  shot_5: ShotReading?,
  shot_6: ShotReading?,
  shot_7: ShotReading?,
  shot_8: ShotReading?,
  shot_9: ShotReading?,
  shot_10: ShotReading?,
  average: Mm?,
  is_doubtful: Bool,
}

pub Row is fields.Fields

fn Row.shots(self) -> [ShotReading?; max_shots] {
  [@shot_1, @shot_2, @shot_3, @shot_4, @shot_5, @shot_6, @shot_7, @shot_8, @shot_9, @shot_10]
}

fn row_for(dimension: Dimension, cavity: Int, is_doubtful: Bool) -> Row {
  var shots: [ShotReading?; max_shots] = [none; max_shots]
  for sample in dimension.samples_in(cavity) {
    shots[sample.shot - 1] = shot_reading(sample.entered())
  }

  Row {
    id: dimension.id,
    name: dimension.name,
    place: "{dimension.name}, cavity {cavity}",
    limits: words.limits(dimension.limits),
    cavity,
    steel: dimension.steel_sizes.get(cavity).map(steel_reading),
    shot_1: shots[0],
    shot_2: shots[1],
    shot_3: shots[2],
    shot_4: shots[3],
    shot_5: shots[4],
    shot_6: shots[5],
    shot_7: shots[6],
    shot_8: shots[7],
    shot_9: shots[8],
    shot_10: shots[9],
    average: dimension.average_in(cavity),
    is_doubtful,
  }
}

// The rows keep the drawing's order, so that a pasted block lands where it's expected to.
fn columns_for(setup: Setup) -> List<data_table.Column> {
  var columns: List<data_table.Column> = [
    // The grid's messages call a row by its first column, even if that's hidden.
    data_table.column("place", "Place", hidden: true),
    data_table.column("name", "Dimension", sortable: false, width: 150),
    data_table.column("cavity", "Cavity", sortable: false, width: 72),
    size_column("steel", "Steel"),
  ]
  for shot in 1..=setup.shots { columns.push(size_column("shot_{shot}", "Shot {shot}")) }

  columns.push(size_column("average", "Average"))
  columns.push(data_table.column("limits", "Limits", sortable: false, width: 150))
  columns
}

fn size_column(field: Str, label: Str) -> data_table.Column {
  data_table.column(field, label, sortable: false, width: 96, numeric: true)
}

pub view Measurements() {
  <header>
    <hgroup>
      <h1>"Measurements"</h1>
      <p>"Pick a cell and type a size in mm, or paste a block from a spreadsheet."</p>
    </hgroup>
    <span id="count" class="muted">
      "{state.tally.measured.with_noun("sample", "samples")}, {state.tally.failed} out of limits"
    </span>
  </header>
  if state.dimensions.is_empty() { <NoDimensions/> } else { <Readings/> }
}

view Readings() {
  live rows = state.dimensions.flat_map(dimension => {
    doubtful = doubtful_cavities(dimension)
    state.setup.cavity_numbers().map(cavity => row_for(dimension, cavity, doubtful.has(cavity)))
  })

  live columns = columns_for(state.setup)
  live table = data_table.table(@rows, row => "{row.id}-{row.cavity}", @columns, is_paged: false)
  live cursor = grid.cursor(
    @table,
    can_edit: (_, field) => field == "steel" or field.starts_with("shot_"),
    on.edit: record(value),
  )

  // A size that was begun before the trial changed may be for another trial, or a cell that's gone.
  task close_stale_cell {
    restart on state.trial

    if @cursor.editing is not none { @cursor.cancel() }
  }

  task follow_open_cell {
    restart on @cursor.editing

    open = @cursor.editing else return unkept_size.follow(none, false)
    unkept_size.follow("{open.record.place}, {open.column.label}", has_new_size(open))
  }

  <grid.Grid table={@table} cursor={@cursor} label="Measurements" class="readings pin-first">
    view cell(row, field) {
      shot = shot_in(row, field)
      is_out = shot?.is_out else false

      // The mark comes first, where a long name can't push it out of sight.
      if row.is_doubtful and field == "name" { <b class="doubtful">"Doubtful"</b> " " }
      <span class.repeated={row.cavity > 1 and field is "name" | "limits"} class.out={is_out}>
        if shot is some(it) { "{it.size}" } else { "{@table.cell_text(row, field)}" }
      </span>
      if is_out { <span class="sr-only">" out of limits"</span> }
    }
    view editor(editing) {
      <div class="editor" on.keydown.escape={unkept_size.forget()}>
        <grid.Editor cursor={@cursor} editing={editing}/>
      </div>
    }
  </grid.Grid>
}

// The rest of each row is as the grid last saw it, so only the cells that were edited are taken.
fn record(edits: List<grid.Edit<Row>>) {
  unkept_size.forget()
  state.change(
    trial => for change in edits {
      row = change.after
      for field in change.fields {
        match shot_number(field) {
          some(shot) => trial.set_shot(row.id, row.cavity, shot, row.shots()[shot - 1].map(shot_of))
          none => trial.set_steel(row.id, row.cavity, row.steel.map(steel_of))
        }
      }
    }
  )
}

fn shot_number(field: Str) -> Int? { field.strip_prefix("shot_")?.to_int() }

data Typed is fields.Fields { entry: Entry? }

// Whether what's been typed is anything but the size that the cell had.
fn has_new_size(open: grid.Editing<Row>) -> Bool {
  had: Entry? = match shot_number(open.column.field) {
    some(shot) => open.record.shots()[shot - 1]
    none => open.record.steel
  }

  fields.read<Typed>(Map.of([open.text], it => ("entry", it))) != some(Typed { entry: had })
}

data ShownShot { size: Length, is_out: Bool }

fn shot_in(row: Row, field: Str) -> ShownShot? {
  number = try shot_number(field)
  limits = try state.trial.dimension(row.id)?.limits
  size = limits.rounded(shot_of(try row.shots()[number - 1]))
  ShownShot { size, is_out: not limits.accepts(size) }
}
