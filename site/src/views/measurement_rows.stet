// The trial's sizes as the rows and columns of the Measurements screen's grid.
import fields
import extra/data_table
import ../rules/dimension { Dimension }
import ../rules/doubt { doubtful_cavities }
import ../rules/reading {
  Entry, ShotReading, SteelReading, shot_of, shot_reading, steel_of, steel_reading,
}
import ../rules/trial { Setup, Trial, max_shots }
import ../rules/units { Length, Mm }
import ../words

// One of a row's cells that takes a size.
pub type Cell = steel | shot(Int)

// The grid knows a cell only by its field of Row. This and the next are all that go between them.
fn Cell.field(self) -> Text {
  match self {
    :steel => "steel"
    :shot(number) => "shot_{number}"
  }
}

pub fn cell_for(field: Str) -> Cell? {
  if field == "steel" { return :steel }
  :shot(try field.strip_prefix("shot_")?.to_int())
}

// A shot as it's drawn while its cell is closed, which is at its sample's rounded size.
pub data ShownShot { size: Length, is_out: Bool }

// One dimension in one cavity. A table's column can't be an item of a list, so each shot that a
// trial may have is a field. It holds the shot as it was entered, for editing and copying.
pub data Row {
  id: Int,
  name: Text,
  // The dimension and the cavity, for messages.
  place: Text,
  limits: Text,
  cavity: Int,
  steel: SteelReading?,
  shot_1: ShotReading?,
  shot_2: ShotReading?,
  shot_3: ShotReading?,
  shot_4: ShotReading?,
  shot_5: ShotReading?,
  shot_6: ShotReading?,
  shot_7: ShotReading?,
  shot_8: ShotReading?,
  shot_9: ShotReading?,
  shot_10: ShotReading?,
  average: Mm?,
  is_doubtful: Bool,
  shown_shots: [ShownShot?; max_shots] = [none; max_shots],
}

// The shown shots are only drawn, so the grid needn't read them back with each edit.
pub Row is fields.Fields { skip shown_shots }

fn Row.shots(self) -> [ShotReading?; max_shots] {
  [@shot_1, @shot_2, @shot_3, @shot_4, @shot_5, @shot_6, @shot_7, @shot_8, @shot_9, @shot_10]
}

pub fn Row.entry(self, cell: Cell) -> Entry? {
  match cell {
    :steel => @steel
    :shot(number) => @shots()[number - 1]
  }
}

pub fn Row.shown_shot(self, cell: Cell?) -> ShownShot? {
  some(:shot(number)) = cell else return none
  @shown_shots[number - 1]
}

pub fn Row.enter(self, cell: Cell, edit trial: Trial) {
  match cell {
    :steel => trial.set_steel(@id, @cavity, @steel.map(steel_of))
    :shot(number) => trial.set_shot(@id, @cavity, number, @shots()[number - 1].map(shot_of))
  }
}

pub fn rows_for(dimensions: [Dimension], setup: Setup) -> List<Row> {
  dimensions.flat_map(dimension => {
    doubtful = doubtful_cavities(dimension)
    setup.cavity_numbers().map(cavity => row_for(dimension, cavity, doubtful.has(cavity)))
  })
}

fn row_for(dimension: Dimension, cavity: Int, is_doubtful: Bool) -> Row {
  var shots: [ShotReading?; max_shots] = [none; max_shots]
  var shown_shots: [ShownShot?; max_shots] = [none; max_shots]
  for sample in dimension.samples_in(cavity) {
    shots[sample.shot - 1] = shot_reading(sample.entered())
    is_out = not dimension.limits.accepts(sample.size)
    shown_shots[sample.shot - 1] = ShownShot { size: sample.size, is_out }
  }

  Row {
    id: dimension.id,
    name: dimension.name,
    place: "{dimension.name}, cavity {cavity}",
    limits: words.limits(dimension.limits),
    cavity,
    steel: dimension.steel_sizes.get(cavity).map(steel_reading),
    shot_1: shots[0],
    shot_2: shots[1],
    shot_3: shots[2],
    shot_4: shots[3],
    shot_5: shots[4],
    shot_6: shots[5],
    shot_7: shots[6],
    shot_8: shots[7],
    shot_9: shots[8],
    shot_10: shots[9],
    average: dimension.average_in(cavity),
    is_doubtful,
    shown_shots,
  }
}

// The rows keep the drawing's order, so that a pasted block lands where it's expected to.
pub fn columns_for(setup: Setup) -> List<data_table.Column> {
  var columns: List<data_table.Column> = [
    // The grid's messages call a row by its first column, even if that's hidden.
    data_table.column("place", "Place", hidden: true),
    data_table.column("name", "Dimension", sortable: false, width: 150),
    data_table.column("cavity", "Cavity", sortable: false, width: 72),
    size_column(Cell.steel.field(), "Steel"),
  ]
  for shot in 1..=setup.shots {
    columns.push(size_column(Cell.shot(shot).field(), "Shot {shot}"))
  }

  columns.push(size_column("average", "Average"))
  columns.push(data_table.column("limits", "Limits", sortable: false, width: 150))
  columns
}

fn size_column(field: Str, label: Str) -> data_table.Column {
  data_table.column(field, label, sortable: false, width: 96, numeric: true)
}
