// The watch on the grid's open cell. The grid closes a cell without a word, so this says when a
// size that was typed there is lost. Three tasks share the job, through `unkept`.
//
// - `follow_typing` keeps `unkept` up to date, and tells of it if its cell closes.
// - `close_stale_cell` closes the cell when the trial changes.
// - `tell_when_left` tells of it when the grid has gone, and taken those two with it.
//
// Telling clears `unkept`, so a size is told of once, whichever task comes first.
import fields
import storage
import extra/data_table/grid
import widgets/toasts
import ../rules/reading { Entry }
import ../screen
import ../state
import ./measurement_rows { Row, cell_for }

// The open cell's name, while there's something in it that the trial doesn't have. It outlasts a
// reload, which is one more way to lose that.
live unkept = storage.slot<Text?>("unkept-size", none, area: :session, shows_notice: false)

// It draws nothing.
pub view OpenCellWatch(cursor: grid.cursor<Row>) {
  // A size that was begun before the trial changed may be for another trial, or a cell that's gone.
  task close_stale_cell {
    restart on state.trial

    if cursor.editing is not none { cursor.cancel() }
  }

  task follow_typing {
    restart on cursor.editing

    open = cursor.editing else return tell_if_unkept()
    name = "{open.record.place}, {open.column.label}"
    if @unkept.value != some(name) { tell_if_unkept() }
    if has_new_size(open) { @unkept.set(name) } else { forget() }
  }
}

// The grid goes with its screen, or with the last dimension. This also runs after a reload.
task tell_when_left {
  restart on screen.current, state.trial

  tell_if_unkept()
}

// For when the size has been kept, or he has given it up himself.
pub fn forget() {
  if @unkept.value is not none { @unkept.set(none) }
}

fn tell_if_unkept() {
  name = @unkept.value else return
  toasts.show("The size wasn’t kept in {name}.", kind: :warning, duration: 0s)
  forget()
}

// The grid reads a cell through `fields`, which drops white space and takes a blank for no size.
// That only reads whole records, so this is a record of one cell, to read its text the same way.
data Typed is fields.Fields { entry: Entry? }

// Whether what's been typed is anything but the size that the cell had.
fn has_new_size(open: grid.Editing<Row>) -> Bool {
  cell = cell_for(open.column.field) else panic("only a cell that takes a size is opened")
  typed = fields.read<Typed>(Map.of([open.text], text => ("entry", text)))
  typed != some(Typed { entry: open.record.entry(cell) })
}
