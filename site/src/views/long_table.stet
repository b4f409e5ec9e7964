// A table with no pages, which may have to be printed whole.
import fields
import extra/data_table
import ../state

// Tables draw only their rows in view, and a printout fills in this many more, over the whole page.
const most_filled_in = 10_000

live rows_on_sheet = state.failures.size + state.jobs.sum(job => job.cavities.size)

// A sheet that's too long to be filled in draws every row itself, though it's slower to open.
pub view LongTable<T: fields.Fields + Owned + Copy>(
  table: data_table.table<T>,
  label: Str,
  is_on_sheet: Bool,
  empty: Str = "",
  cell: view(T, Text),
  ...div,
) {
  live draws_every_row = is_on_sheet and @rows_on_sheet > most_filled_in

  <data_table.Table table={table} label={label} empty={empty} cards={false} ...>
    view body() {
      if @draws_every_row {
        for index, row in table.page key row.id {
          <data_table.TableRow table={table} index={index} row={row} cell={cell}/>
        }
      } else {
        <data_table.Rows table={table}>
          view row(index, row) {
            <data_table.TableRow table={table} index={index} row={row} cell={cell}/>
          }
        </data_table.Rows>
      }
    }
  </data_table.Table>
}
