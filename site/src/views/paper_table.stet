// A table of figures on one of the papers, under headings that can carry their Chinese.
import fields
import extra/data_table
import ./long_table { LongTable }
import ./term { Heading }

// Each heading is named as its field of T is. `cell` is given a cell's text, and then its field.
pub view PaperTable<T: fields.Fields + Owned + Copy>(
  rows: List<T>,
  id_of: fn(T) -> Text,
  headings: [Heading],
  label: Str,
  column_width: data_table.Width? = none,
  cell: view(Text, Text),
  ...div,
) {
  live columns = headings.map(it => {
    heading = term.label(it, term.shows_chinese)
    data_table.column(it.name, heading, sortable: false, width: column_width)
  })

  live table = data_table.table(rows, id_of, @columns, is_paged: false)

  <LongTable table={@table} label={label} is_on_sheet={true} ...>
    view cell(row, field) { cell(@table.cell_text(row, field), field) }
  </LongTable>
}
