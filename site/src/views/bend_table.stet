import fields
import extra/data_table
import ../figures
import ../rules/description { Description }
import ../session
import ../wording/stories
import ./pins { Pin }

data Row { index: Int, name: Text, value: Text, place: Text, turn: Int }
Row is fields.Fields

pub view BendTable(file: Description) {
  live rows = List.filled_by(session.all_bends.size, index => {
    bend = session.all_bends[index]
    Row {
      index,
      name: stories.name(bend),
      value: stories.value(bend),
      place: stories.place(bend),
      turn: bend.turn(),
    }
  })

  live columns = [
    data_table.column("name", "Bend", sortable: false),
    data_table.column("value", "Value, {file.unit.symbol}", sortable: false),
    data_table.column("place", "Where", sortable: false),
    data_table.column("turn", "Slope", sortable: false),
  ]

  live table = data_table.table(@rows, row => "{row.index}", @columns)

  <div class="bend-table">
    <data_table.Table
      table={@table}
      label="Poles and zeros"
      empty="This file has no poles or zeros, so its curve has no bends."
    >
      view cell(row, field) {
        match field {
          "name" => {
            if session.all_bends.get(row.index) is some(bend) {
              <Pin bend={bend} index={row.index}/>
            }
            " {row.name}"
          }
          "turn" => "{figures.signed(F64(row.turn), 0)}"
          else => "{@table.cell_text(row, field)}"
        }
      }
    </data_table.Table>
    if @table.page_count > 1 { <data_table.Footer table={@table}/> }
  </div>
}
