// An order's rolls, in the order of its packing list.
import fields
import extra/data_table { Query }
import ../../share/packing_list { max_rolls }
import ../../share/rolls { Meters, Roll }
import ./words

// One page holds them all, so that none is left off a printout.
pub const all_rolls: Query = Query { page_size: max_rolls }

data RollRow { label: Text, meters: Meters }

RollRow is fields.Fields

pub view RollTable(rolls: List<Roll>) {
  live rows = rolls.map(roll => RollRow { label: roll.label, meters: roll.meters })
  live columns = [data_table.column("label", "Roll"), data_table.column("meters", "Length")]
  var query = all_rolls
  live table = data_table.table(@rows, row => row.label, @columns, @query, on.query: @query = value)

  <data_table.Table table={@table} label="Rolls" cards={false}>
    view cell(row, field) {
      match field {
        "label" => <strong>{row.label}</strong>
        else => "{words.meters(row.meters)}"
      }
    }
  </data_table.Table>
}
