// An order's rolls, in the order of its packing list.
import fields
import extra/data_table { Query }
import ../../share/packing_list { max_rolls }
import ../../share/rolls { Meters, Roll }
import ./swatch { Swatch }
import ./words

// One page holds them all, so that none is left off a printout.
pub const all_rolls: Query = Query { page_size: max_rolls }

pub data RollRow { label: Text, meters: Meters, shade: Int? }

pub RollRow is fields.Fields

pub fn RollRow.new(roll: Roll) -> RollRow {
  RollRow { label: roll.label, meters: roll.meters, shade: roll.shade }
}

pub view RollTable(rolls: List<Roll>, color: Text) {
  var query = all_rolls
  live rows = rolls.map(roll => RollRow(roll))
  live columns = [
    data_table.column("label", "Roll"),
    data_table.column("meters", "Length"),
    data_table.column("shade", "Shade"),
  ]
  live table = data_table.table(@rows, row => row.label, @columns, @query, on.query: @query = value)

  <data_table.Table table={@table} label="Rolls" cards={false}>
    view cell(row, field) {
      match field {
        "label" => <strong>{row.label}</strong>
        "meters" => "{words.meters(row.meters)}"
        else => <ShadeCell shade={row.shade} color={color}/>
      }
    }
  </data_table.Table>
}

pub view ShadeCell(shade: Int?, color: Text) {
  if shade is some(steps) {
    <span class="shade">{words.signed(steps)}<Swatch color={color} shade={steps}/></span>
  } else {
    <span class="muted">"–"</span>
  }
}
