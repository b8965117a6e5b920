// The columns that Returns and Redyeing both begin with. Each lists the rolls of many orders.
import extra/data_table { Column }
import ../../share/matching { Band }
import ../../share/rolls { Meters }
import ../../src/order { Fabric }
import ./order_titles { OrderLink }
import ./roll_table { ShadeCell }
import ./words

// A row has to have these fields, and `fabric`.
pub fn first_columns() -> List<Column> {
  [
    data_table.column("number", "Order", also_shows: ["fabric.name", "fabric.shade_name"]),
    data_table.column("customer", "Customer", filter: true),
    data_table.column("label", "Roll"),
    data_table.column("meters", "Length"),
    data_table.column("shade", "Shade"),
    data_table.column("redye_to", "Redye to", numeric: true, has_data: false),
  ]
}

// What those columns show of a roll.
pub data ListedRoll {
  number: Text,
  customer: Text,
  fabric: Fabric,
  label: Text,
  meters: Meters,
  shade: Int?,
  target: Band,
}

pub view RollCell(roll: ListedRoll, field: Str) {
  match field {
    "number" => <OrderLink number={roll.number} fabric={roll.fabric}/>
    "customer" => "{roll.customer}"
    "label" => <strong>{roll.label}</strong>
    "meters" => "{words.meters(roll.meters)}"
    "shade" => <ShadeCell shade={roll.shade} color={roll.fabric.color}/>
    else => <span class="target">{words.range(roll.target)}</span>
  }
}
