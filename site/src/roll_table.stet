// An order's rolls, in the order of its packing list.
import fields
import extra/data_table { Query }
import ../../share/matching { Band }
import ../../share/packing_list { max_rolls }
import ../../share/rolls { Limits, Meters, Roll }
import ../../share/verdict { Verdict }
import ../../src/order { Finding }
import ../../src/orders { ShownOrder }
import ./swatch { Swatch }
import ./words

// One page holds them all, so that none is left off a printout.
pub const all_rolls: Query = Query { page_size: max_rolls }

pub data RollRow { label: Text, meters: Meters, shade: Int?, verdict: Verdict? }

pub RollRow is fields.Fields

pub fn RollRow.new(roll: Roll, band: Band?, limits: Limits) -> RollRow {
  judged = if band is some(chosen) { verdict.of(roll, chosen, limits) } else { none }
  RollRow { label: roll.label, meters: roll.meters, shade: roll.shade, verdict: judged }
}

// With no band, it doesn't say which rolls stay.
pub view RollTable(order: ShownOrder, band: Band?) {
  var query = all_rolls
  live rows = order.rolls.map(roll => RollRow(roll, band, order.limits))
  live columns = [
    data_table.column("label", "Roll"),
    data_table.column("meters", "Length"),
    data_table.column("shade", "Shade"),
    data_table.column("verdict", "Outcome", hidden: band is none),
  ]
  live table = data_table.table(@rows, row => row.label, @columns, @query, on.query: @query = value)

  <data_table.Table table={@table} label="Rolls" cards={false}>
    view cell(row, field) {
      match field {
        "label" => <strong>{row.label}</strong>
        "meters" => "{words.meters(row.meters)}"
        "shade" => <ShadeCell shade={row.shade} color={order.fabric.color}/>
        else => <VerdictCell judged={row.verdict}/>
      }
    }
  </data_table.Table>
}

pub view ShadeCell(shade: Int?, color: Text) {
  if shade is some(steps) {
    <span class="shade">{words.signed(steps)}<Swatch color={color} shade={steps}/></span>
  } else {
    <span class="muted">"–"</span>
  }
}

pub view FindingBadge(finding: Finding) {
  <span
    class="badge finding"
    class.success={finding is :passes}
    class.warning={finding is :off_shade}
  >
    {finding.label}
  </span>
}

view VerdictCell(judged: Verdict?) {
  outcome = judged else return

  <span class="verdict">
    if outcome is :stays {
      <span class="badge success">"Stays"</span>
    } else {
      <span class="badge warning">"Comes back"</span>
      <small class="muted wide-only">" {outcome.reason}"</small>
    }
  </span>
}
