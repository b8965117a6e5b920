// The dyer's list, of every order's rolls that are at the dye house.
import extra/data_table { FilterOption }
import ../../src/order { Finding }
import ../../src/redyeing { RollToRedye }
import ./layout { Shell }
import ./roll_lists { ListedRoll, RollCell, first_columns }
import ./roll_table { FindingBadge }
import ./words

view RedyeingScreen() at "/redyeing" in Shell {
  live rolls = await Server.redyeing.list()
  live meters = words.meters(@rolls.sum(roll => roll.meters))

  <title>"Rolls to redye"</title>
  <header>
    <hgroup>
      <h1>"Rolls to redye"</h1>
      <p>"{@rolls.size.with_noun("roll", "rolls")}, {@meters} at their latest lengths"</p>
    </hgroup>
  </header>
  if @rolls.is_empty() {
    <p class="empty">
      "A roll is listed here from its check-in until it's shipped or written off."
    </p>
  } else {
    <RedyeingTable rolls={@rolls}/>
  }
}

view RedyeingTable(rolls: List<RollToRedye>) {
  live findings = Finding.all.map(it => FilterOption { value: it.name, label: it.label })
  live columns = first_columns() + [
    data_table.column("passes_at", "Passing range", numeric: true, has_data: false),
    data_table.column("finding", "Result", options: @findings),
  ]
  live table = data_table.table(rolls, roll => "{roll.number} {roll.label}", @columns)

  <data_table.DataTable table={@table} label="Rolls">
    view cell(roll, field) {
      match field {
        "passes_at" => <span class="passing-range">{words.range(roll.passing_range)}</span>
        "finding" => <FindingBadge finding={roll.finding}/>
        else => <RollCell roll={listed(roll)} field={field}/>
      }
    }
  </data_table.DataTable>
}

fn listed(roll: RollToRedye) -> ListedRoll {
  RollToRedye { number, customer, fabric, label, meters, shade, target, .. } = roll
  ListedRoll { number, customer, fabric, label, meters, shade, target }
}
