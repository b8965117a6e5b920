// The rolls that are on their way back. It's the dye house's list for checking in, and the
// customer's for packing.
import extra/data_table
import widgets/toasts
import ../../src/account
import ../../src/order { OrderId }
import ../../src/returns { AwaitedRoll }
import ./layout { Shell }
import ./orders_screen { OrderLink }
import ./roll_table { ShadeCell }
import ./words

view ReturnsScreen() at "/returns" in Shell {
  live me = await Server.account.me()
  live awaited = await Server.returns.awaited()
  live meters = words.meters(@awaited.sum(roll => roll.meters))
  live heading = if @me.is_staff { "Rolls coming back" } else { "Rolls to send back" }

  <title>{@heading}</title>
  <header>
    <hgroup>
      <h1>{@heading}</h1>
      <p>"{@awaited.size.with_noun("roll", "rolls")}, {@meters} in all"</p>
    </hgroup>
  </header>
  if @awaited.is_empty() {
    <p class="empty">
      "Once an offer is accepted, its rolls are listed here until they reach the dye house."
    </p>
  } else {
    <AwaitedTable awaited={@awaited} is_staff={@me.is_staff}/>
  }
}

view AwaitedTable(awaited: List<AwaitedRoll>, is_staff: Bool) {
  live columns = [
    data_table.column("number", "Order", also_shows: ["fabric.name", "fabric.shade_name"]),
    data_table.column("customer", "Customer", filter: true),
    data_table.column("label", "Roll"),
    data_table.column("meters", "Length"),
    data_table.column("shade", "Shade"),
    data_table.column("redye_to", "Redye to", numeric: true, has_data: false),
    data_table.actions_column("Check in", width: 120),
  ].filter(column => is_staff or column.field is not "customer" | "actions")
  live table = data_table.table(awaited, roll => "{roll.number} {roll.label}", @columns)

  <data_table.DataTable table={@table} label="Rolls">
    view cell(roll, field) {
      match field {
        "number" => <OrderLink number={roll.number} fabric={roll.fabric}/>
        "label" => <strong>{roll.label}</strong>
        "meters" => "{words.meters(roll.meters)}"
        "shade" => <ShadeCell shade={roll.shade} color={roll.fabric.color}/>
        "redye_to" => <span class="target">{words.range(roll.target)}</span>
        "actions" => {
          <button
            class="small"
            aria-label="Check in {roll.label} of {roll.number}"
            on.click={check_in(roll.order_id, roll.label)}
          >
            "Check in"
          </button>
        }
        else => "{@table.cell_text(roll, field)}"
      }
    }
  </data_table.DataTable>
}

// This isn't in a view, since the row goes as soon as it's saved, and Undo has to outlive that.
action check_in(id: OrderId, label: Text) {
  overlap if running

  await Server.returns.set_back(id, label, true)
  if await toasts.show_with_button("Roll {label} of {id.number} is back.", "Undo") {
    await Server.returns.set_back(id, label, false)
  }
}
