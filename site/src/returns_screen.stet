// The rolls that are on their way back. It's the dye house's list for checking in, and the
// customer's for packing.
import extra/data_table
import widgets/toasts
import ../../src/account
import ../../src/order { OrderId }
import ../../src/returns { AwaitedRoll }
import ./layout { Shell }
import ./roll_lists { ListedRoll, RollCell, first_columns }
import ./words

view ReturnsScreen() at "/returns" in Shell {
  live me = await Server.account.me()
  live awaited = await Server.returns.awaited()
  live meters = words.meters(@awaited.sum(roll => roll.meters))
  live heading = if @me.is_staff { "Rolls coming back" } else { "Rolls to send back" }

  <title>{@heading}</title>
  <header>
    <hgroup>
      <h1>{@heading}</h1>
      <p>"{@awaited.size.with_noun("roll", "rolls")}, {@meters} in all"</p>
    </hgroup>
  </header>
  if @awaited.is_empty() {
    <p class="empty">
      "Once an offer is accepted, its rolls are listed here until they reach the dye house."
    </p>
  } else {
    <AwaitedTable awaited={@awaited} is_staff={@me.is_staff}/>
  }
}

view AwaitedTable(awaited: List<AwaitedRoll>, is_staff: Bool) {
  live columns = (first_columns() + [data_table.actions_column("Check in", width: 120)]).filter(
    column => is_staff or column.field is not "customer" | "actions"
  )
  live table = data_table.table(awaited, roll => "{roll.number} {roll.label}", @columns)

  <data_table.DataTable table={@table} label="Rolls">
    view cell(roll, field) {
      match field {
        "actions" => {
          <button
            class="small"
            aria-label="Check in {roll.label} of {roll.number}"
            on.click={check_in(roll.order_id, roll.label)}
          >
            "Check in"
          </button>
        }
        else => <RollCell roll={listed(roll)} field={field}/>
      }
    }
  </data_table.DataTable>
}

fn listed(roll: AwaitedRoll) -> ListedRoll {
  AwaitedRoll { number, customer, fabric, label, meters, shade, target, .. } = roll
  ListedRoll { number, customer, fabric, label, meters, shade, target }
}

// This isn't in a view, since the row goes as soon as it's saved, and Undo has to outlive that.
action check_in(id: OrderId, label: Text) {
  overlap if running

  await Server.returns.set_back(id, label, true)
  if await toasts.show_with_button("Roll {label} of {id.number} is back.", "Undo") {
    await Server.returns.set_back(id, label, false)
  }
}
