// The paper that goes with a shipment. It's drawn from the shipment's line in the history, which is
// never rewritten.
import icons { Icon }
import locale
import extra/data_table
import ../../share/rolls { Roll }
import ../../src/orders { ShownOrder }
import ./layout { Shell }
import ./order_titles { OrderHeading }
import ./roll_table { RollRow, ShadeCell, all_rolls }
import ./words

view DeliveryNoteScreen(
  number: Text,
  shipment: Int,
) at "/orders/{number}/shipments/{shipment}" in Shell {
  live order = await Server.orders.one(number)
  live line = @order.history.first_where(it => it.what is :shipped(sent, _) and sent == shipment)

  <title>"Delivery note {shipment} of {number}"</title>
  if @line is some(line) and line.what is :shipped(_, rolls) {
    <header>
      <OrderHeading order={@order} title="Delivery note"/>
      <button class="no-print" on.click={Window.print()}>
        <Icon name={icons.printer}/>"Print"
      </button>
    </header>
    <div class="stack delivery-note">
      <dl class="terms">
        <div><dt>"Order"</dt><dd>{number}</dd></div>
        <div><dt>"Customer"</dt><dd>{@order.customer}</dd></div>
        <div><dt>"Shipment"</dt><dd>"{shipment}"</dd></div>
        <div><dt>"Shipped"</dt><dd>{locale.date_time(line.at)}</dd></div>
      </dl>
      <ShippedTable order={@order} rolls={rolls}/>
      <dl class="terms"><div><dt>"Total"</dt><dd>{words.rolls_and_meters(rolls)}</dd></div></dl>
    </div>
  } else {
    <p class="empty">"Order {number} has no shipment {shipment}."</p>
  }
  <a class="no-print" href="/orders/{number}">"Back to the order"</a>
}

view ShippedTable(order: ShownOrder, rolls: List<Roll>) {
  live rows = rolls.map(roll => RollRow(roll, none, order.limits))
  live columns = [
    data_table.column("label", "Roll", sortable: false),
    data_table.column("shade", "Shade", sortable: false),
    data_table.column("meters", "Length", sortable: false),
  ]
  live table = data_table.table(@rows, row => row.label, @columns, all_rolls)

  <data_table.Table table={@table} label="Rolls" cards={false}>
    view cell(row, field) {
      match field {
        "label" => <strong>{row.label}</strong>
        "shade" => <ShadeCell shade={row.shade} color={order.fabric.color}/>
        else => "{words.meters(row.meters)}"
      }
    }
  </data_table.Table>
}
