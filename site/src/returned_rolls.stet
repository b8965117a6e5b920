// Where an accepted offer's rolls are now, as both sides see it.
import extra/data_table
import ../../src/order { Place }
import ../../src/orders { Returns, ShownOrder }
import ./roll_table { FindingBadge, ShadeCell, all_rolls }
import ./ship_form { ShipForm }
import ./words

pub view ReturnedRolls(order: ShownOrder, returns: Returns) {
  live has_rolls_to_redye = returns.rolls.any(roll => roll.place is :at_dye_house)

  if returns.rolls.is_empty() { return }
  <section class="stack returned" aria-label="Returned rolls">
    <div class="row">
      <h2>"Returned rolls"</h2>
      if @has_rolls_to_redye and order.allowed.has(:measure) {
        <a class="button end no-print" href="/orders/{order.number}/redyed">
          "Measure redyed rolls"
        </a>
      }
    </div>
    if @has_rolls_to_redye { <Aim returns={returns}/> }
    <PlaceTable order={order} returns={returns}/>
    <DeliveryNotes order={order}/>
    if order.allowed.has(:ship) { <ShipForm order={order} returns={returns}/> }
  </section>
}

pub view Aim(returns: Returns) {
  <p class="muted aim">
    "The target is {words.range(returns.target)}, and the passing range is {words.range(returns.passing_range)}."
  </p>
}

view PlaceTable(order: ShownOrder, returns: Returns) {
  var query = all_rolls
  live columns = [
    data_table.column("label", "Roll"),
    data_table.column("meters", "Length"),
    data_table.column("shade", "Shade"),
    data_table.column("now", "Where it is", has_data: false),
  ]
  live table =
    data_table.table(returns.rolls, roll => roll.label, @columns, @query, on.query: @query = value)

  <data_table.Table table={@table} label="Where each returned roll is" cards={false}>
    view cell(roll, field) {
      match field {
        "label" => <strong>{roll.label}</strong>
        "meters" => "{words.meters(roll.meters)}"
        "shade" => <ShadeCell shade={roll.shade} color={order.fabric.color}/>
        else => {
          <span class="place">{in_words(roll.place)}</span>
          if roll.finding is some(finding) { " " <FindingBadge finding={finding}/> }
        }
      }
    }
  </data_table.Table>
}

view DeliveryNotes(order: ShownOrder) {
  for i, line in order.history key i {
    :shipped(shipment, rolls) = line.what else continue
    <p class="no-print">
      <a href="/orders/{order.number}/shipments/{shipment}">"Delivery note {shipment}"</a>
      <span class="muted">" · {words.rolls_and_meters(rolls)}"</span>
    </p>
  }
}

fn in_words(place: Place) -> Text {
  match place {
    :kept => "Kept"
    :awaited => "Still to come back"
    :at_dye_house => "At the dye house"
    :shipped(number) => "Shipped in shipment {number}"
    :checked_in => "Checked in"
  }
}
