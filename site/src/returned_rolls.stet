// Where an accepted offer's rolls are now, as both sides see it.
import calls
import extra/data_table
import ../../src/order { Figures, Place }
import ../../src/orders { ReturnedRoll, Returns, ShownOrder }
import ../../src/redyeing
import ./reason_dialog { ReasonDialog }
import ./roll_table { FindingBadge, ShadeCell, all_rolls }
import ./ship_form { ShipForm }
import ./words

pub view ReturnedRolls(order: ShownOrder, returns: Returns) {
  live has_rolls_to_redye = returns.rolls.any(roll => roll.place is :at_dye_house)

  if returns.figures is some(figures) { <MeterFigures figures={figures}/> }
  if returns.rolls.is_empty() { return }
  <section class="stack returned" aria-label="Returned rolls">
    <div class="row">
      <h2>"Returned rolls"</h2>
      if @has_rolls_to_redye and order.allowed.has(:measure) {
        <a class="button end no-print" href="/orders/{order.number}/redyed">
          "Measure redyed rolls"
        </a>
      }
    </div>
    if @has_rolls_to_redye { <Aim returns={returns}/> }
    <PlaceTable order={order} returns={returns}/>
    <DeliveryNotes order={order}/>
    if order.allowed.has(:ship) { <ShipForm order={order} returns={returns}/> }
  </section>
}

view MeterFigures(figures: Figures) {
  <dl class="stats figures">
    <div><dt>"Kept"</dt><dd>{words.meters(figures.kept)}</dd></div>
    <div><dt>"Still to come back"</dt><dd>{words.meters(figures.awaited)}</dd></div>
    <div><dt>"At the dye house"</dt><dd>{words.meters(figures.at_dye_house)}</dd></div>
    <div><dt>"Shipped"</dt><dd>{words.meters(figures.shipped)}</dd></div>
    <div><dt>"Shrunk"</dt><dd>{words.meters(figures.shrunk)}</dd></div>
    <div><dt>"Written off"</dt><dd>{words.meters(figures.written_off)}</dd></div>
  </dl>
}

pub view Aim(returns: Returns) {
  <p class="muted aim">
    "The target is {words.range(returns.target)}, and the passing range is {words.range(returns.passing_range)}."
  </p>
}

view PlaceTable(order: ShownOrder, returns: Returns) {
  var query = all_rolls
  var writing_off: ReturnedRoll? = none
  live decision = calls.deciding_on(order.version)
  live may_write_off =
    order.allowed.has(:write_off) and returns.rolls.any(roll => roll.place is :at_dye_house)
  live columns = [
    data_table.column("label", "Roll"),
    data_table.column("meters", "Length"),
    data_table.column("shade", "Shade"),
    data_table.column("now", "Where it is", has_data: false),
    data_table.actions_column("Write off", width: 110),
  ].filter(column => @may_write_off or column.field != "actions")
  live table =
    data_table.table(returns.rolls, roll => roll.label, @columns, @query, on.query: @query = value)

  <data_table.Table table={@table} label="Where each returned roll is">
    view cell(roll, field) {
      match field {
        "label" => <strong>{roll.label}</strong>
        "meters" => "{words.meters(roll.meters)}"
        "shade" => <ShadeCell shade={roll.shade} color={order.fabric.color}/>
        "actions" => if roll.place is :at_dye_house {
          <button
            class="small no-print"
            aria-label="Write off {roll.label}"
            on.click={@writing_off = roll}
          >
            "Write off"
          </button>
        }
        else => {
          <span class="place">{in_words(roll.place)}</span>
          if roll.finding is some(finding) { " " <FindingBadge finding={finding}/> }
        }
      }
    }
  </data_table.Table>
  if @writing_off is some(roll) {
    <ReasonDialog
      label="Write off the roll"
      order_id={order.id}
      roll={roll.label}
      question="Why is it being written off?"
      sent_how="mailed to {order.customer} and goes in the history"
      button="Write it off"
      on.send={
        await Server.redyeing.write_off(@decision.seen, roll.label, value)
        if @writing_off == roll { @writing_off = none }
      }
      on.close={@writing_off = none}
    >
      <h2>"Write off roll {roll.label}?"</h2>
      <p>"The customer won't get its {words.meters(roll.delivered)} back. This is final."</p>
    </ReasonDialog>
  }
}

view DeliveryNotes(order: ShownOrder) {
  for i, line in order.history key i {
    :shipped(shipment, rolls) = line.what else continue
    <p class="no-print">
      <a href="/orders/{order.number}/shipments/{shipment}">"Delivery note {shipment}"</a>
      <span class="muted">" · {words.rolls_and_meters(rolls)}"</span>
    </p>
  }
}

fn in_words(place: Place) -> Text {
  match place {
    :kept => "Kept"
    :awaited => "Still to come back"
    :at_dye_house => "At the dye house"
    :shipped(number) => "Shipped in shipment {number}"
    :written_off => "Written off"
    :checked_in => "Checked in"
  }
}
