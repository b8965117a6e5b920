// One order, as both the staff and its customer see it.
import ../../share/matching { Band, best_band }
import ../../src/account
import ../../src/orders { ShownOrder }
import ./history { History }
import ./layout { Shell }
import ./lineup { Lineup }
import ./next_step { NextStep }
import ./notes_panel { NotesPanel }
import ./order_titles { OrderHeading }
import ./returned_rolls { ReturnedRolls }
import ./roll_table { RollTable }
import ./stage_badge { StageBadge }
import ./words

view OrderScreen(number: Text) at "/orders/{number}" in Shell {
  live order = await Server.orders.one(number)
  live me = await Server.account.me()
  live band = shown_band(@order, @me.is_staff)

  <title>"Order {number}"</title>
  <header>
    <OrderHeading order={@order} title="Order {number}"/>
    <StageBadge stage={@order.stage} is_staff={@me.is_staff}/>
  </header>
  <div class="order-columns">
    <div class="stack">
      <NextStep order={@order} is_staff={@me.is_staff}/>
      if @order.returns is some(returns) {
        <ReturnedRolls order={@order} returns={returns}/>
        <h2>"As accepted in offer {@order.offers_made}"</h2>
      }
      if @band is some(band) {
        <Lineup
          rolls={@order.rolls}
          limits={@order.limits}
          band={band}
          color={@order.fabric.color}
        />
      }
      <div class="row">
        <h2>"Rolls"</h2>
        if @order.allowed.has(:measure)
            and not @order.is_accepted
            and @order.stage is not :measuring {
          <a class="button end no-print" href="/orders/{number}/measure">"Enter measurements"</a>
        }
      </div>
      <RollTable order={@order} band={@band}/>
    </div>
    <aside class="stack">
      if @order.complaint is some(complaint) {
        <h2>"Complaint"</h2>
        <blockquote>{complaint}</blockquote>
      }
      <Terms order={@order}/>
      if @order.allowed.has(:note) { <NotesPanel id={@order.id}/> }
      <History lines={@order.history}/>
    </aside>
  </div>
}

// The staff see the best group once every roll has been measured, and the customer once it's
// offered.
fn shown_band(order: ShownOrder, is_staff: Bool) -> Band? {
  if order.offer is some(offer) { return offer.band }
  if is_staff and order.stage is :ready { best_band(order.rolls, order.limits) } else { none }
}

view Terms(order: ShownOrder) {
  <div class="row">
    <h2>"Terms"</h2>
    if order.allowed.has(:correct) and not order.is_accepted {
      <a class="end no-print" href="/orders/{order.number}/correct">"Correct the order"</a>
    }
  </div>
  <dl class="terms">
    <div><dt>"Delivered"</dt><dd>{words.rolls_and_meters(order.rolls)}</dd></div>
    <div><dt>"Allowed distance"</dt><dd>"±{order.limits.distance}"</dd></div>
    <div><dt>"Allowed spread"</dt><dd>"{order.limits.spread}"</dd></div>
  </dl>
}
