// The top of an order's screen says where it stands, and offers whatever this person can do next.
import ../../src/complaints
import ../../src/orders { ShownOrder }
import ./answer_views { StandingOffer }
import ./layout { TextBox }
import ./offer_views { Proposal }

pub view NextStep(order: ShownOrder, is_staff: Bool) {
  <section class="card stack next-step" aria-label="Next step" tabindex="-1">
    if order.offer is none and order.offers_made > 0 {
      <p class="alert">"Offer {order.offers_made} no longer stands. The history says why."</p>
    }
    match order.stage {
      :delivered => {}
      :measuring => <Measuring order={order}/>
      :ready => <Proposal order={order}/>
      else => if order.offer is some(offer) { <StandingOffer order={order} offer={offer}/> }
    }

    // It's in one place at every stage, so that it keeps its text when the order moves on.
    if order.complaint is none and not order.is_accepted {
      <ComplaintForm order={order} is_staff={is_staff}/>
    }
  </section>
}

view ComplaintForm(order: ShownOrder, is_staff: Bool) {
  live is_only_step = order.stage is :delivered

  if not @is_only_step { <hr class="no-print"/> }
  <h2 class.no-print={not @is_only_step}>
    if is_staff { "There's no complaint about this order" } else { "Do the rolls not match?" }
  </h2>
  <form key={order.id} on.submit={await Server.complaints.add(order.id, form)}>
    <TextBox
      label={if is_staff { "What did the customer say?" } else { "Tell us what you see" }}
      name="complaint"
      required
    />
    <div class="row">
      <button class.primary={@is_only_step}>
        if is_staff { "Log the complaint" } else { "Send the complaint" }
      </button>
      if order.stage is :offered {
        <small class="muted">"This doesn't dispute the offer."</small>
      }
    </div>
  </form>
}

view Measuring(order: ShownOrder) {
  live done = order.rolls.count(roll => roll.shade is not none)

  <h2>"{@done} of {order.rolls.size.with_noun("roll", "rolls")} measured"</h2>
  <progress aria-label="Rolls measured" value="{@done}" max="{order.rolls.size}"></progress>
  if order.allowed.has(:measure) {
    <div class="row">
      <a class="button primary" href="/orders/{order.number}/measure">"Measure the rolls"</a>
    </div>
  } else {
    <p class="muted">"Once we've measured a cutting from each roll, we'll make you an offer."</p>
  }
}
