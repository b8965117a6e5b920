// An offer that stands, and the customer's answer to it.
import calls
import widgets/dialog
import ../../src/answers
import ../../src/order { Offer }
import ../../src/orders { ShownOrder }
import ./layout { TextBox }
import ./offer_views { OfferForm, OfferTerms, WithdrawButton }
import ./return_slip { ReturnSlip }

pub view StandingOffer(order: ShownOrder, offer: Offer) {
  live is_customer = order.allowed.has(:answer)

  <h2>{headline(offer, @is_customer)}</h2>
  <OfferTerms order={order} band={offer.band}/>
  if not offer.message.is_blank() { <Quote source="The dye house" text={offer.message}/> }
  if offer.answer is :disputed(reason) { <Quote source={order.customer} text={reason}/> }

  if order.returns is some(returns) {
    <ReturnSlip order={order} returned={returns.rolls}/>
  } else if @is_customer {
    <AnswerButtons order={order} offer={offer}/>
  } else if offer.answer is :waiting {
    if order.allowed.has(:offer) { <WithdrawButton order={order}/> }
  } else {
    <p class="muted">
      "Measure the rolls in question again, or have a manager repeat the offer with a reply."
    </p>
    if order.allowed.has(:offer) {
      <OfferForm order={order} button="Offer it again"/>
      <WithdrawButton order={order}/>
    }
  }
}

fn headline(offer: Offer, is_customer: Bool) -> Text {
  match offer.answer {
    :waiting if is_customer => "Do you accept our offer?"
    :waiting => "Offer {offer.number} is waiting for an answer"
    :disputed(_) if is_customer => "You've disputed our offer, and we'll look at it again"
    :disputed(_) => "The customer disputes offer {offer.number}"
    :accepted => "Offer {offer.number} was accepted"
  }
}

view Quote(source: Str, text: Str) {
  <blockquote><small class="source">{source}</small>{text}</blockquote>
}

view AnswerButtons(order: ShownOrder, offer: Offer) {
  live decision = calls.deciding_on(order.version)
  var is_disputing = false
  var is_confirming = false

  action accept() {
    skip if running

    await Server.answers.accept(@decision.seen)
  }

  if @is_disputing and offer.answer is :waiting {
    <form
      on.submit={
        await Server.answers.dispute(@decision.seen, form)
        @is_disputing = false
      }
    >
      <TextBox label="What's wrong with the offer?" name="reason" required autofocus/>
      <div class="row">
        <button class="primary">"Send the dispute"</button>
        <button type="button" on.click={@is_disputing = false}>"Cancel"</button>
      </div>
    </form>
  } else {
    <div class="row">
      <button
        class.primary={offer.answer is :waiting}
        aria-busy={accept.running}
        on.click={@is_confirming = true}
      >
        if offer.answer is :waiting { "Accept the offer" } else { "Accept it after all" }
      </button>
      if offer.answer is :waiting {
        <button on.click={@is_disputing = true}>"Dispute it"</button>
      }
    </div>
  }
  if @is_confirming {
    <AcceptDialog
      order={order}
      offer={offer}
      on.answer={
        @is_confirming = false
        if value { accept() }
      }
    />
  }
}

// The focus starts at the top, so that a long list of changes isn't scrolled past.
view AcceptDialog(order: ShownOrder, offer: Offer, on.answer: Bool) {
  <dialog.AlertDialog aria-label="Accept this offer?" on.close={on.answer(false)}>
    <div class="stack">
      <h2 tabindex="-1" autofocus>"Accept this offer?"</h2>
      <OfferTerms order={order} band={offer.band}/>
      <p>"This is final."</p>
      <div class="row">
        <button class="end" on.click={on.answer(false)}>"Cancel"</button>
        <button class="primary" on.click={on.answer(true)}>"Accept"</button>
      </div>
    </div>
  </dialog.AlertDialog>
}
