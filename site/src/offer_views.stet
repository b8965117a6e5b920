// Making and withdrawing an offer.
import calls
import widgets/dialog
import ../../share/matching { Band, best_band }
import ../../share/rolls { Roll }
import ../../src/offers
import ../../src/orders { ShownOrder }
import ./history { ChangedTerms }
import ./layout { TextBox }
import ./words

pub view Proposal(order: ShownOrder) {
  <h2>"Every roll has been measured"</h2>
  if order.allowed.has(:offer) {
    <OfferTerms order={order} band={best_band(order.rolls, order.limits)}/>
    <OfferForm order={order} button="Make this offer"/>
  } else if order.allowed.has(:measure) {
    <p class="muted">"A manager will now make the customer an offer."</p>
  } else {
    <p class="muted">"We're reviewing the measurements, and will make you an offer here."</p>
  }
}

pub view OfferForm(order: ShownOrder, button: Str) {
  live decision = calls.deciding_on(order.version)

  <form key={order.id} on.submit={await Server.offers.make(@decision.seen, form)}>
    <TextBox label="Message to the customer (optional)" name="message"/>
    <div class="row"><button class="primary">{button}</button></div>
  </form>
}

pub view WithdrawButton(order: ShownOrder) {
  live decision = calls.deciding_on(order.version)

  <div class="row">
    <button
      on.click={
        detail = "The customer will no longer be able to accept it."
        if await dialog.confirm("Withdraw this offer?", detail: detail, accept: "Withdraw") {
          await Server.offers.withdraw(@decision.seen)
        }
      }
    >
      "Withdraw the offer"
    </button>
  </div>
}

// These are the same for the manager and the customer.
pub view OfferTerms(order: ShownOrder, band: Band) {
  <p class="offer-terms">{terms(order.rolls, band)}</p>
  <ChangedTerms lines={order.changed_terms}/>
}

fn terms(rolls: [Roll], band: Band) -> Text {
  (kept, returned) = (band.kept(rolls), band.returned(rolls))
  if returned.is_empty() {
    return "Every roll is within the order's limits, so none comes back."
  }

  if kept.is_empty() {
    return "No roll is close enough to the approved shade, so the whole order comes back to be redyed ({words.rolls_and_meters(rolls)})."
  }

  "The dye house takes back {words.labels(returned.map(roll => Text(roll.label)))} to redye ({words.rolls_and_meters(returned)}). The rest stays ({words.rolls_and_meters(kept)})."
}
