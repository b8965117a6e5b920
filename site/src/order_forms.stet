// The screens that enter an order and correct one.
import calls
import editing { Draft }
import router
import widgets/dialog
import ../../share/packing_list
import ../../src/companies
import ../../src/order { Message, OrderId }
import ../../src/order_entry { Particulars }
import ../../src/orders
import ./layout { Field, Shell }
import ./order_titles { OrderHeading }
import ./reason_dialog { ReasonDialog }
import ./words

view NewOrderScreen() at "/new-order" in Shell {
  live customers = await Server.companies.list()
  var draft = Draft<Particulars>.blank().preset((edit new) => new.fabric.color.set("#34498c"))

  <title>"Enter an order"</title>
  <h1>"Enter an order"</h1>
  if @customers.is_empty() {
    <p class="empty">"A manager has to add the customer first, under Customers."</p>
    return
  }
  <form
    class="order-form"
    edits={edit @draft}
    key={1}
    on.submit={
      number = await Server.order_entry.add(form)
      router.push("/orders/{number}")
    }
  >
    <div class="columns">
      <Field label="Order number" name="number" required autocomplete="off" autofocus/>
      <div>
        <label>
          "Customer"
          <select name="company_id" required>
            <option value="">"Choose…"</option>
            for company in @customers { <option value={company.id}>{company.name}</option> }
          </select>
        </label>
      </div>
    </div>
    <ParticularsFields draft={edit @draft}/>
    <footer>
      <button type="button" on.click={router.push("/")}>"Cancel"</button>
      <button class="primary">"Save the order"</button>
    </footer>
  </form>
}

view CorrectOrderScreen(number: Text) at "/orders/{number}/correct" in Shell {
  live order = await Server.orders.one(number)
  live saved = await Server.order_entry.particulars_of(number)
  live decision = calls.deciding_on(@order.version)
  var draft = Draft.of(@saved)
  var asking_reason_for: OrderId? = none

  fn delete(reason: Message?) {
    await Server.order_entry.delete(@decision.seen, reason)
    router.replace("/")
  }

  fn ask_to_delete() {
    if @order.complaint is not none {
      @asking_reason_for = @order.id
      return
    }

    if await dialog.confirm(
      "Delete order {number}?",
      detail: "Its measurements and notes go too. This can't be undone.",
      accept: "Delete",
      is_destructive: true,
    ) {
      await delete(none)
    }
  }

  <title>"Correct {number}"</title>
  <header><OrderHeading order={@order} title="Correct {number}"/></header>
  <form
    class="order-form"
    edits={edit @draft}
    key={@order.id}
    on.submit={
      await Server.order_entry.correct(@order.id, form)
      router.push("/orders/{number}")
    }
  >
    if @order.is_accepted {
      <p class="alert">"The offer has been accepted, so this order is final."</p>
    } else if @order.offer is some(offer) {
      <p class="alert warning">"Changing the limits or the rolls cancels offer {offer.number}."</p>
    }
    <ParticularsFields draft={edit @draft}/>
    <p class="muted">
      "A roll keeps its measurement as long as its label stays the same, apart from case and spaces. The customer sees each change in the order's history."
    </p>
    <footer>
      if @order.offers_made == 0 {
        <button type="button" class="ghost danger delete" on.click={await ask_to_delete()}>
          "Delete the order"
        </button>
      }
      <button type="button" on.click={router.push("/orders/{number}")}>"Cancel"</button>
      <button class="primary">"Save the correction"</button>
    </footer>
  </form>
  if @asking_reason_for == @order.id {
    <ReasonDialog
      label="Delete the order"
      order_id={@order.id}
      question="Why is it being deleted?"
      sent_how="mailed to {@order.customer}, with your name and the order's number"
      button="Delete"
      on.send={await delete(value)}
      on.close={@asking_reason_for = none}
    >
      <h2>"Delete order {@order.number}?"</h2>
      <p>"Its complaint, measurements and notes go too. This can't be undone."</p>
    </ReasonDialog>
  }
}

view ParticularsFields(edit draft: Draft<Particulars>) {
  <div class="columns">
    <Field label="Fabric" value={edit @draft.fabric.name} required/>
    <div class="shade-fields">
      <Field label="Approved shade" value={edit @draft.fabric.shade_name} required/>
      <Field label="Color" type="color" value={edit @draft.fabric.color}/>
    </div>
  </div>
  <div class="columns">
    <Field
      label="Allowed distance"
      hint="How far any roll may be from the approved shade."
      inputmode="numeric"
      value={edit @draft.limits.distance}
      required
    />
    <Field
      label="Allowed spread"
      hint="How much any two rolls may differ."
      inputmode="numeric"
      value={edit @draft.limits.spread}
      required
    />
  </div>
  <div>
    <label>
      "Packing list"
      <textarea
        class="packing-list"
        placeholder={"A1 52.5\nA2 48\nA3 61.2"}
        value={edit @draft.packing_list}
        required
      ></textarea>
    </label>
    <small class="hint">
      "A line for each roll: its label, and then its meters. You can paste two columns from a spreadsheet."
    </small>
  </div>
  <output class="muted">{tally(@draft.packing_list.text())}</output>
}

// The total lets whoever is typing compare it with the delivery note.
fn tally(text: Str) -> Text {
  if text.is_blank() { return "" }
  words.rolls_and_meters(packing_list.read(text) catch mistake { return mistake.message })
}
