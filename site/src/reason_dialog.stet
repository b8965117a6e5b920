// Asks for the reason for something that can't be undone, which is mailed to the customer.
import widgets/dialog
import ../../src/order { Message, OrderId }
import ./layout { TextBox }

// The children say what will happen. The form's key keeps a reason from being carried over to
// another order or roll.
pub view ReasonDialog(
  label: Str,
  order_id: OrderId,
  roll: Text = "",
  question: Str,
  sent_how: Str,
  button: Str,
  children: view(),
  on.send: Message,
  on.close,
) {
  fn send(reason: Message) { await on.send(reason) }

  <dialog.AlertDialog aria-label={label} on.close={on.close()}>
    <form key={(order_id, roll)} on.submit={await send(form)}>
      children()
      <TextBox label={question} name="reason" required autofocus/>
      <p class="muted">
        "The customer will read this. It's {sent_how}, so leave out other customers and the notes."
      </p>
      <footer>
        <button type="button" on.click={on.close()}>"Cancel"</button>
        <button class="danger">{button}</button>
      </footer>
    </form>
  </dialog.AlertDialog>
}
