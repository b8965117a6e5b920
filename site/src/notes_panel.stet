// The staff's notes on an order. They're left off a printout, which may go to the customer.
import icons { Icon }
import locale
import ../../src/notes
import ../../src/order { OrderId }

pub view NotesPanel(id: OrderId) {
  live found = Server.notes.list(id.number)

  <div class="notes stack">
    <hgroup>
      <h2><Icon name={icons.lock}/>"Dye house notes"</h2>
      <p>"The customer can't see these."</p>
    </hgroup>
    <form
      key={id}
      on.submit={
        await Server.notes.add(id, form)
        form.reset()
      }
    >
      <div><textarea name="text" aria-label="New note" rows="2" required></textarea></div>
      <div class="row"><button class="small">"Add the note"</button></div>
    </form>
    for note in @found else [] {
      <article>
        <p>{note.text}</p>
        <small class="muted">"{note.who} · {locale.date_time(note.at)}"</small>
      </article>
    }
  </div>
}
