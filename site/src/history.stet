// What has happened to an order, newest first.
import locale
import ../../src/order { Happening }
import ../../src/orders { HistoryLine }
import ./words

pub view History(lines: List<HistoryLine>) {
  <h2>"History"</h2>
  <ol class="history">
    for i, line in reverse lines key i {
      <li>
        <p>{describe(line.what)}</p>
        <small class="muted">"{line.who} · {locale.date_time(line.at)}"</small>
      </li>
    }
  </ol>
}

fn describe(what: Happening) -> Text {
  match what {
    :entered => "Entered the order."
    :complained(_) => "Made a complaint."
    :measured(readings) => {
      "Measured {readings.map(it => "{it.label} at {words.signed(it.shade)}").join(", ")}."
    }
  }
}
