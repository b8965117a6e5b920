// What has happened to an order, newest first.
import locale
import ../../share/rolls { Limits, Meters, total_meters }
import ../../src/order { Happening, OfferRecord, Reading, RedyedReading, RollChange }
import ../../src/orders { HistoryLine }
import ./words

// Any more measurements or rolls than this are folded away.
const most_listed = 4

pub view History(lines: List<HistoryLine>) {
  <h2>"History"</h2>
  <ol class="history">
    for i, line in reverse lines key i {
      <li>
        <p>{describe(line.what)}</p>
        if quoted(line.what) is some(text) and not text.is_blank() {
          <blockquote>{text}</blockquote>
        }
        if line.what is :measured(readings) and readings.size > most_listed {
          <details><summary>"Each measurement"</summary>{listed(readings)}</details>
        }
        if line.what is :measured_redyed(readings) and readings.size > most_listed {
          <details><summary>"Each measurement"</summary>{with_lengths(readings)}</details>
        }
        if describe_correction(line.what) is some(sentences) {
          if sentences.size > most_listed {
            <details>
              <summary>"Each of the {sentences.size} rolls"</summary>
              <RollChanges sentences={sentences}/>
            </details>
          } else {
            <RollChanges sentences={sentences}/>
          }
        }
        <Byline line={line}/>
      </li>
    }
  </ol>
}

// The customer has to see all of these before accepting, so none is folded away.
pub view ChangedTerms(lines: List<HistoryLine>) {
  if lines.is_empty() { return }
  <div class="changed-terms">
    <strong>"The dye house has changed this order since its complaint or first measurement"</strong>
    <ol>
      for i, line in lines key i {
        <li>
          <p>{describe(line.what)}</p>
          if describe_correction(line.what) is some(sentences) {
            <RollChanges sentences={sentences}/>
          }
          <Byline line={line}/>
        </li>
      }
    </ol>
  </div>
}

// <bdi> keeps a name that's written right to left from turning the address round.
view Byline(line: HistoryLine) {
  <small class="muted">
    <bdi>{line.who}</bdi>
    if line.address is some(address) { " ({address})" }
    " · {locale.date_time(line.at)}"
  </small>
}

view RollChanges(sentences: List<Text>) {
  <div class="roll-changes">
    for i, sentence in sentences key i { <div>{sentence}</div> }
  </div>
}

// There's a sentence for each roll that's named. A correction that names none says what it did.
fn describe_correction(what: Happening) -> List<Text>? {
  match what {
    :respelled_rolls(_) => [
      "The same rolls are listed, with the case or spaces of a label corrected.",
    ]
    :corrected_rolls(_, _, []) => ["The same rolls are listed in another order."]
    :corrected_rolls(_, _, changes) => changes.map(describe_roll)
    else => none
  }
}

fn describe_roll(change: RollChange) -> Text {
  match change {
    :added(label, meters) => "Roll {label} ({words.meters(meters)}) was added."
    :removed(label, meters) => "Roll {label} ({words.meters(meters)}) was removed."
    :resized(label, from, to) =>
      "Roll {label} went from {words.meters(from)} to {words.meters(to)}."
  }
}

fn describe(what: Happening) -> Text {
  match what {
    :entered => "Entered the order."
    :complained(_) => "Made a complaint."
    :offered(offer) => "Made offer {offer.number}, {taken_back(offer)}."
    :withdrew(number) => "Withdrew offer {number}."
    :canceled(number) => "That canceled offer {number}."
    :accepted(number) => "Accepted offer {number}."
    :disputed(number, _) => "Disputed offer {number}."
    :changed_fabric => "Corrected the fabric's description."
    :changed_limits(from, to) => "Changed the limits from {in_words(from)} to {in_words(to)}."
    :changed_rolls(from, to) | :corrected_rolls(from, to, _) => corrected_list(from, to)
    :respelled_rolls(total) => corrected_list(total, total)
    :shipped(number, rolls) => {
      "Sent shipment {number}, of {words.labels(rolls.map(roll => Text(roll.label)))} ({words.meters(total_meters(rolls))})."
    }
    :wrote_off(label, meters, _) => "Wrote off roll {label} ({words.meters(meters)})."
    :checked_in(label) => "Checked in roll {label}."
    :undid_check_in(label) => "Marked roll {label} as not back after all."
    :measured(readings) if readings.size > most_listed => "Measured {readings.size} rolls."
    :measured(readings) => "Measured {listed(readings)}."
    :measured_redyed(readings) if readings.size > most_listed =>
      "Measured {readings.size} rolls after redyeing."
    :measured_redyed(readings) => "Measured {with_lengths(readings)} after redyeing."
  }
}

fn corrected_list(from: Meters, to: Meters) -> Text {
  "Corrected the packing list, from {words.meters(from)} in all to {words.meters(to)}."
}

fn listed(readings: [Reading]) -> Text {
  readings.map(reading => "{reading.label} at {words.signed(reading.shade)}").join(", ")
}

fn with_lengths(readings: [RedyedReading]) -> Text {
  readings.map(it => words.measured_roll(it.label, it.shade, it.meters)).join(", ")
}

fn in_words(limits: Limits) -> Text { "±{limits.distance} with a spread of {limits.spread}" }

fn taken_back(offer: OfferRecord) -> Text {
  if offer.returned.is_empty() { return "in which every roll stays" }
  "to take back {words.labels(offer.returned)} ({words.meters(offer.meters)})"
}

// What the person wrote with it, if anything.
fn quoted(what: Happening) -> Text? {
  match what {
    :offered(offer) => offer.message
    :disputed(_, reason) | :wrote_off(_, _, reason) => reason
    else => none
  }
}
