// What the two sheets of measurements share. measure_screen.stet has the one from before an offer
// is accepted, and redyed_screen.stet the one for redyed rolls.
//
// Stet has no generic draft, so each has its own `Entry` and its own form. A device stores what's
// typed under that type's file, name and fields' names, so changing any of those loses it.
//
// They're meant to differ in these ways:
// - The first sheet's rolls can be added, removed, reordered and respelled while it's open, so it
//   finds an entry by its label's key. Redyed rolls are fixed, but can leave the dye house.
// - The first takes one number for a roll, so any keystroke brings its entry up to date. A redyed
//   roll has two, and typing over one of them doesn't.
// - The first checks the numbers before it stops for newer work. The other stops first, which drops
//   whatever was typed for a roll that has left.
import browser { document }
import calls { CallError }
import notices
import router
import widgets/toasts
import ../../share/measurements { Measurements }
import ../../share/rolls { Shade }
import ../../src/orders { ShownOrder }
import ./words

// One roll, with what's typed for it.
pub trait Row {
  type Reading: Owned

  label(self) -> Text uses nothing
  is_typed(self) -> Bool uses nothing

  // Whether anyone has saved these very numbers since they were typed.
  is_saved(self, measurements: Measurements) -> Bool uses nothing

  // Whether the roll has been measured since then.
  is_overtaken(self) -> Bool uses nothing

  // Whether it has left the dye house.
  is_gone(self) -> Bool uses nothing

  // What to send for it. This fails if a number doesn't fit.
  reading(self) -> Self.Reading fails CallError

  // A line for each field that has text, as in "Shade of A: +2".
  typed_lines(self) -> List<Text> uses nothing
}

// Takes the minus sign that the page itself writes, as well as a hyphen.
pub fn read_shade(text: Str) -> Shade? { Shade.of(try text.trim().replace("−", "-").to_int()) }

// The sheets each draw their own field for a shade, since a view for it slows typing on a long one.
pub fn is_bad_shade(text: Str) -> Bool { not text.is_blank() and read_shade(text) is none }

// Enter in the sheet's last field goes to the button that has `save_id`.
pub view Footer(order: ShownOrder, save_id: HtmlName) {
  <footer>
    <button
      type="button"
      on.click={
        form.reset()
        router.push("/orders/{order.number}")
      }
    >
      "Cancel"
    </button>
    <button class="primary" id={save_id}>"Save measurements"</button>
  </footer>
}

// ## Saving

pub fn readings_in<R: Row + Copy>(rows: [R]) -> List<R.Reading> {
  rows.filter(row => row.is_typed()).map(row => row.reading())
}

// Stops a save if a colleague has got to one of its rolls first. `catch_up` is called for each such
// roll, and has to keep it from stopping the next press too.
pub fn stop_for_newer_work<R: Row>(rows: [R], advice: Str, catch_up: fn(R)) {
  var gone = List<Text>(), overtaken = List<Text>()
  for row in rows {
    if not row.is_typed() or not (row.is_gone() or row.is_overtaken()) { continue }
    if row.is_gone() { gone.push(row.label()) } else { overtaken.push(row.label()) }
    catch_up(row)
  }

  var warnings = List<Text>()
  if not gone.is_empty() {
    warnings.push(
      "The dye house no longer has {words.labels(gone)}, so what you typed there is dropped."
    )
  }

  if not overtaken.is_empty() {
    warnings.push("Someone has measured {words.labels(overtaken)} since you typed.")
  }

  if not warnings.is_empty() { fail calls.invalid("{warnings.join(" ")} {advice}") }
}

pub fn leave_after_saving(order: ShownOrder, count: Int) {
  toasts.show("Saved {count.with_noun("measurement", "measurements")}.", kind: :success)
  router.push("/orders/{order.number}")
}

// ## What's left on a sheet

// Takes each roll's numbers off the sheet once they've been saved, by anyone. It draws nothing.
// `has_unlisted` says that the draft also has a number for a roll that isn't among `rows`.
pub view DropSaved<R: Row + Copy + Owned>(
  rows: List<R>,
  measurements: Measurements,
  has_unlisted: Bool = false,
  on.drop: R,
) {
  live saved = rows.filter(row => row.is_saved(measurements)).map(row => row.label())

  task drop {
    run while not @saved.is_empty()
    restart on @saved

    if not has_unlisted and rows.all(row => @saved.has(row.label()) or not row.is_typed()) {
      await start_afresh()
      return
    }

    for row in rows.filter(row => @saved.has(row.label())) { on.drop(row) }
  }
}

// Resets the form with the id "sheet", once all that was typed in it has been saved.
fn start_afresh() {
  // After a lost reply and a reload, Stet would go on doubting the save for ten seconds.
  for notice in copy notices.all {
    if notice.kind is :unsaved_work and notice.quote.is_empty() { notice.choose(:dismiss) }
  }

  await document.element("form#sheet").reset()
}

// Lists what was typed too late to be saved. A sheet that has closed keeps its form for this, since
// the layout would otherwise call the whole draft unsaved.
pub view TooLate<R: Row + Copy + Owned>(rows: List<R>) {
  <div>
    for i, line in rows.flat_map(row => row.typed_lines()) key i { <div>{line}</div> }
  </div>
}
