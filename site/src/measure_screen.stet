// Where a technician types a measurement for each cutting.
import calls
import drafts
import editing { Draft }
import router
import extra/data_table
import widgets/toasts
import ../../share/matching { best_band }
import ../../share/measurements { Measurement }
import ../../share/names
import ../../share/rolls { Roll, Shade, are_measured }
import ../../src/measuring
import ../../src/order { Reading }
import ../../src/orders { ShownOrder }
import ./layout { Shell }
import ./lineup { Lineup }
import ./order_screen { OrderHeading }
import ./roll_table { RollRow, ShadeCell, all_rolls }
import ./sheet
import ./words

view MeasureScreen(number: Text) at "/orders/{number}/measure" in Shell {
  live order = await Server.orders.one(number)

  <title>"Measure {number}"</title>
  <header><OrderHeading order={@order} title="Measure {number}"/></header>
  if @order.allowed.has(:measure) and not @order.is_accepted {
    if @order.offer is some(offer) {
      <p class="alert warning">"Saving a measurement cancels offer {offer.number}."</p>
    }
    <MeasureForm order={@order}/>
  } else {
    <p class="empty">
      if @order.is_accepted {
        "The offer has been accepted, so the measurements are final."
      } else {
        "Only the dye house can measure a roll."
      }
    </p>
    <p><a href="/orders/{number}">"Back to the order"</a></p>
    if @order.allowed.has(:measure) { <ClosedSheet order={@order}/> }
  }
}

// What's typed for one roll, and how often that roll had been measured at the time. The order on
// the screen follows other people's saves, so only this can tell that one of theirs is newer.
data Entry { key roll: Text, typed: Text = "", times_measured: Int = 0 }

// An entry stays with its roll when the label is respelled. This is in capitals, as most labels
// are, so that it still fits a draft that a device kept under the label itself.
fn entry_key(label: Str) -> Text { names.key_of(label).upper_ascii() }

fn blank_entries(rolls: [Roll]) -> List<Entry> {
  rolls.map(roll => Entry { roll: entry_key(roll.label) })
}

fn entries_in(draft: Draft<List<Entry>>) -> Map<Text, Entry> {
  Map.of(draft.value() else [], entry => (entry.roll, entry))
}

view MeasureForm(order: ShownOrder) {
  live blank = blank_entries(order.rolls)

  // allow(unchecked-edit): It starts blank, and the server checks each reading's count.
  var draft = Draft.of(@blank)
  live entries = entries_in(@draft)

  // This stops a save once, so that the next press replaces the newer numbers.
  fn stop_for_newer_measurements(readings: [Reading]) {
    var overtaken = List<Text>()
    for reading in readings {
      current = times_measured(order.rolls, reading.label)
      if reading.times_measured == current { continue }
      overtaken.push(reading.label)
      wanted = entry_key(reading.label)
      position = @draft.find_where(entry => entry.roll.text() == wanted)
        else panic("each reading comes from the draft")
      @draft[position].times_measured.set(current)
    }

    if overtaken.is_empty() { return }
    fail calls.invalid(
      "Someone has measured {words.labels(overtaken)} since you typed. Save again to use your numbers instead."
    )
  }

  <div class="measure-columns">
    <form
      id="sheet"
      edits={edit @draft}
      key={order.id}
      on.submit={
        readings = readings_in(order.rolls, @entries)
        stop_for_newer_measurements(readings)
        await Server.measuring.save(order.id, readings)
        form.reset()
        toasts.show(
          "Saved {readings.size.with_noun("measurement", "measurements")}.",
          kind: :success,
        )
        router.push("/orders/{order.number}")
      }
    >
      <p class="muted">
        "Plus is lighter than the approved shade, and minus is darker. Enter goes to the next roll. Leave a roll blank to keep what it has."
      </p>
      // What the page keeps by itself would leave out each entry's count.
      <drafts.Autosave name="measurements {order.id.entered}"/>
      <DropSaved order={order} entries={@entries} draft={edit @draft}/>
      <MeasureTable order={order} draft={edit @draft}/>
      <footer>
        <button
          type="button"
          on.click={
            form.reset()
            router.push("/orders/{order.number}")
          }
        >
          "Cancel"
        </button>
        // Enter in the last roll's field comes here.
        <button class="primary" id="entry-{order.rolls.size}">"Save measurements"</button>
      </footer>
    </form>
    <Preview order={order} entries={@entries}/>
  </div>
}

// Shows what was typed too late to be saved. Without a form, the layout would list the whole draft
// as unsaved.
view ClosedSheet(order: ShownOrder) {
  live blank = blank_entries(order.rolls)

  // allow(unchecked-edit): It's never sent.
  var draft = Draft.of(@blank)
  live entries = entries_in(@draft)

  <form id="sheet" edits={edit @draft} key={order.id}>
    <drafts.Autosave name="measurements {order.id.entered}"/>
    <DropSaved order={order} entries={@entries} draft={edit @draft}/>
    <div>
      for roll in order.rolls {
        entry = @entries.get(entry_key(roll.label)) else continue
        if not entry.typed.is_blank() { <div>"Shade of {roll.label}: {entry.typed}"</div> }
      }
    </div>
  </form>
}

// Takes each number off the sheet once it has been saved, by anyone. It draws nothing.
view DropSaved(order: ShownOrder, entries: Map<Text, Entry>, edit draft: Draft<List<Entry>>) {
  live saved = order.rolls.filter_map(roll => {
    entry = try entries.get(entry_key(roll.label))
    typed = Measurement { shade: try read_shade(entry.typed) }
    is_saved = order.measurements.has_since(roll.label, entry.times_measured, typed)
    if is_saved { entry.roll } else { none }
  })

  task drop {
    run while not @saved.is_empty()
    restart on @saved

    if entries.all((roll, entry) => @saved.has(roll) or entry.typed.is_blank()) {
      await sheet.finish()
      return
    }

    for roll in copy @saved {
      position = @draft.find_where(entry => entry.roll.text() == roll)
        else panic("each entry comes from the draft")
      @draft[position].set(Entry { roll })
    }
  }
}

// Shows what the measurements would come to, so that a slip of the finger stands out.
view Preview(order: ShownOrder, entries: Map<Text, Entry>) {
  live rolls = order.rolls.map(roll => with_typed_shade(roll, entries))

  <aside class="stack">
    <h2>
      if are_measured(@rolls) { "The best group" } else { "The best group so far" }
    </h2>
    if @rolls.all(roll => roll.shade is none) {
      <p class="empty">"The rolls line up here as you measure them."</p>
    }
    <Lineup
      rolls={@rolls}
      limits={order.limits}
      band={best_band(@rolls, order.limits)}
      color={order.fabric.color}
    />
  </aside>
}

view MeasureTable(order: ShownOrder, edit draft: Draft<List<Entry>>) {
  live rows = order.rolls.map(roll => RollRow(roll, none, order.limits))
  live columns = [
    data_table.column("label", "Roll", sortable: false),
    data_table.column("meters", "Length", sortable: false),
    data_table.column("shade", "Saved", sortable: false),
    data_table.column("entry", "New", numeric: true, has_data: false),
  ]
  live table = data_table.table(@rows, row => row.label, @columns, all_rolls)

  // This isn't live, or a colleague's save would move the focus while someone is typing.
  var first_unmeasured = order.rolls.find_where(roll => roll.shade is none) else 0

  <data_table.Table table={@table} label="Measurements" cards={false}>
    view cell(row, field) {
      match field {
        "label" => <strong>{row.label}</strong>
        "meters" => "{words.meters(row.meters)}"
        "shade" => <ShadeCell shade={row.shade} color={order.fabric.color}/>
        else => {
          wanted = entry_key(row.label)
          position = @draft.find_where(entry => entry.roll.text() == wanted) else return
          text = @draft[position].typed.text()
          <input
            id="entry-{position}"
            class="shade-entry"
            aria-label="Shade of {row.label}"
            aria-invalid={not text.is_blank() and read_shade(text) is none}
            autocomplete="off"
            autofocus={position == @first_unmeasured}
            value={edit @draft[position].typed}
            on.input={@draft[position].times_measured.set(times_measured(order.rolls, row.label))}
            on.keydown.enter.prevent={Window.focus("entry-{position + 1}")}
          />
        }
      }
    }
  </data_table.Table>
}

fn times_measured(saved: [Roll], label: Str) -> Int {
  saved.first_where(roll => roll.label == label)?.times_measured
    else panic("the sheet lists the order's rolls")
}

// Takes the minus sign that the page itself writes, as well as a hyphen.
pub fn read_shade(text: Str) -> Shade? { Shade.of(try text.trim().replace("−", "-").to_int()) }

fn with_typed_shade(roll: Roll, entries: Map<Text, Entry>) -> Roll {
  shade = read_shade(entries.get(entry_key(roll.label))?.typed else "") else return roll
  Roll { ..roll, shade }
}

fn readings_in(saved: [Roll], entries: Map<Text, Entry>) -> List<Reading> {
  var readings = List<Reading>()
  for roll in saved {
    entry = entries.get(entry_key(roll.label)) else continue
    if entry.typed.is_blank() { continue }
    shade = read_shade(entry.typed)
      else fail calls.invalid("Roll {roll.label}: enter a whole number from -999 to 999.")
    readings.push(Reading { label: roll.label, shade, times_measured: entry.times_measured })
  }

  readings
}
