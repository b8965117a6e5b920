// Where a technician types the shade and the length of each roll that has been redyed.
import calls
import drafts
import editing { Draft }
import router
import extra/data_table
import widgets/toasts
import ../../share/measurements { Measurement, Measurements }
import ../../share/packing_list { read_length }
import ../../share/rolls { Length }
import ../../src/order { RedyedReading }
import ../../src/orders { ReturnedRoll, Returns, ShownOrder }
import ../../src/redyeing
import ./layout { Shell }
import ./measure_screen { read_shade }
import ./order_screen { OrderHeading }
import ./returned_rolls { Aim }
import ./roll_table { ShadeCell, all_rolls }
import ./sheet
import ./words

view RedyedScreen(number: Text) at "/orders/{number}/redyed" in Shell {
  live order = await Server.orders.one(number)

  <title>"Measure {number} again"</title>
  <header><OrderHeading order={@order} title="Measure {number} again"/></header>
  if not @order.allowed.has(:measure) {
    <p class="empty">"Only the dye house can measure a roll."</p>
  } else if @order.returns is some(returns)
      and returns.rolls.any(roll => roll.place is :at_dye_house) {
    <RedyedForm order={@order} returns={returns}/>
    return
  } else {
    <p class="empty">"None of this order's rolls is at the dye house."</p>
  }
  <p><a href="/orders/{number}">"Back to the order"</a></p>
  if @order.allowed.has(:measure) and @order.returns is some(returns) {
    <ClosedSheet order={@order} returns={returns}/>
  }
}

// What's typed for one roll, and how often that roll had been measured when the first of it was.
data Entry {
  key label: Text,
  shade: Text = "",
  meters: Text = "",
  is_length_erased: Bool = false,
  times_measured: Int? = none,
  last_typed: LastTyped? = none,
}

// The length and the count at an entry's last keystroke, or when a save was last stopped for it.
// The entry counts as saved if a later measurement has its shade and this length.
data LastTyped { length: Text, times_measured: Int }

// The length follows the roll's latest until it's typed over. That's done here and not by the
// draft, which would take a saved length for a change that clashes with the typed one.
fn Entry.length(self, roll: ReturnedRoll) -> Text {
  if @meters.is_empty() and not @is_length_erased { "{roll.meters}" } else { @meters }
}

fn blank_entries(returns: Returns) -> List<Entry> {
  returns.rolls.map(roll => Entry { label: roll.label })
}

fn entry_in(draft: Draft<Entry>) -> Entry { draft.value() else panic("any text fits an entry") }

fn note_last_typed(edit draft: Draft<Entry>, roll: ReturnedRoll) {
  length = entry_in(draft).length(roll)
  draft.last_typed.set(LastTyped { length, times_measured: roll.times_measured })
}

view RedyedForm(order: ShownOrder, returns: Returns) {
  live blank = blank_entries(returns)

  // allow(unchecked-edit): The server checks each reading's count.
  var draft = Draft.of(@blank)

  // This stops a save once, if a colleague has got to one of its rolls first.
  fn stop_for_newer_work() {
    var overtaken = List<Text>(), gone = List<Text>()
    for position, roll in returns.rolls {
      entry = entry_in(@draft[position])
      if not is_typed(entry, roll) { continue }
      if roll.place is not :at_dye_house {
        gone.push(roll.label)
        @draft[position].set(@blank[position])
      } else if entry.times_measured != roll.times_measured {
        overtaken.push(roll.label)
        @draft[position].times_measured.set(roll.times_measured)
        note_last_typed(edit @draft[position], roll)
      }
    }

    var warnings = List<Text>()
    if not gone.is_empty() {
      warnings.push(
        "The dye house no longer has {words.labels(gone)}, so what you typed there is dropped."
      )
    }

    if not overtaken.is_empty() {
      warnings.push("Someone has measured {words.labels(overtaken)} since you typed.")
    }

    if warnings.is_empty() { return }
    fail calls.invalid("{warnings.join(" ")} Save again to use the numbers that are on this sheet.")
  }

  <form
    id="sheet"
    class="order-form"
    edits={edit @draft}
    key={order.id}
    on.submit={
      stop_for_newer_work()
      readings = readings_in(returns.rolls, @draft.map(entry_in))
      await Server.redyeing.measure(order.id, readings)
      form.reset()
      toasts.show("Saved {readings.size.with_noun("measurement", "measurements")}.", kind: :success)
      router.push("/orders/{order.number}")
    }
  >
    <Aim returns={returns}/>
    <p class="muted">
      "Change a length if the roll has shrunk. Leave a roll's shade blank to keep what it has."
    </p>
    <drafts.Autosave name="redyed {order.id.entered}"/>
    <DropSaved rolls={returns.rolls} measurements={order.measurements} draft={edit @draft}/>
    <RedyedTable rolls={returns.rolls} color={order.fabric.color} draft={edit @draft}/>
    <footer>
      <button
        type="button"
        on.click={
          form.reset()
          router.push("/orders/{order.number}")
        }
      >
        "Cancel"
      </button>
      <button class="primary" id="after-entries">"Save measurements"</button>
    </footer>
  </form>
}

// Shows what was typed too late to be saved. Without a form, the layout would list the whole draft
// as unsaved.
view ClosedSheet(order: ShownOrder, returns: Returns) {
  live blank = blank_entries(returns)

  // allow(unchecked-edit): It's never sent.
  var draft = Draft.of(@blank)

  <form id="sheet" edits={edit @draft} key={order.id}>
    <drafts.Autosave name="redyed {order.id.entered}"/>
    <DropSaved rolls={returns.rolls} measurements={order.measurements} draft={edit @draft}/>
    <div>
      for entry in @draft.map(entry_in) {
        if not entry.shade.is_blank() { <div>"Shade of {entry.label}: {entry.shade}"</div> }
        if not entry.meters.is_blank() { <div>"Length of {entry.label}: {entry.meters}"</div> }
      }
    </div>
  </form>
}

// Takes each roll's numbers off the sheet once they've been saved, by anyone. It draws nothing.
view DropSaved(
  rolls: List<ReturnedRoll>,
  measurements: Measurements,
  edit draft: Draft<List<Entry>>,
) {
  live entries = @draft.map(entry_in)
  live saved = @entries.filter(entry => is_saved(entry, measurements)).map(entry => entry.label)

  task drop {
    run while not @saved.is_empty()
    restart on @saved

    var saved_at = List<Int>(), is_any_left = false
    for position, entry in @entries {
      if @saved.has(entry.label) {
        saved_at.push(position)
      } else if is_typed(entry, rolls[position]) {
        is_any_left = true
      }
    }

    if not is_any_left {
      await sheet.finish()
      return
    }

    for position in saved_at { @draft[position].set(Entry { label: rolls[position].label }) }
  }
}

// The draft has an entry for each of `rolls`, in their order, which an accepted offer fixes.
view RedyedTable(rolls: List<ReturnedRoll>, color: Text, edit draft: Draft<List<Entry>>) {
  live rows = rolls.filter(roll => roll.place is :at_dye_house)
  live columns = [
    data_table.column("label", "Roll", sortable: false),
    data_table.column("shade", "Saved", sortable: false),
    data_table.column("new_shade", "New shade", numeric: true, has_data: false),
    data_table.column("new_length", "Length (m)", numeric: true, has_data: false),
  ]
  live table = data_table.table(@rows, row => row.label, @columns, all_rolls)

  // A later keystroke doesn't move the count, or it would hide that the other field is out of date.
  fn note_typing(position: Int) {
    note_last_typed(edit @draft[position], rolls[position])
    if @draft[position].times_measured.value() is not none { return }
    @draft[position].times_measured.set(rolls[position].times_measured)
  }

  fn focus_roll_after(position: Int) {
    next = rolls[position + 1..].find_where(roll => roll.place is :at_dye_house)
    Window.focus(
      if next is some(skipped) { "shade-{position + 1 + skipped}" } else { "after-entries" }
    )
  }

  <data_table.Table table={@table} label="Measurements" cards={false}>
    view cell(roll, field) {
      position = @draft.find_where(entry => entry.label.text() == roll.label) else return
      match field {
        "label" => <strong>{roll.label}</strong>
        "shade" => <ShadeCell shade={roll.shade} color={color}/>
        "new_shade" => {
          text = @draft[position].shade.text()
          <input
            id="shade-{position}"
            class="shade-entry"
            aria-label="Shade of {roll.label}"
            aria-invalid={not text.is_blank() and read_shade(text) is none}
            autocomplete="off"
            value={edit @draft[position].shade}
            on.input={note_typing(position)}
            on.keydown.enter.prevent={Window.focus("length-{position}")}
          />
        }
        else => {
          text = entry_in(@draft[position]).length(roll)
          <input
            id="length-{position}"
            class="shade-entry"
            aria-label="Length of {roll.label}"
            aria-invalid={length_of(roll, text) is none}
            autocomplete="off"
            inputmode="decimal"
            form-part={edit @draft[position].meters}
            value={text}
            on.input={
              @draft[position].meters.set(value)
              @draft[position].is_length_erased.set(value.is_empty())
              note_typing(position)
            }
            on.keydown.enter.prevent={focus_roll_after(position)}
          />
        }
      }
    }
  </data_table.Table>
}

fn length_of(roll: ReturnedRoll, text: Str) -> Length? {
  meters = try read_length(text.trim())
  if meters <= roll.delivered { meters } else { none }
}

fn is_typed(entry: Entry, roll: ReturnedRoll) -> Bool {
  not entry.shade.is_blank() or length_of(roll, entry.length(roll)) != roll.meters
}

fn is_saved(entry: Entry, measurements: Measurements) -> Bool {
  entry.last_typed is some(last)
    and read_shade(entry.shade) is some(shade)
    and read_length(last.length.trim()) is some(meters)
    and measurements.has_since(entry.label, last.times_measured, Measurement { shade, meters })
}

fn readings_in(rolls: [ReturnedRoll], entries: [Entry]) -> List<RedyedReading> {
  var readings = List<RedyedReading>()
  for position, roll in rolls {
    entry = entries[position]
    if not is_typed(entry, roll) { continue }
    shade = read_shade(entry.shade) else fail calls.invalid(
      "Roll {roll.label}: enter its shade, as a whole number from -999 to 999."
    )
    meters = length_of(roll, entry.length(roll)) else fail calls.invalid(
      "Roll {roll.label}: enter a length from 0.1 to the {words.meters(roll.delivered)} that was delivered."
    )
    readings.push(RedyedReading {
      label: roll.label,
      shade,
      meters,
      times_measured: roll.times_measured,
    })
  }

  readings
}
