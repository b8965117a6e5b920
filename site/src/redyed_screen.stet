// Where a technician types the shade and the length of each roll that has been redyed.
import calls
import drafts
import editing { Draft }
import router
import extra/data_table
import widgets/toasts
import ../../share/packing_list { read_length }
import ../../share/rolls { Length }
import ../../src/order { RedyedReading }
import ../../src/orders { ReturnedRoll, Returns, ShownOrder }
import ../../src/redyeing
import ./layout { Shell }
import ./measure_screen { read_shade }
import ./order_screen { OrderHeading }
import ./returned_rolls { Aim }
import ./roll_table { ShadeCell, all_rolls }
import ./words

view RedyedScreen(number: Text) at "/orders/{number}/redyed" in Shell {
  live order = await Server.orders.one(number)

  <title>"Measure {number} again"</title>
  <header><OrderHeading order={@order} title="Measure {number} again"/></header>
  if not @order.allowed.has(:measure) {
    <p class="empty">"Only the dye house can measure a roll."</p>
  } else if @order.returns is some(returns)
      and returns.rolls.any(roll => roll.place is :at_dye_house) {
    <RedyedForm order={@order} returns={returns}/>
    return
  } else {
    <p class="empty">"None of this order's rolls is at the dye house."</p>
  }
  <a href="/orders/{number}">"Back to the order"</a>
}

// What's typed for one roll, and how often that roll had been measured when the first of it was.
// The length follows the roll's latest until it's typed over.
data Entry { key label: Text, shade: Text = "", meters: Text, times_measured: Int? = none }

view RedyedForm(order: ShownOrder, returns: Returns) {
  live blank = returns.rolls.map(roll => Entry { label: roll.label, meters: "{roll.meters}" })

  // allow(unchecked-edit): The server checks each reading's count.
  var draft = Draft.of(@blank)

  // This stops a save once, if a colleague has got to one of its rolls first.
  fn stop_for_newer_work() {
    var overtaken = List<Text>(), gone = List<Text>()
    for position, roll in returns.rolls {
      entry = @draft[position].value() else panic("any text fits an entry")
      if not is_typed(entry, roll) { continue }
      if roll.place is not :at_dye_house {
        gone.push(roll.label)
        @draft[position].set(@blank[position])
      } else if entry.times_measured != roll.times_measured {
        overtaken.push(roll.label)
        @draft[position].times_measured.set(roll.times_measured)
      }
    }

    var warnings = List<Text>()
    if not gone.is_empty() {
      warnings.push(
        "The dye house no longer has {words.labels(gone)}, so what you typed there is dropped."
      )
    }

    if not overtaken.is_empty() {
      warnings.push("Someone has measured {words.labels(overtaken)} since you typed.")
    }

    if warnings.is_empty() { return }
    fail calls.invalid("{warnings.join(" ")} Save again to use the numbers that are on this sheet.")
  }

  <form
    class="order-form"
    edits={edit @draft}
    key={order.id}
    on.submit={
      stop_for_newer_work()
      readings = readings_in(returns.rolls, @draft.value() else panic("any text fits an entry"))
      await Server.redyeing.measure(order.id, readings)
      form.reset()
      toasts.show("Saved {readings.size.with_noun("measurement", "measurements")}.", kind: :success)
      router.push("/orders/{order.number}")
    }
  >
    <Aim returns={returns}/>
    <p class="muted">
      "Change a length if the roll has shrunk. Leave a roll's shade blank to keep what it has."
    </p>
    <drafts.Autosave name="redyed {order.id.entered}"/>
    <RedyedTable rolls={returns.rolls} color={order.fabric.color} draft={edit @draft}/>
    <footer>
      <button
        type="button"
        on.click={
          form.reset()
          router.push("/orders/{order.number}")
        }
      >
        "Cancel"
      </button>
      <button class="primary" id="after-entries">"Save measurements"</button>
    </footer>
  </form>
}

// The draft has an entry for each of `rolls`, in their order, which an accepted offer fixes.
view RedyedTable(rolls: List<ReturnedRoll>, color: Text, edit draft: Draft<List<Entry>>) {
  live rows = rolls.filter(roll => roll.place is :at_dye_house)
  live columns = [
    data_table.column("label", "Roll", sortable: false),
    data_table.column("shade", "Saved", sortable: false),
    data_table.column("new_shade", "New shade", numeric: true, has_data: false),
    data_table.column("new_length", "Length (m)", numeric: true, has_data: false),
  ]
  live table = data_table.table(@rows, row => row.label, @columns, all_rolls)

  // A later keystroke doesn't move the count, or it would hide that the other field is out of date.
  fn note_typing(position: Int) {
    if @draft[position].times_measured.value() is not none { return }
    @draft[position].times_measured.set(rolls[position].times_measured)
  }

  fn focus_roll_after(position: Int) {
    next = rolls[position + 1..].find_where(roll => roll.place is :at_dye_house)
    Window.focus(
      if next is some(skipped) { "shade-{position + 1 + skipped}" } else { "after-entries" }
    )
  }

  <data_table.Table table={@table} label="Measurements" cards={false}>
    view cell(roll, field) {
      position = @draft.find_where(entry => entry.label.text() == roll.label) else return
      match field {
        "label" => <strong>{roll.label}</strong>
        "shade" => <ShadeCell shade={roll.shade} color={color}/>
        "new_shade" => {
          text = @draft[position].shade.text()
          <input
            id="shade-{position}"
            class="shade-entry"
            aria-label="Shade of {roll.label}"
            aria-invalid={not text.is_blank() and read_shade(text) is none}
            autocomplete="off"
            value={edit @draft[position].shade}
            on.input={note_typing(position)}
            on.keydown.enter.prevent={Window.focus("length-{position}")}
          />
        }
        else => {
          <input
            id="length-{position}"
            class="shade-entry"
            aria-label="Length of {roll.label}"
            aria-invalid={length_of(roll, @draft[position].meters.text()) is none}
            autocomplete="off"
            inputmode="decimal"
            value={edit @draft[position].meters}
            on.input={note_typing(position)}
            on.keydown.enter.prevent={focus_roll_after(position)}
          />
        }
      }
    }
  </data_table.Table>
}

fn length_of(roll: ReturnedRoll, text: Str) -> Length? {
  meters = try read_length(text.trim())
  if meters <= roll.delivered { meters } else { none }
}

fn is_typed(entry: Entry, roll: ReturnedRoll) -> Bool {
  not entry.shade.is_blank() or length_of(roll, entry.meters) != roll.meters
}

fn readings_in(rolls: [ReturnedRoll], entries: [Entry]) -> List<RedyedReading> {
  var readings = List<RedyedReading>()
  for position, roll in rolls {
    entry = entries[position]
    if not is_typed(entry, roll) { continue }
    shade = read_shade(entry.shade) else fail calls.invalid(
      "Roll {roll.label}: enter its shade, as a whole number from -999 to 999."
    )
    meters = length_of(roll, entry.meters) else fail calls.invalid(
      "Roll {roll.label}: enter a length from 0.1 to the {words.meters(roll.delivered)} that was delivered."
    )
    readings.push(RedyedReading {
      label: roll.label,
      shade,
      meters,
      times_measured: roll.times_measured,
    })
  }

  readings
}
