// Where a technician types the shade and the length of each roll that has been redyed. sheet.stet
// says how this differs from the first sheet.
import calls { CallError }
import drafts
import editing { Draft }
import extra/data_table
import ../../share/measurements { Measurement, Measurements }
import ../../share/packing_list { read_length }
import ../../share/rolls { Length }
import ../../src/order { RedyedReading }
import ../../src/orders { ReturnedRoll, Returns, ShownOrder }
import ../../src/redyeing
import ./layout { Shell }
import ./order_titles { OrderHeading }
import ./returned_rolls { Aim }
import ./roll_table { ShadeCell, all_rolls }
import ./sheet { is_bad_shade, read_shade }
import ./words

view RedyedScreen(number: Text) at "/orders/{number}/redyed" in Shell {
  live order = await Server.orders.one(number)

  <title>"Measure {number} again"</title>
  <header><OrderHeading order={@order} title="Measure {number} again"/></header>
  if not @order.allowed.has(:measure) {
    <p class="empty">"Only the dye house can measure a roll."</p>
  } else if @order.returns is some(returns)
      and returns.rolls.any(roll => roll.place is :at_dye_house) {
    <RedyedSheet order={@order} returns={returns} is_open={true}/>
    return
  } else {
    <p class="empty">"None of this order's rolls is at the dye house."</p>
  }
  <p><a href="/orders/{number}">"Back to the order"</a></p>
  if @order.allowed.has(:measure) and @order.returns is some(returns) {
    <RedyedSheet order={@order} returns={returns} is_open={false}/>
  }
}

// What's typed for one roll. Devices store it by these names, so it can't be moved or renamed. Its
// two counts share a name, and are read through the two methods below.
data Entry {
  key label: Text,
  shade: Text = "",
  meters: Text = "",
  is_length_erased: Bool = false,
  times_measured: Int? = none,
  last_typed: LastTyped? = none,
}

data LastTyped { length: Text, times_measured: Int }

// How often the roll had been measured at the entry's first keystroke. Any measurement after that
// stops a save. A later keystroke doesn't move it, or it would hide that the other field is stale.
fn Entry.count_at_first_key(self) -> Int? { @times_measured }

// The same at its last keystroke. Only a measurement after that can have saved these numbers.
fn Entry.count_at_last_key(self) -> Int? { @last_typed?.times_measured }

// The length follows the roll's latest until it's typed over. That's done here and not by the
// draft, which would take a saved length for a change that clashes with the typed one.
fn Entry.length(self, roll: ReturnedRoll) -> Text {
  if @meters.is_empty() and not @is_length_erased { "{roll.meters}" } else { @meters }
}

fn entry_in(draft: Draft<Entry>) -> Entry { draft.value() else panic("any text fits an entry") }

fn note_first_key(edit draft: Draft<Entry>, roll: ReturnedRoll) {
  draft.times_measured.set(roll.times_measured)
}

fn note_last_key(edit draft: Draft<Entry>, roll: ReturnedRoll) {
  length = entry_in(draft).length(roll)
  draft.last_typed.set(LastTyped { length, times_measured: roll.times_measured })
}

// The draft has an entry for each returned roll, in their order, which an accepted offer fixes.
data Row { position: Int, roll: ReturnedRoll, entry: Entry }

fn Row.length(self) -> Length? { length_of(@roll, @entry.length(@roll)) }

Row is sheet.Row {
  fn label(self) -> Text { @roll.label }
  fn is_typed(self) -> Bool { not @entry.shade.is_blank() or @length() != @roll.meters }
  fn is_overtaken(self) -> Bool { @entry.count_at_first_key() != @roll.times_measured }
  fn is_gone(self) -> Bool { @roll.place is not :at_dye_house }

  // This goes by the length that was shown at the last keystroke, and not by the one that is now.
  fn is_saved(self, measurements: Measurements) -> Bool {
    (some(count), some(length)) =
      (@entry.count_at_last_key(), @entry.last_typed?.length) else return false
    read_shade(@entry.shade) is some(shade)
      and read_length(length.trim()) is some(meters)
      and measurements.has_since(@roll.label, count, Measurement { shade, meters })
  }

  fn reading(self) -> RedyedReading fails CallError {
    shade = read_shade(@entry.shade) else fail calls.invalid(
      "Roll {@roll.label}: enter its shade, as a whole number from -999 to 999."
    )
    meters = @length() else fail calls.invalid(
      "Roll {@roll.label}: enter a length from 0.1 to the {words.meters(@roll.delivered)} that was delivered."
    )
    RedyedReading { label: @roll.label, shade, meters, times_measured: @roll.times_measured }
  }

  fn typed_lines(self) -> List<Text> {
    var lines = List<Text>()
    if not @entry.shade.is_blank() { lines.push("Shade of {@roll.label}: {@entry.shade}") }
    if not @entry.meters.is_blank() { lines.push("Length of {@roll.label}: {@entry.meters}") }
    lines
  }
}

view RedyedSheet(order: ShownOrder, returns: Returns, is_open: Bool) {
  live blank = returns.rolls.map(roll => Entry { label: roll.label })

  // allow(unchecked-edit): The server checks each reading's count.
  var draft = Draft.of(@blank)
  live rows = List.filled_by(returns.rolls.size, position => Row {
    position,
    roll: returns.rolls[position],
    entry: entry_in(@draft[position]),
  })

  fn clear(row: Row) { @draft[row.position].set(@blank[row.position]) }

  // A roll that's still here then counts as typed just now.
  fn catch_up(row: Row) {
    if row.is_gone() { return clear(row) }
    note_first_key(edit @draft[row.position], row.roll)
    note_last_key(edit @draft[row.position], row.roll)
  }

  <form
    id="sheet"
    class.order-form={is_open}
    edits={edit @draft}
    key={order.id}
    on.submit={
      advice = "Save again to use the numbers that are on this sheet."
      sheet.stop_for_newer_work(copy @rows, advice, row => catch_up(row))
      readings = sheet.readings_in(@rows)
      await Server.redyeing.measure(order.id, readings)
      form.reset()
      sheet.leave_after_saving(order, readings.size)
    }
  >
    if is_open {
      <Aim returns={returns}/>
      <p class="muted">
        "Change a length if the roll has shrunk. Leave a roll's shade blank to keep what it has."
      </p>
    }
    <drafts.Autosave name="redyed {order.id.entered}"/>
    <sheet.DropSaved rows={@rows} measurements={order.measurements} on.drop={clear(value)}/>
    if is_open {
      <RedyedTable rolls={returns.rolls} color={order.fabric.color} draft={edit @draft}/>
      <sheet.Footer order={order} save_id="after-entries"/>
    } else {
      <sheet.TooLate rows={@rows}/>
    }
  </form>
}

view RedyedTable(rolls: List<ReturnedRoll>, color: Text, edit draft: Draft<List<Entry>>) {
  live rows = rolls.filter(roll => roll.place is :at_dye_house)
  live columns = [
    data_table.column("label", "Roll", sortable: false),
    data_table.column("shade", "Saved", sortable: false),
    data_table.column("new_shade", "New shade", numeric: true, has_data: false),
    data_table.column("new_length", "Length (m)", numeric: true, has_data: false),
  ]
  live table = data_table.table(@rows, row => row.label, @columns, all_rolls)

  fn note_typing(position: Int) {
    note_last_key(edit @draft[position], rolls[position])
    if entry_in(@draft[position]).count_at_first_key() is none {
      note_first_key(edit @draft[position], rolls[position])
    }
  }

  fn focus_roll_after(position: Int) {
    next = rolls[position + 1..].find_where(roll => roll.place is :at_dye_house)
    Window.focus(
      if next is some(skipped) { "shade-{position + 1 + skipped}" } else { "after-entries" }
    )
  }

  <data_table.Table table={@table} label="Measurements" cards={false}>
    view cell(roll, field) {
      position = @draft.find_where(entry => entry.label.text() == roll.label) else return
      match field {
        "label" => <strong>{roll.label}</strong>
        "shade" => <ShadeCell shade={roll.shade} color={color}/>
        "new_shade" => {
          <input
            id="shade-{position}"
            class="shade-entry"
            aria-label="Shade of {roll.label}"
            aria-invalid={is_bad_shade(@draft[position].shade.text())}
            autocomplete="off"
            value={edit @draft[position].shade}
            on.input={note_typing(position)}
            on.keydown.enter.prevent={Window.focus("length-{position}")}
          />
        }
        else => {
          text = entry_in(@draft[position]).length(roll)
          <input
            id="length-{position}"
            class="shade-entry"
            aria-label="Length of {roll.label}"
            aria-invalid={length_of(roll, text) is none}
            autocomplete="off"
            inputmode="decimal"
            form-part={edit @draft[position].meters}
            value={text}
            on.input={
              @draft[position].meters.set(value)
              @draft[position].is_length_erased.set(value.is_empty())
              note_typing(position)
            }
            on.keydown.enter.prevent={focus_roll_after(position)}
          />
        }
      }
    }
  </data_table.Table>
}

fn length_of(roll: ReturnedRoll, text: Str) -> Length? {
  meters = try read_length(text.trim())
  if meters <= roll.delivered { meters } else { none }
}
