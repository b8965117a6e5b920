// Where a technician types a measurement for each cutting. sheet.stet says how this differs from
// the sheet for redyed rolls.
import calls { CallError }
import drafts
import editing { Draft }
import extra/data_table
import ../../share/matching { best_band }
import ../../share/measurements { Measurement, Measurements }
import ../../share/rolls { Roll, are_measured }
import ../../share/same_roll
import ../../src/measuring
import ../../src/order { Reading }
import ../../src/orders { ShownOrder }
import ./layout { Shell }
import ./lineup { Lineup }
import ./order_titles { OrderHeading }
import ./roll_table { RollRow, ShadeCell, all_rolls }
import ./sheet { is_bad_shade, read_shade }
import ./words

view MeasureScreen(number: Text) at "/orders/{number}/measure" in Shell {
  live order = await Server.orders.one(number)

  <title>"Measure {number}"</title>
  <header><OrderHeading order={@order} title="Measure {number}"/></header>
  if @order.allowed.has(:measure) and not @order.is_accepted {
    if @order.offer is some(offer) {
      <p class="alert warning">"Saving a measurement cancels offer {offer.number}."</p>
    }
    <MeasureSheet order={@order} is_open={true}/>
  } else {
    <p class="empty">
      if @order.is_accepted {
        "The offer has been accepted, so the measurements are final."
      } else {
        "Only the dye house can measure a roll."
      }
    </p>
    <p><a href="/orders/{number}">"Back to the order"</a></p>
    if @order.allowed.has(:measure) { <MeasureSheet order={@order} is_open={false}/> }
  }
}

// What's typed for one roll, and how often that roll had been measured at the time. The order on
// the screen follows other people's saves, so only this can tell that one of theirs is newer.
// Devices store it by these names, so it can't be moved or renamed.
data Entry { key roll: Text, typed: Text = "", times_measured: Int = 0 }

// An entry stays with its roll when the label is respelled. This is in capitals, as most labels
// are, so that it still fits a draft that a device kept under the label itself.
fn entry_key(label: Str) -> Text { same_roll.key_of(label).upper_ascii() }

fn position_in(draft: Draft<List<Entry>>, label: Str) -> Int? {
  wanted = entry_key(label)
  draft.find_where(entry => entry.roll.text() == wanted)
}

data Row { roll: Roll, entry: Entry }

// A roll that has just been listed is drawn once before the draft has its entry.
fn rows_of(rolls: [Roll], entries: [Entry]) -> List<Row> {
  by_key = Map.of(entries, entry => (entry.roll, entry))
  rolls.map(roll => {
    key = entry_key(roll.label)
    Row { roll, entry: by_key.get(key) else Entry { roll: key } }
  })
}

Row is sheet.Row {
  fn label(self) -> Text { @roll.label }
  fn is_typed(self) -> Bool { not @entry.typed.is_blank() }
  fn is_overtaken(self) -> Bool { @entry.times_measured != @roll.times_measured }
  fn is_gone(self) -> Bool { false }

  fn is_saved(self, measurements: Measurements) -> Bool {
    read_shade(@entry.typed) is some(shade)
      and measurements.has_since(@roll.label, @entry.times_measured, Measurement { shade })
  }

  fn reading(self) -> Reading fails CallError {
    shade = read_shade(@entry.typed)
      else fail calls.invalid("Roll {@roll.label}: enter a whole number from -999 to 999.")
    Reading { label: @roll.label, shade, times_measured: @entry.times_measured }
  }

  fn typed_lines(self) -> List<Text> {
    if @is_typed() { ["Shade of {@roll.label}: {@entry.typed}"] } else { [] }
  }
}

view MeasureSheet(order: ShownOrder, is_open: Bool) {
  live blank = order.rolls.map(roll => Entry { roll: entry_key(roll.label) })

  // allow(unchecked-edit): It starts blank, and the server checks each reading's count.
  var draft = Draft.of(@blank)
  live entries = @draft.value() else []
  live rows = rows_of(order.rolls, @entries)

  // A number stays in the draft if its roll is removed, and is back if that's listed again.
  live has_unlisted =
    @entries.count(entry => not entry.typed.is_blank()) > @rows.count(row => row.is_typed())

  fn set_entry(row: Row, entry: Entry) {
    position = position_in(@draft, row.roll.label) else panic("what's typed is in the draft")
    @draft[position].set(entry)
  }

  <div class.measure-columns={is_open}>
    <form
      id="sheet"
      edits={edit @draft}
      key={order.id}
      on.submit={
        readings = sheet.readings_in(@rows)
        sheet.stop_for_newer_work(copy @rows, "Save again to use your numbers instead.", row => {
          set_entry(row, Entry { ..row.entry, times_measured: row.roll.times_measured })
        })
        await Server.measuring.save(order.id, readings)
        form.reset()
        sheet.leave_after_saving(order, readings.size)
      }
    >
      if is_open {
        <p class="muted">
          "Plus is lighter than the approved shade, and minus is darker. Enter goes to the next roll. Leave a roll blank to keep what it has."
        </p>
      }
      // What the page keeps by itself would leave out each entry's count.
      <drafts.Autosave name="measurements {order.id.entered}"/>
      <sheet.DropSaved
        rows={@rows}
        measurements={order.measurements}
        has_unlisted={@has_unlisted}
        on.drop={set_entry(value, Entry { roll: value.entry.roll })}
      />
      if is_open {
        <MeasureTable order={order} draft={edit @draft}/>
        <sheet.Footer order={order} save_id="entry-{order.rolls.size}"/>
      } else {
        <sheet.TooLate rows={@rows}/>
      }
    </form>
    if is_open { <Preview order={order} rows={@rows}/> }
  </div>
}

// Shows what the measurements would come to, so that a slip of the finger stands out.
view Preview(order: ShownOrder, rows: List<Row>) {
  live rolls = rows.map(row => Roll {
    ..row.roll,
    shade: if read_shade(row.entry.typed) is some(typed) { typed } else { row.roll.shade },
  })

  <aside class="stack">
    <h2>
      if are_measured(@rolls) { "The best group" } else { "The best group so far" }
    </h2>
    if @rolls.all(roll => roll.shade is none) {
      <p class="empty">"The rolls line up here as you measure them."</p>
    }
    <Lineup
      rolls={@rolls}
      limits={order.limits}
      band={best_band(@rolls, order.limits)}
      color={order.fabric.color}
    />
  </aside>
}

view MeasureTable(order: ShownOrder, edit draft: Draft<List<Entry>>) {
  live rows = order.rolls.map(roll => RollRow(roll, none, order.limits))
  live columns = [
    data_table.column("label", "Roll", sortable: false),
    data_table.column("meters", "Length", sortable: false),
    data_table.column("shade", "Saved", sortable: false),
    data_table.column("entry", "New", numeric: true, has_data: false),
  ]
  live table = data_table.table(@rows, row => row.label, @columns, all_rolls)

  // This isn't live, or a colleague's save would move the focus while someone is typing.
  var first_unmeasured = order.rolls.find_where(roll => roll.shade is none) else 0

  <data_table.Table table={@table} label="Measurements" cards={false}>
    view cell(row, field) {
      match field {
        "label" => <strong>{row.label}</strong>
        "meters" => "{words.meters(row.meters)}"
        "shade" => <ShadeCell shade={row.shade} color={order.fabric.color}/>
        else => {
          position = position_in(@draft, row.label) else return
          <input
            id="entry-{position}"
            class="shade-entry"
            aria-label="Shade of {row.label}"
            aria-invalid={is_bad_shade(@draft[position].typed.text())}
            autocomplete="off"
            autofocus={position == @first_unmeasured}
            value={edit @draft[position].typed}
            on.input={@draft[position].times_measured.set(times_measured(order.rolls, row.label))}
            on.keydown.enter.prevent={Window.focus("entry-{position + 1}")}
          />
        }
      }
    }
  </data_table.Table>
}

fn times_measured(saved: [Roll], label: Str) -> Int {
  saved.first_where(roll => roll.label == label)?.times_measured
    else panic("the sheet lists the order's rolls")
}
