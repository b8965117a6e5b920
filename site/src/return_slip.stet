// The rolls of an accepted offer, which the staff tick off as they arrive.
import icons { Icon }
import ../../src/orders { ReturnedRoll, ShownOrder }
import ../../src/returns

pub view ReturnSlip(order: ShownOrder, returned: List<ReturnedRoll>) {
  live have_any_left = returned.any(roll => roll.place is not :awaited | :at_dye_house)

  if returned.is_empty() { return }
  <fieldset class="return-slip">
    <legend>
      "{if @have_any_left { "Checked in" } else { "Back at the dye house" }}: {order.checked_in.size} of {returned.size}"
    </legend>
    for roll in returned {
      <label>
        <input
          type="checkbox"
          checked={order.checked_in.has(roll.label)}
          disabled={not order.allowed.has(:check_in) or is_check_in_final(roll)}
          on.change={await Server.returns.set_back(order.id, roll.label, checked)}
        />
        "Roll {roll.label}"
      </label>
    }
  </fieldset>
  <div class="row">
    <button on.click={Window.print()}><Icon name={icons.printer}/>"Print a return slip"</button>
  </div>
}

fn is_check_in_final(roll: ReturnedRoll) -> Bool {
  roll.place is not :awaited and roll.finding is not some(:unmeasured)
}
