// Choosing the rolls of the next shipment.
import calls
import widgets/dialog
import ../../src/orders { ReturnedRoll, Returns, ShownOrder }
import ../../src/redyeing
import ./words

pub view ShipForm(order: ShownOrder, returns: Returns) {
  live decision = calls.deciding_on(order.version)
  live passing = returns.rolls.filter(roll => roll.finding is some(:passes))
  live proposed = returns.proposal.map(roll => Text(roll.label))

  // It follows the proposal until someone chooses for themselves.
  var own_choice: List<Text>? = none
  live chosen = @passing.filter(roll => (@own_choice else @proposed).has(roll.label))

  fn choose(label: Text, is_chosen: Bool) {
    others = @chosen.map(roll => roll.label).filter(other => other != label)
    @own_choice = if is_chosen { others + [label] } else { others }
  }

  fn ship() {
    labels = @chosen.map(roll => roll.label)
    detail = "{@chosen.map(described).join(", ")}. That's {total(@chosen)}. This is final, and the customer is told."
    if await dialog.confirm("Ship these rolls?", detail: detail, accept: "Ship") {
      await Server.redyeing.ship(@decision.seen, labels)
      @own_choice = none
    }
  }

  // It stays when no roll passes, so that whoever a colleague has beaten to a shipment is told.
  if not returns.rolls.any(roll => roll.place is :at_dye_house) { return }
  <form class="card ship-form no-print" on.submit={await ship()}>
    <h3>"The next shipment"</h3>
    if @passing.is_empty() {
      <p class="muted">"No roll at the dye house passes yet."</p>
    } else {
      <p class="proposal">
        "The most that can go together is {words.labels(@proposed)} ({words.rolls_and_meters(returns.proposal)})."
      </p>
      <fieldset class="return-slip">
        <legend>"The rolls that pass"</legend>
        for roll in @passing {
          <label>
            <input
              type="checkbox"
              aria-label="Ship {roll.label}"
              checked={@chosen.any(it => it.label == roll.label)}
              on.change={choose(roll.label, checked)}
            />
            "{described(roll)}"
          </label>
        }
      </fieldset>
    }
    <div class="row">
      <button class="primary" disabled={@chosen.is_empty()}>"Ship the chosen rolls"</button>
      <output class="muted">{total(@chosen)}</output>
    </div>
  </form>
}

fn described(roll: ReturnedRoll) -> Text {
  words.measured_roll(
    roll.label,
    roll.shade else panic("a roll that passes has been measured"),
    roll.meters,
  )
}

fn total(rolls: [ReturnedRoll]) -> Text {
  "{rolls.size.with_noun("roll", "rolls")}, {words.meters(rolls.sum(roll => roll.meters))}"
}
