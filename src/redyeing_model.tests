// Compares an order with a slow, plain model that's written from NOTES.md's rules on redyeing.
import ../share/matching { Band }
import ../share/rolls { Length, Limits, Meters, Roll, Shade }
import ./desk { navy_poplin }
import ./order { Figures, Order, RedyedReading, Stage, Stamp }

// Small numbers make for many ties, and for many rolls that are at a limit.
type Near = Int where -3 <= it <= 3
type Short = Int where 1 <= it <= 3
type Tight = Int where 0 <= it <= 3
type Position = Int where 0 <= it <= 4

type Step =
  | check_in(Position)
  | undo(Position)
  | measure(Position, Near, Short)
  | ship(Position, others: u8)
  | ship_proposal
  | write_off(Position)

type Where = kept | awaited | here | shipped | written_off

data Cloth {
  label: Text,
  delivered: Int,
  place: Where,
  shade: Int,
  length: Int,
  times_redyed: Int = 0,
}

data Model { limits: Limits, rolls: List<Cloth> }

fn Model.held(self) -> List<Int> {
  @rolls.filter(it => it.place is :kept | :shipped).map(it => it.shade)
}

fn Model.allows(self, shade: Int) -> Bool {
  shade.abs() <= @limits.distance and @held().all(held => (shade - held).abs() <= @limits.spread)
}

fn Model.passes(self, roll: Cloth) -> Bool {
  roll.place is :here and roll.times_redyed > 0 and @allows(roll.shade)
}

fn Model.may_ship(self, group: [Cloth]) -> Bool {
  not group.is_empty()
    and group.all(a => @passes(a) and group.all(b => a.shade - b.shade <= @limits.spread))
}

// Each bit of `choice` stands for a roll.
fn Model.group(self, choice: Int) -> List<Cloth> {
  var group = List<Cloth>()
  for i, roll in @rolls {
    if (choice >> i) & 1 == 1 { group.push(roll) }
  }

  group
}

// Tries every group there is.
fn Model.proposal(self) -> List<Cloth> {
  allowed = List.filled_by(32, choice => @group(choice)).filter(group => @may_ship(group))
  allowed.max_by(
    group => (
      group.sum(it => it.length),
      group.size,
      -group.sum(it => it.shade.abs()),
      -group.sum(it => it.shade),
    )
  ) else []
}

fn Model.meters(self, place: Where, length_of: fn(Cloth) -> Int) -> Meters {
  Meters.units(@rolls.filter(it => it.place == place).sum(length_of))
}

fn Model.chosen_by(self, step: Step) -> List<Text> {
  group = if step is :ship(at, others) {
    @group((1 << at) | Int(others & (others >> 3)))
  } else {
    @proposal()
  }

  group.map(it => it.label)
}

// Returns false if the step is refused.
fn Model.apply(edit self, step: Step) -> Bool {
  match step {
    :check_in(at) => {
      if @rolls[at].place is :kept { return false }
      if @rolls[at].place is :awaited { @rolls[at].place = :here }
    }
    :undo(at) => {
      if @rolls[at].place is not :awaited | :here or @rolls[at].times_redyed > 0 { return false }
      @rolls[at].place = :awaited
    }
    :measure(at, shade, length) => {
      if @rolls[at].place is not :here or length > @rolls[at].delivered { return false }
      @rolls[at] = Cloth { ..@rolls[at], shade, length, times_redyed: @rolls[at].times_redyed + 1 }
    }
    :ship(_, _) | :ship_proposal => {
      labels = @chosen_by(step)
      if not @may_ship(@rolls.filter(it => labels.has(it.label))) { return false }
      for edit roll in @rolls {
        if labels.has(roll.label) { roll.place = :shipped }
      }
    }
    :write_off(at) => {
      if @rolls[at].place is not :here { return false }
      @rolls[at].place = :written_off
    }
  }

  true
}

const stamp = Stamp { by: "mia", at: Moment.epoch() }

fn take_step(edit order: Order, model: Model, step: Step) {
  match step {
    :check_in(at) => order.set_back("{at}", true, stamp)
    :undo(at) => order.set_back("{at}", false, stamp)
    :measure(at, shade, length) => {
      times_measured = 1 + model.rolls[at].times_redyed
      meters = Length(Meters.units(length))
      order.measure_redyed([RedyedReading { label: "{at}", shade, meters, times_measured }], stamp)
    }
    :ship(_, _) | :ship_proposal => order.ship(model.chosen_by(step), stamp)
    :write_off(at) => order.write_off("{at}", "It's torn.", stamp)
  }
}

fn expect_same(order: Order, model: Model) {
  (held, range) = (model.held(), order.passing_range())
  expect order.target() == Band { darkest: held.min() else 0, lightest: held.max() else 0 }
  for shade in -9..=9 {
    expect (range.darkest <= shade <= range.lightest) == model.allows(shade)
  }

  for at, roll in order.rolls {
    passes = order.place_of(roll) is :at_dye_house and order.finding(roll, range) is :passes
    expect passes == model.passes(model.rolls[at])
  }

  expect order.proposed_shipment().map(roll => Text(roll.label))
    == model.proposal().map(it => it.label)
  expect order.figures() == Figures {
    kept: model.meters(:kept, it => it.delivered),
    awaited: model.meters(:awaited, it => it.delivered),
    at_dye_house: model.meters(:here, it => it.delivered),
    shipped: model.meters(:shipped, it => it.length),
    shrunk: model.meters(:shipped, it => it.delivered - it.length),
    written_off: model.meters(:written_off, it => it.delivered),
  }

  expect order.to_redye()
    == model.meters(:awaited, it => it.delivered) + model.meters(:here, it => it.delivered)

  places = model.rolls.map(it => it.place)
  stage: Stage = if places.has(:awaited) {
    :returning
  } else if places.has(:here) {
    :redyeing
  } else {
    :settled
  }

  expect order.stage() == stage
}

// Four of the rolls are far off, so that there's plenty to redye, and the first may stay.
fn accepted_order(first_shade: Near, lengths: [Short], limits: Limits) -> (Order, Model) {
  rolls = List.filled_by(5, at => Roll {
    label: "{at}",
    meters: Length(Meters.units(lengths[at])),
    shade: if at == 0 { Shade(first_shade) } else { 9 },
    times_measured: 1,
  })

  var order = Order(navy_poplin.fabric, limits, rolls, stamp)
  order.make_offer("", stamp)
  order.accept(stamp, none)
  cloths = rolls.map(roll => {
    (shade, length) = (roll.shade else never, Int(roll.meters.units))
    place: Where = if shade.abs() <= limits.distance { :kept } else { :awaited }
    Cloth { label: roll.label, delivered: length, place, shade, length }
  })

  (order, Model { limits, rolls: cloths })
}

test "redyeing goes as it does in a plain model" (
  first_shade: Near,
  lengths: [Short; 5],
  distance: Tight,
  spread: Tight,
  first_bath: [(Near, Short)?; 5],
  later: List<Step>,
) {
  var (order, model) = accepted_order(first_shade, lengths, Limits { distance, spread })

  // Random steps alone would seldom get several rolls ready to ship.
  var steps = List<Step>()
  for at, reading in first_bath {
    if reading is some((shade, length)) {
      steps += [:check_in(at), :measure(at, shade, min(length, lengths[at]))]
    }
  }

  for step in steps + later {
    var changed = copy order
    is_refused = take_step(edit changed, model, step) fails _
    expect model.apply(step) != is_refused
    if not is_refused { order = changed }
    expect_same(order, model)
  }
}
