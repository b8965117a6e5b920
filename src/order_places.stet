// Where each of an order's rolls is once an offer is accepted, and what a redyed one has to match.
part of order

// `checked_in` is only for an order that was settled by its check-ins.
pub type Place = kept | awaited | at_dye_house | shipped(shipment: Int) | written_off | checked_in

// Whether the customer has agreed to send this roll back.
fn Order.takes_back(self, roll: Roll) -> Bool {
  @offer is some(offer) and offer.answer is :accepted and not offer.band.holds(roll)
}

pub fn Order.agreed_returns(self) -> List<Roll> { @rolls.filter(roll => @takes_back(roll)) }

pub fn Order.awaited_rolls(self) -> List<Roll> {
  @agreed_returns().filter(roll => not @checked_in.has(roll.label))
}

pub fn Order.place_of(self, roll: Roll) -> Place {
  if not @takes_back(roll) { return :kept }
  match @departed.get(roll.label) {
    some(:shipped(shipment)) => :shipped(shipment)
    some(:written_off) => :written_off
    none if not @checked_in.has(roll.label) => :awaited
    none => if @was_settled_at_check_in { :checked_in } else { :at_dye_house }
  }
}

pub fn Order.has_rolls_at_dye_house(self) -> Bool {
  not @was_settled_at_check_in and @checked_in.any(label => not @departed.has(label))
}

// The roll with its latest shade and length.
pub fn Order.latest(self, roll: Roll) -> Roll {
  if not @takes_back(roll) { return roll }
  Redyed { shade, meters, times_measured } = @redyed.get(roll.label) else return roll
  Roll { label: roll.label, meters, shade, times_measured }
}

// The shades of the rolls that the customer holds.
fn Order.held_shades(self) -> List<Shade> {
  @rolls
    .filter(roll => @place_of(roll) is :kept | :shipped(_))
    .filter_map(roll => @latest(roll).shade)
}

// A redyed roll has to match those, which may all be some way from the approved shade. If there are
// none, it's the approved shade itself.
pub fn Order.target(self) -> Band {
  claim every shade: Int {
    if @holds_shade(shade) { result.darkest <= shade <= result.lightest }
  }

  claim (@holds_shade(result.darkest) and @holds_shade(result.lightest))
    or (result == Band { darkest: 0, lightest: 0 } and every shade: Int { not @holds_shade(shade) })

  shades = @held_shades()
  Band { darkest: shades.min() else 0, lightest: shades.max() else 0 }
}

pub spec fn Order.holds_shade(self, shade: Int) -> Bool {
  any roll in @rolls {
    @place_of(roll) is :kept | :shipped(_) and @latest(roll).shade is some(held) and held == shade
  }
}

// The shades at which a redyed roll may go to the customer.
pub fn Order.passing_range(self) -> Band {
  claim every shade: Int {
    (result.darkest <= shade <= result.lightest) == @may_join_held(shade)
  }

  Limits { distance, spread } = @limits
  shades = @held_shades()
  (some(darkest), some(lightest)) = (shades.min(), shades.max())
    else return Band { darkest: -distance, lightest: distance }
  Band { darkest: max(-distance, lightest - spread), lightest: min(distance, darkest + spread) }
}

// It's within the allowed distance, and the allowed spread of every roll that the customer holds.
pub spec fn Order.may_join_held(self, shade: Int) -> Bool {
  -@limits.distance <= shade <= @limits.distance and every roll in @rolls {
    if @place_of(roll) is :kept | :shipped(_) and @latest(roll).shade is some(held) {
      -@limits.spread <= shade - held <= @limits.spread
    }
  }
}

pub table Finding | label: Str {
  unmeasured      | "Not measured yet"
  passes          | "Passes"
  off_shade       | "Doesn't pass"
}

// For a roll at the dye house. The caller passes `passing_range`, which takes a look at every roll.
pub fn Order.finding(self, roll: Roll, passing_range: Band) -> Finding {
  if not @redyed.has(roll.label) { return :unmeasured }
  if passing_range.holds(@latest(roll)) { :passes } else { :off_shade }
}

// The allowed shipment with the most meters. It's empty if no roll passes.
pub fn Order.proposed_shipment(self) -> List<Roll> {
  passing = @passing_rolls()
  best_band(passing, @limits).kept(passing)
}

// With their latest shades and lengths.
pub fn Order.passing_rolls(self) -> List<Roll> {
  claim every sent: Roll {
    result.has(sent) == any roll in @rolls {
      @place_of(roll) is :at_dye_house
        and @redyed.get(roll.label) is some(latest)
        and @may_join_held(latest.shade)
        and sent == @latest(roll)
    }
  }

  range = @passing_range()
  @rolls
    .filter(roll => @place_of(roll) is :at_dye_house and @finding(roll, range) is :passes)
    .map(roll => @latest(roll))
}

// Where the meters that were delivered are now.
pub data Figures {
  kept: Meters = 0,
  awaited: Meters = 0,
  at_dye_house: Meters = 0,
  shipped: Meters = 0,
  shrunk: Meters = 0,
  written_off: Meters = 0,
}

spec fn Figures.total(self) -> Meters {
  @kept + @awaited + @at_dye_house + @shipped + @shrunk + @written_off
}

spec fn Order.yet_to_redye(self, rolls: [Roll]) -> Meters {
  rolls.filter(roll => @place_of(roll) is :awaited | :at_dye_house).sum(roll => roll.meters)
}

// There are none for an order that was settled by its check-ins, since nobody saved what came next.
pub fn Order.figures(self) -> Figures? {
  claim if result is none { @was_settled_at_check_in }
  claim if result is some(found) { found.total() == @rolls.sum(roll => roll.meters) }
  claim if result is some(found) { found.awaited + found.at_dye_house == @yet_to_redye(@rolls) }

  var figures = Figures {}
  for done, roll in @rolls {
    invariant figures.total() == @rolls[..done].sum(it => it.meters)
    invariant figures.awaited + figures.at_dye_house == @yet_to_redye(@rolls[..done])

    match @place_of(roll) {
      :kept => figures.kept += roll.meters
      :awaited => figures.awaited += roll.meters
      :at_dye_house => figures.at_dye_house += roll.meters
      :shipped(_) => {
        figures.shipped += @latest(roll).meters
        figures.shrunk += roll.meters - @latest(roll).meters
      }
      :written_off => figures.written_off += roll.meters
      :checked_in => return none
    }
  }

  figures
}

// What the offer takes back, and once it's accepted, what's left of that to redye.
pub fn Order.to_redye(self) -> Meters? {
  claim (result is none) == (@offer is none)
  claim if @is_accepted() and @figures() is some(shown) {
    result == shown.awaited + shown.at_dye_house
  }

  claim if @stage() is :settled { result == 0 }

  offer = try @offer
  if not @is_accepted() { return total_meters(offer.band.returned(@rolls)) }
  total_meters(@rolls.filter(roll => @place_of(roll) is :awaited | :at_dye_house))
}
