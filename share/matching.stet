// Picks the rolls that stay. matching_proofs.stet shows that no group could keep more meters.
//
// If two rolls go together, so does any roll whose shade is between theirs. So the best group is
// all the rolls in some band of shades, and it's enough to try the band that starts at each roll.
import ./rolls { Limits, Meters, Roll, total_meters }

// The shades from `darkest` to `lightest`, including both.
pub data Band { darkest: Int, lightest: Int }

pub fn Band.holds(self, roll: Roll) -> Bool {
  roll.shade is some(shade) and @darkest <= shade <= @lightest
}

pub fn Band.fits(self, limits: Limits) -> Bool {
  -limits.distance <= @darkest <= @lightest <= limits.distance
    and @lightest - @darkest <= limits.spread
}

pub fn Band.kept(self, rolls: [Roll]) -> List<Roll> { rolls.filter(roll => @holds(roll)) }

pub fn Band.returned(self, rolls: [Roll]) -> List<Roll> { rolls.filter(roll => not @holds(roll)) }

pub spec fn Band.kept_meters(self, rolls: [Roll]) -> Meters {
  rolls.sum(roll => if @holds(roll) { roll.meters } else { 0 })
}

// The widest band in which this roll is the darkest. There's none if the roll can't stay.
pub fn band_from(roll: Roll, limits: Limits) -> Band? {
  shade = try roll.shade
  if shade.abs() > limits.distance { return none }
  Band { darkest: shade, lightest: min(shade + limits.spread, limits.distance) }
}

// Rolls that haven't been measured are left out. If no roll can stay, the band holds none.
pub fn best_band(rolls: [Roll], limits: Limits) -> Band {
  claim result.fits(limits)
  claim every roll in rolls {
    if band_from(roll, limits) is some(band) {
      band.kept_meters(rolls) <= result.kept_meters(rolls)
    }
  }

  var best = Band { darkest: 0, lightest: 0 }
  for at, roll in rolls {
    invariant best.fits(limits)
    invariant every tried in rolls[..at] {
      if band_from(tried, limits) is some(other) {
        other.kept_meters(rolls) <= best.kept_meters(rolls)
      }
    }

    band = band_from(roll, limits) else continue
    if is_better(band, best, rolls) { best = band }
  }

  best
}

fn is_better(band: Band, rival: Band, rolls: [Roll]) -> Bool {
  spec gain = band.kept_meters(rolls) - rival.kept_meters(rolls)
  claim if result { gain >= 0 } else { gain <= 0 }

  (meters, rival_meters) = (total_meters(band.kept(rolls)), total_meters(rival.kept(rolls)))
  if meters != rival_meters { return meters > rival_meters }
  tie_break(band, rolls) > tie_break(rival, rolls)
}

// Prefers more rolls, then rolls that are closer to the approved shade, and then darker ones, since
// a light roll only needs more dye, while a dark one has to be stripped first.
fn tie_break(band: Band, rolls: [Roll]) -> (Int, Int, Int) {
  shades = band.kept(rolls).filter_map(roll => roll.shade)
  (shades.size, -shades.sum(shade => shade.abs()), -shades.sum(shade => Int(shade)))
}
