// What the brief asks of the rolls that stay, in its own terms, and the proofs that matching.stet
// gives just that. Nothing here runs.
import ./matching { Band, band_from, best_band }
import ./rolls { Limits, Roll }

// Every roll is within the allowed distance, and no two differ by more than the allowed spread.
pub spec fn go_together(group: [Roll], limits: Limits) -> Bool {
  every roll in group {
    roll.shade is some(shade)
      and -limits.distance <= shade <= limits.distance
      and every other in group {
        other.shade is some(other_shade) and shade - other_shade <= limits.spread
      }
  }
}

pub proof fn kept_rolls_go_together(rolls: [Roll], limits: Limits) {
  claim go_together(best_band(rolls, limits).kept(rolls), limits)
}

// `group` is any choice of the order's rolls, and `rest` is the others.
pub proof fn no_group_keeps_more(rolls: [Roll], limits: Limits, group: [Roll], rest: [Roll]) {
  require is_permutation(group + rest, rolls) and go_together(group, limits)
  claim group.sum(roll => roll.meters)
    <= best_band(rolls, limits).kept(rolls).sum(roll => roll.meters)

  best = best_band(rolls, limits)
  prove best.kept(rolls).sum(roll => roll.meters) == best.kept_meters(rolls)
  darkest = group.min_by(roll => Int(roll.shade else 0)) else return

  // The whole group is in the band of its darkest roll, which is one of those that were tried.
  band = band_from(darkest, limits) else never
  prove rolls.has(darkest)
  prove every roll in group { band.holds(roll) }
  prove band.kept_meters(group) == group.sum(roll => roll.meters)
  prove band.kept_meters(rolls) == band.kept_meters(group + rest)
  prove band.kept_meters(group + rest) == band.kept_meters(group) + band.kept_meters(rest)
  prove band.kept_meters(rest) >= 0
}

pub proof fn each_roll_stays_or_comes_back(rolls: [Roll], band: Band) {
  claim is_permutation(band.kept(rolls) + band.returned(rolls), rolls)
}

// Nobody is asked to send fabric back from an order that matches already.
pub proof fn a_matching_order_stays_whole(rolls: [Roll], limits: Limits) {
  require go_together(rolls, limits)
  claim best_band(rolls, limits).returned(rolls).is_empty()

  band = best_band(rolls, limits)
  no_group_keeps_more(rolls, limits, rolls, [])
  prove band.kept(rolls).sum(roll => roll.meters) + band.returned(rolls).sum(roll => roll.meters)
    == rolls.sum(roll => roll.meters)
  prove band.returned(rolls).sum(roll => roll.meters) <= 0
}
