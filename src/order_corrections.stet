// Correcting an order's fabric, limits or packing list, and what its history then says of the
// rolls.
part of order

// A roll that's still listed keeps its measurement, and takes the spelling that it's listed with.
pub fn Order.correct(edit self, fabric: Fabric, limits: Limits, listed: [Roll], stamp: Stamp) {
  claim if succeeds { roll_rules.list_same_rolls(listed, @rolls) }
  claim if succeeds and labels_differ(listed) { labels_differ(@rolls) }
  claim if succeeds { roll_rules.none_is_lost(old @rolls, @rolls) }

  // These are what the proofs of `State.rules` need to know about the lines that it adds.
  claim if succeeds { history_rules.change_is_recorded(old self, self) }
  claim if succeeds { roll_rules.changed_terms_are_told(old self, self) }
  claim if succeeds { redyeing_rules.rolls_leave_once(old self, self) }
  claim if offer_rules.count_matches_history(old self) { offer_rules.count_matches_history(self) }
  claim @offer is none or (@offer == old @offer and @rolls == old @rolls and @limits == old @limits)
  claim (old @history).is_prefix_of(@history)
  claim every line in @history[old @history.size..] {
    line.stamp == stamp and line.address is none and match line.what {
      :changed_fabric | :changed_limits(_, _) => true
      :corrected_rolls(_, _, _) | :respelled_rolls(_) => true
      :canceled(number) => (old @offer)?.number == number and @offer is none
      else => false
    }
  }

  @check_not_accepted()
  rolls = with_saved_measurements(listed, @rolls)
  if fabric != @fabric { @record(:changed_fabric, stamp) }
  if limits != @limits { @record(:changed_limits(@limits, limits), stamp) }
  if rolls != @rolls { @record(correction(@rolls, rolls), stamp) }
  if limits != @limits or rolls != @rolls { @cancel_offer(stamp) }
  (@fabric, @limits, @rolls) = (fabric, limits, rolls)
}

fn with_saved_measurements(listed: [Roll], saved: [Roll]) -> List<Roll> {
  claim roll_rules.list_same_rolls(listed, result) and roll_rules.none_is_lost(saved, result)
  claim if are_unmeasured(listed) and are_unmeasured(saved) { are_unmeasured(result) }

  keys = same_roll.keys_of(saved)
  var rolls = List<Roll>()
  for done, roll in listed {
    invariant roll_rules.list_same_rolls(listed[..done], rolls)
    invariant every earlier in rolls { roll_rules.has_its_measurement(earlier, saved) }
    invariant if are_unmeasured(listed) and are_unmeasured(saved) { are_unmeasured(rolls) }

    rolls.push(match same_roll.position_of(roll.label, keys) {
      some(at) => Roll { ..saved[at], label: roll.label, meters: roll.meters }
      none => roll
    })
  }

  rolls
}

spec fn are_unmeasured(rolls: [Roll]) -> Bool {
  every roll in rolls { roll.shade is none }
}

// A correction that names no roll has respelled one, or else only reordered them.
fn correction(was: [Roll], now: [Roll]) -> Happening {
  changes = roll_changes(was, now)
  if changes.is_empty() and now.any(roll => not was.has(roll)) {
    return :respelled_rolls(total_meters(now))
  }

  :corrected_rolls(total_meters(was), total_meters(now), changes)
}

// It's empty if the rolls have only been respelled or put in another order.
pub fn roll_changes(was: [Roll], now: [Roll]) -> List<RollChange> {
  claim are_changes_between(result, was, now)

  (old_keys, new_keys) = (same_roll.keys_of(was), same_roll.keys_of(now))
  var changes = List<RollChange>()
  for done, roll in was {
    invariant every change: RollChange { changes.has(change) == befell(change, was[..done], now) }

    match new_keys.find(old_keys[done]) {
      none => changes.push(:removed(roll.label, roll.meters))
      some(at) if now[at].meters != roll.meters =>
        changes.push(:resized(now[at].label, roll.meters, now[at].meters))
      else => {}
    }
  }

  for done, roll in now {
    invariant every change: RollChange {
      changes.has(change) == (befell(change, was, now) or brought(change, was, now[..done]))
    }

    if not old_keys.has(new_keys[done]) { changes.push(:added(roll.label, roll.meters)) }
  }

  changes
}

// Each roll that has gone, is new or has another length is named with its lengths, and no other.
// One that's still listed is named as it's spelled now.
spec fn are_changes_between(changes: [RollChange], was: [Roll], now: [Roll]) -> Bool {
  opaque

  every change: RollChange {
    changes.has(change) == (befell(change, was, now) or brought(change, was, now))
  }
}

// This is written apart from same_roll.stet, which it checks.
spec fn are_same_roll(one: Roll, other: Roll) -> Bool {
  names.key_of(one.label) == names.key_of(other.label)
}

spec fn befell(change: RollChange, was: [Roll], now: [Roll]) -> Bool {
  any roll in was {
    match now.first_where(other => are_same_roll(other, roll)) {
      none => change == :removed(roll.label, roll.meters)
      some(same) =>
        same.meters != roll.meters and change == :resized(same.label, roll.meters, same.meters)
    }
  }
}

spec fn brought(change: RollChange, was: [Roll], now: [Roll]) -> Bool {
  any roll in now {
    change == :added(roll.label, roll.meters)
      and every other in was { not are_same_roll(other, roll) }
  }
}
