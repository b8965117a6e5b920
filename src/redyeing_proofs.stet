// What NOTES.md's rules on shipping ask of any saved order, in their own terms. Nothing here runs.
import ../share/matching_proofs { go_together, kept_rolls_go_together, no_group_keeps_more }
import ../share/rolls { Roll }
import ./order { Order }
import ./rules/offer_rules
import ./rules/redyeing_rules

// `State.invariants` makes the last two conditions true of every saved order.
pub proof fn held_rolls_go_together(order: Order) {
  require order.is_accepted()
  require offer_rules.kept_rolls_match(order.offer?.band, order.rolls, order.limits)
  require redyeing_rules.shipped_rolls_match(order)
  claim go_together(
    order.rolls
      .filter(roll => order.place_of(roll) is :kept | :shipped(_))
      .map(roll => order.latest(roll)),
    order.limits,
  )
}

// `group` is any choice of the rolls that pass, and `rest` is the others.
pub proof fn no_shipment_beats_the_proposal(order: Order, group: [Roll], rest: [Roll]) {
  require is_permutation(group + rest, order.passing_rolls()) and go_together(group, order.limits)
  claim group.sum(roll => roll.meters) <= order.proposed_shipment().sum(roll => roll.meters)

  no_group_keeps_more(order.passing_rolls(), order.limits, group, rest)
}

pub proof fn the_proposal_is_allowed(order: Order) {
  claim go_together(order.proposed_shipment(), order.limits)
  claim every roll in order.proposed_shipment() { order.passing_rolls().has(roll) }

  kept_rolls_go_together(order.passing_rolls(), order.limits)
}
