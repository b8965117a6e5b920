// Where each of an order's rolls is once an offer is accepted.
part of order

// The rolls that the customer has agreed to send back.
fn Order.agreed_returns(self) -> List<Roll> {
  if @offer is some(offer) and offer.answer is :accepted { offer.band.returned(@rolls) } else { [] }
}

pub fn Order.awaited_rolls(self) -> List<Roll> {
  @agreed_returns().filter(roll => not @checked_in.has(roll.label))
}

fn Order.has_rolls_at_dye_house(self) -> Bool {
  not @was_settled_at_check_in and not @checked_in.is_empty()
}
