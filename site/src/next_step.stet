// The top of an order's screen says where it stands, and offers whatever this person can do next.
import ../../src/complaints
import ../../src/orders { ShownOrder }
import ./layout { TextBox }

pub view NextStep(order: ShownOrder, is_staff: Bool) {
  <section class="card stack next-step" aria-label="Next step" tabindex="-1">
    match order.stage {
      :delivered => <ComplaintForm number={order.number} is_staff={is_staff}/>
      :measuring => <Measuring order={order}/>
    }
  </section>
}

view ComplaintForm(number: Text, is_staff: Bool) {
  <h2>
    if is_staff { "There's no complaint about this order" } else { "Do the rolls not match?" }
  </h2>
  <form on.submit={await Server.complaints.add(number, form)}>
    <TextBox
      label={if is_staff { "What did the customer say?" } else { "Tell us what you see" }}
      name="complaint"
      required
    />
    <div class="row">
      <button class="primary">
        if is_staff { "Log the complaint" } else { "Send the complaint" }
      </button>
    </div>
  </form>
}

view Measuring(order: ShownOrder) {
  <h2>"A cutting from each roll has to be measured"</h2>
  if order.complaint is some(complaint) { <blockquote>{complaint}</blockquote> }
}
