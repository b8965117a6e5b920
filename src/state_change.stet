// A change to the State, as its rules look at it.
part of state

// It can look inside every order. Only this module can make one, so no query can.
pub check Change { pub readonly before: read State, pub readonly after: read State }

pub fn is_by_staff(tx: saved_state.Tx) -> Bool { tx.role >= Role.technician.rank() }

pub fn is_by_manager(tx: saved_state.Tx) -> Bool { tx.role >= Role.manager.rank() }

pub fn Change.every_added(self, rule: fn(Order) -> Bool) -> Bool {
  @after.orders.all_changes(@before.orders, (_, old_row, new_row) => {
    (none, some(added)) = (old_row, new_row) else return true
    rule(contents(added))
  })
}

pub fn Change.every_removed(self, rule: fn(Order) -> Bool) -> Bool {
  @after.orders.all_changes(@before.orders, (_, old_row, new_row) => {
    (some(gone), none) = (old_row, new_row) else return true
    rule(contents(gone))
  })
}

// Whether `rule` is true of each order that's been edited, as it was and as it is now.
pub fn Change.every_edit(self, rule: fn(Order, Order) -> Bool) -> Bool {
  @after.orders.all_changes(@before.orders, (_, old_row, new_row) => {
    (some(was), some(now)) = (old_row, new_row) else return true
    rule(contents(was), contents(now))
  })
}

// The same, but if a customer made the change, their own orders are let off.
pub fn Change.others_keep_to(self, tx: saved_state.Tx, rule: fn(Order, Order) -> Bool) -> Bool {
  employer = if is_by_staff(tx) { none } else { @before.employers.get(tx.user_id) }
  @after.orders.all_changes(@before.orders, (_, old_row, new_row) => {
    (some(was), some(now)) = (old_row, new_row) else return true
    rule(contents(was), contents(now)) or employer == some(was.owner)
  })
}

// Whether `fact` is true of each new order, and still true of each edited one. At a start every
// order counts as new, so it's true of them all. A proof doesn't know that, and starts from any
// rows, which is why this lets off an order of which it was already false.
pub fn Change.stays_true(self, fact: fn(Order) -> Bool) -> Bool {
  @every_added(fact) and @every_edit((was, now) => fact(now) or not fact(was))
}

// Whether `rule` is true of that part of each order that's new, or in which the part has changed.
pub fn Change.every_new_value<T: Equal + Owned>(
  self,
  part_of: fn(Order) -> T,
  rule: fn(T) -> Bool,
) -> Bool {
  @after.orders.all_new_values(@before.orders, row => part_of(contents(row)), rule)
}

fn contents(stored: Private<Order>) -> read Order {
  stored.read(private_rows.read_as(stored.owner)) else never
}
