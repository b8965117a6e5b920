// Each account has one role, which is saved as its rank (`user.role`). A role includes those below
// it, except that only a customer can answer an offer. An export that takes `Staff` in place of
// `User` refuses anyone below a technician.
import calls

pub table Role | label: Str {
  customer     | "Customer"
  technician   | "Technician"
  manager      | "Manager"
  admin        | "Admin"
}

// The gaps are for roles that are added later, since a saved rank can't change its meaning.
pub table Role.rank(self) -> Int {
  :customer   => 0
  :technician => 1
  :manager    => 3
  :admin      => 5
}

pub fn with_rank(rank: Int) -> Role {
  if rank >= Role.admin.rank() { return :admin }
  if rank >= Role.manager.rank() { return :manager }
  if rank >= Role.technician.rank() { :technician } else { :customer }
}

pub fn check_at_least(rank: Int, least: Role) {
  if rank < least.rank() { fail calls.forbidden(refusal_below(least)) }
}

table refusal_below(least: Role) -> Str {
  :admin   => "Only an admin can do that."
  :manager => "Only a manager can do that."
  else     => "Only the dye house's staff can do that."
}
