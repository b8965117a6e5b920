// Who may see and do what. Queries and mutations get their rows from these functions, and don't
// test the user themselves.
import server/backend { Tx }
import ./roles

pub fn check_manager(tx: Tx) { roles.check_at_least(tx.role, :manager) }
