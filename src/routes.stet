// The server's routes.
import server/backend
import server/http
import ./account
import ./account_mail
import ./answers
import ./companies
import ./complaints
import ./customer_mail
import ./measuring
import ./notes
import ./offer_mail
import ./offers
import ./order_entry
import ./orders
import ./people
import ./redyeing
import ./reset
import ./returns
import ./search
import ./state { database }

// To keep one user from filling the server, add `calls_per_tenant` (`stet doc OVERLOAD`).
pub fn config() -> http.Config {
  http.Config {
    logged_params: ["id"],  // The log shows each mutation's id, so it mustn't be a secret.
  }
}

// A file's add_routes serves its queries and mutations.
pub fn add(edit router: backend.Router) {
  account.add_routes(edit router)
  answers.add_routes(edit router)
  companies.add_routes(edit router)
  complaints.add_routes(edit router)
  measuring.add_routes(edit router)
  notes.add_routes(edit router)
  offers.add_routes(edit router)
  order_entry.add_routes(edit router)
  orders.add_routes(edit router)
  people.add_routes(edit router)
  redyeing.add_routes(edit router)
  reset.add_routes(edit router)
  returns.add_routes(edit router)
  search.add_routes(edit router)
  backend.add_sign_out(edit router, database)
  router.background(() => account_mail.send_codes(database))
  router.background(() => account_mail.send_links(database))
  router.background(() => offer_mail.send_queued())
  router.background(() => customer_mail.send_queued())
}

// Says who sent each request.
pub fn identify(request: backend.Credentials) -> backend.Identity {
  backend.identify(request, database.members())
}
