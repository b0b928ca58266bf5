// The server's routes.
import server/backend
import server/http
import ./account
import ./account_mail
import ./cubbies
import ./deliveries
import ./desk
import ./history
import ./my_parcels
import ./parcel_mail
import ./people
import ./pickups
import ./removal_mail
import ./reset
import ./residents
import ./sample
import ./standing
import ./state { database }

// To keep one user from filling the server, add `calls_per_tenant` (`stet doc OVERLOAD`).
pub fn config() -> http.Config {
  http.Config {
    logged_params: ["id"],  // The log shows each mutation's id, so it mustn't be a secret.
  }
}

// A file's add_routes serves its queries and mutations.
pub fn add(edit router: backend.Router) {
  account.add_routes(edit router)
  cubbies.add_routes(edit router)
  deliveries.add_routes(edit router)
  desk.add_routes(edit router)
  history.add_routes(edit router)
  my_parcels.add_routes(edit router)
  people.add_routes(edit router)
  pickups.add_routes(edit router)
  reset.add_routes(edit router)
  residents.add_routes(edit router)
  sample.add_routes(edit router)
  standing.add_routes(edit router)
  backend.add_sign_out(edit router, database)
  router.background(() => account_mail.send_codes(database))
  router.background(() => account_mail.send_links(database))
  router.background(() => standing.watch_first_days())
  parcel_mail.add_senders(edit router)
  router.background(() => removal_mail.send_queued())
}

// Says who sent each request.
pub fn identify(request: backend.Credentials) -> backend.Identity {
  backend.identify(request, database.members())
}
