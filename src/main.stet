// Starts the server, which embeds the built page. Its settings are HOST, PORT, HOSTS, DATA,
// STET_BEHIND_PROXY, TZ, ADMIN_EMAIL, ADMIN_PASSWORD and those in mail_settings.stet.

import cores
import settings
import system
import server/backend
import server/built_page
import server/compression
import server/config
import server/earlier_pages
import server/http
import server/members
import server/private_rows
import server/rules
import server/saved_state
import ./access
import ./days { Days }
import ./people
import ./privacy  // so that its claims are proved
import ./routes
import ./standing
import ./state { database }

// No other code can read what's saved from a parcel's label.
claim never uses private_rows.read_as except [access.label, access.own_label]

// No other code can disable an account, which would leave its neighbors named.
claim never uses members.disable except [people.set_disabled]

// No other code can say when a choice's days begin and end, so that's always by the server's zone.
claim never uses Days.new except [standing.choose, standing.follow_zone]

fn main() {
  system.private_file_modes()  // so that this machine's other users can't read what it saves
  host = settings.host("HOST") else "127.0.0.1"
  port = settings.port("PORT") else 8080
  routes.config().validate(host)  // so that a bad setting stops it before it upgrades the data
  local = backend.server_zone()
  var page = built_page.load()
  with saved_state.Store = database.open(state.store_options) {
    // After a deploy, a returning visitor then downloads only what has changed in the scripts.
    earlier_pages.remember(edit page, database.upload_folder().path)
    people.add_first_admin()
    database.change(rules.no_caller(), (db, tx) => standing.follow_zone(edit db, tx.now, local))

    // Up to four cores serve requests. They share what's provided above, and each has its own
    // copy of anything that's created inside this call (stet doc SERVICE.cores).
    cores.each(config.core_count(port), _ => {
      http.serve(
        host,
        port,
        routes.config(),
        routes.identify,
        backend.error_response,
        store: database.upkeep(),
        router => {
          routes.add(edit router)

          router.public_page("GET /*", page)
          router.health("/healthz", () => true)
        },
        order: compression.Gzipped(),
      )
    })
  }
}
