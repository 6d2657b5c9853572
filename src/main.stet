// Starts the server, which embeds the built page. Its settings are HOST, PORT, HOSTS, DATA,
// STET_BEHIND_PROXY, ADMIN_EMAIL, ADMIN_PASSWORD and those in mail_settings.stet.

import cores
import settings
import system
import server/backend
import server/built_page
import server/compression
import server/config
import server/earlier_pages
import server/http
import server/private_rows
import server/saved_state
import ../share/shares
import ./access
import ./ledger
import ./people
import ./privacy  // so that it's proved
import ./routes
import ./sheet
import ./state { database }
import ./waiting_rules

// Only access.read_private can read a part's name, its note or the reason why it was removed.
// ledger.booking_of gives only what the order's sheet shows to every member, and neither of
// those in waiting_rules gives out a name or a note.
claim never uses private_rows.read_as except [
  access.read_private,
  ledger.booking_of,
  waiting_rules.needs_of,
  waiting_rules.order_from,
]

// Only Sheet.cost_of works out a cost, so that none skips its rule about pieces that won't be cut.
// WaitingNeeds.suits only says whether a cost would be within a limit.
claim never uses shares.cost_of except [sheet.Sheet.cost_of, waiting_rules.WaitingNeeds.suits]

fn main() {
  system.private_file_modes()  // so that this machine's other users can't read what it saves
  host = settings.host("HOST") else "127.0.0.1"
  port = settings.port("PORT") else 8080
  routes.config().validate(host)  // so that a bad setting stops it before it upgrades the data
  var page = built_page.load()
  with saved_state.Store = database.open(state.store_options) {
    // After a deploy, a returning visitor then downloads only what has changed in the scripts.
    earlier_pages.remember(edit page, database.upload_folder().path)
    people.add_first_admin()

    // Up to four cores serve requests. They share what's provided above, and each has its own
    // copy of anything that's created inside this call (stet doc SERVICE.cores).
    cores.each(config.core_count(port), _ => {
      http.serve(
        host,
        port,
        routes.config(),
        routes.identify,
        backend.error_response,
        store: database.upkeep(),
        router => {
          routes.add(edit router)

          router.public_page("GET /*", page)
          router.health("/healthz", () => true)
        },
        order: compression.Gzipped(),
      )
    })
  }
}
