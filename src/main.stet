// Starts the server, which embeds the built page. Its settings are HOST, PORT, HOSTS, DATA,
// STET_BEHIND_PROXY, ADMIN_EMAIL, ADMIN_PASSWORD and those in mail_settings.stet.

import cores
import settings
import system
import server/backend
import server/built_page
import server/compression
import server/config
import server/earlier_pages
import server/http
import server/members
import server/private_rows
import server/saved_state
import ./access
import ./leavers
import ./people
import ./privacy
import ./serving
import ./state { database }
import ./trips

// Only `own` opens a saved trip for an export, and it opens only the caller's. The rules open them
// too, but return nothing, and so does the task that deletes a removed person's.
claim never uses private_rows.read_as except [
  access.own,
  state.State.rules,
  state.saved_tally_key,
  leavers.delete_some_trips,
]

claim never uses leavers.delete_some_trips except [leavers.add_clean_up]
claim never uses state.saved_tally_key except [state.State.invariants]

// These need no Reader. An index would show what it's keyed by, and a row that's made up could be
// compared with a saved one, to test a guess at it.
claim never uses private_rows.Private.read_for_index
claim never uses private_rows.Private.new except [trips.report, trips.correct]

// A change counts as someone else's only once their account has been removed, and there's one way
// to remove an account that has been used.
claim never uses saved_state.Tx.act_for
claim never uses members.remove_account except [people.remove]
claim never uses members.delete_account

fn main() {
  system.private_file_modes()  // so that this machine's other users can't read what it saves
  host = settings.host("HOST") else "127.0.0.1"
  port = settings.port("PORT") else 8080
  serving.config().validate(host)  // so that a bad setting stops it before it upgrades the data
  var page = built_page.load()
  with saved_state.Store = database.open(state.store_options) {
    // After a deploy, a returning visitor then downloads only what has changed in the scripts.
    earlier_pages.remember(edit page, database.upload_folder().path)
    people.add_first_admin()

    // Up to four cores serve requests. They share what's provided above, and each has its own
    // copy of anything that's created inside this call (stet doc SERVICE.cores).
    cores.each(config.core_count(port), _ => {
      http.serve(
        host,
        port,
        serving.config(),
        serving.identify,
        backend.error_response,
        store: database.upkeep(),
        router => {
          serving.add(edit router)

          router.public_page("GET /*", page)
          router.health("/healthz", () => true)
        },
        order: compression.Gzipped(),
      )
    })
  }
}
