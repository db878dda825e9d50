// Starts the server, which embeds the built page. Its settings are HOST, PORT, HOSTS, DATA,
// STET_BEHIND_PROXY, ADMIN_EMAIL, ADMIN_PASSWORD and those in mail_settings.stet.

import cores
import settings
import system
import server/backend
import server/built_page
import server/compression
import server/config
import server/earlier_pages
import server/http
import server/private_rows
import server/saved_state
import ./access
import ./answers
import ./hosting
import ./overall
import ./people
import ./plans
import ./privacy
import ./proofs/copies
import ./round_names
import ./rounds
import ./routes
import ./series
import ./state { database }

// Only these can look at a saved bearing or answer, and each claims whom it does that for. A
// contestant's overall places depend on answers that they may not read, so `overall.get` is one.
claim never uses private_rows.read_as except [access.true_bearings, access.guesses, overall.get]
claim never uses private_rows.Private.read_for_index

// Any code can compare two private rows, and an angle has only 360 values to try. So only these,
// which save one, can make a row to compare with.
claim never uses private_rows.Private.new except [answers.save, plans.create, plans.update]

// access.stet gives out a round, its bearings and its answers only by way of `round`. Before you
// list another export here, prove in privacy.stet that it keeps the secrets.
claim never uses access.round except [
  answers.save,
  answers.withdraw,
  hosting.open,
  hosting.set_struck_out,
  hosting.close,
  hosting.close_anyway,
  hosting.can_close,
  hosting.delete,
  overall.get,
  overall.is_offered,
  plans.get,
  plans.copy_of,
  plans.create,
  plans.update,
  rounds.get,
  rounds.list,
  series.open_group,
  series.run_again,
]

fn main() {
  system.private_file_modes()  // so that this machine's other users can't read what it saves
  host = settings.host("HOST") else "127.0.0.1"
  port = settings.port("PORT") else 8080
  routes.config().validate(host)  // so that a bad setting stops it before it upgrades the data
  var page = built_page.load()
  with saved_state.Store = database.open(state.store_options) {
    // After a deploy, a returning visitor then downloads only what has changed in the scripts.
    earlier_pages.remember(edit page, database.upload_folder().path)
    round_names.keep_for_earlier_rounds()
    people.add_first_admin()

    // Up to four cores serve requests. They share what's provided above, and each has its own
    // copy of anything that's created inside this call (stet doc SERVICE.cores).
    cores.each(config.core_count(port), _ => {
      http.serve(
        host,
        port,
        routes.config(),
        routes.identify,
        backend.error_response,
        store: database.upkeep(),
        router => {
          routes.add(edit router)

          router.public_page("GET /*", page)
          router.health("/healthz", () => true)
        },
        order: compression.Gzipped(),
      )
    })
  }
}
