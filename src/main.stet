// Starts the server, which embeds the built page. Its settings are HOST, PORT, HOSTS, DATA,
// STET_BEHIND_PROXY, ADMIN_EMAIL, ADMIN_PASSWORD and those in mail_settings.stet.

import cores
import settings
import system
import server/backend
import server/built_page
import server/compression
import server/config
import server/earlier_pages
import server/http
import server/mail
import server/saved_state
import ./account_mail
import ./booking
import ./people
import ./privacy  // so that it's proved
import ./reservations
import ./routes
import ./run_mail
import ./state { database }
import ./waiting

// This tells what a station has reserved without asking who wants to know.
claim never uses state.State.counted_on_by except [run_mail.send, run_mail.record]

// Every mail about a run goes through `send`, whose claims say who may get one.
claim never uses mail.send except [run_mail.send, account_mail.send_codes, account_mail.send_links]
claim never uses mail.try_send except [account_mail.send_codes, account_mail.send_links]

// No order gets on without its station's people being mailed.
claim never uses state.State.let_on except [booking.let_on_and_tell]

// Each of these claims that the person has seen the waiting order that it removes or replaces.
claim never uses state.State.remove_waiting except [
  reservations.give_up,
  waiting.join,
  waiting.change,
  waiting.withdraw,
]

claim never uses state.State.put_waiting except [waiting.join, waiting.change]

// A station that keeps its space only stops being listed as not emailed when its mail has gone.
claim never uses state.State.mark_emailed except [run_mail.record]

fn main() {
  system.private_file_modes()  // so that this machine's other users can't read what it saves
  host = settings.host("HOST") else "127.0.0.1"
  port = settings.port("PORT") else 8080
  routes.config().validate(host)  // so that a bad setting stops it before it upgrades the data
  var page = built_page.load()
  with saved_state.Store = database.open(state.store_options) {
    // After a deploy, a returning visitor then downloads only what has changed in the scripts.
    earlier_pages.remember(edit page, database.upload_folder().path)
    people.add_first_admin()

    // Up to four cores serve requests. They share what's provided above, and each has its own
    // copy of anything that's created inside this call (stet doc SERVICE.cores).
    cores.each(config.core_count(port), _ => {
      http.serve(
        host,
        port,
        routes.config(),
        routes.identify,
        backend.error_response,
        store: database.upkeep(),
        router => {
          routes.add(edit router)

          router.public_page("GET /*", page)
          router.health("/healthz", () => true)
        },
        order: compression.Gzipped(),
      )
    })
  }
}
