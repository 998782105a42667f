// Starts the server, which embeds the built page. Its settings are HOST, PORT, HOSTS, DATA,
// STET_BEHIND_PROXY, ADMIN_EMAIL, ADMIN_PASSWORD and those in mail_settings.stet.

import cores
import settings
import system
import server/backend
import server/built_page
import server/compression
import server/config
import server/earlier_pages
import server/http
import server/members
import server/password_reset
import server/private_rows
import server/saved_state
import ./access
import ./people
import ./privacy
import ./reminders
import ./routes
import ./shown
import ./state { database }

// No query or mutation can look inside a private row, except by asking access.stet.
claim never uses private_rows.read_as except [access.open, access.reports, state.State.rules]

// Nor can one tell who has reported, or how many have, beyond whether a claim is waiting.
claim never uses state.State.counted_deliveries except [access.reports, state.State.rules]
claim never uses state.State.report_count except [shown.status]
claim never uses shown.status except [shown.one]

// Nor which nurseries got a batch, or how many did, without a StaffPass. privacy.stet proves that
// none of these functions tells a buyer, so a new export that goes through them can't.
claim never uses state.State.deliveries except [
  access.delivery,
  access.removed_delivery,
  access.report,
  access.reports,
  state.State.rules,
]

claim never uses state.State.history except [
  access.ever_recorded_to,
  access.history,
  access.removed_delivery,
  state.State.rules,
]

claim never uses state.State.evidence except [access.evidence, state.State.rules]

// Besides the rules, only the jobs in reminders.stet can reach the schedules, and they answer
// nobody.
claim never uses state.State.reminders except [
  reminders.queue_when_due,
  reminders.send,
  state.State.rules,
]

claim never uses state.State.save_reminders except [reminders.queue_due]

// These are the ways to let someone in, and each function that's listed claims that it takes a
// manager.
claim never uses password_reset.invite except [people.Invitation.save]
claim never uses members.enable except [people.set_disabled]

fn main() {
  system.private_file_modes()  // so that this machine's other users can't read what it saves
  host = settings.host("HOST") else "127.0.0.1"
  port = settings.port("PORT") else 8080
  routes.config().validate(host)  // so that a bad setting stops it before it upgrades the data
  var page = built_page.load()
  with saved_state.Store = database.open(state.store_options) {
    // After a deploy, a returning visitor then downloads only what has changed in the scripts.
    earlier_pages.remember(edit page, database.upload_folder().path)
    people.add_first_manager()

    // Up to four cores serve requests. They share what's provided above, and each has its own
    // copy of anything that's created inside this call (stet doc SERVICE.cores).
    cores.each(config.core_count(port), _ => {
      http.serve(
        host,
        port,
        routes.config(),
        routes.identify,
        backend.error_response,
        store: database.upkeep(),
        router => {
          routes.add(edit router)

          router.public_page("GET /*", page)
          router.health("/healthz", () => true)
        },
        order: compression.Gzipped(),
      )
    })
  }
}
