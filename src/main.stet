// Starts the server, which embeds the built page. Its settings are HOST, PORT, HOSTS, DATA,
// STET_BEHIND_PROXY, ADMIN_EMAIL, ADMIN_PASSWORD and those in mail_settings.stet.

import cores
import settings
import system
import server/backend
import server/built_page
import server/compression
import server/config
import server/earlier_pages
import server/http
import server/members
import server/private_rows
import server/saved_state
import ./access
import ./backlog
import ./desk
import ./drafts
import ./people
import ./privacy
import ./routes
import ./scheduling
import ./state { database }

// Nothing else can look inside a saved ranking.
claim never uses private_rows.read_as except [access.own, access.audience]

// Other people's rankings leave only as that list's counts, and as how many can read a notice.
claim never uses access.audience except [backlog.list, desk.reach]

// Only the admins' screen lists the accounts, with their email addresses.
claim never uses members.Members.list except [people.list]

// Nothing else can act as the server, or as anyone but its caller.
claim never uses saved_state.Tx.act_for except [drafts.upgrade_old_notices, scheduling.act_on_times]

fn main() {
  system.private_file_modes()  // so that this machine's other users can't read what it saves
  host = settings.host("HOST") else "127.0.0.1"
  port = settings.port("PORT") else 8080
  routes.config().validate(host)  // so that a bad setting stops it before it upgrades the data
  var page = built_page.load()
  var opened = database.open(state.store_options)
  operator = opened.operator()
  with saved_state.Store = edit opened {
    // After a deploy, a returning visitor then downloads only what has changed in the scripts.
    earlier_pages.remember(edit page, database.upload_folder().path)
    people.add_first_admin()
    drafts.upgrade_old_notices(operator)
    scheduling.act_on_missed_times(operator)

    // Up to four cores serve requests. They share what's provided above, and each has its own
    // copy of anything that's created inside this call (stet doc SERVICE.cores).
    cores.each(config.core_count(port), _ => {
      http.serve(
        host,
        port,
        routes.config(),
        routes.identify,
        backend.error_response,
        store: database.upkeep(),
        router => {
          routes.add(edit router)

          router.public_page("GET /*", page)
          router.health("/healthz", () => true)
        },
        order: compression.Gzipped(),
      )
    })
  }
}
