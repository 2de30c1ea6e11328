// An air cargo desk. NOTES.md lists what must never happen, and rules.stet holds every change to
// that.
import cores
import settings
import system
import server/config
import server/http
import server/saved_state
import ./access
import ./categories
import ./closing
import ./deliveries
import ./flying
import ./loading
import ./manifest_lookup
import ./pairs
import ./pieces
import ./refusals
import ./reopening
import ./reweighing
import ./scheduling
import ./screening
import ./staff
import ./state { database }
import ./tracing
import ./waybills

fn add_routes(edit router: http.Router<Text>) {
  staff.add_routes(edit router)
  categories.add_routes(edit router)
  pairs.add_routes(edit router)
  waybills.add_routes(edit router)
  pieces.add_routes(edit router)
  reweighing.add_routes(edit router)
  screening.add_routes(edit router)
  scheduling.add_routes(edit router)
  loading.add_routes(edit router)
  closing.add_routes(edit router)
  reopening.add_routes(edit router)
  manifest_lookup.add_routes(edit router)
  flying.add_routes(edit router)
  deliveries.add_routes(edit router)
  tracing.add_routes(edit router)
  router.health("/healthz", () => true)
}

fn main() {
  system.private_file_modes()  // so that this machine's other users can't read what it saves
  host = settings.host("HOST") else "127.0.0.1"
  port = settings.port("PORT") else 8080
  admin = config.token_from_env("ADMIN_TOKEN", "ADMIN")
  http_config = http.Config { max_body: 1 << 20 }  // room for a waybill with the most pieces

  // Check the settings first, since opening the data may upgrade it, and that can't be undone.
  http_config.validate(host)
  with saved_state.Store = database.open() {
    cores.each(config.core_count(port), _ => {
      http.serve(
        host,
        port,
        http_config,
        request => access.sign_in(admin, request),
        refusals.respond,
        add_routes,
        store: database.upkeep(),
      )
    })
  }
}
