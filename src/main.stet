// The Spawn Lineage Ledger, which tracks mushroom cultures from plate to fruiting block. NOTES.md
// lists the rules that must always hold, and state.stet enforces them on every change.

import cores
import settings
import system
import server/config
import server/http
import server/saved_state
import ./access
import ./containers
import ./queries
import ./reports
import ./state { database }
import ./strains
import ./tokens_file

fn add_routes(edit router: http.Router<Text>) {
  strains.add_routes(edit router)
  containers.add_routes(edit router)
  reports.add_routes(edit router)
  router.health("/healthz", () => true)
  router.background(() => tokens_file.follow())
}

fn main() {
  system.private_file_modes()  // so that this machine's other users can't read what it saves
  host = settings.host("HOST") else "127.0.0.1"
  port = settings.port("PORT") else 8080
  tokens_path = settings.path("TOKENS_FILE") else "tokens"
  http_config = http.Config {
    max_body: 65_536,
    staff_role: access.manager_role,
    logged_params: ["name", "id"],
  }

  // Check the settings first, since opening the data may upgrade it, and that can't be undone.
  http_config.validate(host)
  var tokens = config.LiveTokensState.new(config.tokens_from_file(tokens_path))
  with config.LiveTokens = edit tokens,
      settings.Given = settings.give(tokens_file.TokensFile(tokens_path)),
      saved_state.Store = database.open() {
    cores.each(config.core_count(port), _ => {
      http.serve(
        host,
        port,
        http_config,
        access.sign_in,
        http.coded_errors,
        add_routes,
        store: database.upkeep(),
        order: queries.RefuseUnknown {},
      )
    })
  }
}
