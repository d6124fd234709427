// A service that publishes a design team's components, and keeps the overrides in the screens that
// use them. NOTES.md lists the rules that must always hold, and README.md says what checks each.
import cores
import settings
import system
import server/auth
import server/config
import server/http
import server/members
import server/saved_state
import ./access { Role }
import ./accounts
import ./adoptions
import ./drafts
import ./flaw
import ./overrides
import ./previews
import ./releases
import ./screens
import ./state { database }
import ./teams
import ./unmatched

fn add_routes(edit router: http.Router<Text>) {
  accounts.add_routes(edit router)
  teams.add_routes(edit router)

  // The largest previews take seconds to work out, and are hundreds of megabytes of JSON.
  router.with(
    http.Options { max_body: 2 << 20, cpu: 2s, memory: 1 << 30, slow: :finish },
    group => {
      drafts.add_routes(edit group)
      releases.add_routes(edit group)
      screens.add_routes(edit group)
      overrides.add_routes(edit group)
      adoptions.add_routes(edit group)
      previews.add_routes(edit group)
      unmatched.add_routes(edit group)
    },
  )

  router.health("/healthz", () => true)
}

fn sign_in(request: http.SignInRequest) -> auth.SignIn<Text> {
  members.identify_caller(request, database.members())
}

fn main() {
  system.private_file_modes()  // so that this machine's other users can't read what it saves
  host = settings.host("HOST") else "127.0.0.1"
  port = settings.port("PORT") else 8080
  http_config = http.Config {
    max_body: 65_536,
    staff_role: Role.admin.rank,
    logged_params: ["team", "member", "draft", "component", "screen", "id"],
  }

  // Check the settings first, since opening the data may upgrade it, and that can't be undone.
  http_config.validate(host)
  with saved_state.Store = database.open() {
    members.add_admin_from_env("ADMIN_NAME", "ADMIN_PASSWORD", database, role: Role.admin.rank)
    cores.each(config.core_count(port), _ => {
      http.serve(
        host,
        port,
        http_config,
        sign_in,
        flaw.respond,
        add_routes,
        store: database.upkeep(),
      )
    })
  }
}
