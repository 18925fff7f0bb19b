// A service that publishes exploded drawings of fishing reels.
//
// NOTES.md numbers the rules that must always hold. They're kept in these places:
//   1, 2                the claims on `Drawing`, in drawing.stet
//   3, 4, 5, 9, 11, 12  `State.rules`, in state.stet, which every change to the stored data passes
//   6                   `changes.between`
//   7                   `State.rules` for changes, and `add_routes` below and privacy.stet for reads
//   8                   `accounts.leave` and `accounts.set_role`
//   10                  `drafts.save_design`
//   13                  `reels.rename`
//   14                  `Base.lay_out_design`, in edits.stet

import cores
import settings
import system
import server/auth
import server/config
import server/http
import server/members
import server/saved_state
import ./access { Role }
import ./accounts
import ./drafts
import ./errors
import ./privacy
import ./reels
import ./releases
import ./state { database }

// The routes that need no role. Give a new one that reads the stored data a case in privacy.stet.
const open_routes: List<Text> = [
  "GET /reels",
  "GET /reels/:reel/numbers/:number",
  "GET /reels/:reel/releases",
  "GET /reels/:reel/releases/:prototype",
  "GET /reels/:reel/releases/:prototype/drawing.svg",
  "GET /reels/:reel/releases/:prototype/changes",
  "POST /join",
  "POST /login",
  "POST /logout",
  "DELETE /me",
  "GET /healthz",
]

// A claim can't see which role these ask for, so main.tests tries them as a designer and a visitor.
const lead_routes: List<Text> = [
  "PUT /reels/:reel/name",
  "POST /reels/:reel/releases",
  "GET /members",
  "PUT /members/:name/role",
]

fn add_routes(edit router: http.Router<Text>) {
  // Any other route, including one that's added later, is closed to strangers and visitors.
  claim before http.Router.adds(_, route, _) {
    route.entry is :staff or open_routes.has(route.text) or lead_routes.has(route.text)
  }

  accounts.add_routes(edit router)
  reels.add_routes(edit router)
  drafts.add_routes(edit router)
  releases.add_routes(edit router)
  router.health("/healthz", () => true)
}

fn sign_in(request: http.SignInRequest) -> auth.SignIn<Text> {
  members.identify_caller(request, database.members())
}

// HOSTS lists the names that the server answers to, and DATA is the folder for its data.
fn main() {
  system.private_file_modes()  // so that this machine's other users can't read what it saves
  host = settings.host("HOST") else "127.0.0.1"
  port = settings.port("PORT") else 8080

  http_config = http.Config { max_body: 65_536, staff_role: Role.designer.level }

  // Check the settings first, since opening the data may upgrade it, and that can't be undone.
  http_config.validate(host)
  with saved_state.Store = database.open() {
    members.add_admin_from_env("LEAD_NAME", "LEAD_PASSWORD", database, Role.lead.level)

    // Up to four cores serve requests. They share what's provided above, and each has its own
    // copy of anything that's created inside this call.
    cores.each(config.core_count(port), _ => {
      http.serve(
        host,
        port,
        http_config,
        sign_in,
        errors.respond,
        add_routes,
        store: database.upkeep(),
      )
    })
  }
}
