// Stands in for an older build, so that a scene can have the data that one would have saved. It
// gave a part only one bubble, let a pointer run through another's dot, and had no retired codes.
import json { Json }
import server/http { Request, Response }
import server/members
import server/saved_state
import server/scenarios { TestClient, kill, start }
import server/verbs { Verbs }
import ./access { Designer, Lead, Role }
import ./design { Design }
import ./drawing { Drawing }
import ./geometry { Point }
import ./layout { Callout, Callouts }
import ./main
import ./names { Code }
import ./release
import ./samples { at }
import ./shop
import ./state { database, Draft }

// The scene starts on today's build, and may call `with_old_build`.
pub fn with_either_build(scene: fn()) {
  scenarios.run(either_build, settings: shop.lead_settings, scene)
}

// Runs the steps on the older build, and then goes back to today's.
pub fn with_old_build(steps: fn()) {
  kill()
  start(["BUILD=old"])
  steps()
  kill()
  start(["BUILD=new"])
}

// Saves the design for "trout". Each part's bubble points at its first copy, from the part's entry
// in `centers` or, if it has none, from just above.
pub fn put_old_draft(client: TestClient, design: Design, centers: [Point] = []) {
  draft = OldDraft { design, centers: copy centers }
  expect client.put("/reels/trout/draft", json.encode(draft)).status() == 204
}

// Makes that draft the reel's first release, P1.
pub fn release_old_draft(lead: TestClient) {
  expect lead.post("/reels/trout/releases", "").status() == 204
}

data OldDraft is Json { design: Design, centers: List<Point> }

fn save_as_before(caller: Designer, request: Request, reel: Code, sent: OldDraft) -> Response {
  design = sent.design
  design.validate()
  callouts = List.filled_by(design.parts.size, index => {
    anchor = design.parts[index].shapes[0].anchor
    bubble = sent.centers.get(index) else at(anchor.x, anchor.y - 55)
    Callouts { main: Callout { bubble, anchors: [anchor] } }
  })

  database.write(request, caller, (state, _) => {
    var saved = state.reel(reel)
    drawing = Drawing(design, callouts, edit saved.register) catch _ {
      panic("it's a small design")
    }

    state.reels.put(reel, saved)
    state.drafts.put(reel, Draft { version: (state.drafts.get(reel)?.version else 0) + 1, drawing })
    http.empty(204)
  })
}

fn release_as_before(lead: Lead, request: Request, reel: Code) -> Response {
  database.write(request, lead.caller, (state, tx) => {
    Draft { version, drawing } = state.draft(reel)
    state.releases.insert((reel, 1), release.as_before(tx.now, version, drawing))
    http.empty(204)
  })
}

fn add_old_routes(edit router: http.Router<Text>) {
  router.write("PUT /reels/:reel/draft", save_as_before)
  router.write("POST /reels/:reel/releases", release_as_before)
}

fn old_main() {
  with saved_state.Store = database.open() {
    http.serve(
      "127.0.0.1",
      scenarios.port,
      http.Config { staff_role: Role.designer.level },
      request => members.identify_caller(request, database.members()),
      http.coded_errors,
      add_old_routes,
      store: database.upkeep(),
    )
  }
}

fn either_build() -> u8 {
  if Env.get("BUILD") != "old" { return main.main() }
  old_main() catch _ { return 1 }
  0
}
