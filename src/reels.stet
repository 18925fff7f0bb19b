// The routes for the shop's reels.
import error
import json { Json }
import server/http { Created, Reply, Request, Response }
import server/verbs { Verbs }
import ./access { Designer }
import ./names { Code, Name }
import ./state { database, Reel }

pub fn add_routes(edit router: http.Router<Text>) { router.write("POST /reels", create) }

data ReelView is Json { id: Code, name: Name }

fn create(caller: Designer, request: Request, new: ReelView) -> Response {
  database.write(request, caller, (state, _) => {
    if state.reels.has(new.id) { fail error.conflict("a reel has that id", code: "taken") }
    state.reels.insert(new.id, Reel { name: new.name })
    Created(new).respond()
  })
}
