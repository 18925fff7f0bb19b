import server/scenarios { Reply, TestClient, anonymous }
import ./design { Part }
import ./names { Name }
import ./samples { square }
import ./shop { numbered, open_shop, publish, put_parts, with_server }

with scenarios

const spool = Part { code: "SPOOL", name: "Spool", shapes: [square(200, 300)] }
const shim = Part { code: "SHIM", name: "Shim", shapes: [square(500, 300)] }
const spring = Part { code: "A-17", name: "Drag spring", shapes: [square(800, 300)] }
const knob = Part { ..spring, code: "KNOB", name: "Handle knob" }

fn Part.named(self, name: Name) -> Part { Part { ..self, name } }

// Returns the lead. The spring was number 2 in P1, and P2 dropped it.
fn retire_spring() -> TestClient {
  lead = open_shop()
  publish(lead, "P1", [spool, spring])
  publish(lead, "P2", [spool])
  lead
}

fn expect_refused(reply: Reply, field: Str, number: Int, old_name: Str) {
  expect reply.status() == 409 and reply.text_at("error") == "retired_code"
  expect reply.text_at("field") == field
  message = reply.text_at("message")
  expect message.contains("number {number}") and message.contains(old_name)
  expect message.contains("use a new code for a different part")
}

test "a retired spring's number doesn't go to a knob" {
  with_server(() => {
    lead = retire_spring()
    before = lead.get("/reels/trout/draft")
    refusal = put_parts(lead, [spool, shim, spring.named("Handle knob")])
    expect_refused(refusal, "parts[2].code", 2, "Drag spring")
    expect before.int_at("version") == 2 and lead.get("/reels/trout/draft").body == before.body
    expect anonymous().get("/reels/trout/numbers/2").body
      == `{"number":2,"code":"A-17","name":"Drag spring","quantity":1,"prototype":"P1","is_retired":true}`

    // The shim took no number.
    draft = put_parts(lead, [spool, knob])
    expect draft.int_at("version") == 3 and numbered(draft) == "1 SPOOL, 3 KNOB"
  })
}
