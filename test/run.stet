// Tries the built server on real sockets and files. It's run in an empty folder, with the program's
// path in PROGRAM, a free port in PORT, and its address in URL.
import exec
import json { Json }
import math { tau }
import settings
import unix
import web
import /src/design { Design, Line, max_parts, max_shapes, Part, Shape, Sheet }
import /src/drawing { Row }
import /src/geometry { Point }
import /src/numbers { max_number }

data Login is Json { name: Text, password: Text }
data Session is Json { token: Text }
data Reel is Json { id: Text, name: Text }
data Draft is Json { name: Text, version: Int, clash_count: Int, parts: List<Row> }

// Starts the server, and waits until it says that it's ready.
fn start() -> exec.Child {
  program = settings.program("PROGRAM") else panic("PROGRAM isn't set")
  lead = [
    exec.EnvVar { name: "LEAD_NAME", value: "lead" },
    exec.EnvVar { name: "LEAD_PASSWORD", value: "a long password" },
  ]
  options = exec.Start {
    output: :pipe,
    error: :inherit,
    settings: lead,
    overrides: exec.any_environment(),
  }

  :started(server) = exec.start(program, options) else panic("the server didn't start")
  if Exec.stream(server, :output)?.next() is none { panic("the server didn't start") }
  server
}

fn disc(x: Int, y: Int, corners: Int) -> Shape {
  outline = List.filled_by(corners, corner => {
    angle = tau * F64(corner) / F64(corners)
    Point { x: x + offset(angle.cos()), y: y + offset(angle.sin()) }
  })

  Shape { outline, anchor: Point { x, y } }
}

fn offset(fraction: F64) -> Int { (15.0 * fraction).to_int() else panic("it's at most 15") }

// As many parts, shapes and lines as there may be. With 90 corners to a shape, it's nearly as large
// as a body may be too. With no `spacing`, every pair of callouts clashes.
fn largest_design(prefix: Str, spacing: Int, corners: Int) -> Design {
  parts = List.filled_by(max_parts, index => Part {
    code: "{prefix}-{index}",
    name: "n".repeat(80),
    shapes: List.filled_by(max_shapes / max_parts, nth => {
      disc(1_000 + (index % 25 * 7 + nth) * spacing, 1_000 + index / 25 * 8 * spacing, corners)
    }),
  })

  assembly = parts.flat_map(part => part.shapes.map(_ => Line { part: part.code, quantity: 9_999 }))
  Design { sheet: Sheet { width: 10_000, height: 10_000 }, parts, assembly }
}

// As many parts, with one triangle each.
fn simple_design(prefix: Str) -> Design {
  var design = largest_design(prefix, spacing: 50, corners: 3)
  for edit part in design.parts { part.shapes.truncate(1) }
  design
}

// Each part has a square in each quarter of the sheet, so every copy needs its own bubble.
fn spread_design() -> Design {
  var design = largest_design("part", spacing: 0, corners: 3)
  for edit line in design.assembly { line.quantity = 1 }
  for index in 0..max_parts {
    design.parts[index].shapes = List.filled_by(4, nth => {
      (x, y) = (100 + index % 25 * 190 + nth % 2 * 5_000, 100 + index / 25 * 240 + nth / 2 * 5_000)
      corners = [(x - 10, y - 10), (x + 10, y - 10), (x + 10, y + 10), (x - 10, y + 10)]
      Shape {
        outline: corners.map(((left, top)) => Point { x: left, y: top }),
        anchor: Point { x, y },
      }
    })
  }

  design
}

// Every copy has its own anchor, and they're all in one heap.
fn heaped_design() -> Design {
  var design = largest_design("part", spacing: 0, corners: 90)
  for index in 0..max_parts {
    design.parts[index].shapes = List.filled_by(
      4,
      nth => disc(1_000 + index % 25 * 2 + nth % 2, 1_000 + index / 25 * 2 + nth / 2, 90),
    )
  }

  design
}

fn try_the_most_bubbles(api: web.Client) {
  _ = api.post_json<Reel>("/reels", json.encode(Reel { id: "bass", name: "Bass" }))
  started = Clock.monotonic()
  draft = put_design(api, spread_design(), "bass")
  if Clock.monotonic() - started > 10s { panic("placing 2,000 bubbles took over 10 s") }
  if draft.parts.sum(row => row.callouts().size) != max_shapes { panic("a copy has no bubble") }
  if draft.clash_count != 0 { panic("bubbles that have room clash") }

  _ = api.post("/reels/bass/releases", :json(`{"prototype":"P1","draft_version":1}`))
  if put_design(api, spread_design(), "bass").parts != draft.parts { panic("a bubble moved") }

  // The work runs out long before this is placed.
  heap = put_design(api, heaped_design(), "bass")
  if heap.clash_count == 0 { panic("a clash was missed") }
  if heap.parts.any(row => row.callouts().sum(callout => callout.anchors.size) != 4) {
    panic("a copy in the heap has no pointer")
  }

  if put_design(api, heaped_design(), "bass").clash_count > heap.clash_count {
    panic("saving the heap again added clashes")
  }

  // With one part left out, it isn't the released design, so each bubble has to find its way back.
  var fewer = spread_design()
  fewer.parts.truncate(max_parts - 1)
  fewer.assembly.truncate(max_shapes - 4)
  if put_design(api, fewer, "bass").parts != draft.parts[..max_parts - 1] {
    panic("a bubble didn't go back")
  }
}

fn send_design(api: web.Client, design: Design, reel: Str = "trout") -> web.Response {
  body = json.encode(design)
  sent = api.send("/reels/{reel}/draft/design", web.Request { method: "PUT", body: :json(body) })
  :response(response) = sent else panic("the server didn't answer")
  response
}

fn put_design(api: web.Client, design: Design, reel: Str = "trout") -> Draft {
  response = send_design(api, design, reel)
  if response.status != 200 { panic("the design got {response.status}") }
  json.decode<Draft>(response.body)
}

fn main() {
  url = settings.url("URL") else panic("URL isn't set")
  var api = web.Client { site: web.site(url), timeout: 150s }, server = start()
  login = Login { name: "lead", password: "a long password" }
  token = api.post_json<Session>("/login", json.encode(login)).token
  api.auth = web.bearer_from_secret(copy token, url)
  _ = api.post_json<Reel>("/reels", json.encode(Reel { id: "trout", name: "Trout 3" }))

  tangled = put_design(api, largest_design("a", spacing: 0, corners: 90))
  if tangled.clash_count != max_parts * (max_parts - 1) / 2 { panic("a clash was missed") }

  draft = put_design(api, largest_design("b", spacing: 50, corners: 90))
  release = json.object().put("prototype", "P1").put("draft_version", draft.version).finish()
  _ = api.post("/reels/trout/releases", :json(release))
  image = api.get("/reels/trout/releases/P1/drawing.svg").body
  text = image.utf8() else panic("the image isn't text")
  if text.count("<polygon ") != max_shapes { panic("the image lacks an outline") }
  if text.count("  {"n".repeat(80)}</text>") != max_parts { panic("the parts list lacks a row") }

  // A rename leaves the release as it was. Both are really on the disk.
  trade_name = "é".repeat(80)
  new_name = json.object().put("name", trade_name).finish()
  _ = api.request("/reels/trout/name", web.Request { method: "PUT", body: :json(new_name) })
  _ = exec.stop(server, :kill, 0s)
  server = start()
  if api.get("/reels/trout/releases/P1/drawing.svg").body != image { panic("the release is lost") }
  restored = json.decode<Draft>(api.get("/reels/trout/draft").body)
  if restored != (Draft { ..draft, name: trade_name }) {
    panic("more or less than the name changed")
  }

  // Use up the reel's numbers. Then new parts are refused, and old ones still have theirs.
  for batch in 2..max_number / max_parts { _ = put_design(api, simple_design("c{batch}")) }

  if send_design(api, simple_design("d")).status != 409 {
    panic("the reel has more numbers than it may")
  }

  _ = put_design(api, largest_design("b", spacing: 50, corners: 90))
  if api.get("/reels/trout/draft/changes").body != `{"added":[],"removed":[],"changed":[]}`.bytes {
    panic("the released parts have changed")
  }

  // Retire all of those. They're refused if even the last has a new name, and otherwise come back.
  draft_version = put_design(api, simple_design("c2")).version
  second = json.object().put("prototype", "P2").put("draft_version", draft_version).finish()
  _ = api.post("/reels/trout/releases", :json(second))
  var renamed = largest_design("b", spacing: 50, corners: 90)
  renamed.parts[max_parts - 1].name = "A knob"
  if not send_design(api, renamed).body.contains("retired_code") {
    panic("a retired code took a new name")
  }

  _ = put_design(api, largest_design("b", spacing: 50, corners: 90))

  try_the_most_bubbles(api)

  // On Windows, :term is a kill.
  stopped = exec.stop(server, :term, 10s)
  if stopped is not :exited(0) and Process.system() is not :windows {
    panic("the server didn't stop cleanly")
  }
}
