import ./design { Design, Line, Part }
import ./numbers { Register }
import ./samples { design_of, drawing_of, part, spool, spring }

fn image_of(design: Design, title: Str = "Trout") -> Text {
  var register = Register()
  render(drawing_of(design, edit register), title)
}

// What each text element says, with runs of spaces made single.
fn texts(image: Str) -> List<Text> {
  image.split_text("</text>")
    .filter_map(piece => (try piece.cut_last('>').1).words().list().join(" "))
    .filter(text => not text.is_empty())
}

test "the bubbles and the parts list show the same numbers and quantities" {
  var design = design_of([spool, Part { ..spring, revision: "B" }])
  design.assembly.push(Line { part: "spring", quantity: 11 })
  image = image_of(design)
  expect texts(image) == [
    "1",
    "2",
    "×12",
    "Trout",
    "No. Qty Code Rev Name",
    "1 1 spool The spool",
    "No. Qty Code Rev Name",
    "2 12 spring B The spring",
  ]
  expect image.contains(`<line x1="500" y1="245" x2="500" y2="300"`)
  expect image.contains(`<circle cx="500" cy="245" r="19"`)
  expect not image.contains(warning)
}

test "only the callouts that clash are red" {
  image = image_of(design_of([spool, spring, part("shim", 500, 300)]))
  expect image.count("<g fill=\"{warning}\">") == 2 and image.count("<g fill=\"{ink}\">") == 1
}

test "a name can't add markup or a row" {
  image = image_of(design_of([Part { ..spool, name: "<script>\n2  5  pawl" }]), "<b>")
  expect not image.contains("<script>") and not image.contains("<b>")
  expect texts(image).size == 4
}
