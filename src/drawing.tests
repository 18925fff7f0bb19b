import ./design { Line }
import ./samples { design_of, drawing_of, part }

fn Drawing.summary(self) -> Text {
  @parts_list().map(row => "{row.number} {row.code} x{row.quantity}").join(", ")
}

test "the lines for one part add up under one number" {
  var design = design_of([part("screw", 100, 100), part("spool", 300, 100)]), register = Register()
  design.assembly.push(Line { part: "screw", quantity: 4 })
  drawing = drawing_of(design, edit register)
  expect drawing.summary() == "1 screw x5, 2 spool x1"
  expect drawing.design() == design
}

test "a retired number waits for its own part" {
  (pawl, spool, spring) =
    (part("pawl", 100, 100), part("spool", 300, 100), part("spring", 500, 100))
  var register = Register()
  expect drawing_of(design_of([spool, spring]), edit register).summary()
    == "1 spool x1, 2 spring x1"
  expect drawing_of(design_of([pawl, spool]), edit register).summary() == "1 spool x1, 3 pawl x1"
  expect drawing_of(design_of([pawl, spring]), edit register).summary() == "2 spring x1, 3 pawl x1"
}
