import ./design { Design, Line }
import ./numbers { Register }
import ./samples { design_of, drawing_of, part, pawl, spool, spring, square }

// Edits a design that has a spool and a spring.
fn changes_from(make_edit: fn(edit Design)) -> Changes {
  var design = design_of([spool, spring]), register = Register()
  before = drawing_of(design, edit register)
  make_edit(edit design)
  between(before, drawing_of(design, edit register))
}

fn differences_from(make_edit: fn(edit Design)) -> List<Difference> {
  changes = changes_from(make_edit)
  expect changes.added.is_empty() and changes.removed.is_empty()
  changes.changed.flat_map(change => change.differences)
}

test "a part with a new code is added, and the one that it replaces is removed" {
  changes = changes_from(design => design = design_of([pawl, spool]))
  expect changes.added.map(listing => (listing.number, listing.code)) == [(3, "pawl")]
  expect changes.removed.map(listing => (listing.number, listing.code)) == [(2, "spring")]
  expect changes.changed.is_empty()
}

test "each kind of difference is named" {
  expect differences_from(design => design.parts[1].name = "Bail spring") == [:name]
  expect differences_from(design => design.parts[1].revision = "B") == [:revision]
  expect differences_from(design => design.assembly[1].quantity = 2) == [:quantity]
  expect differences_from(design => design.parts[1].shapes[0] = square(500, 300, 11)) == [:outline]
}

test "redrawing the same part isn't a change" {
  expect differences_from(design => design.parts[1] = part("spring", 700, 50)).is_empty()
  expect differences_from(design => design.parts[1].shapes[0].outline.reverse()).is_empty()
  expect differences_from(design => design.parts.reverse()).is_empty()
}

test "a second copy changes only the quantity" {
  changes = changes_from(design => {
    design.parts[1].shapes.push(square(600, 300))
    design.assembly.push(Line { part: "spring", quantity: 1 })
  })

  expect changes.changed.map(change => (change.was.quantity, change.now.quantity)) == [(1, 2)]
  expect changes.changed[0].differences == [:quantity]
}
