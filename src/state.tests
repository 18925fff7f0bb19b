// These tests break each rule in `State.rules` on purpose. The routes never do, so nothing else
// would notice if a rule were weakened or removed.
import ./samples { design_of, drawing_of, pawl, spool, spring }

// Returns the name of the rule that the edit breaks, if any.
fn broken_rule(before: State, role: Role, make_edit: fn(edit State)) -> Text? {
  var after = copy before, tx = saved_state.fake_tx("ann", Moment.epoch(), role.level)
  make_edit(edit after)
  saved_state.run_rules(before, after, edit tx)
  tx.broken_rule.map(rule => "{rule.text()}")
}

test "only a designer changes a reel" {
  reel = Reel { name: "Trout" }
  expect broken_rule(State {}, :designer, state => state.reels.put("trout", reel)) is none
  expect broken_rule(State {}, :visitor, state => state.reels.put("trout", reel))
    == "only a designer changes a reel"
}

fn with_draft() -> State {
  var state = State {}, register = Register()
  drawing = drawing_of(design_of([spool, spring]), edit register)
  state.reels.put("trout", Reel { name: "Trout", register })
  state.drafts.put("trout", Draft { version: 1, drawing })
  state
}

fn set_version(edit state: State, version: Int) {
  expect state.drafts.update("trout", draft => { draft.version = version })
}

test "only a designer changes a draft, one version at a time" {
  expect broken_rule(with_draft(), :designer, state => set_version(edit state, 2)) is none
  expect broken_rule(with_draft(), :visitor, state => set_version(edit state, 2))
    == "only a designer changes a reel"
  expect broken_rule(with_draft(), :designer, state => set_version(edit state, each(0, 3)))
    == "each edit of a draft has the next version"
}

test "a register can't be removed, shortened or reordered" {
  var register = Register()
  _ = drawing_of(design_of(each([spool, pawl], [spring, spool])[..each(1, 2)]), edit register)
  rule = "a number is never taken from its part"
  expect broken_rule(with_draft(), :lead, state => state.reels.put("trout", Reel {
    name: "Trout",
    register,
  })) == rule

  expect broken_rule(with_draft(), :lead, state => state.reels.remove("trout")) == rule
}

test "only the lead renames a reel" {
  renamed = Reel { ..with_draft().reel("trout"), name: "Bass", created_as: "Trout" }
  expect broken_rule(with_draft(), :lead, state => state.reels.put("trout", renamed)) is none
  expect broken_rule(with_draft(), :designer, state => state.reels.put("trout", renamed))
    == "only the lead renames a reel"
}

test "a reel can't lose the name that its older releases show" {
  (name, created_as) = each<(Name, Name?)>(("Bass", none), ("Bass", "Bass"), ("Trout", "Bass"))
  renamed = Reel { ..with_draft().reel("trout"), name, created_as }
  expect broken_rule(with_draft(), :lead, state => state.reels.put("trout", renamed))
    == "a reel remembers its first name"
}

test "a draft can't be numbered from another register" {
  var register = Register()
  draft = Draft { version: 2, drawing: drawing_of(design_of([pawl]), edit register) }
  expect broken_rule(with_draft(), :lead, state => state.drafts.put("trout", draft))
    == "a draft shows its reel's numbers"
}

test "only the lead releases, and only the draft" {
  drawing = with_draft().draft("trout").drawing
  release = Release("Trout", "P1", Moment.epoch(), 1, drawing)
  expect broken_rule(with_draft(), :lead, state => state.releases.put(("trout", 1), release))
    is none
  expect broken_rule(with_draft(), :designer, state => state.releases.put(("trout", 1), release))
    == "only the lead releases"

  var register = Register()
  other = drawing_of(design_of([spool]), edit register)
  wrong = each(
    Release("Trout", "P1", Moment.epoch(), 2, drawing),
    Release("Trout", "P1", Moment.epoch(), 1, other),
  )
  expect broken_rule(with_draft(), :lead, state => state.releases.put(("trout", 1), wrong))
    == "a release is its reel's draft"
}

test "a release can't go out under another name than its reel's" {
  release = Release("Bass", "P1", Moment.epoch(), 1, with_draft().draft("trout").drawing)
  expect broken_rule(with_draft(), :lead, state => state.releases.put(("trout", 1), release))
    == "a release goes out under its reel's name"
}

test "a release can't be replaced or removed" {
  var released = with_draft()
  drawing = released.draft("trout").drawing
  released.releases.put(("trout", 1), Release("Trout", "P1", Moment.epoch(), 1, drawing))
  renamed = Release("Trout", "P2", Moment.epoch(), 1, drawing)
  expect broken_rule(released, :lead, state => state.releases.put(("trout", 1), renamed))
    == "a release never changes"
  expect broken_rule(released, :lead, state => state.releases.remove(("trout", 1)))
    == "a release never changes"
}

test "a release has to come next, and can't take the name latest" {
  (place, prototype) = each((0, "P1"), (2, "P1"), (1, "latest"))
  release = Release("Trout", prototype, Moment.epoch(), 1, with_draft().draft("trout").drawing)
  expect broken_rule(with_draft(), :lead, state => state.releases.put(("trout", place), release))
    == "a new release is the one that's called latest"
}
