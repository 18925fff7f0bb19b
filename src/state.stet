// The stored data, and the rules that every change to it has to pass.
import error
import server/saved_state { Tx }
import server/store
import ./access { Role }
import ./drawing { Drawing }
import ./layout
import ./names { Code, Name }
import ./numbers { Number, Register }
import ./release { Release }

// `created_as` is none until the reel is first renamed.
pub data Reel { name: Name, register: Register = Register(), created_as: Name? = none }

pub fn Reel.first_name(self) -> Name { @created_as else @name }

// The name that one of the reel's releases went out under.
pub fn Reel.name_on(self, release: Release) -> Name { release.reel_name else @first_name() }

// `version` counts the edits, from 1.
pub data Draft { version: Int, drawing: Drawing }

// `first` has each reel's first release, under the reel's id. `part` has each release under its
// reel's id and each of its parts' codes.
pub data ReleaseIndexes {
  prototype: store.Index<(Text, Text)>,
  first: store.Index<Text>,
  part: store.Index<(Text, Text)>,
}

pub ReleaseIndexes is store.Indexes<(Text, Int), Release> {
  fn add_keys(edit self, key: (Text, Int), release: Release) {
    claim every entry: (Text, Text) {
      @prototype.has(entry) == ((old @prototype).has(entry) or entry == (key.0, release.prototype))
    }

    claim every reel: Text {
      @first.has(reel) == ((old @first).has(reel) or key == (reel, 1))
    }

    claim every entry: (Text, Text) {
      @part.has(entry)
        == ((old @part).has(entry)
          or (entry.0 == key.0 and any item in release.drawing.items { item.part.code == entry.1 }))
    }

    @prototype.add_unique((key.0, release.prototype))
    if key.1 == 1 { @first.add(key.0) }
    for item in release.drawing.items { @part.add((key.0, item.part.code)) }
  }
}

// Every key starts with a reel's id. A reel's releases are counted from 1.
pub type State {
  pub reels: store.Table<Text, Reel> = store.Table(),
  pub drafts: store.Table<Text, Draft> = store.Table(),
  pub releases: store.Table<(Text, Int), Release, store.InMemory, ReleaseIndexes> = store.Table(),
}

pub State is store.Tables

pub const database = saved_state.Database<State>.new()

// In place of a prototype's name, this means the newest release.
pub const latest = "latest"

pub fn State.latest_prototype(self, reel: Str) -> Code? {
  @releases.read((reel, @releases.count_under(reel)), release => release.prototype)
}

pub fn State.find_release(self, reel: Str, prototype: Str) -> Release? {
  claim if prototype == latest {
    result == @releases.row((reel, @releases.count_in(:under(reel))))
  } else if result is some(found) {
    found.prototype == prototype and any place: Int { @releases.row((reel, place)) == found }
  } else {
    every place: Int { @releases.row((reel, place))?.prototype != prototype }
  }

  if prototype == latest { return @releases.get((reel, @releases.count_under(reel))) }
  (_, release) = try @releases.find(it => it.prototype, (reel, prototype))
  release
}

// These fail with 404.
pub fn State.reel(self, id: Str) -> Reel { error.found(@reels.get(id)) }
pub fn State.draft(self, reel: Str) -> Draft { error.found(@drafts.get(reel)) }

pub fn State.release(self, reel: Str, prototype: Str) -> Release {
  error.found(@find_release(reel, prototype))
}

spec fn State.gives_numbers_to(self, id: Text, drawing: Drawing) -> Bool {
  @reels.row(id) is some(reel) and drawing.is_numbered_by(reel.register)
}

// Every draft and every release, however old, shows the numbers that its reel has today.
pub spec fn State.has_stable_numbers(self) -> Bool {
  every id: Text {
    if @drafts.row(id) is some(draft) { @gives_numbers_to(id, draft.drawing) }
  }
    and every key: (Text, Int) {
      if @releases.row(key) is some(release) { @gives_numbers_to(key.0, release.drawing) }
    }
}

pub proof fn a_new_shop_has_stable_numbers() { claim State {}.has_stable_numbers() }

// So whichever release a repairer orders from, a number means the same part, and a part has the
// same number.
pub proof fn releases_agree(state: State, reel: Text, first: Int, second: Int) {
  require state.has_stable_numbers()
  claim if state.releases.row((reel, first)) is some(a)
      and state.releases.row((reel, second)) is some(b) {
    every was in a.drawing.items {
      every now in b.drawing.items {
        (was.number == now.number) == (was.part.code == now.part.code)
      }
    }
  }
}

// No release after the one at `place` has the number.
spec fn State.lacks_number_after(self, reel: Text, place: Int, number: Number) -> Bool {
  every later: Int {
    if later > place and @releases.row((reel, later)) is some(release) {
      every item in release.drawing.items { item.number != number }
    }
  }
}

// If the drawing went out next, a repairer who ordered a retired number from the last drawing that
// had it would get a part of the same name.
pub spec fn State.keeps_retired_names(self, reel: Text, drawing: Drawing) -> Bool {
  every place: Int {
    if place < @releases.count_in(:under(reel)) and @releases.row((reel, place)) is some(release) {
      every was in release.drawing.items {
        every now in drawing.items {
          if was.number == now.number and @lacks_number_after(reel, place, was.number) {
            was.part.name == now.part.name
          }
        }
      }
    }
  }
}

// What the drawing in a new release has to be like.
spec fn State.may_release(self, reel: Text, drawing: Drawing) -> Bool {
  drawing.has_one_pointer_per_copy()
    and layout.is_clash_free(drawing.callouts())
    and if @has_stable_numbers() { @keeps_retired_names(reel, drawing) }
}

pub State is saved_state.Stored {
  keeps_members = true

  fn rules(before: State, after: State, edit tx: Tx) {
    State { reels, drafts, releases } = after  // A new table won't compile until it's listed here.

    is_designer = tx.role >= Role.designer.level
    by_designer = reels.all_changes(before.reels, (_, _, _) => is_designer)
      and drafts.all_changes(before.drafts, (_, _, _) => is_designer)
    tx.guard_rule("only a designer changes a reel", by_designer)

    keep_reel_rules(before, after, edit tx)
    keep_draft_rules(before, after, edit tx)
    keep_release_rules(before, after, edit tx)

    if not tx.skips_proof {
      proved require if before.has_stable_numbers() { after.has_stable_numbers() }

      // This leaves out drafts and earlier releases, since some are older than its rules.
      proved require every key: (Text, Int) {
        if before.releases.row(key) is none and releases.row(key) is some(release) {
          before.may_release(key.0, release.drawing)
        }
      }
    }
  }
}

fn keep_reel_rules(before: State, after: State, edit tx: Tx) {
  numbers_last = after.reels.all_changes(before.reels, (_, old_reel, new_reel) => {
    earlier = old_reel else return true
    new_reel is some(reel) and reel.register.extends(earlier.register)
  })

  kept_numbers_last = tx.keeps_rule("a number is never taken from its part", numbers_last)
  proved require kept_numbers_last

  renamed_by_lead = after.reels.all_changes(before.reels, (_, old_reel, new_reel) => {
    old_reel is none or new_reel?.name == old_reel?.name or tx.role >= Role.lead.level
  })

  tx.guard_rule("only the lead renames a reel", renamed_by_lead)

  // An older release shows its reel's first name, so losing that would change what had gone out.
  names_last = after.reels.all_changes(before.reels, (_, old_reel, new_reel) => {
    earlier = old_reel else return true
    new_reel is some(reel) and reel.first_name() == earlier.first_name()
  })

  kept_names_last = tx.keeps_rule("a reel remembers its first name", names_last)
  proved require kept_names_last
}

fn keep_draft_rules(before: State, after: State, edit tx: Tx) {
  uses_register = after.drafts.all_changes(before.drafts, (id, _, new_draft) => {
    new_draft is some(draft)
      and after.reels.get(id) is some(reel)
      and draft.drawing.is_numbered_by(reel.register)
  })

  kept_uses_register = tx.keeps_rule("a draft shows its reel's numbers", uses_register)
  proved require kept_uses_register

  // The lead names a draft by its version, so that has to mean one drawing.
  counts_edits = after.drafts.all_changes(before.drafts, (_, old_draft, new_draft) => {
    new_draft?.version == (old_draft?.version else 0) + 1
  })

  kept_counts_edits = tx.keeps_rule("each edit of a draft has the next version", counts_edits)
  proved require kept_counts_edits
}

fn keep_release_rules(before: State, after: State, edit tx: Tx) {
  by_lead = after.releases.all_changes(before.releases, (_, _, _) => tx.role >= Role.lead.level)
  tx.guard_rule("only the lead releases", by_lead)

  releases_last = after.releases.all_old_rows(before.releases, _ => false)
  kept_releases_last = tx.keeps_rule("a release never changes", releases_last)
  proved require kept_releases_last

  is_the_draft = after.releases.all_changes(before.releases, ((id, _), _, new_release) => {
    new_release is some(release)
      and before.drafts.get(id)
        == Draft { version: release.draft_version, drawing: release.drawing }
  })

  kept_is_the_draft = tx.keeps_rule("a release is its reel's draft", is_the_draft)
  proved require kept_is_the_draft

  is_named = after.releases.all_changes(before.releases, ((id, _), _, new_release) => {
    new_release is some(release)
      and before.reels.get(id) is some(reel)
      and reel.name_on(release) == reel.name
  })

  kept_is_named = tx.keeps_rule("a release goes out under its reel's name", is_named)
  proved require kept_is_named

  // `latest` is found by counting a reel's releases, so a gap would hide the newest.
  is_newest = after.releases.all_changes(before.releases, ((id, place), _, new_release) => {
    place == before.releases.count_under(id) + 1 and new_release?.prototype != latest
  })

  kept_is_newest = tx.keeps_rule("a new release is the one that's called latest", is_newest)
  proved require kept_is_newest
}
