// The stored data, and the rules that every change to it has to pass.
import error
import server/saved_state { Tx }
import server/store
import ./access { Role }
import ./drawing { Drawing }
import ./names { Name }
import ./numbers { Register }

pub data Reel { name: Name, register: Register = Register() }

// `version` counts the edits, from 1.
pub data Draft { version: Int, drawing: Drawing }

// A reel's id is the key of both tables.
pub type State {
  pub reels: store.Table<Text, Reel> = store.Table(),
  pub drafts: store.Table<Text, Draft> = store.Table(),
}

pub State is store.Tables

pub const database = saved_state.Database<State>.new()

// These fail with 404.
pub fn State.reel(self, id: Str) -> Reel { error.found(@reels.get(id)) }
pub fn State.draft(self, reel: Str) -> Draft { error.found(@drafts.get(reel)) }

pub State is saved_state.Stored {
  keeps_members = true

  fn rules(before: State, after: State, edit tx: Tx) {
    State { reels, drafts } = after  // A new table won't compile until it's listed here.

    is_designer = tx.role >= Role.designer.level
    by_designer = reels.all_changes(before.reels, (_, _, _) => is_designer)
      and drafts.all_changes(before.drafts, (_, _, _) => is_designer)
    tx.guard_rule("only a designer changes a reel", by_designer)

    numbers_last = reels.all_changes(before.reels, (_, old_reel, new_reel) => {
      earlier = old_reel else return true
      new_reel is some(reel) and reel.register.extends(earlier.register)
    })

    kept_numbers_last = tx.keeps_rule("a number is never taken from its part", numbers_last)
    proved require kept_numbers_last

    uses_register = drafts.all_changes(before.drafts, (id, _, new_draft) => {
      new_draft is some(draft)
        and reels.get(id) is some(reel)
        and draft.drawing.is_numbered_by(reel.register)
    })

    kept_uses_register = tx.keeps_rule("a draft shows its reel's numbers", uses_register)
    proved require kept_uses_register

    // The lead names a draft by its version, so that has to mean one drawing.
    counts_edits = drafts.all_changes(before.drafts, (_, old_draft, new_draft) => {
      new_draft?.version == (old_draft?.version else 0) + 1
    })

    kept_counts_edits = tx.keeps_rule("each edit of a draft has the next version", counts_edits)
    proved require kept_counts_edits
  }
}
