// The stored data, and the rules that every change to it has to pass.
import server/saved_state { Tx }
import server/store
import ./access { Role }
import ./names { Name }

pub data Reel { name: Name }

pub type State { pub reels: store.Table<Text, Reel> = store.Table() }
pub State is store.Tables

pub const database = saved_state.Database<State>.new()

pub State is saved_state.Stored {
  keeps_members = true

  fn rules(before: State, after: State, edit tx: Tx) {
    State { reels } = after  // A new table won't compile until it's listed here.

    is_designer = tx.role >= Role.designer.level
    by_designer = reels.all_changes(before.reels, (_, _, _) => is_designer)
    tx.guard_rule("only a designer changes a reel", by_designer)
  }
}
