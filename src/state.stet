// The stored data, and the rules that every change to it has to pass.
import server/saved_state { Tx }
import server/store
import ./names { Station }

pub data Line { stations: Station }

pub type State {
  pub lines: store.Table<Text, Line> = store.Table(),  // by name
}

pub State is store.Tables

pub const database = saved_state.Database<State>.new()

pub State is saved_state.Stored {
  keeps_members = true

  fn rules(before: State, after: State, edit tx: Tx) {
    // A new table won't compile until it's listed here.
    State { lines } = after

    tx.guard_rule("a line never changes", lines.all_old_rows(before.lines, _ => false))
  }
}
