// The stored data, and the rules that every change to it has to pass.
import server/saved_state { Tx }
import server/store
import ./access
import ./names { Station }
import ./plan { Plan }
import ./stamp { Stamp }

pub data Line { stations: Station }

// `based_on` is the version that it revises, or 0 for a line's first.
pub data Draft { based_on: Int, note: Text, drafted: Stamp, plan: Plan }

pub type State {
  pub lines: store.Table<Text, Line> = store.Table(),            // by name
  pub drafts: store.Table<(Text, Text), Draft> = store.Table(),  // by line and id
}

pub State is store.Tables

pub const database = saved_state.Database<State>.new()

pub State is saved_state.Stored {
  keeps_members = true

  fn rules(before: State, after: State, edit tx: Tx) {
    // A new table won't compile until it's listed here.
    State { lines, drafts } = after

    tx.guard_rule("a line never changes", lines.all_old_rows(before.lines, _ => false))

    by_engineer = drafts.all_changes(before.drafts, (_, was, now) => {
      now is none or (was is none and access.allows(tx, :draft))
    })

    tx.guard_rule("only an engineer adds a draft, and nobody edits one", by_engineer)
  }
}
