// The stored data, and the rules that every change to it has to pass.
import error
import server/saved_state { Tx }
import server/store
import ./access
import ./names { Station }
import ./plan { Plan }
import ./stamp { Stamp }

pub data Line { stations: Station }

// `based_on` is the version that it revises, or 0 for a line's first.
pub data Draft { based_on: Int, note: Text, drafted: Stamp, plan: Plan }

// Released instructions. A line's versions are numbered from 1.
pub data Version { note: Text, drafted: Stamp, released: Stamp, plan: Plan }

pub type State {
  pub lines: store.Table<Text, Line> = store.Table(),               // by name
  pub drafts: store.Table<(Text, Text), Draft> = store.Table(),     // by line and id
  pub versions: store.Table<(Text, Int), Version> = store.Table(),  // by line and number
}

pub State is store.Tables

pub const database = saved_state.Database<State>.new()

// The version that new units get, or 0 if the line has none yet.
pub fn State.current_version(self, line: Str) -> Int { @versions.count_under(line) }

// A revision of an older version would silently undo the releases since.
pub fn State.check_is_current(self, line: Str, based_on: Int) {
  current = @current_version(line)
  if based_on != current {
    fail error.conflict("The draft has to be based on version {current}.", code: "stale_draft")
  }
}

pub State is saved_state.Stored {
  keeps_members = true

  fn rules(before: State, after: State, edit tx: Tx) {
    // A new table won't compile until it's listed here.
    State { lines, drafts, versions } = after

    tx.guard_rule("a line never changes", lines.all_old_rows(before.lines, _ => false))

    by_engineer = drafts.all_changes(before.drafts, (_, was, now) => {
      now is none or (was is none and access.allows(tx, :draft))
    })

    tx.guard_rule("only an engineer adds a draft, and nobody edits one", by_engineer)

    by_supervisor = versions.all_changes(before.versions, (_, _, _) => access.allows(tx, :release))
    tx.guard_rule("only a supervisor releases a version", by_supervisor)

    versions_stay = versions.all_old_rows(before.versions, _ => false)
    tx.guard_rule("a version is never changed or removed", versions_stay)
  }
}
