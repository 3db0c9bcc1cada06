// The rules that every change to the stored data has to pass, whichever route makes it.
part of state

// The numbers are those of the rules in NOTES.md. The rest of that list is kept elsewhere:
// - Rule 2 is claimed by `Unit.switch_to`.
// - The part of rule 4 on work that's left is claimed by Unit.
// - Rule 6 is claimed by `scan_unit`, in units.stet.
// - Rule 10 is checked by `permission_over`, in accounts.stet.
pub State is saved_state.Stored {
  keeps_members = true

  fn rules(before: State, after: State, edit tx: Tx) {
    // A new table won't compile until it's listed here, as a reminder to give it rules.
    State { lines: _, drafts: _, versions: _, units: _ } = after

    // These are both checked and proved. The proof keeps a route that could break one from being
    // released. `keeps_rule` refuses such a change as it's made, which protects the data even if
    // something that the proof trusts is wrong, and lets a test show what each rule refuses.

    // Rule 3
    var kept =
      tx.keeps_rule("work that was issued or recorded never changes", history_stays(before, after))
    proved require kept

    // Rule 4
    kept = tx.keeps_rule("a held unit never moves on", held_units_stay(before, after))
    proved require kept

    // Rule 7
    kept = tx.keeps_rule("a version is never changed or removed", versions_stay(before, after))
    proved require kept

    // Rule 8
    kept = tx.keeps_rule(
      "only an engineer adds a draft, and nobody edits one",
      may_draft(before, after, tx),
    )
    proved require kept

    kept = tx.keeps_rule("only a supervisor releases a version", may_release(before, after, tx))
    proved require kept

    kept = tx.keeps_rule("only a supervisor waives", may_waive(before, after, tx))
    proved require kept

    kept = tx.keeps_rule("only a supervisor cancels a rework", may_cancel(before, after, tx))
    proved require kept

    // Rule 9
    kept = tx.keeps_rule("nobody releases their own draft", takes_two_people(before, after))
    proved require kept

    // A line's number of stations is fixed.
    kept = tx.keeps_rule("a line never changes", lines_stay(before, after))
    proved require kept

    // This limit is only checked, since a proof can't count by a disk table's index.
    tx.guard_rule("no unit joins a line that's full", has_room(before, after))

    // The rest are only proved. They're the spec functions in specs.stet, which speak of every row
    // and can't run. The tests that break a rule on purpose set `skips_proof`, so that they needn't
    // be proved to keep these. package.stet forbids the server's own code to set it.
    if not tx.skips_proof {
      // Rule 1, and the part of rule 7 on staying available
      proved require if before.is_valid() { after.is_valid() }

      // Rule 5
      proved require waits_for_prerequisites(before, after)

      // Rule 8, in that a release can't bring in anything that an engineer didn't draft
      proved require releases_only_drafts(before, after)

      // Rule 11
      proved require if before.is_valid() { keeps_units_bound(before, after) }
      proved require cancels_no_old_fix(before, after)

      // Rule 12, and the fact that its proof needs
      proved require if before.ends_at_current() { orders_no_stale_rework(before, after) }
      proved require if before.ends_at_current() { after.ends_at_current() }
    }
  }
}

// The checks below go through just the rows that changed, so they stay cheap as the tables grow.

fn history_stays(before: State, after: State) -> Bool {
  after.units.all_changes(before.units, (_, was, now) => {
    earlier = was else return true
    now is some(later) and later.keeps_history(earlier)
  })
}

fn held_units_stay(before: State, after: State) -> Bool {
  after.units.all_changes(before.units, (_, was, now) => {
    earlier = was else return true
    not earlier.is_held() or now?.reached == earlier.reached
  })
}

fn versions_stay(before: State, after: State) -> Bool {
  after.versions.all_old_rows(before.versions, _ => false)
}

fn may_draft(before: State, after: State, tx: Tx) -> Bool {
  after.drafts.all_changes(before.drafts, (_, was, now) => {
    now is none or (was is none and access.allows(tx, :draft))
  })
}

fn may_release(before: State, after: State, tx: Tx) -> Bool {
  after.versions.all_changes(before.versions, (_, _, _) => access.allows(tx, :release))
}

fn may_waive(before: State, after: State, tx: Tx) -> Bool {
  after.units.all_changes(before.units, (_, was, now) => {
    (now?.waivers.size else 0) <= (was?.waivers.size else 0) or access.allows(tx, :waive)
  })
}

fn may_cancel(before: State, after: State, tx: Tx) -> Bool {
  after.units.all_changes(before.units, (_, was, now) => {
    later = now else return true
    access.allows(tx, :cancel) or every i in 0..later.reworks.size {
      later.reworks[i].cancelled is none or was?.reworks.get(i)?.cancelled is not none
    }
  })
}

fn takes_two_people(before: State, after: State) -> Bool {
  after.versions.all_changes(before.versions, (_, was, now) => {
    version = now else return true
    was is not none or version.released.by != version.drafted.by
  })
}

fn lines_stay(before: State, after: State) -> Bool {
  after.lines.all_old_rows(before.lines, _ => false)
}

fn has_room(before: State, after: State) -> Bool {
  after.units.all_changes(before.units, (_, was, now) => {
    later = now else return true
    was_on_line = was is some(earlier) and earlier.is_on_line()
    was_on_line or not later.is_on_line() or not after.is_overfull(later.line)
  })
}
