// The rules that every change to the stored data has to pass.
part of state

pub State is saved_state.Stored {
  keeps_members = true

  fn rules(before: State, after: State, edit tx: Tx) {
    // A new table won't compile until it's listed here.
    State { lines, drafts, versions, units } = after

    lines_stay = lines.all_old_rows(before.lines, _ => false)
    kept_lines_stay = tx.keeps_rule("a line never changes", lines_stay)
    proved require kept_lines_stay

    by_engineer = drafts.all_changes(before.drafts, (_, was, now) => {
      now is none or (was is none and access.allows(tx, :draft))
    })

    kept_by_engineer =
      tx.keeps_rule("only an engineer adds a draft, and nobody edits one", by_engineer)
    proved require kept_by_engineer

    by_supervisor = versions.all_changes(before.versions, (_, _, _) => access.allows(tx, :release))
    kept_by_supervisor = tx.keeps_rule("only a supervisor releases a version", by_supervisor)
    proved require kept_by_supervisor

    by_two_people = versions.all_changes(before.versions, (_, was, now) => {
      version = now else return true
      was is not none or version.released.by != version.drafted.by
    })

    kept_by_two_people = tx.keeps_rule("nobody releases their own draft", by_two_people)
    proved require kept_by_two_people

    versions_stay = versions.all_old_rows(before.versions, _ => false)
    kept_versions_stay = tx.keeps_rule("a version is never changed or removed", versions_stay)
    proved require kept_versions_stay

    history_stays = units.all_changes(before.units, (_, was, now) => {
      earlier = was else return true
      now is some(later) and later.keeps_history(earlier)
    })

    kept_history_stays =
      tx.keeps_rule("work that was issued or recorded never changes", history_stays)
    proved require kept_history_stays

    held_stay = units.all_changes(before.units, (_, was, now) => {
      earlier = was else return true
      not earlier.is_held() or now?.reached == earlier.reached
    })

    kept_held_stay = tx.keeps_rule("a held unit never moves on", held_stay)
    proved require kept_held_stay

    waived_by_supervisor = units.all_changes(before.units, (_, was, now) => {
      (now?.waivers.size else 0) <= (was?.waivers.size else 0) or access.allows(tx, :waive)
    })

    kept_waived_by_supervisor = tx.keeps_rule("only a supervisor waives", waived_by_supervisor)
    proved require kept_waived_by_supervisor

    cancelled_by_supervisor = units.all_changes(before.units, (_, was, now) => {
      later = now else return true
      access.allows(tx, :cancel) or every i in 0..later.reworks.size {
        later.reworks[i].cancelled is none or was?.reworks.get(i)?.cancelled is not none
      }
    })

    kept_cancelled_by_supervisor =
      tx.keeps_rule("only a supervisor cancels a rework", cancelled_by_supervisor)
    proved require kept_cancelled_by_supervisor

    // This one is only guarded, since a proof can't count by a disk table's index.
    has_room = units.all_changes(before.units, (_, was, now) => {
      later = now else return true
      was_on_line = was is some(earlier) and earlier.is_on_line()
      was_on_line or not later.is_on_line() or not after.is_overfull(later.line)
    })

    tx.guard_rule("no unit joins a line that's full", has_room)

    if not tx.skips_proof {
      proved require if before.is_valid() { after.is_valid() }
      proved require if before.ends_at_current() { after.ends_at_current() }
      proved require releases_only_drafts(before, after)
      proved require waits_for_prerequisites(before, after)
      proved require if before.ends_at_current() { orders_no_stale_rework(before, after) }
      proved require if before.is_valid() { keeps_units_bound(before, after) }
      proved require cancels_no_old_fix(before, after)
    }
  }
}
