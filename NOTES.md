# Notes

## Open questions about the spec
None.

## Rules that must always hold
1. My unit's instructions have every operation of its version exactly once, and no others. Only
   rework that a supervisor ordered repeats one.
2. My unit switches versions only if the work it has had, followed by the work it has left, is in
   an order that the new version allows, at stations that are still ahead of it.
3. What a scan told me to do doesn't change while I'm doing it, unless a supervisor cancels a
   rework. A record of work, a waiver or a cancellation is never changed or lost, and no rework is
   both recorded and cancelled.
4. No unit moves on from a station while it has work left there, or while it's held. It's held for
   as long as it owes anything.
5. Nothing is recorded on my unit while a prerequisite of that work, however far back, is waiting
   for rework or is owed. The prerequisites are those of the version that the unit is on, whatever
   the work's wording.
6. While my unit has work left at its station and isn't scrapped, the first thing that a scan lists,
   reworks before steps, can be recorded, unless it depends on something that the unit owes.
7. Released instructions never change, and stay available while any unit needs them.
8. Only an engineer drafts instructions. Only a supervisor releases them, waives a debt or cancels a
   rework.
9. Nobody releases a draft that their own account wrote.
10. Anyone's access can be ended, even an admin's, and one admin is always left.
11. A unit that was on the line when an operation was required never finishes without it, in that
    version's wording or a later one, unless a supervisor waived it or the unit switched to a
    version without it.
12. No rework is ordered in a wording older than the latest version of its line that required its
    operation, even if the unit doesn't owe it.

## Other rules

### Lines, drafts and versions
- A line's number of stations is fixed. A station may have no operations.
- The same id is the same operation, whatever its wording, so a unit that had it under the old
  wording doesn't get it again, unless a release requires it.
- A draft has to be `based_on` the current version (0 for the first), both when it's added and when
  it's released, so that it can't undo a release that its author never saw.
- A draft's `required` lists different ids of its own operations. Showing one draft or version gives
  it, in the order written. The lists of drafts and versions leave out it and `operations`.
- The account that wrote a draft can preview it. Releasing it gets 403 `own_draft`, if nothing else
  refuses the release.

### Units
- A unit has to be scanned at every station in turn, even one with no work for it. Scanning again at
  the same station shows what's left there.
- A scan, a record or a scrapping can't be undone. A scan of the wrong serial number moves that unit
  on.
- A finished unit can be scrapped too, and then still shows `is_finished`. A scrapped unit still
  shows what it `owes`.
- Units' records are kept for good. A serial number is never used again, on any line.
- A line's list of units has all that are unfinished and not scrapped, by serial number, unpaged.

### Releases
- A release counts what a scan has issued as done, recorded or not. Those steps keep their old
  wording, even if the unit switches.
- A release works its lists out afresh, so they differ from a preview if units have moved since. A
  unit that stays is looked at again at the next release.
- A release switches units first. Then each unit that it found, even one that stays, owes every
  required operation for which it has no step or rework, recorded or not, in the new version's
  wording. That goes by version numbers and not by text. A unit that was finished, or starts later,
  owes nothing for that release.
- Any release that switches a unit, even with catch-ups, orders rework of all that it still owes or
  of none of it. It does if each owed operation is recorded and has no open rework, no issued
  operation but an owed one depends on one however far back in the new version, and the unit stays
  within 100 reworks. They're ordinary reworks by the releasing supervisor, with the reason
  `required`, numbered in the order that the unit had the operations.
- A release's `held` has every unit that's held afterwards, even for an earlier release. It and
  `reworked` are sorted by serial number, and their `operations` and a unit's `owes` by id.

### Rework
- Rework is done where the unit is, and is open until it's recorded or cancelled. A unit's reworks
  are numbered, and listed in its record, as they were ordered. So are its waivers.
- Cancelling is refused with 409 `scrapped`, then `not_ordered`, `already_recorded` or
  `already_cancelled`. Recording a cancelled rework gets `already_cancelled`, after `scrapped`.
- A cancelled rework keeps its number and its place in the unit's record, and has no `done`. Its
  operation can be ordered again.
- Cancelling doesn't undo what a release did while the rework was open, such as a switch or a debt.
- Work that has to wait (rule 5) gets any other refusal first, then `rework_first`, and then `held`.
  Other work can be recorded meanwhile, even an owed operation's own step, though steps still go in
  turn.

### Debts
- A debt outlasts later releases. It ends only when the unit gets a step or a rework of the
  operation in the wording of the latest version that required it or a later one, when the unit
  switches to a version without the operation, or when a supervisor waives it. So ordering rework
  ends the debt, even of a unit that stayed on an older version.
- Cancelling a rework brings back the debt that it ended, whether a supervisor or a release ordered
  it, and a later release may order it again. If the operation has been required again since, only
  that newer debt counts, so nothing comes back once it's waived.
- A held unit (rule 4) gets 409 `held` for a scan at the next station, if nothing else refuses it.
  It can still be scanned where it is, reworked and scrapped. It isn't finished, so it counts on its
  line and later releases find it.
- A waiver is refused with 409 `scrapped`, and then `not_owed`. A later release can require the
  operation again.

### Accounts and retries
- An admin manages accounts and reads, and does nothing else. They set people's passwords, and so
  could sign in as anyone. They can reset or shut out another admin, but not themselves.
- The list of accounts has every one, even if it's disabled or came from `ADMIN_NAME`, in the order
  that they were added.
- Resetting an account signs that person out. An account has at most 20 sessions, and another login
  ends the one that was used least recently, so many scanners can't share an account.
- A retry under the same `idempotency-key` gets 409 `already_done`, and not the first reply, if it
  set a password or was a release whose reply ran to megabytes.

### Names and limits
- Lines' names, operations' ids and serial numbers are 1 to 64 ASCII letters, digits, dots, hyphens
  or underscores, and don't begin with a dot. Case matters.
- A line has at most 100 stations and 100 drafts. There's no limit on lines or versions.
- A draft has 1 to 250 operations, each with at most 20 prerequisites, 10 catch-up stations and
  4,000 bytes of instruction. It requires at most 10, and has a note of up to 4,000 bytes.
- A unit has at most 100 reworks, counting cancelled ones. The reason for a rework or a waiver has
  up to 200 bytes.
