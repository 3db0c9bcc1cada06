# Notes

## Open questions about the spec
None.

## Rules that must always hold
1. My unit's instructions have every operation of its version exactly once, and no others. Only
   rework that a supervisor ordered repeats one.
2. My unit switches versions only if the work it has had, followed by the work it has left, is in
   an order that the new version allows, at stations that are still ahead of it.
3. What a scan told me to do doesn't change while I'm doing it, unless a supervisor cancels a
   rework, and what I recorded is never lost.
4. No unit moves on from a station while it has work left there.
5. Nothing is recorded on my unit while something that the work depends on is waiting for rework, or
   is owed.
6. While my unit has work left at its station and isn't scrapped, the first thing that a scan lists,
   reworks before steps, can be recorded, unless it depends on something that the unit owes.
7. Released instructions never change, and stay available while any unit needs them.
8. Only an engineer drafts instructions, and only a supervisor releases them.
9. Nobody releases a draft that their own account wrote.
10. Anyone's access can be ended, even an admin's, and one admin is always left.
11. A unit that was on the line when an operation was required never finishes without it, in that
    version's wording or a later one, unless a supervisor waived it or the unit switched to a
    version without it.
12. A held unit never moves on.
13. Only a supervisor waives, and a waiver is never changed or lost.
14. Only a supervisor cancels a rework, and a cancellation is never changed or lost.
15. No rework is both recorded and cancelled.
16. No rework is ordered in a wording older than the latest version of its line that required its
    operation.

## Other rules
- The order of operations is the prerequisites that an engineer lists in each operation's `after`,
  and nothing else.
- The same id is the same operation, whatever its wording, so a unit that had it under the old
  wording doesn't get it again, unless a release requires it.
- A unit that has had an operation that the new version drops stays on its version, even if that
  operation was harmless.
- A catch-up is only at a station that the engineer lists in `catch_up_at`. Units never go back.
- A unit has to be scanned at every station in turn, even one with no work for it. Scanning again at
  the same station shows what's left there.
- A scan, a record or a scrapping can't be undone. A scan of the wrong serial number moves that unit
  on.
- A line's list of units has all that are unfinished and not scrapped, by serial number, unpaged.
- A release counts what a scan has issued as done, recorded or not, and adds no step at the station
  where the unit is. Those steps keep their old wording, even if the unit switches.
- Every unit that can switch does. One that stays is looked at again at the next release.
- A release works its lists out afresh, so they differ from a preview if units have moved since.
- A draft can't be edited. It has to be `based_on` the current version (0 for the first), both when
  it's added and when it's released, so that it can't undo a release that its author never saw.
- The account that wrote a draft gets 403 `own_draft` for releasing it, if nothing else refuses the
  release. It can still preview it. A version that its author has already released stays valid.
- Engineers have no quota, and there's no limit on lines or versions.
- Versions and units' records are kept for good. A serial number is never used again, on any line.
- A line's number of stations is fixed. A station may have no operations.
- Rework is for an operation that the unit has had. It's done where the unit is, and the unit can't
  move on while it's open. Work that depends on the reworked operation isn't repeated unless that's
  ordered too.
- A new rework takes the wording of the unit's version, unless a later version of its line required
  the operation. Then it takes the wording of the latest one that did, even if the unit doesn't owe
  it. The unit doesn't switch, and a rework keeps its wording once it's ordered.
- A rework is open until it's recorded or cancelled, and can be cancelled even after a scan has
  listed it. Cancelling is refused with 409 `scrapped`, then `not_ordered`, `already_recorded` or
  `already_cancelled`. Recording a cancelled rework gets `already_cancelled`, after `scrapped`.
- A cancelled rework keeps its number and its place in the unit's record, with `cancelled` and no
  `done`, and counts toward the limit of 100. Its operation can be ordered again.
- A step or a rework gets 409 `rework_first`, if nothing else refuses it, while a prerequisite of
  its operation has an open rework, however far back. The prerequisites are those of the version
  that the unit is on, whatever the work's wording. Failing that, it gets 409 `held` while the unit
  owes such a prerequisite. Other work can be recorded meanwhile, even an owed operation's own step,
  though steps still go in turn. A record that was made out of order before these rules stays valid.
- A scan lists open reworks in the order that the unit first had their operations, and lists even
  the work that has to wait. Reworks are numbered, and listed in a unit's record, as ordered.
- Rework puts a finished unit back on its line, where a release switches it like any other. A
  finished unit can be scrapped too, and then still shows `is_finished`.
- A draft's `required` is up to 10 different ids of its own operations. Showing one draft or version
  gives it, in the order written. The lists of drafts and versions leave it out, like `operations`.
- A release switches units first. Then each unit that it found, even one that stays, owes every
  required operation for which it has no step or rework, recorded or not, in the new version's
  wording. That goes by version numbers and not by text. A unit that was finished, or starts later,
  owes nothing for that release.
- A debt outlasts later releases. It ends only when the unit gets a step or a rework of the
  operation in the wording of the latest version that required it or a later one, when the unit
  switches to a version without the operation, or when a supervisor waives it. So ordering rework
  ends the debt, even of a unit that stayed on an older version.
- Cancelling a rework brings back the debt that it ended, whether a supervisor or a release ordered
  it, and a later release may order it again. If the operation has been required again since, only
  that newer debt counts, so nothing comes back once it's waived.
- Cancelling doesn't undo what a release did while the rework was open, such as a switch or a debt.
- A rework from before cancelling existed has its own rule. Take the latest version, up to the
  rework's own, that required its operation. If there is one, cancelling makes the unit owe the
  operation, unless it has a step or a recorded rework of it in that wording or a later one. Times
  and waivers play no part, and a newer debt for the operation stays as it is.
- Any release that switches a unit, even with catch-ups, orders rework of all that it still owes or
  of none of it. It does if each owed operation is recorded and has no open rework, no issued
  operation but an owed one depends on one however far back in the new version, and the unit stays
  within 100 reworks. They're ordinary reworks by the releasing supervisor, with the reason
  `required`, numbered in the order that the unit had the operations.
- A unit that owes anything is held. A scan at the next station gets 409 `held`, if nothing else
  refuses it. It can still be scanned where it is, reworked and scrapped, and have work recorded
  that doesn't depend on what it owes. It isn't finished, so it counts on its line and later
  releases find it. Scrapping leaves `owes` as it was.
- A waiver ends one debt, and a later release can require the operation again. It takes a reason as
  a rework does, and is refused with 409 `scrapped`, and then 409 `not_owed`.
- A release's `held` has every unit that's held afterwards, even for an earlier release. It and
  `reworked` are sorted by serial number, their `operations` and a unit's `owes` by id, and waivers
  by number.
- An admin manages accounts and reads, and does nothing else. They set people's passwords, and so
  could sign in as anyone. They can reset or shut out another admin, but not themselves.
- Only an admin can list the accounts. The list has every one, even if it's disabled or came from
  `ADMIN_NAME`, in the order that they were added.
- Resetting an account signs that person out. An account has at most 20 sessions, and another login
  ends the one that was used least recently, so many scanners can't share an account.
- A retry under the same `idempotency-key` gets 409 `already_done`, and not the first reply, if it
  set a password or was a release whose reply ran to megabytes.
- Lines' names, operations' ids and serial numbers are 1 to 64 ASCII letters, digits, dots, hyphens
  or underscores, and don't begin with a dot. Case matters.
- A line has at most 100 stations, 100 drafts and 500 unfinished units. A draft has 1 to 250
  operations, each with at most 20 prerequisites, 10 catch-up stations and 4,000 bytes of
  instruction, and a note of up to 4,000 bytes. A unit has at most 100 reworks, each with a reason
  of up to 200 bytes. These let a release be saved as one change. Debts and waivers have no limit.
