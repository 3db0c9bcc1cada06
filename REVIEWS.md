# Reviews

## 2027-01-09, of b1212f4
No new bug. This review looked where the one below didn't. That one's bug is still there, and its
questions are still open.

The cases use the line `pumps` from TICKET.md. Version 1's `screw` says "9 Nm", and version 2
corrects that to "3 Nm".

### For the owner to decide
Each was seen on the built server, and none breaks a rule. Each could hurt a user.
1. **A finished unit that's recalled for a required fix is given the faulty instruction again.** A is
   finished on version 1, and version 2 requires `screw`. A supervisor orders A's `screw` reworked,
   with the reason "Torque fix". The scan says "9 Nm", with `"version": 1` and `"owes": []`. Once
   that's recorded, A is finished again, and nothing has warned anyone. README.md gives the rule, but
   only spells out what it means for held units. Getting "3 Nm" took another release while the rework
   was open, and then cancelling it and ordering it again. Should such a rework take the required
   wording, or be refused?
2. **A unit's record doesn't say which wording a rework had.** C and D are at 2. C's `screw` rework is
   ordered just before version 2, which here requires nothing, and D's just after. Scans tell C
   "9 Nm" and D "3 Nm". When they're finished, their records differ only in serial number and times:
   both are on version 2, with a `screw` step of version 1 and a rework that shows no version.
   README.md says that the steps tell how a unit was built, which for D gives the wrong torque.
   Should the record show each rework's `version`, as a scan does?
3. **A cover can go on over an owed screw with no cancellation at all.** This widens question 1 of
   the review below. A is scanned at 3, with the cover unrecorded, and version 2 requires `screw`. A
   is held, but a scan still lists the cover, and recording it gets 204.
4. **Scrapping the wrong serial number is final.** It takes no reason, and works even on a finished
   unit. That unit can't then be reworked or started again. Should it be possible to take it back,
   as it now is for a rework?
5. **`/healthz` gave 200 while nothing could be saved.** With the data folder replaced under the
   running server, five writes in five seconds each got 503, and `/healthz` got 200 each time. Should
   it report that?
6. **A server of 512 MB takes about 230 of the largest drafts, where README.md says about 300.** With
   `STET_MEMORY=512M`, later drafts got 503 or 507. Work on the floor went on, for 8,000 more units,
   and the server restarted and could discard drafts. Should README.md give the lower figure?

### What was tried
- **The extra debts that the review below didn't examine.** 11,000 new random histories were each run
  on the build before cancelling and on this one, with 2 ms between actions, and their 16,000 open
  reworks were then cancelled. Eight histories gave an extra debt, and none lost one. Cut down to
  their shortest, all eight have the shape of that review's bug: a required fix that was paid, and
  then one released while the unit was finished, in a version that it couldn't have switched to.
- **Older data.** Upgrades from 7eeedeb and f8833ce, directly and through each later layout, after a
  kill and after a clean stop, kept the records, drafts, sessions and a saved retry. Going back to
  the older build is refused, and harms nothing.
- **Accounts.** About 60 names, with all ASCII punctuation, accents, odd case and the longest sizes.
  Every admin who could be added could be shut out by another, and not by themselves. No name that
  `PUT /people` refused could sign in by way of `ADMIN_NAME`.
- **The slowest releases,** on 500 units: 249 catch-ups each, even with 24 callers scanning; 100
  reworks ordered on each at once; and 250 debts each. None took over 0.7 s.
- **A long life.** After 120,000 finished units, lists and a release took milliseconds, a restart
  took 0.1 s, and the server used 40 MB.
- **Races.** Two releases, a discard, a scan and a new unit, all at once, 60 times. One release won
  each time, and the unit owed the fix exactly when its scan had the old wording. Of 600 units
  started by 32 callers, just 500 got in.
- **Damage.** With the units' file cut short or missing, or the journal missing or altered, the
  server refuses to start. A flipped bit in the units' file stopped the start, or gave 500 for a few
  units. When the journal couldn't grow, writes got 507, and no recorded work was lost.
- **Odd requests.** Bodies of up to 16 MB, a scan of 250 instructions full of control characters,
  very long and encoded paths, another line's cursor or draft, and wrong methods.

## 2027-01-09, of f54fbfb
One bug, which needs data from before cancelling existed. None was found on new data.

The cases use the line `pumps` and its version 1 from TICKET.md: `base`, `screw`, `cover` and `test`,
at stations 1 to 4, each after the one before.

### Bug: cancelling an old rework holds a finished unit for a fix that it never owed
**Input.** On the build before cancelling (fed68a8), with 50 ms between the releases and the work:
1. A is at 2. Version 2 has the same operations and requires `screw`. A's rework 1 is recorded, and
   A is built to the end. It's finished and owes nothing.
2. Version 3 adds `seal` at station 1, with no catch-up, and requires `cover`. All of the release's
   lists are empty, since A is finished.
3. Rework 2, of `test`, is ordered. Version 4 has version 1's operations and requires nothing, and A
   switches. Rework 2 is recorded. A is finished and owes nothing.
4. Rework 3, of `cover`, is ordered by mistake.

Then start this build on that data, and send `POST /units/A/reworks/3/cancel` as a supervisor.

**Right answer.** 204, and A is finished with `"owes": []`. That's what happens when all of it is
done on this build. The ticket says that stored reworks "can be cancelled like new ones", and
NOTES.md that a unit that was finished "owes nothing for that release". The exception for doubt
doesn't apply: A's record shows its only earlier debt paid, and its last station's step recorded,
well before version 3.

**What it did.** 204, but A has `"owes": ["cover"]` and `"is_finished": false`, and is among the
line's units. It's held until a supervisor waives a debt that never existed, which stays in its
record for good, or has the cover redone. If version 2 requires nothing, the answer is right.

Random histories also brought back a debt that wasn't owed, in 7 of about 3,300 cancellations of old
reworks. Those weren't examined one by one. None lost a debt.

### For the owner to decide
Each was tried, and does what the tickets, README.md or NOTES.md say. Each could hurt a user.
1. **After a cancellation, a cover can go on over a screw that's still owed.** A is at 3, and a
   release requires `screw` and `cover`, which orders reworks 1 and 2. Cancel rework 1. A scan lists
   the cover's rework, and recording it gets 204, where it would have got `rework_first`. The screw
   is then reworked, and A finishes with its screw done after its cover. Should work wait for a
   prerequisite that's owed, as it does for one that has an open rework?
2. **Cancelling doesn't undo what a release did in the meantime.** A finished unit gets a rework by
   mistake, and a release that requires `screw` and `cover` finds it on the line. After the
   cancellation it's still on version 2, unfinished and held for both, while other finished units
   owe nothing. Should it go back to how it was?
3. **If the clock was set back, cancelling an old rework can lose a required fix, without warning.**
   Version 2 requires `screw`, and it's waived. The clock goes back a minute, version 3 requires
   `screw` again, and its rework is ordered, all before the upgrade. Cancelling that leaves the unit
   owing nothing. This was seen in a test with set times, and not on the built server. Should a
   supervisor check the unit by hand after cancelling a rework from before the upgrade?
4. **Enough waivers stop every release on a line.** With 500 of the largest units, each with 100
   cancelled reworks and 150 waivers, the preview got 200 and the release got 413 `too_large`, and
   added no version. That's far from ordinary use. Should waivers have a limit?

### What was tried
- About 270,000 random scans, records, reworks, cancellations, waivers and scraps on 1,400 lines,
  with releases and a kill between them, against a new model in Python. 1,000 of those lines began
  on the old build. The only differences were the extra debts above.
- 500 units of 250 operations, with the longest names, 100 cancelled reworks and up to 120 waivers
  each, and 100 of the largest drafts. No release took over 0.8 s, and no list over 0.05 s.
- Recording and cancelling at once, 200 times, and two admins shutting out or demoting each other.
  Just one succeeded each time. Eight kills while busy lost none of 2,010 cancellations.
- A stranger, another role, and an `idempotency-key` that was repeated, reused and sent after a kill.
- Misspelt, repeated and null fields, odd text, numbers at their limits, bad page cursors, names
  that differ in case, and README.md's examples.
- A second server on the same data, and a journal cut short: both refuse to start. Data behind a
  link reads the same.
