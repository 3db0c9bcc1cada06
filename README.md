# Changing instructions mid line

This is an HTTP service that releases revised factory instructions while units are partway down the
line, so that no unit misses or repeats an operation.

Engineers draft station instructions, and a supervisor releases them as the line's next version.
Operators scan each unit at each station, are told what to do to it there, and record each step. At
a release, the service works out which units can switch to the new version, which need a catch-up
for an operation that they've missed, and which have to finish under the old one.

## Running it

Build it, and start it with a name and password for its admin:

```sh
stet build
ADMIN_NAME=admin ADMIN_PASSWORD='a long password' tmp/main
```

It listens on 127.0.0.1:8080, and keeps its data in the folder `data`. Set `HOST`, `PORT` or `DATA`
to change those.

## An example: moving a screw

Run these in another shell, against a server with no data yet. They need curl and python3. A comment
under a call shows its answer, with line breaks added.

First, the admin gives an engineer, a supervisor and an operator their accounts.

```sh
call() { curl -s -w '\n' -H "Authorization: Bearer $1" -X "$2" "127.0.0.1:8080$3" ${4:+--json "$4"}; }
field() { python3 -c "import json, sys; print(json.load(sys.stdin)['$1'])"; }
log_in() {
  curl -s 127.0.0.1:8080/login --json '{"name": "'$1'", "password": "a long password"}' | field token
}

admin=$(log_in admin)
call $admin PUT /people/eve '{"role": "engineer", "password": "a long password"}'
call $admin PUT /people/sam '{"role": "supervisor", "password": "a long password"}'
call $admin PUT /people/oli '{"role": "operator", "password": "a long password"}'
eve=$(log_in eve) sam=$(log_in sam) oli=$(log_in oli)
```

Version 1 fits a screw at station 5, and the unit P1 gets as far as station 3.

```sh
call $eve POST /lines '{"name": "pumps", "stations": 6}' > /dev/null
draft=$(call $eve POST /lines/pumps/drafts '{"based_on": 0, "operations": [
  {"id": "screw", "station": 5, "instruction": "Fit the M4 screw."},
  {"id": "cover", "station": 6, "instruction": "Close the cover.", "after": ["screw"]}]}' | field id)
call $sam POST /lines/pumps/drafts/$draft/release > /dev/null

call $oli POST /lines/pumps/units '{"serial": "P1"}' > /dev/null
for n in 1 2 3; do call $oli POST /units/P1/scan '{"station": '$n'}' > /dev/null; done
```

Version 2 moves the screw to station 2, which P1 has passed, and lets station 4 catch it up. To see
the release's answer without releasing, `GET` the draft's `/impact` first.

```sh
draft=$(call $eve POST /lines/pumps/drafts '{"based_on": 1, "operations": [
  {"id": "screw", "station": 2, "instruction": "Fit the M4 screw.", "catch_up_at": [4]},
  {"id": "cover", "station": 6, "instruction": "Close the cover.", "after": ["screw"]}]}' | field id)
call $sam POST /lines/pumps/drafts/$draft/release
# {"version":2,"switches":[],
#  "catches_up":[{"serial":"P1","station":3,"catch_ups":[{"operation":"screw","station":4}]}],
#  "stays":[],"reworked":[],"held":[]}

call $oli POST /units/P1/scan '{"station": 4}'
# {"serial":"P1","line":"pumps","station":4,"reworks":[],
#  "steps":[{"number":1,"operation":"screw","version":2,"is_catch_up":true,
#            "instruction":"Fit the M4 screw."}],
#  "owes":[]}
call $oli POST /units/P1/steps/1/done
```

A release puts each of the line's unfinished units in one of three lists:

- A unit under **switches** goes on under the new version.
- A unit under **catches_up** switches too, and has what it missed done at a later station.
- A unit under **stays** keeps its old version. The reason is `dropped` if it has had an operation
  that the new version lacks, however harmless, `out_of_order` if it had one before a new
  prerequisite, or `no_catch_up` if no station ahead can do one in a valid order.

## The example goes on: requiring a fix

A draft can make a fix **required**. A unit on the line then *owes* that operation unless it gets it
in the new wording. Here version 3 corrects the torque, when P1 has its screw and P2's is being
fitted.

```sh
call $oli POST /lines/pumps/units '{"serial": "P2"}' > /dev/null
for n in 1 2; do call $oli POST /units/P2/scan '{"station": '$n'}' > /dev/null; done

draft=$(call $eve POST /lines/pumps/drafts '{"based_on": 2, "required": ["screw"], "operations": [
  {"id": "screw", "station": 2, "instruction": "Tighten the M4 screw to 3 Nm."},
  {"id": "cover", "station": 6, "instruction": "Close the cover.", "after": ["screw"]}]}' | field id)
call $sam POST /lines/pumps/drafts/$draft/release
# {"version":3,"switches":[{"serial":"P1","station":4},{"serial":"P2","station":2}],
#  "catches_up":[],"stays":[],
#  "reworked":[{"serial":"P1","operations":["screw"]}],
#  "held":[{"serial":"P2","operations":["screw"]}]}
```

P1 is under **reworked**, which means that the release has ordered rework of all that it owed.

```sh
call $oli POST /units/P1/scan '{"station": 4}'
# {"serial":"P1","line":"pumps","station":4,
#  "reworks":[{"number":1,"operation":"screw","version":3,"reason":"required",
#              "instruction":"Tighten the M4 screw to 3 Nm."}],
#  "steps":[],"owes":[]}
call $oli POST /units/P1/reworks/1/done
```

P2 is under **held**, since its screw was under way in the old wording. A unit can't move on or
finish while it owes anything. A supervisor can have the operation reworked, waive it or scrap the
unit, and a later release may put it right.

```sh
call $oli POST /units/P2/steps/1/done
call $oli POST /units/P2/scan '{"station": 3}'
# {"error":"held","message":"The unit is held until a supervisor deals with what it owes."}
call $sam POST /units/P2/waivers '{"operation": "screw", "reason": "Measured at 3 Nm."}'
# {"number":1}
call $oli POST /units/P2/scan '{"station": 3}'
# {"serial":"P2","line":"pumps","station":3,"reworks":[],"steps":[],"owes":[]}
```

## Routes

Anyone who is signed in may read, but only an admin lists accounts. A supervisor may also do what an
operator does.

| Route | Who | Body | What it does |
|-|-|-|-|
| `POST /login`, `POST /logout` | | `name`, `password` | Starts a session and returns its `token`, or ends one |
| `GET /people` | admin | | Lists every account's `name`, `role` and `is_disabled` |
| `PUT /people/:name` | admin | `role`, `password` | Adds an account, or resets one |
| `DELETE /people/:name` | admin | | Disables an account |
| `POST /lines` | engineer | `name`, `stations` | Adds a line |
| `GET /lines` | | | Lists the lines, with their current versions |
| `POST /lines/:line/drafts` | engineer | `based_on`, `operations`, optional `note` and `required` | Drafts the line's whole instructions |
| `GET /lines/:line/drafts`, `…/drafts/:id` | | | Lists the drafts, or shows one |
| `DELETE /lines/:line/drafts/:id` | engineer | | Discards a draft |
| `GET /lines/:line/drafts/:id/impact` | | | Says what a release would do to each unit now |
| `POST /lines/:line/drafts/:id/release` | supervisor | | Releases someone else's draft, and says what that did to each unit |
| `GET /lines/:line/versions`, `…/versions/:number` | | | Lists the versions or shows one, with `units_needing` it |
| `POST /lines/:line/units` | operator | `serial` | Starts a unit on the current version |
| `GET /lines/:line/units` | | | Lists the units on the line: `serial`, `station`, `version` and `owes` |
| `GET /units/:serial` | | | Shows a unit's steps and reworks, who recorded each, what it `owes` and its `waivers` |
| `POST /units/:serial/scan` | operator | `station` | Moves the unit there, and returns the `reworks` and `steps` to do, and what it `owes` |
| `POST /units/:serial/steps/:number/done` | operator | | Records a step |
| `POST /units/:serial/reworks` | supervisor | `operation`, `reason` | Orders an operation done again |
| `POST /units/:serial/reworks/:number/done` | operator | | Records a rework |
| `POST /units/:serial/reworks/:number/cancel` | supervisor | | Cancels an open rework, which stays in the unit's record as `cancelled` |
| `POST /units/:serial/waivers` | supervisor | `operation`, `reason` | Ends the unit's debt for that operation |
| `POST /units/:serial/scrap` | supervisor | | Takes a unit off the line for good |
| `GET /healthz` | | | Says that the server is answering, with no sign-in. It doesn't show that writes can be saved |

A refusal looks like `{"error": "work_left", "message": "…"}`. Accounts, lines and versions come in
pages: pass a page's `next` as `?from=`. Send an `idempotency-key` header to retry a write safely.
NOTES.md has the finer rules and the limits.

## On the factory floor

### Drafting instructions
A draft lists its operations in the order that a new unit has them, and can't be edited. `after`
names an operation's prerequisites, and `catch_up_at` names later stations that can do it for a unit
that missed it.

`after` is all that a release knows of the order. So a catch-up can be put under a cover that's
already on, unless the cover lists it in `after`.

### Doing the work
Do the work in the order that a scan lists it, reworks first. If a scan's `owes` isn't empty, ask a
supervisor before you start, because a scan also lists work that has to wait. Recording work that
depends on an open rework gets 409 `rework_first`. Recording work that depends on something that the
unit owes gets 409 `held`, even if it's listed first.

### Ordering rework
Rework is in the wording of the unit's own version, unless a later one required the operation. Then
it's in the wording of the latest that did, though the unit doesn't switch. So a recalled unit gets
the fix, and so does a held one that stayed behind. A rework keeps its wording once it's ordered.

Rework that you order doesn't repeat the work on top of it, so order that too.

Rework puts a finished unit back on its line, where a release switches it like any other. It can
then show a `version` that none of its steps were done under. To tell how a unit was built, read its
steps and reworks. Each names the `version` of its wording, even a cancelled rework.

### Cancelling rework
Tell the operator when you cancel a rework, since a scan may already have listed it.

Cancelling the rework of a fix that the unit owed doesn't let it off. It owes the fix again, and is
held until that's reworked or waived. A recalled unit that never owed the fix isn't held for it.

A rework from before cancelling existed doesn't say which fix it was for. It's taken to be for the
latest version, up to the rework's own, that required its operation. Cancelling it makes the unit
owe that fix, unless the unit has a step or a recorded rework in that wording or a later one. A
newer debt for the operation stays as it is. Times and waivers play no part, so the unit may end up
owing a fix that was waived, or one that it never owed, as when it was finished before the fix was
released. A supervisor then waives it.

## Looking after the server

### Lost passwords
`ADMIN_PASSWORD` only counts the first time that its name is used. If an admin's password is lost or
has leaked, have another admin reset or disable the account. If there's none, restart with a new
`ADMIN_NAME` to add one. Then look through `GET /people` for accounts that you don't know.

### Health checks
`/healthz` shows that the server is answering, and doesn't show that writes can be saved. If the
data folder is replaced while the server runs, it can give 200 while every write gets 503.

### Memory
Drafts and versions are kept in memory as well as on disk, and engineers have no quota. One of 50
short operations takes about 30 KB, and the largest takes about 1.7 MB. Writes that add data are
refused once three quarters of the memory is in use, so about 228 of the largest fill a server of
512 MB, and one has stopped at 227. Discarding a draft frees its memory, but versions are kept for
good.

### The size of a release
A line has at most 500 unfinished units, and a release saves them all as one change, of at most 64
MiB. Nothing limits a unit's waivers or debts. With 500 units at every other limit, a release fits
with 110 waivers on each. With 120 it's refused as `too_large`, until some of those units leave the
line.

## What's proved, and what's only tested

It's proved that each unit's instructions have every operation exactly once and in a valid order,
that a unit switches exactly when it can, that old instructions stay available, and that a unit
can't finish without a fix that it owes, unless that's waived or dropped. That a release finds every
unit on the line, that replies say what was worked out, and that the data survives a crash are only
tested. The lists below say exactly what falls on each side. `stet prove --thorough` runs the
proofs, and `stet test --thorough --scripts` runs the tests.

### Proved of the stored data, whichever routes are called
- Each unit's steps have every operation of its version exactly once, nothing else, and each after
  its prerequisites. Each is at its own station or a listed catch-up station, in the version that
  gives its wording.
- The instructions for every step and rework stay stored, however old, and so does the unit's own
  version. A line or a released version is never changed or removed.
- A step that a scan has issued, the order for a rework and a record of work are never changed or
  lost. No step is added at the station where a unit is, a unit never goes back, and a scrapped
  unit's record is final.
- No step or rework is recorded while a prerequisite of its operation, however far back in the
  version that the unit is on, is owed or has an open rework.
- No rework is ordered, by a supervisor or by a release, in a wording older than the latest version
  of its line that required its operation.
- Only an engineer adds a draft, and nobody edits one. Only a supervisor releases a version, and it
  has just the operations of a draft that was based on the version before.
- A new version never names the same account as its drafter and its releaser.
- A unit can't finish without a record of each of its steps, and of each fix that it has owed, in
  the wording that was asked for or a later one. The only ways out are a waiver of that operation,
  and a switch to a version without it.
- Cancelling a fix's rework is no way out. Once a rework from before cancelling existed is
  cancelled, the unit counts as having owed every fix of that operation, up to the rework's version.
- A unit that owes anything doesn't move on. Only a supervisor adds a waiver, and none is ever
  changed or lost.
- Only a supervisor cancels a rework, and no cancellation is ever changed or lost. No rework is both
  recorded and cancelled.

### Proved of a unit, a scan and a release
- A unit moves one station at a time. A scan at the next one moves it on exactly when it isn't
  scrapped, owes nothing, has all its steps so far recorded and has no open rework.
- Steps are recorded once each, in order, while the unit is at their station. Recording the next
  step there, or an open rework, is refused only if the unit is scrapped or the work depends on an
  open rework or on something that the unit owes.
- A scan lists exactly the steps left at that station and the open reworks, each once, in the
  wording of the version that each one names. Steps are in the order that they're to be done, and
  reworks in the order that the unit first had their operations.
- The first thing that a scan lists, reworks before steps, can be recorded, unless it depends on
  something that the unit owes. A scan lists nothing only if the unit has nothing left to do there.
  Its `owes` has just what the unit owes.
- Rework is only for an operation that has been recorded. It takes the wording of the unit's
  version, or of a later one that required the operation.
- Cancelling succeeds exactly when the rework is open and the unit isn't scrapped, and changes no
  step and no other rework. A cancelled rework can't be recorded. A rework from before cancelling
  existed is only taken to be for a fix that a version up to its own required, and that the unit
  hasn't had.
- A switch succeeds exactly when some order and choice of allowed stations ahead lets the unit keep
  what it was issued and finish under the new version. Otherwise the unit keeps its version and
  steps, because an operation really was dropped, was done too soon or is still missing.
- A release switches every unit that it finds and that can switch. Whether it switched or not, each
  unit then either owes each required operation, or has a step or a rework of it in the new wording.
  A cancelled rework doesn't count.
- A release records and cancels no work, and orders rework only for a unit that it switches.
- A waiver succeeds exactly when the unit owes the operation and isn't scrapped, and ends no other
  debt.
- Ordering rework ends the debt for that operation exactly when its wording is the one that's owed,
  or a later one. That it always is, even for a unit that stayed, is only tested.
- A unit counts as on its line exactly while it's unfinished and not scrapped. During that time it
  needs its own version and those of its unrecorded steps and open reworks, and no others.

### Where the proofs stop
- They trust the library's store, and its sign-in to say who is calling and in what role.
- They can't see into the store's index of units. That a release and a line's list find every
  unfinished unit, and that `units_needing` counts them, is only tested.
- They don't cover who is named in a record. That each `by` is the caller is only tested.
- They don't check the serial numbers and details in a release's five lists. Those are only tested.
- They're about calls that return, so they don't rule out a 500.
- They end before the JSON. That a route passes on what was asked, and sends what was worked out,
  is only tested.

### Checked at every change, and tested
- No unit joins a line that has 500 unfinished ones, whether it's new or back for rework.
- The rules above on lines, versions, issued and recorded work, held units, waivers, cancellations,
  and who drafts and releases are checked as well as proved.
- A release never takes a unit or a debt back to an older version.

### Only tested
- Random runs of two lines, with releases, rework, cancelling, scrapping and restarts, agree with a
  plain model on scans, refusals, units' records, a release's lists and `units_needing`. A release
  does what the preview said, if no unit has moved.
- So do random runs of required fixes and waivers: on what each unit owes, which units a release
  reworks or holds, how it numbers those reworks, and the line's list of units.
- Cancelling a rework brings back no debt that was paid or waived, or that the unit never had,
  unless the rework is from before cancelling existed.
- Such an old rework brings back at least the debt that a new one would, whatever the clock did.
- When several refusals apply, the same one always comes first.
- A new unit has the operations in the order listed, and a catch-up goes to the first station that
  can do it.
- A draft that can't be followed is refused, and the other limits and permissions hold, such as that
  only a supervisor orders rework or scraps a unit.
- Only an admin can list the accounts, and each is listed once.
- Anyone's access can be ended, and one admin is always left. A password isn't sent back, logged or
  written to disk.
- A release is all or nothing and recorded work is kept, through crashes, disk faults and requests
  at the same time.
