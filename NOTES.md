# Notes

## Open questions about the spec
- **What is "the order of operations"?** We take it to be the prerequisites that an engineer lists
  in each operation's `after`. If it were the whole sequence, no unit could ever catch up. The
  service can't know of a dependency that nobody listed.
- **Is an operation with new wording the same operation?** We say that it is while it keeps its id,
  so a unit that had it under the old wording doesn't get it again. If the old work won't do, the
  engineer has to give the operation a new id.
- **May a unit switch if it has had an operation that the new version drops?** We say no, since a
  unit that has the old screw mustn't also get the rivet that replaces it. That also holds back
  units whose dropped operation was harmless, such as an inspection.
- **Where can a missed operation be caught up?** Only at the stations that the engineer lists in
  `catch_up_at`, since the service can't know where the tools and parts are. Units never go back.

## Rules that must always hold
1. My unit's instructions have every operation of its version exactly once, and no others. Only
   rework that a supervisor ordered repeats one.
2. My unit switches versions only if the work it has had, followed by the work it has left, is in
   an order that the new version allows, at stations that are still ahead of it.
3. What a scan told me to do doesn't change while I'm doing it, and what I recorded is never lost.
4. No unit moves on from a station while it has work left there.
5. Released instructions never change, and stay available while any unit needs them.
6. Only an engineer drafts instructions, and only a supervisor releases them.
