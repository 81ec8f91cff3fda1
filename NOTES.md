# Notes

## Open questions about the spec
None.

## Rules that must always hold
1. No speaker is on during any minute of their night or their other forbidden hours.
2. No speaker loses their minimum overnight rest.
3. No speaker is in two sessions at once, no track holds two at once, and every session is in a
   slot that the committee offered.
4. A session that crosses into a worse hour is scored minute by minute.
5. Each region's burden equals the sum of its sessions' scores exactly.
6. No session without `at` could move to a free time that keeps the running order and is fairer to
   the regions that have suffered most.
7. Every session is either in the program or reported with the reason, and nobody is blamed for a
   session unless they're part of what blocks it.
8. No session is left out that could be held in place of one that's listed later. Announced
   sessions count as listed first, then required ones, and then the rest.
9. Everyone whose stepping down alone would clear a session's reason is listed for it, and nobody
   else is.
10. A refusal that's about one speaker, place or region names it. One that's about the running order
    or an `at` names a session at fault, which for a circle is a session that's on it.
11. No program breaks the running order. It binds only sessions that are held, but passes through
    one that's left out.
12. Nothing else runs during any minute of a session that's `alone`.
13. No required session is left out that could be added if every optional session were dropped,
    whatever the size or effort.
14. Rules 1 and 2 come before the running order, `alone`, `required` and `at`.
15. A session with `at` never starts at any other time, whatever the size or effort. It counts as
    required, and every rule about where a session could be held looks at that time alone.
16. No announced session is left out that could be added if every session without `at` were dropped,
    whatever the size or effort.
17. The same brief and effort always give the same plan, from the command or from a caller.
18. The library needs no trust and no access.

## Other rules
- Regions are compared by burden per member, since totals would give a small region all the nights.
- A region that gives no `members` is as large as its largest audience. A session that can't be held
  counts too, since its audience shows that those people exist.
- A region's `past_burden` counts when times are chosen, but is no part of the burden that's
  returned, which is this program's alone.
- An overnight rest is the whole gap between a speaker's last session of one waking day and their
  first of a later one. A waking day begins when they get up, and not at midnight. Any minute of
  their night ends the day, even if the clock then goes back to before their bedtime.
- Holding more sessions comes before the listed order. So an hour's keynote that's listed first
  gives way to two half-hour talks that are listed last, unless it's announced or required and they
  aren't.
- Being first, last or `alone` doesn't make a session required, and nor does having a required
  session after it.
- Sessions that share a position may run in any order, or at once, unless `after` says otherwise.
- A session that isn't last, and is after one that is, makes a circle. A circle is refused even if
  a session on it could never be held.
- A `position` of null is the same as none.
- An `at`, like a slot's `start`, is read to the microsecond, and any finer digits are ignored.
- A program that's made by hand may leave out a session that has `at`, like any required one.
- The `after` and `before` of a `running_order` reason count positions and chains of `after` too.
  A tie there goes by the brief's own list, whichever sessions are required.
- The groups in `blocked_by` don't overlap. If Ben shares no hours with Ravi and none with Uma, only
  Ben and Ravi are a group.
- `speakers_busy` names people for this program, even if another could hold the session. Only
  `speaker_hours` means that they make it impossible in every program.
- Rest is elapsed time, so a night on which the clocks go forward still has all of it.
- An hour that a clock change repeats is scored, and forbidden, both times.
- A session can't run through a night that a clock change skips altogether.
- A speaker's own discomfort counts only if they're included in the audience.
- Sessions on different tracks may run at once, whoever is in their audiences. One that's `alone` is
  shown on track 1.
- Of equally fair free times, a session takes the earliest.
- A brief is refused for an unknown field or name, a repeated title or speaker, a time that isn't a
  whole minute, hours that cover none or all of the day, or a burden that could pass 2^63 - 1.
- A refusal shows a name in full. The command escapes any control character, as in `\x0a`. A brief
  that isn't well-formed JSON in UTF-8 is refused as a whole, and no entry is named.
