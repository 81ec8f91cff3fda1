# Notes

## Rules that must always hold
1. No speaker is on during any minute of their night or their other forbidden hours, or loses their
   minimum overnight rest. This comes before the running order, `alone`, `required` and `at`.
2. Every session is in a slot that the committee offered. No speaker is in two at once, no track
   holds two at once, and nothing else runs during any minute of one that's `alone`.
3. No program breaks the running order. It binds only sessions that are held, but passes through
   one that's left out.
4. A session with `at` never starts at any other time, whatever the size or effort. Every rule about
   where it could be held looks at that time alone.
5. Announced sessions outrank required ones, which outrank the rest, and within each of those tiers
   the one that's listed earlier outranks the later. Whatever the size or effort, no session is left
   out that could be added by dropping any one that it outranks, or every one of a lower tier.
6. No session without `at` could move to a free time that keeps the running order and is fairer to
   the regions that have suffered most.
7. A session that crosses into a worse hour is scored minute by minute, and each region's burden
   equals the sum of its sessions' scores exactly.
8. Every session is either in the program or reported with the reason. Nobody is blamed for a
   session unless they're part of what blocks it. Everyone whose stepping down alone would clear the
   reason is listed for it, and nobody else is.
9. A refusal that's about one speaker, place or region names it. One that's about the running order
   or an `at` names a session at fault, which for a circle is a session that's on it.
10. The same brief and effort always give the same plan, from the command or from a caller.
11. The library needs no trust and no access.

## Other rules
Fairness
- A region that gives no `members` is as large as its largest audience. A session that can't be held
  counts too, since its audience shows that those people exist.
- A speaker's own discomfort counts only if they're included in the audience.

Nights and clocks
- An overnight rest is the whole gap between a speaker's last session of one waking day and their
  first of a later one. A waking day begins when they get up, and not at midnight. Any minute of
  their night ends the day, even if the clock then goes back to before their bedtime.
- Rest is elapsed time, so a night on which the clocks go forward still has all of it.
- An hour that a clock change repeats is scored, and forbidden, both times.
- A session can't run through a night that a clock change skips altogether.

Order and tracks
- Being first, last or `alone` doesn't make a session required, and nor does having a required
  session after it.
- Sessions that share a position may run in any order, or at once, unless `after` says otherwise.
- The `after` and `before` of a `running_order` reason count positions and chains of `after` too.
  A tie there goes by the brief's own list, whichever sessions are required.
- Sessions on different tracks may run at once, whoever is in their audiences. One that's `alone` is
  shown on track 1.

Reading a brief
- A `position` of null is the same as none.
- An `at`, like a slot's `start`, is read to the microsecond, and any finer digits are ignored.
