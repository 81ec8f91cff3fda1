# Notes

## Open questions about the spec
- **Is "suffered most" a total, or per person?** Per person, here. A burden counts every attendee,
  so comparing totals would give a small region all the nights. Regions are compared by burden per
  member, and a region that gives no `members` is as large as its largest audience.
- **Does "so far" reach back to earlier meetings?** It may. A region's `past_burden` counts when
  times are chosen, but is no part of the burden that's returned, which is this program's alone.
- **What is an overnight rest?** The whole gap between a speaker's last session of one waking day
  and their first of a later one. A waking day begins when they get up, and not at midnight. Any
  minute of their night ends the day, even if the clock then goes back to before their bedtime.
- **What is left out when not everything fits?** As few sessions as the search can manage, and then
  those listed last. So an hour's keynote that's listed first gives way to two half-hour talks that
  are listed last. The order could come before the count instead, and fewer sessions would be held.
  Choosing by burden would drop the sessions with the largest audiences.
- **Should everyone who clashes be named?** Groups don't overlap, here. If Ben shares no hours with
  Ravi and none with Uma, only Ben and Ravi are named, and dropping Ravi doesn't save the session.
  Naming every such group would show that, but a large panel can have very many.
- **Should speakers be named for a session that another program could hold?** They are, under
  `speakers_busy`. Only `speaker_hours` means that they make it impossible in every program.
- **Should a session that can't be held count toward a region's size?** It does, for a region that
  gives no `members`. So a huge audience for such a session makes the region seem to suffer less
  for each member. Counting only the sessions that have a possible time would avoid that.

## Rules that must always hold
1. No speaker is on during any minute of their night or their other forbidden hours.
2. No speaker loses their minimum overnight rest.
3. No speaker is in two sessions at once, no track holds two at once, and every session is in a
   slot that the committee offered.
4. A session that crosses into a worse hour is scored minute by minute.
5. Each region's burden equals the sum of its sessions' scores exactly.
6. No session could move to a free time that's fairer to the regions that have suffered most.
7. Every session is either in the program or reported with the reason, and nobody is blamed for a
   session unless they're part of what blocks it.
8. No session is left out that could be held in place of one that's listed later.

## Other rules
- Rest is elapsed time, so a night on which the clocks go forward still has all of it.
- An hour that a clock change repeats is scored, and forbidden, both times.
- A session can't run through a night that a clock change skips altogether.
- A speaker's own discomfort counts only if they're included in the audience.
- Sessions on different tracks may run at once, whoever is in their audiences.
- Of equally fair free times, a session takes the earliest. The same brief and effort always give
  the same plan.
- A brief is refused for an unknown field or name, a repeated title or speaker, a time that isn't a
  whole minute, hours that cover none or all of the day, or a burden that could pass 2^63 - 1.
