# Fair Hours

Fair Hours plans an online conference whose members are on every continent. The committee writes a
**brief**, which lists the sessions, their speakers and audiences, and the times on offer. Fair Hours
places the sessions so that speakers stay within their waking hours and the awkward times are shared
among regions. Its **plan** has the program, each region's burden, and the people who make any
session impossible to place. It's a library, with a small command that drives it.

## Planning a meeting

From this folder, build the command and run it on the example brief:

```sh
stet build
tmp/main examples/meeting.json
```

```text
Start (UTC)       Minutes  Track  Session            Speakers' local times
2027-03-26 00:00       90      1  Coral reefs        Mia (fri 11:00), Ana (thu 21:00)
2027-03-26 03:30       45      1  Monsoon models     Ravi (fri 09:00)
2027-03-26 12:00       60      1  Opening keynote    Greta (fri 13:00)
2027-03-26 13:00      120      1  Members' assembly  Ana (fri 10:00), Greta (fri 14:00)

Scores               Americas  Europe and Africa  Asia and Pacific
  Coral reefs          25,800            102,000                 0
  Monsoon models        4,200             46,200                 0
  Opening keynote     120,000             16,200            37,800
  Members' assembly    50,400             14,400            69,000
Burden                200,400            178,800           106,800
With past burden      200,400            178,800           136,800
Per member              222.7              162.5             228.0

Not placed
  Open data panel: no slot is within the allowed hours for Ben and Ravi together
    This clears if Ben or Ravi steps down.

No program is better.
```

The first table is the program, and the second shows how much discomfort each session causes each
region. The panel is left out, since no time suits both Ben and Ravi.

`--json` prints the plan as JSON, and `--effort N` sets how hard to search, which is 20000000 by
default. If the brief's name is `-`, it's read from standard input. The exit code is 0 if every
session is placed, 1 if any is left out, 2 if the brief is refused and 3 if the output can't be
written. A closed pipe ends the command by SIGPIPE instead.

## Writing a brief

A brief is a JSON file. Start from [examples/meeting.json](examples/meeting.json). Fields in brackets
may be left out.

| Field | What it holds |
|-|-|
| `discomfort` | `weekday` and `weekend`: 24 whole numbers each, the cost of a minute in each local hour from midnight |
| `regions` | By name: [`members`], and [`past_burden`] from earlier meetings |
| `places` | By name: `region`, `offset` from UTC, [`changes`] of offset in order of time, `weekend` days, and [`discomfort`] of its own |
| `speakers` | By name: `place`, `awake` hours, more [`forbidden`] hours, and `min_rest_minutes` between one day's last session and the next day's first. Hours are local, and may run past midnight |
| `sessions` | The most important first: `title`, `minutes`, `speakers`, `audience` as people by place, and the [`after`], [`position`], [`alone`], [`required`] and [`at`] below |
| `slots` | `start` and `minutes`. A session fits inside one slot, and begins at its start or any multiple of [`every`] minutes later |
| [`tracks`] | How many sessions may run at once, 1 by default |

### The running order

[examples/running_order.json](examples/running_order.json) uses the first four of these fields.

| A session's field | What it means |
|-|-|
| `"after": ["Part 1"]` | It starts no earlier than each of those sessions ends |
| `"position": "first"` or `"last"` | It ends by the start of every session that isn't first, or starts no earlier than the end of every one that isn't last. Several may share a position |
| `"alone": true` | No other session runs during it. It needs every track to be free, and leaves none free |
| `"required": true` | It outranks all optional sessions. If it still can't be held, it's reported like any other |
| `"at": "2027-06-07T14:00:00Z"` | It starts at exactly that time, on any track, and outranks all sessions without `at`. See [Announced times](#announced-times) |

Order binds only sessions that are held, so part 2 may be held without part 1. But it passes through
one that's left out: if C is after B, and B is after A, then C is after A. Speakers' hours and rest
come before all of this.

### Announced times

Any change to a brief can shuffle the whole program. To keep a session where members expect it, give
it an `at`, which is written like a slot's `start`. The `start` that `--json` prints will do. Null is
the same as leaving it out.

The session starts then even if another time would be fairer or earlier, and the others are arranged
around it. It's scored like any other, and its scores count when their times are chosen. Whatever its
`required` says, it outranks every session without `at`. A required session moves to make room where
it can, and is otherwise left out and reported with the usual reasons.

An announced session is never moved. It's left out if its time isn't a start that a slot offers it,
or would break a speaker's hours or rest, or clashes with another announced session that's held. A
time between a slot's steps isn't offered, unless another slot is added.

### When a brief is refused

A brief is refused if it has any of these:
- An unknown field or name, or a repeated title or speaker, including a title in `after`.
- A value that its field doesn't allow, such as a `position` that isn't first or last, an `at` that
  isn't a date and time, or hours that cover none or all of the day.
- A time that isn't a whole minute.
- A running order that goes in a circle, even if a session on it could never be held. A session that
  isn't last, and is after one that is, makes a circle too.
- Numbers so large that a burden could pass 2^63 - 1.

The command then prints one line, which names in full the speaker, place, region or session at fault:

    fair-hours: "speakers.Mia.awake": must be a part of the day, such as 07:30-23:00 (line 28)
    fair-hours: session "Opening": being after "Part 1" makes the running order go in a circle
    fair-hours: session "Keynote": a time has to be a whole minute

Some faults in a session's fields give only its place in the list, as in `sessions[1].minutes`. A
brief that isn't well-formed JSON in UTF-8 is refused as a whole, and no entry is named.

A caller of the library finds the name in the `path` of a `Misreading`, or in a `Mistake`. Either
prints as the command's message does, except that only the command escapes control characters, as in
`\x0a`.

## How times are chosen

A session's **score** for a region adds up the discomfort of every minute, for every person who
attends from there. A region's **burden** is the sum of those scores, and doesn't include its
`past_burden`.

One program is better than another if it holds more announced sessions, then announced ones that are
listed earlier, then the same for required sessions, then the same for sessions of any kind, and then
if it's fairer. So an hour's keynote that's listed first gives way to two half-hour talks, unless it
outranks them by being announced or required.

Fairer means that the worst-off region has less burden per member, counting its past burden. If
that's level, the next worst off decides, and so on. It's per member because totals would give a
small region all the nights. Of equally fair free times, a session takes the earliest.

A conference of a few sessions and starts is searched in full, and the plan then says that no
program is better (`is_best`). A larger one gets the best that was found, which may leave out a
session that a cleverer arrangement would fit. Its text then ends:

    This is the best program that was found. A higher --effort may find a fuller or fairer one.

## Why a session is left out

The plan gives the first of these reasons that applies. For a session with `at`, all but `too_long`
look at that time alone.

| The reason | Who is named (`blocked_by`) |
|-|-|
| `too_long`: no slot is long enough | Nobody |
| `not_offered`: no slot offers its `at` as a start, with room to finish | Nobody |
| `speaker_hours`: no program could hold it | Each group of speakers whose hours have no slot in common |
| `no_free_track`: this program leaves no room, whatever the order | Nobody |
| `running_order`: this program has room, but none that keeps its order | Nobody |
| `speakers_busy`: this program has room that keeps its order, but not when they can come | Each group whose hours, rest and other sessions rule out every such slot |

For `running_order` alone, the JSON has two more fields. `after` is the held session that it must
follow and that ends last, and `before` is the one that it must precede and that starts first. Each
is null if there's none, and a tie goes to the one listed first.

Groups don't overlap. Where several sets of people would explain a session, one set is given.

To know whom to write to, read `cleared_without`. It lists, in the session's order, every speaker
whose stepping down from it, alone, would clear the reason. For `speaker_hours`, the others' hours
would then allow some slot, though the program may have no room there. For `speakers_busy`, the
session could then be added with nothing else moved. For the other reasons it's empty. The text says
the same in a second line, if the reason is one of those two and the session has several speakers.

## How long it takes

A small meeting such as the example takes well under a second. The larger ones below were timed at
the default effort, on one core of a shared server, whose speed varied about twofold.

| Sessions | Places | Regions | Days | Seconds | Memory |
|-:|-:|-:|-:|-:|-:|
| 200 | 60 | 6 | 7 | 0.7 to 1.4 | 20 MB |
| 200 | 60 | 60 | 7 | 3 to 5 | 80 MB |
| 1,000 | 200 | 6 | 7 | 3.5 to 7 | 90 MB |
| 1,000 | 200 | 200 | 7 | 6 to 14 | 1,400 MB |
| 30 | 200 | 200 | 2 | 9 to 19 | 15 MB |

The last is slow because a full search is tried on 40 sessions or fewer. To repeat a row, give its
first four numbers to this script:

```sh
python3 test/countries.py 30 200 200 2 > tmp/brief.json
time tmp/main tmp/brief.json
```

Each of those briefs has eight tracks, and one slot from midnight UTC with a start every 15 minutes.
Every day uses the example's weekday table. Counting from 0, place p is (p mod 24) - 11 hours ahead
of UTC, and the places are dealt out in turn to regions that give no `members`. Session s lasts an
hour, has no speakers, and has 1 + ((s × p) mod 19) people from each place p.

Time and memory grow with the sessions times the starts times the regions, and nothing limits that.
The time also grows with each session's places and each speaker's sessions. A running order takes
memory for each two sessions that it orders, so one chain of `after` grows with the square of its
length.

## The library

Another Stet project can use the library without giving it any trust or access. Beside a checkout
that's named fair_hours, make a project and add it:

```sh
stet new caller tool empty
cd caller
stet add ../fair_hours society/fair_hours
```

Put this in src/main.stet:

```stet
import io
import society/fair_hours { Brief }

fn main() -> u8 {
  source = io.read_stdin()
  plan = fair_hours.plan(Brief.from_json(source)) catch refusal {
    Console.print("Refused: {refusal}")
    return 2
  }

  for index, region in plan.conference.regions {
    Console.print("{region.name}: {plan.program.burdens[index].with_commas()}")
  }

  for left_out in plan.unplaced {
    title = plan.conference.sessions[left_out.session].title
    for group in left_out.reason.groups() {
      names = group.map(id => plan.conference.speakers[id].name)
      Console.print("{title} is blocked by {names.join(" and ")}")
    }
  }

  0
}
```

Then run it on the example:

```sh
stet run < ../fair_hours/examples/meeting.json
```

```text
Americas: 200,400
Europe and Africa: 178,800
Asia and Pacific: 106,800
Open data panel is blocked by Ben and Ravi
```

[fair_hours.stet](fair_hours.stet) names all that a caller can use, and
[examples/by_hand.stet](examples/by_hand.stet) shows the rest of it. Outside this project, its import
is `society/fair_hours`.

| To | Call | It fails with |
|-|-|-|
| Read a brief from JSON | `Brief.from_json(source)`. A `Brief` can be built in code too | A `Misreading`, which has a `path` and a `reason` |
| Plan it | `fair_hours.plan(brief)`, or `plan(brief, effort)` | A `Mistake`, which has a `subject` and a `problem` |
| Check and score a program made by hand | `Program.of(Conference.of(brief), spans)`, with a `Span` or none for each session | A `Mistake`, or the `Breach` of a rule |

A plan gives sessions, speakers and regions by their positions in its `conference`, which are the
brief's. A `Span` counts minutes since 1970 began in UTC. For the same brief and effort, a caller gets
the same plan as the command.

## What's proved, checked and tested

The proofs run from a `Brief` to the `Plan` that `fair_hours.plan` returns. They don't say that a
call returns one: it could refuse the brief, panic or never end, and only tests show that it doesn't.

These are proved of every plan:
- It's made from the brief as given, with nothing added, dropped or changed. A session with `at`
  counts as required.
- A session with `at` starts at that time or is left out. The rules below look at no other time
  for it.
- Each session is either placed or explained, exactly once. The program is in order of time.
- A session's score for a region equals the minute-by-minute sum over its audience there, by the
  local hour and day of the week, through any clock change.
- Each region's burden equals the sum of its sessions' scores exactly.
- With the other sessions left where they are, and hours, rest, tracks and order kept:
  - No session that's held could move to a fairer time, or to an earlier one that's as fair.
  - No session that's left out could be added, even by dropping one that's listed later. Announced
    sessions count as listed first, then required ones, and then the rest.
  - No announced session that's left out could be added by dropping every one without `at`.
  - No required session that's left out could be added by dropping every optional one.
- Each reason for leaving a session out is true of this program. A named group is of that session's
  speakers, rules out every time, and wouldn't without any one of its members. Groups don't overlap,
  and the unnamed speakers have a time in common. `after` and `before` are the sessions described
  above.
- `cleared_without` has everyone whose stepping down alone would clear the reason, and nobody else,
  in the order of the session's speakers.

It isn't proved that other sessions move to make room. In a meeting that's too large to search in
full, a required session can be left out though another arrangement would hold it. If announced
sessions clash with each other there, it isn't proved that the best choice of them is held.

These are proved of the parts:
- A program from `Program.of` holds just the sessions and times that it was given, and has no
  session at a time other than the one announced.
- Given two programs' sessions and burdens, they're compared as "How times are chosen" says. How the
  search gathers and uses those is only tested.
- Fairness can't go round in a circle, and a fairer share leaves no region worse off than the worst
  off was.
- A time counts as within a speaker's hours exactly when they allow every minute of it, and it's all
  in one waking day.
- Two sessions count as too close for a speaker exactly when they overlap, or are in different waking
  days without the full rest between them. A night always ends a waking day, whatever the clock does.
  While the clock isn't changed, nothing else ends one.

The following rules are checked on every call, by a check that's proved to let no breach through.
The search isn't proved to keep them, so if it broke one, the call would panic.
- No speaker is on in their forbidden hours, loses their rest or is in two sessions at once.
- Each session is inside a slot, no track holds two at once, and nothing runs during one that's
  `alone`.
- No session breaks its position or any chain of `after`.

These are only tested:
- That `is_best` is true only of the best program, and that a small conference gets it, against a
  slow model that tries every program of four sessions.
- How full and fair a large conference's program is, on examples and by scripts on 1,000 sessions.
  These include long courses, and meetings that an opening, a closing, keynotes and pairs just fill.
- That the default effort starts no session in its audience's night, by a script that draws full
  meetings of about 600 sessions that need no burden at all. Larger ones, or ones with a start every
  15 minutes, can need more effort.
- That required sessions move to make room for announced ones, on examples and by a script that
  announces programs of up to 1,000 sessions, and draws meetings that they fill exactly.
- That few starts, few tracks, an overbooked speaker, a running order, announced times or 200 regions
  don't slow the search much, by scripts.
- That an order is refused only if it has a circle, and that the sessions named are on it, against
  the model.
- That `Program.of` accepts every program that keeps the rules, against the same model.
- That a refusal names its speaker, place or region, on generated names and a list of mistakes.
- That another project can add the library with no grants, run the caller above, and get the command's
  plans and refusals, by a script.
- Which briefs are refused, reading the JSON, printing the plan, and the command's options and exit
  codes, on examples.
