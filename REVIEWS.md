# Reviews

## 2027-01-07, after announced times (2488611)

### Bug: an announced session loses its time, and optional talks are held instead

One track runs for a day, with a start every 15 minutes. There are 11 required workshops of two
hours, a two-hour Keynote with `at` 12:00, and 40 optional talks of half an hour. There are no
speakers. Pipe this script's output into `tmp/main -`, at the default effort:

```python
import json
day = [8,9,10,10,10,8,5,2,1,0,0,0,0,0,0,0,0,0,1,1,2,3,4,6]
def session(title, minutes, **more):
    return dict(title=title, minutes=minutes, speakers=[], audience={"Here": 10}, **more)
print(json.dumps({
    "discomfort": {"weekday": day, "weekend": day}, "regions": {"World": {}}, "speakers": {},
    "places": {"Here": {"region": "World", "offset": "+00:00", "weekend": []}},
    "slots": [{"start": "2027-06-07T00:00:00Z", "minutes": 1440, "every": 15}],
    "sessions": [session(f"Workshop {n}", 120, required=True) for n in range(11)]
        + [session("Keynote", 120, at="2027-06-07T12:00:00Z")]
        + [session(f"Talk {n}", 30) for n in range(40)]}))
```

**The right answer** holds Keynote at 12:00, with six workshops before it and five after, and no
talks. `Program.of` accepts that program. The ticket says that "the sessions without `at` are
arranged around it" and that it counts as required, which by README.md "outranks all optional
sessions".

**The program** leaves Keynote out ("other sessions leave no room at its announced time"). It puts
Workshop 0, which has no `at`, at 12:00, and gives 22:00 to 24:00 to four optional talks.

README.md warns that a large meeting may need a cleverer arrangement. I still count this as a bug,
since it takes only moving Workshop 0 to where the optional talks are, and since listing the talks is
what costs Keynote its place: with none, it's held. It's also held if it's listed first, or at ten
times the effort. The same one move would have saved an announced session in at least 9 of the 536
replans below.

### For the owner to decide

NOTES.md or README.md names each of these, and each can cancel a session that's in members' calendars.
The plan does report it, with exit code 1.

1. **Announcing part of a program can lose sessions that were held.** I planned 536 random meetings of
   30 to 1,000 sessions, made optional whatever was left out, gave some of the rest their planned
   start as `at`, and planned again. So all the required and announced sessions were known to fit.
   In 44, from 1 to 9 announced sessions were left out. One had just 60 sessions, of which the
   required ones took 62% of the tracks' time. Should the search ever drop an announced session for
   one that has no `at`?
2. **`at` ranks no higher than `required`.** In a two-hour slot, a two-hour keynote that's announced
   and listed first is dropped for two required talks of an hour, and "No program is better". In an
   overbooked meeting of 1,000 required sessions, I announced half of those that were held and
   changed nothing else. 60 of the 237 were dropped.
3. **An `at` inside a slot, but not on its steps, isn't held.** With a slot from 09:00 to 12:00 and
   nothing else on, 09:30 is `not_offered` if `every` is 60, and so is 10:00 if there's no `every`.
   The ticket says that the session "starts at exactly that time".

### What else I tried, and found nothing wrong with

- 12,000 random briefs of up to five sessions, against a separate search of every program, minute by
  minute. They mixed `at`, order, plenaries, rest, forbidden hours, odd offsets, clock changes and
  overlapping slots. Every rule, score and burden held at effort 0 and at the default, and the default
  always found the best program.
- About 1,400 plans of random meetings of 20 to 1,000 sessions, roomy and overbooked. None panicked,
  and none took over 7 seconds.
- Large and odd shapes: a chain of 1,000, 1,000 sessions with one `at`, a year's slot and 100 tracks.
  The slowest took 20 to 30 seconds: one to ten chairs for 1,000 sessions, 5,000 sessions in three
  days, and 100 panels of 200 speakers.
- Odd times, repeated keys, huge numbers, control characters, a byte order mark, empty lists, the
  program's own output, a full disk and 6,000 damaged briefs. Each gave a plan or a one-line message.
- `Program.of`, from a caller, with an announced session kept, moved, left out and overlapped.

## 2027-01-07, a second look (8b95df9)

The code is the same, so everything above still stands.

### Bug: another project can't use the library

Beside a checkout that's named fair_hours, make a project and add the library to it, as
`stet doc LIBRARY.Shipping` says:

    stet new caller tool && cd caller
    stet add ../fair_hours society/fair_hours

**The right answer** is that it's added, and the caller can then call `fair_hours.plan`. SPEC.md asks
for "a library, with a small command that drives it", and README.md says that it's one.

**What happens** is that it's refused, and so is each other way that I found to depend on it:

| Way | Answer |
|-|-|
| The command above | "Nothing was written. The source has no `fair_hours.stet`." |
| `stet add ../fair_hours/src society/fair_hours` | "None of the source's modules is marked `pub module`, so nothing in it could be imported." |
| `import ../../fair_hours/src/fair_hours` | The error `outside-package` |
| `stet release src/fair_hours.stet --lib python` | "`src/fair_hours.stet` has no exports." |

examples/burdens.stet runs, but it's inside this project. Copying the source files by hand into the
caller's own src/ works too, though README.md doesn't mention it. No plan is wrong because of this.

### For the owner to decide

README.md or NOTES.md names each of these.

1. **With a running order, the default effort can leave sessions at night for nothing.** I built four
   meetings from programs with no burden at all: about 630 sessions that fill five days on six tracks,
   each for one of three regions, and half with an `after`. The search stopped within half a second,
   with 35 to 58 sessions starting between midnight and 06:00 for their own audience. At ten times the
   effort it took 2 seconds, none did, and the worst burden was a twentieth as large or less. The plan
   says that a fairer one may exist, but not that `--effort` helps. Should the default be higher?
2. **200 regions take minutes, whatever the effort.** That's a region for each country. A week of 1,000
   sessions, each with an audience from 200 places, took 4 seconds with the places in 6 regions, 198
   with each as its own, and still 105 at `--effort 0`. With 50 places as 50 regions it took 29.
   README.md says "over a minute, which a lower `--effort` cuts".
3. **A session that isn't held can change who gets the bad hour.** East and West give no `members`, and
   each sends 10 people to one talk of an hour. 09:00 has a discomfort of 10 in East, and 10:00 has 2
   in West, so it's at 10:00 and West's burden is 1,200. List a session for 100 from East that's too
   long for any slot, and the talk moves to 09:00, where East's burden is 6,000. Both plans say "No
   program is better". Should a session that can never be held count toward a region's size?
4. **A required part 2 is held without its part 1.** In two hours on one track, with Talk, Part 1 and a
   required Part 2 that's after it, Part 1 is dropped and Part 2 opens the meeting, ahead of Talk.
   Should a session that a required one is after count as required?

### What else I tried, and found nothing wrong with

- 750 meetings of up to 900 sessions that were known to fit, with courses, openings, closings,
  plenaries and speakers in eight time zones. None panicked. Just 7 left anything out, 1 to 3 sessions
  each, and their tracks were nearly full.
- A week of 1,000 sessions with a start every minute, or with 672 separate slots. Neither took over
  12 seconds.
- The command's options, a link, a pipe, a folder, and closed input and output.
- Titles in Chinese, Persian, Hebrew and Hindi, with emoji and line separators. Odd offsets, hours,
  weekends and tables, nulls, unknown fields in nested entries, and a key repeated through an escape.
- From a caller with the source copied in: a brief written as JSON and read again, and times set in
  code at and beyond both ends of the years 0 to 9999.
