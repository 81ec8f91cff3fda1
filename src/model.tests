// Compares whole plans with a slow model of the spec, which walks through the brief a minute at a
// time and tries every program. The model calls none of the library's functions.
import random
import time
import ./brief { Brief, Session, UtcOffset }
import ./clocks { Span }
import ./conference { Conference }
import ../fair_hours { Plan }
import ./places { Discomfort, Weekday }
import ./program { Program }
import ./speakers { Hours }
import ./blockers

// Each session's start, or none if it's left out.
type Starts = List<Moment?>

fn minutes_of(start: Moment, count: Int) -> List<Moment> {
  List.filled_by(count, n => start + 1m * n)
}

fn end_of(session: Session, start: Moment) -> Moment { start + 1m * session.minutes }

fn wall_clock(place: brief.Place, now: Moment) -> Moment {
  var offset = place.offset
  for change in place.changes {
    if change.at <= now { offset = change.offset }
  }

  now + 1m * offset.minutes
}

fn scores(given: Brief, session: Session, start: Moment) -> List<Int> {
  var totals = Map.of(given.regions.keys(), name => (name, 0))
  for name, people in session.audience {
    place = given.places[name]
    discomfort = place.discomfort else given.discomfort
    for now in minutes_of(start, session.minutes) {
      wall = wall_clock(place, now)
      is_weekend = place.weekend.any(day => Int(day) + 1 == time.date(wall).weekday())
      rates = if is_weekend { discomfort.weekend } else { discomfort.weekday }
      totals[place.region] += people * rates[time.time_of_day(wall).hour]
    }
  }

  totals.values()
}

fn is_during(given: Brief, name: Str, hours: Hours, now: Moment) -> Bool {
  wall = time.time_of_day(wall_clock(given.places[given.speakers[name].place], now))
  (wall.hour * 60 + wall.minute - hours.from + 1440) % 1440 < (hours.to - hours.from + 1440) % 1440
}

fn is_willing(given: Brief, name: Str, session: Session, start: Moment) -> Bool {
  speaker = given.speakers[name]
  minutes_of(start, session.minutes).all(now => {
    is_during(given, name, speaker.awake, now)
      and not speaker.forbidden.any(hours => is_during(given, name, hours, now))
  })
}

// Says whether the speaker's other sessions let them start this one then.
fn is_free(given: Brief, starts: Starts, name: Str, index: Int, start: Moment) -> Bool {
  speaker = given.speakers[name]
  for at, other in given.sessions {
    other_start = starts[at] else continue
    if at == index or not other.speakers.has(name) { continue }
    gap_start = min(end_of(other, other_start), end_of(given.sessions[index], start))
    gap = (max(other_start, start) - gap_start).seconds() / 60
    if gap < 0 { return false }
    if gap >= speaker.min_rest_minutes { continue }

    if minutes_of(gap_start, gap).any(now => not is_during(given, name, speaker.awake, now)) {
      return false
    }
  }

  true
}

fn has_track(given: Brief, starts: Starts, index: Int, start: Moment) -> Bool {
  minutes_of(start, given.sessions[index].minutes).all(now => {
    var others = 0
    for at, other in given.sessions {
      if at != index and starts[at] is some(from) and from <= now < end_of(other, from) {
        if other.alone or given.sessions[index].alone { return false }
        others += 1
      }
    }

    others < given.tracks
  })
}

// Says, for each two sessions, whether the first has to end before the second starts.
fn running_order(given: Brief) -> List<List<Bool>> {
  var precedes = given.sessions.map(one => given.sessions.map(other => {
    other.after.has(one.title)
      or (one.position == :first and other.position != :first)
      or (other.position == :last and one.position != :last)
  }))

  for middle in 0..precedes.size {
    for one in 0..precedes.size {
      for other in 0..precedes.size {
        if precedes[one][middle] and precedes[middle][other] { precedes[one][other] = true }
      }
    }
  }

  precedes
}

// Returns the held sessions that this one must follow and must precede, with their ends and starts.
fn neighbors(
  given: Brief,
  starts: Starts,
  index: Int,
) -> (List<(Size, Moment)>, List<(Size, Moment)>) {
  precedes = running_order(given)
  var earlier = List<(Size, Moment)>(), later = List<(Size, Moment)>()
  for at, other in given.sessions {
    start = starts[at] else continue
    if precedes[at][index] { earlier.push((at, end_of(other, start))) }
    if precedes[index][at] { later.push((at, start)) }
  }

  (earlier, later)
}

fn in_order(given: Brief, starts: Starts, index: Int, times: [Moment]) -> List<Moment> {
  (earlier, later) = neighbors(given, starts, index)
  times.filter(start => {
    earlier.all(((_, end)) => end <= start)
      and later.all(((_, next)) => end_of(given.sessions[index], start) <= next)
  })
}

fn offered(given: Brief, session: Session) -> List<Moment> {
  var starts = List<Moment>()
  for slot in given.slots {
    for late in 0..slot.minutes {
      is_a_start = if slot.every is some(step) { late % step == 0 } else { late == 0 }
      if is_a_start and late + session.minutes <= slot.minutes {
        starts.push(slot.start + 1m * late)
      }
    }
  }

  starts
}

// A session with `at` starts at exactly that time.
fn on_time(given: Brief, session: Session) -> List<Moment> {
  offered(given, session).filter(start => start == (session.at else start))
}

// Announced sessions count as listed first, then required ones, and then the rest.
fn importance(session: Session) -> Int {
  if session.at is not none { 0 } else if session.required { 1 } else { 2 }
}

// Returns the times that a session could take, with the others left where they are.
fn openings(given: Brief, starts: Starts, index: Int) -> List<Moment> {
  session = given.sessions[index]
  in_order(given, starts, index, on_time(given, session)).filter(start => {
    session.speakers.all(
      name => is_willing(given, name, session, start) and is_free(given, starts, name, index, start)
    ) and has_track(given, starts, index, start)
  })
}

// A lower rank is better. Each region's members divide 12, so its load is a whole number of
// twelfths.
fn rank(given: Brief, starts: Starts) -> (List<(Int, List<Bool>)>, List<Int>) {
  regions = given.regions.values()
  var loads: List<Int> = regions.map(region => region.past_burden)
  for index, session in given.sessions {
    for at, score in scores(given, session, starts[index] else continue) { loads[at] += score }
  }

  for at, region in regions {
    loads[at] *= 12 / (region.members else panic("members are generated"))
  }

  // Announced sessions decide first, then required ones, and then all of them.
  missed = [0, 1, 2].map(lowest => {
    List.filled_by(
      starts.size,
      at => importance(given.sessions[at]) <= lowest and starts[at] is none,
    )
  })

  (
    missed.map(are_out => (Int(are_out.count(is_out => is_out)), are_out)),
    loads.sorted().reversed(),
  )
}

fn every_program(given: Brief) -> List<Starts> {
  var programs: List<Starts> = [given.sessions.map(_ => none)]
  for index in 0..given.sessions.size {
    for starts in copy programs {
      for start in openings(given, starts, index) { programs.push(moved(starts, index, start)) }
    }
  }

  programs
}

fn moved(take starts: Starts, index: Int, start: Moment?) -> Starts {
  starts[index] = start
  starts
}

fn starts_of(plan: Plan) -> Starts {
  var starts: Starts = plan.conference.sessions.map(_ => none)
  for sitting in plan.program.sittings {
    starts[sitting.session] = Moment.from_seconds(sitting.span.start * 60)
  }

  starts
}

// Checks that each session is either held or explained. One that's held has the best of its open
// times and the right scores. One that's left out has a true reason, and isn't kept out by any one
// session that it outranks, or by the lower tiers.
fn expect_sound(given: Brief, plan: Plan) {
  starts = starts_of(plan)
  reported =
    plan.program.sittings.map(sitting => sitting.session) + plan.unplaced.map(out => out.session)
  expect reported.sorted() == List.filled_by(given.sessions.size, index => Size(index))

  var burdens = List.filled(given.regions.size, 0)
  for sitting in plan.program.sittings {
    start = starts[sitting.session] else panic("it's placed")
    open = openings(given, starts, sitting.session)
    expect open.has(start)
    if given.sessions[sitting.session].at is some(announced) { expect start == announced }
    expect open.all(
      other => (rank(given, starts), start)
        <= (rank(given, moved(starts, sitting.session, other)), other)
    )
    expect sitting.scores == scores(given, given.sessions[sitting.session], start)
    for region, score in sitting.scores { burdens[region] += score }
  }

  expect plan.program.burdens == burdens

  for left_out in plan.unplaced {
    expect openings(given, starts, left_out.session).is_empty()
    expect_true_reason(given, starts, left_out)
    expect left_out.cleared_without.map(id => given.speakers.keys()[id])
      == given.sessions[left_out.session].speakers.filter(
        name => is_cleared_without(given, starts, left_out, name)
      )
    own = importance(given.sessions[left_out.session])
    var without_lesser = copy starts
    for other, session in given.sessions {
      if importance(session) > own { without_lesser[other] = none }
      is_later = (importance(session), other) > (own, left_out.session)
      if starts[other] is none or not is_later { continue }
      expect openings(given, moved(starts, other, none), left_out.session).is_empty()
    }

    expect openings(given, without_lesser, left_out.session).is_empty()
  }
}

fn expect_true_reason(given: Brief, starts: Starts, left_out: fair_hours.Unplaced) {
  index = left_out.session
  session = given.sessions[index]
  times = on_time(given, session)
  free_times = times.filter(start => has_track(given, starts, index, start))
  ordered_times = in_order(given, starts, index, free_times)
  has_hours =
    times.any(start => session.speakers.all(name => is_willing(given, name, session, start)))
  match left_out.reason {
    :too_long => expect offered(given, session).is_empty()
    :not_offered => expect times.is_empty() and not offered(given, session).is_empty()
    :no_free_track => expect has_hours and free_times.is_empty()
    :running_order(between) => {
      expect has_hours and not free_times.is_empty() and ordered_times.is_empty()
      (earlier, later) = neighbors(given, starts, index)
      last_end = earlier.map(((_, end)) => end).max()
      first_start = later.map(((_, start)) => start).min()
      expect between.after
        == earlier.first_where(((_, end)) => end == last_end).map(((at, _)) => at)
      expect between.before
        == later.first_where(((_, start)) => start == first_start).map(((at, _)) => at)
    }
    :speaker_hours(groups) => expect_fair_blame(given, session, groups, people => {
      times.any(start => people.all(name => is_willing(given, name, session, start)))
    })
    :speakers_busy(groups) => {
      expect has_hours
      expect_fair_blame(given, session, groups, people => ordered_times.any(start => {
        people.all(
          name => is_willing(given, name, session, start)
            and is_free(given, starts, name, index, start)
        )
      }))
    }
  }
}

// Takes the speaker off this one session in the brief, and looks for a time again.
fn is_cleared_without(
  take given: Brief,
  starts: Starts,
  left_out: fair_hours.Unplaced,
  name: Str,
) -> Bool {
  given.sessions[left_out.session].speakers.retain(other => other != name)
  match left_out.reason {
    :speaker_hours(_) => not openings(given, starts.map(_ => none), left_out.session).is_empty()
    :speakers_busy(_) => not openings(given, starts, left_out.session).is_empty()
    :too_long | :not_offered | :no_free_track | :running_order(_) => false
  }
}

fn expect_fair_blame(
  given: Brief,
  session: Session,
  groups: [List<Size>],
  can_meet: fn([Text]) -> Bool,
) {
  names = given.speakers.keys()
  var unnamed = copy session.speakers
  expect not groups.is_empty()
  for group in groups {
    people = group.map(id => names[id])
    expect people.all(name => unnamed.has(name)) and not can_meet(people)
    for name in people { expect can_meet(people.filter(other => other != name)) }
    unnamed.retain(name => not people.has(name))
  }

  expect can_meet(unnamed)
}

// Makes a brief of about two days, with odd offsets, clock changes and speakers who are shared.
fn random_brief(seed: Int, session_count: Size, slot_count: Size) -> Brief {
  var rng = random.new(seed)
  discomfort = random_discomfort(edit rng)
  opening = Moment.epoch() + 24h * rng.between(-9, 9)
  slots = List.filled_by(slot_count, _ => brief.Slot {
    start: opening + 15m * rng.below(150),
    minutes: 15 * rng.between(3, 12),
    every: if rng.chance(0.7) { 15 * rng.between(2, 4) } else { none },
  })

  var given = Brief {
    discomfort,
    regions: Map(),
    places: Map(),
    speakers: Map(),
    sessions: [],
    slots,
    tracks: rng.between(1, 2),
  }

  for index in 0..3 {
    given.regions["region {index}"] = brief.Region {
      members: rng.between(1, 4),
      past_burden: 500 * rng.below(3),
    }
  }

  for index in 0..4 {
    offset = 15 * rng.between(-48, 56)
    change = brief.Change {
      at: opening + 1m * rng.below(2400),
      offset: UtcOffset { minutes: offset + 30 * rng.between(-2, 2) },
    }

    given.places["place {index}"] = brief.Place {
      region: "region {index % 3}",
      offset: UtcOffset { minutes: offset },
      changes: [change],
      weekend: rng.sample(Weekday.all, 2),
      discomfort: if rng.chance(0.25) { random_discomfort(edit rng) } else { none },
    }

    given.speakers["speaker {index}"] = brief.Speaker {
      place: "place {index}",
      awake: random_hours(edit rng, 14 * 60, 20 * 60),
      forbidden: if rng.chance(0.5) { [random_hours(edit rng, 1, 120)] } else { [] },
      min_rest_minutes: 15 * rng.between(24, 80),
    }
  }

  for index in 0..session_count {
    speaker_count = rng.below(4)
    given.sessions.push(Session {
      title: "session {index}",
      minutes: 15 * rng.between(2, 7),
      speakers: rng.sample(given.speakers.keys(), speaker_count),
      audience: Map.of(given.places.keys(), name => (name, Size(rng.below(5)))),
    })
  }

  given
}

// Returns the same brief with a running order, and perhaps another track.
fn with_running_order(take given: Brief, seed: Int) -> Brief {
  var rng = random.new(~seed)
  given.tracks += rng.below(2)

  // Each session may be after those that come before it in a line, so there's no circle.
  var line = List.filled_by(given.sessions.size, index => index), earlier = List<Text>()
  rng.shuffle(edit line)
  (firsts, lasts) = (rng.below(3), rng.below(3))
  for at, index in line {
    edit session = given.sessions[index]
    session.position = if at < firsts {
      :first
    } else if at >= line.size - lasts {
      :last
    } else {
      none
    }

    session.after = rng.sample(earlier, rng.below(3))
    session.alone = rng.chance(0.2)
    session.required = rng.chance(0.3)
    earlier.push(session.title)
  }

  given
}

// Returns the same brief with an `at` for about half of the sessions. Some aren't on offer.
fn with_announcements(take given: Brief, seed: Int) -> Brief {
  var rng = random.new(seed ^ 1)
  for index in 0..given.sessions.size {
    if rng.chance(0.5) { continue }
    start = rng.choice(offered(given, given.sessions[index])) else given.slots[0].start
    given.sessions[index].at = if rng.chance(0.2) { start + 5m * rng.between(-9, 9) } else { start }
  }

  given
}

// Tries the test on four briefs: with and without a running order, and with and without announced
// times.
fn each_brief(seed: Int, session_count: Size, slot_count: Size) -> Brief {
  var given = random_brief(seed, session_count, slot_count)
  if each(false, true) { given = with_running_order(given, seed) }
  if each(false, true) { given = with_announcements(given, seed) }
  given
}

fn random_discomfort(edit rng: random.Rng) -> Discomfort {
  var discomfort = Discomfort { weekday: [0; 24], weekend: [0; 24] }
  for hour in 0..24 {
    discomfort.weekday[hour] = rng.below(6)
    discomfort.weekend[hour] = rng.below(10)
  }

  discomfort
}

fn random_hours(edit rng: random.Rng, shortest: Int, longest: Int) -> Hours {
  from = 15 * rng.below(96)
  Hours { from, to: (from + rng.between(shortest, longest)) % 1440 }
}

test "a small conference gets the best program there is" (seed: Int) {
  given = each_brief(seed, 4, 1 + seed.floor_mod(4))
  plan = fair_hours.plan(given)
  expect_sound(given, plan)
  expect plan.is_best
  expect every_program(given).map(starts => rank(given, starts)).min()
    == rank(given, starts_of(plan))
}

test "a crowded conference keeps every rule, however little effort is spent" (
  seed: Int,
  effort: u8,
) {
  given = each_brief(seed, 14, 8)
  expect_sound(given, fair_hours.plan(given, 20 * Int(effort)))
}

// The proofs say that what's accepted keeps the rules, which refusing everything would do too.
test "a session can be added to a program by hand exactly when the model has room for it" (
  seed: Int,
) {
  given = each_brief(seed, 14, 8)
  conference = Conference.of(given)
  var rng = random.new(seed), starts: Starts = given.sessions.map(_ => none)
  for index, session in given.sessions {
    times = offered(given, session)
    open = openings(given, starts, index)
    for start in times + times.map(each => each + 1m) {
      expect is_accepted(conference, moved(starts, index, start)) == open.has(start)
    }

    starts[index] = rng.choice(open)
  }
}

fn is_accepted(conference: Conference, starts: Starts) -> Bool {
  var spans: List<Span?> = starts.map(_ => none)
  for index, session in conference.sessions {
    start = (starts[index] else continue).seconds() / 60
    spans[index] = Span { start, end: start + session.minutes }
  }

  _ = Program.of(conference, spans) catch _ { return false }
  true
}

test "the generated briefs reach every reason for leaving a session out" {
  reasons = List
    .filled_by(40, seed => random_brief(seed, 4, 1 + seed % 4))
    .flat_map(given => fair_hours.plan(given).unplaced.map(left_out => left_out.reason))
  expect reasons.has(:too_long) and reasons.has(:no_free_track)
  expect reasons.any(reason => reason is :speaker_hours(_))
  expect reasons.any(reason => reason is :speakers_busy(_))

  ordered = List
    .filled_by(40, seed => with_running_order(random_brief(seed, 4, 1 + seed % 4), seed))
    .flat_map(given => fair_hours.plan(given).unplaced.map(left_out => left_out.reason))
  expect ordered.any(reason => reason is :running_order(_))
  expect ordered.any(reason => reason is :speakers_busy(_))
}

test "the generated briefs reach every reason for leaving out an announced session" {
  var reasons = List<blockers.Reason>()
  for seed in 0..80 {
    plain = if seed < 40 { random_brief(seed, 8, 1 + seed % 4) } else { random_brief(seed, 14, 8) }
    given = with_announcements(with_running_order(plain, seed), seed)
    for left_out in fair_hours.plan(given, 0).unplaced {
      if given.sessions[left_out.session].at is not none { reasons.push(left_out.reason) }
    }
  }

  expect reasons.has(:too_long) and reasons.has(:not_offered) and reasons.has(:no_free_track)
  expect reasons.any(reason => reason is :speaker_hours(_))
  expect reasons.any(reason => reason is :running_order(_))
  expect reasons.any(reason => reason is :speakers_busy(_))
}

test "an order is refused exactly when it has a circle, and otherwise is the model's" (seed: Int) {
  var given = random_brief(seed, 6, 1), rng = random.new(seed)
  titles = given.sessions.map(session => session.title)
  for edit session in given.sessions {
    session.after = titles.filter(_ => rng.chance(0.1))
    if rng.chance(0.2) { session.position = rng.choice(brief.Position.all) }
  }

  precedes = running_order(given)
  indexes = List.filled_by(titles.size, index => Size(index))
  on_circles = indexes.filter(index => precedes[index][index]).map(index => titles[index])
  conference = Conference.of(given) catch mistake {
    named = titles.filter(title => "{mistake}".contains(title))
    expect not named.is_empty() and named.all(title => on_circles.has(title))
    return
  }

  expect on_circles.is_empty()
  for index, session in conference.sessions {
    expect session.leaders == indexes.filter(other => precedes[other][index])
    expect session.followers == indexes.filter(other => precedes[index][other])
  }
}
