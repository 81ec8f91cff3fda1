// Why a session isn't in the program, and who makes it impossible.
import ./draft { Draft }

// Speakers who have no time in common, though they would without any one of them.
pub type Group = List<Size>

pub type Reason =
  | too_long                    // No slot is long enough.
  | speaker_hours(List<Group>)  // These speakers' hours rule out every time, whatever else is on.
  | no_free_track               // Every time has all of its tracks taken.
  | speakers_busy(List<Group>)  // These speakers can't make any time that still has a free track.

pub fn Reason.groups(self) -> List<Group> {
  match self {
    :speaker_hours(groups) | :speakers_busy(groups) => groups
    :too_long | :no_free_track => []
  }
}

// Explains a session that fits nowhere in the draft.
pub fn explain(draft: Draft, index: Size) -> Reason {
  session = draft.conference.sessions[index]
  speakers = draft.conference.speakers
  candidates = draft.conference.candidates(session.minutes)
  if candidates.is_empty() { return :too_long }

  by_hours = blocking_groups(
    session.speakers,
    candidates.map(span => session.speakers.filter(id => not speakers[id].can_present(span))),
  )
  if not by_hours.is_empty() { return :speaker_hours(by_hours) }

  free = candidates.filter(span => draft.has_free_track(span))
  if free.is_empty() { return :no_free_track }

  busy = blocking_groups(
    session.speakers,
    free.map(
      span => session.speakers.filter(
        id => not speakers[id].can_present(span) or draft.is_busy(id, span)
      )
    ),
  )
  if busy.is_empty() { panic("the search leaves out no session that fits") }
  :speakers_busy(busy)
}

// `absences` has a list for each time, of the speakers who can't make it.
fn blocks(group: [Size], absences: [List<Size>]) -> Bool {
  absences.all(absent => group.any(speaker => absent.has(speaker)))
}

// Nobody is blamed for nothing: each member misses some time that all the others could make.
spec fn needs_everyone(group: [Size], absences: [List<Size>]) -> Bool {
  every speaker in group { is_needed(speaker, group, absences) }
}

spec fn is_needed(speaker: Int, group: [Size], absences: [List<Size>]) -> Bool {
  any absent in absences {
    every other in group { other == speaker or not absent.has(other) }
  }
}

// Takes out one group after another, until the remaining speakers have a time in common.
fn blocking_groups(speakers: [Size], absences: [List<Size>]) -> List<Group> {
  require not absences.is_empty()
  claim every group in result { blocks(group, absences) and needs_everyone(group, absences) }

  // Nobody is overlooked: there's a time that only those who are named would miss.
  claim any absent in absences {
    every speaker in speakers {
      not absent.has(speaker) or any group in result { group.has(speaker) }
    }
  }

  var groups = List<Group>(), remaining = copy speakers
  while blocks(remaining, absences) {
    invariant every speaker in speakers {
      remaining.has(speaker) or any group in groups { group.has(speaker) }
    }

    group = pare_down(remaining, absences)
    remaining.retain(speaker => not group.has(speaker))
    groups.push(group)
  }

  groups
}

// Lets off each speaker without whom the rest would still block every time.
fn pare_down(speakers: [Size], absences: [List<Size>]) -> Group {
  require blocks(speakers, absences)
  claim blocks(result, absences) and needs_everyone(result, absences)

  var group = copy speakers
  for index, speaker in reverse speakers {
    invariant every kept in group {
      speakers[..index].has(kept) or is_needed(kept, group, absences)
    }

    others = group.filter(other => other != speaker)
    if blocks(others, absences) { group = others }
  }

  group
}
