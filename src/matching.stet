// What it means for a conference to say the same as its brief. Only claims use this.
part of conference

// Nothing is added, dropped, reordered or changed, and each position stands for the name it
// replaced.
pub spec fn Conference.matches(self, given: Brief) -> Bool {
  @tracks == given.tracks
    and @regions.size == given.regions.size
    and @slots.size == given.slots.size
    and every at, region in @regions {
      region.name == given.regions.key_at(at)
        and region_matches(region, given.regions.value_at(at), at, @places, @sessions)
    }
    and places_match(@places, given)
    and speakers_match(@speakers, given, @places)
    and sessions_match(@sessions, given)
    and have_their_order(@sessions)
    and every at, slot in @slots { slot_matches(slot, given.slots[at]) }
}

spec fn is_at(minute: Int, moment: Moment) -> Bool { minute * 60_000_000 == moment.micros() }

// A region that gives no members is as large as its largest audience, and has at least one.
spec fn region_matches(
  region: Region,
  written: brief.Region,
  index: Int,
  places: [Place],
  sessions: [Session],
) -> Bool {
  region.past_burden == written.past_burden
    and if written.members is some(members) {
      region.members == members
    } else {
      is_largest_audience(region.members, index, places, sessions)
    }
}

spec fn is_largest_audience(
  people: Int,
  region: Int,
  places: [Place],
  sessions: [Session],
) -> Bool {
  every session in sessions { attending(session.audience, region, places) <= people }
    and (people == 1
      or any session in sessions { attending(session.audience, region, places) == people })
}

spec fn attending(audience: [Attendance], region: Int, places: [Place]) -> Int {
  audience.sum(attendance => if places.get(attendance.place)?.region == region {
    attendance.people
  } else {
    0
  })
}

spec fn places_match(places: [Place], given: Brief) -> Bool {
  places.size == given.places.size and every at, place in places {
    place.name == given.places.key_at(at) and place_matches(place, given.places.value_at(at), given)
  }
}

spec fn place_matches(place: Place, written: brief.Place, given: Brief) -> Bool {
  place.region < given.regions.size
    and given.regions.key_at(place.region) == written.region
    and place.weekend == written.weekend
    and place.discomfort == (written.discomfort else given.discomfort)
    and place.clock.initial == written.offset.minutes
    and place.clock.changes.size == written.changes.size
    and every at, change in place.clock.changes {
      is_at(change.at, written.changes[at].at)
        and change.offset == written.changes[at].offset.minutes
    }
}

spec fn speakers_match(speakers: [Speaker], given: Brief, places: [Place]) -> Bool {
  speakers.size == given.speakers.size and every at, speaker in speakers {
    speaker.name == given.speakers.key_at(at)
      and speaker_matches(speaker, given.speakers.value_at(at), places)
  }
}

spec fn speaker_matches(speaker: Speaker, written: brief.Speaker, places: [Place]) -> Bool {
  speaker.awake == written.awake
    and speaker.forbidden == written.forbidden
    and speaker.min_rest_minutes == written.min_rest_minutes
    and any place in places { place.name == written.place and speaker.clock == place.clock }
}

spec fn sessions_match(sessions: [Session], given: Brief) -> Bool {
  sessions.size == given.sessions.size
    and every at, session in sessions { session_matches(session, given.sessions[at], given) }
}

spec fn session_matches(session: Session, written: brief.Session, given: Brief) -> Bool {
  session.title == written.title
    and session.minutes == written.minutes
    and session.position == written.position
    and session.alone == written.alone
    and session.required == (written.required or written.at is not none)
    and is_announced_as(session.announced, written.at)
    and session.after.size == written.after.size
    and every at, index in session.after {
      index < given.sessions.size and given.sessions[index].title == written.after[at]
    }
    and session.speakers.size == written.speakers.size
    and every at, id in session.speakers {
      id < given.speakers.size and given.speakers.key_at(id) == written.speakers[at]
    }
    and audience_matches(session.audience, written.audience.entry_list(), given)
}

spec fn is_announced_as(announced: Minute?, written: Moment?) -> Bool {
  moment = written else return announced is none
  announced is some(minute) and is_at(minute, moment)
}

// Only a place that sends nobody is left out.
spec fn audience_matches(
  audience: [Attendance],
  written: [MapEntry<Text, Size>],
  given: Brief,
) -> Bool {
  expected = written.filter(entry => entry.value > 0)
  audience.size == expected.size and every at, attendance in audience {
    attendance.place < given.places.size
      and given.places.key_at(attendance.place) == expected[at].key
      and attendance.people == expected[at].value
  }
}

spec fn slot_matches(slot: Slot, written: brief.Slot) -> Bool {
  is_at(slot.span.start, written.start)
    and slot.span.minutes() == written.minutes
    and if written.every is some(step) { slot.every == step } else { slot.every >= written.minutes }
}
