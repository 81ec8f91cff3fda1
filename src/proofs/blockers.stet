// Lemmas that carry what's true of lists of absent speakers over to the program itself.
part of blockers

spec fn are_absences(
  absences: [List<Size>],
  conference: Conference,
  spans: [Span?],
  session: Session,
  times: [Span],
) -> Bool {
  absences.size == times.size and every at, absent in absences {
    every id in absent { session.speakers.has(id) } and every id in session.speakers {
      absent.has(id) == not can_come(conference, spans, id, times[at])
    }
  }
}

spec fn are_the_vacancies(
  times: [Span],
  conference: Conference,
  spans: [Span?],
  session: Session,
) -> Bool {
  every span in times { is_vacant(conference, spans, session, span) } and every span: Span {
    if is_vacant(conference, spans, session, span) { times.has(span) }
  }
}

proof fn groups_are_to_blame(
  groups: [Group],
  conference: Conference,
  spans: [Span?],
  session: Session,
  times: [Span],
  absences: [List<Size>],
) {
  require are_the_vacancies(times, conference, spans, session)
  require are_absences(absences, conference, spans, session, times)
  require are_blocking_groups(groups, session.speakers, absences)
  claim if groups.size > 0 { are_to_blame(groups, conference, spans, session) }
  claim if groups.size == 0 {
    any span: Span { timetable.is_possible(conference, session, span) }
  }

  meet_unless_blocked(
    session.speakers.filter(id => not is_named(id, groups)),
    conference,
    spans,
    session,
    times,
    absences,
  )
  prove every group in groups { is_to_blame(group, conference, spans, session) } by {
    meet_unless_blocked(group, conference, spans, session, times, absences)
    prove every id in group {
      can_meet(conference, spans, session, group.filter(other => other != id))
    } by {
      meet_unless_blocked(
        group.filter(other => other != id),
        conference,
        spans,
        session,
        times,
        absences,
      )
    }
  }
}

proof fn lone_absentees_clear(
  conference: Conference,
  spans: [Span?],
  session: Session,
  times: [Span],
  absences: [List<Size>],
) {
  require are_the_vacancies(times, conference, spans, session)
  require are_absences(absences, conference, spans, session, times)
  claim lone_absentees(session.speakers, absences) == could_meet_without(conference, spans, session)

  prove every id in session.speakers {
    can_meet(conference, spans, session, session.speakers.filter(other => other != id))
      == absences.any(absent => absent.all(other => other == id))
  } by {
    meet_unless_blocked(
      session.speakers.filter(other => other != id),
      conference,
      spans,
      session,
      times,
      absences,
    )
  }
}

proof fn meet_unless_blocked(
  people: [Size],
  conference: Conference,
  spans: [Span?],
  session: Session,
  times: [Span],
  absences: [List<Size>],
) {
  require are_the_vacancies(times, conference, spans, session)
  require are_absences(absences, conference, spans, session, times)
  require every id in people { session.speakers.has(id) }
  claim can_meet(conference, spans, session, people) == not is_blocking(people, absences)
}
