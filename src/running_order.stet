// Works out which sessions have to come before which, from their positions and `after`.
part of conference

// A session follows every one that's in an earlier stage of the meeting.
table stage(position: Position?) -> Int {
  some(:first) => 0
  none         => 1
  some(:last)  => 2
}

// Each session has just the leaders that the brief implies, and isn't one of them. With no circle,
// only one set of leaders fits that description.
spec fn have_their_order(sessions: [Session]) -> Bool {
  every index, session in sessions {
    are_leaders(session.leaders, session, sessions)
      and not session.leaders.has(index)
      and every other: Size {
        session.followers.has(other)
          == (other < sessions.size and sessions[other].leaders.has(index))
      }
  }
}

// A session's leaders are those that it follows directly, and whatever any leader is after.
spec fn are_leaders(leaders: [Size], session: Session, sessions: [Session]) -> Bool {
  every leader in leaders { leader < sessions.size } and every index, other in sessions {
    leaders.has(index)
      == (session.after.has(index)
        or is_in_earlier_stage(other, session)
        or any leader in leaders { sessions[leader].after.has(index) })
  }
}

spec fn is_in_earlier_stage(one: Session, other: Session) -> Bool {
  one.position == :first and other.position != :first
    or other.position == :last and one.position != :last
}

// Fills in each session's leaders and followers, and refuses an order that goes in a circle.
fn with_running_order(sessions: [Session]) -> List<Session> {
  claim if succeeds { have_their_order(result) and result.size == sessions.size }
  claim if succeeds {
    every at, session in result {
      session == Session { ..sessions[at], leaders: session.leaders, followers: session.followers }
    }
  }

  leaders = List.filled_by(sessions.size, index => leaders_of(sessions, index))
  followers = followers_from(leaders)
  List.filled_by(sessions.size, at => Session {
    ..sessions[at],
    leaders: leaders[at],
    followers: followers[at],
  })
}

// Returns the sessions that this one has to follow, in the brief's order.
fn leaders_of(sessions: [Session], index: Size) -> List<Size> {
  claim if succeeds {
    are_leaders(result, sessions[index], sessions) and not result.has(index)
  }

  session = sessions[index]
  var found = Set.of(session.after), done = 0
  for at, other in sessions {
    if stage(other.position) < stage(session.position) { found.add(at) }
  }

  while done < found.size {
    leader = sessions[found.key_at(done)]
    if leader.after.has(index) {
      fail Mistake {
        subject: "session \"{leader.title}\"",
        problem: "being after \"{session.title}\" makes the running order go in a circle",
      }
    }

    found.extend(leader.after)
    done += 1
  }

  found.into_list().sorted()
}

fn followers_from(leaders: [List<Size>]) -> List<List<Size>> {
  claim result.size == leaders.size and every index, followers in result {
    every other: Size {
      followers.has(other) == (other < leaders.size and leaders[other].has(index))
    }
  }

  var followers = List.filled(leaders.size, List<Size>())
  for index, own in leaders {
    for leader in own { followers[leader].push(index) }
  }

  followers
}
