// Works out which sessions have to come before which, from their positions and `after`.
part of conference

// A session follows every one that's in an earlier stage of the meeting.
table stage(position: Position?) -> Int {
  some(:first) => 0
  none         => 1
  some(:last)  => 2
}

// Each session has just the leaders that the brief implies, and isn't one of them. With no circle,
// only one set of leaders fits that description.
spec fn have_their_order(sessions: [Session]) -> Bool {
  every index, session in sessions {
    are_leaders(session.leaders, session, sessions)
      and not session.leaders.has(index)
      and every other: Size {
        session.followers.has(other)
          == (other < sessions.size and sessions[other].leaders.has(index))
      }
  }
}

// A session's leaders are those that it follows directly, and whatever any leader is after.
spec fn are_leaders(leaders: [Size], session: Session, sessions: [Session]) -> Bool {
  every leader in leaders { leader < sessions.size } and every index, other in sessions {
    leaders.has(index)
      == (session.after.has(index)
        or is_in_earlier_stage(other, session)
        or any leader in leaders { sessions[leader].after.has(index) })
  }
}

spec fn is_in_earlier_stage(one: Session, other: Session) -> Bool {
  one.position == :first and other.position != :first
    or other.position == :last and one.position != :last
}

spec fn are_all_known(sessions: [Session]) -> Bool {
  every session in sessions {
    every index in session.after { index < sessions.size }
  }
}

// Fills in each session's leaders and followers, and refuses an order that goes in a circle.
fn with_running_order(sessions: [Session]) -> List<Session> {
  proved require are_all_known(sessions)
  claim if succeeds { have_their_order(result) and result.size == sessions.size }
  claim if succeeds {
    every at, session in result {
      session == Session { ..sessions[at], leaders: session.leaders, followers: session.followers }
    }
  }

  leaders = List.filled_by(sessions.size, index => leaders_of(sessions, index))
  followers = followers_from(leaders)
  prove every at, own in leaders { are_leaders(own, sessions[at], sessions) and not own.has(at) }
  List.filled_by(sessions.size, at => Session {
    ..sessions[at],
    leaders: leaders[at],
    followers: followers[at],
  })
}

// Returns the sessions that this one has to follow, in the brief's order.
fn leaders_of(sessions: [Session], index: Size) -> List<Size> {
  proved require are_all_known(sessions)
  claim if succeeds {
    are_leaders(result, sessions[index], sessions) and not result.has(index)
  }

  session = sessions[index]
  var found = Set.of(session.after), done = 0
  for at, other in sessions {
    invariant every leader: Size {
      found.has(leader)
        == (session.after.has(leader)
          or leader < at and is_in_earlier_stage(sessions[leader], session))
    }

    if stage(other.position) < stage(session.position) { found.add(at) }
  }

  while done < found.size {
    invariant done <= found.size and every known in found { known < sessions.size }
    invariant every at in 0..done { not sessions[found.key_at(at)].after.has(index) }
    invariant every at, other in sessions {
      found.has(at)
        == (session.after.has(at)
          or is_in_earlier_stage(other, session)
          or any earlier in 0..done { sessions[found.key_at(earlier)].after.has(at) })
    }

    leader = sessions[found.key_at(done)]
    if leader.after.has(index) {
      fail Mistake {
        subject: "session \"{leader.title}\"",
        problem: "being after \"{session.title}\" makes the running order go in a circle",
      }
    }

    found.extend(leader.after)
    done += 1
  }

  found.into_list().sorted()
}

fn followers_from(leaders: [List<Size>]) -> List<List<Size>> {
  claim result.size == leaders.size and every index, followers in result {
    every other: Size {
      followers.has(other) == (other < leaders.size and leaders[other].has(index))
    }
  }

  var followers = List.filled(leaders.size, List<Size>())
  for index, own in leaders {
    for at, leader in own {
      invariant every id, listed in followers {
        every other: Size {
          listed.has(other)
            == (other < index and leaders[other].has(id) or other == index and own[..at].has(id))
        }
      }

      followers[leader].push(index)
    }
  }

  followers
}

// Each session in the chain is after the one before it.
pub spec fn Conference.has_chain(self, chain: [Size]) -> Bool {
  chain.size >= 2 and every at in 1..chain.size {
    @sessions.get(chain[at]) is some(session) and session.after.has(chain[at - 1])
  }
}

// However long a chain of `after` is, its first session leads its last.
pub proof fn leads_along(conference: Conference, given: Brief, chain: [Size]) {
  require conference.matches(given), conference.has_chain(chain)
  decreases chain.size
  claim conference.sessions[chain[chain.size - 1]].leaders.has(chain[0])

  if chain.size > 2 { leads_along(conference, given, chain[1..]) }
}
