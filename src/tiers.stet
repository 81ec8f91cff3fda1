// Which sessions outrank which. The search learns a session's tier only from here.
part of conference

// A session is in just one tier, and each tier outranks those after it.
pub type Tier = announced | required | optional

internal fn Tier.outranks(self, other: Tier) -> Bool { Int(self) < Int(other) }

internal fn Conference.tier_of(self, session: Size) -> Tier {
  if @sessions[session].announced is not none { return :announced }
  if @sessions[session].required { :required } else { :optional }
}

// Returns the sessions of just this tier, in the listed order.
internal fn Conference.sessions_in(self, tier: Tier) -> List<Size> {
  @every_session().filter(session => @tier_of(session) == tier)
}

// Puts the higher tiers first, and keeps the order within each.
internal fn Conference.by_tier(self, take sessions: List<Size>) -> List<Size> {
  claim every session in old sessions { result.has(session) }

  sessions.sort_by(session => Int(@tier_of(session)))
  sessions
}

// Numbers the sessions from the most important, in the order that `by_tier` gives all of them.
pub fn Conference.rank(self, session: Size) -> Int {
  Int(@tier_of(session)) * @sessions.size + session
}
