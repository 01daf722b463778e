// Says whether a talk that has started was given, was missed, or makes the season be refused.
part of season

pub type Status =
  | to_come
  | given     // It stays with its invited member, who gets no other.
  | missed    // It has no speaker, and whoever declined it is free for another.
  | in_doubt  // The season is refused.

pub fn Talk.has_started(self, as_of: Date) -> Bool {
  claim result == (@dates.from.day_number() < as_of.day_number())

  time.days_between(as_of, @dates.from) < 0
}

// A started talk is given if its invitation stands, and missed if there's none or it was declined.
// Otherwise its invited member lacks the topic or dates, but may have spoken all the same, and
// could get a second talk if this one counted as missed.
pub spec fn status_in(talk: Talk, season: Season) -> Status {
  if not talk.has_started(season.as_of) { return :to_come }
  invited = season.members.first_where(member => talk.invited == member.name) else return :missed
  if can_give(invited, talk) { return :given }
  if invited.declined.has(talk.name) { :missed } else { :in_doubt }
}

internal fn Talk.status_in(self, season: Season) -> Status {
  claim result == status_in(self, season)

  if not @has_started(season.as_of) { return :to_come }
  match season.members.first_where(member => @invites(member)) {
    none => :missed
    some(invited) if invited.declined.has(@name) => :missed
    some(invited) if invited.can_give(self) => :given
    some(_) => :in_doubt
  }
}

pub spec fn Season.has_spoken(self, member: Member) -> Bool {
  any talk in @talks {
    talk.invited == member.name and status_in(talk, self) is :given
  }
}

// The report goes by the plan that it's handed, which a caller may have edited. For the planner's
// own, it's proved that this is true of just the talks whose status is `missed`.
pub fn is_shown_as_missed(talk: Talk, speaker: Size?, as_of: Date) -> Bool {
  speaker is none and talk.has_started(as_of)
}
