// Says who may give which talk, once notice and the started talks are taken into account.
import ./guarantees { may_give }
import ./season { Season }

// This is worked out once, since every pairing is asked about.
pub type Eligibility {
  has_started: List<Bool>,  // For each talk.
  has_spoken: List<Bool>,   // For each member.
}

pub spec fn Eligibility.is_of(self, season: Season) -> Bool {
  @has_started.size == season.talks.size
    and @has_spoken.size == season.members.size
    and (every at, talk in season.talks { @has_started[at] == talk.has_started(season.as_of) })
    and every at, member in season.members { @has_spoken[at] == season.has_spoken(member) }
}

pub fn Eligibility.new(season: Season) -> Eligibility {
  claim result.is_of(season)

  started = season.talks.filter(talk => talk.has_started(season.as_of))
  Eligibility {
    has_started: season.talks.map(talk => talk.has_started(season.as_of)),
    has_spoken: season.members.map(member => {
      started.any(talk => talk.invites(member) and member.can_give(talk))
    }),
  }
}

// Every pairing is asked about, so a call here would slow a large plan by about 4%.
pub inline fn Eligibility.allows(self, season: Season, member: Size, talk: Size) -> Bool {
  claim if @is_of(season) { result == may_give(season, member, talk) }

  is_open = if @has_started[talk] {
    season.talks[talk].invites(season.members[member])
  } else {
    not @has_spoken[member]
  }

  is_open
    and season.members[member].can_give(season.talks[talk])
    and not season.members[member].needs_more_notice(season.talks[talk], season.as_of)
}
