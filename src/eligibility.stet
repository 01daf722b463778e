// Says who is eligible for which talk, and so may be its speaker or a backup.
//
// Each part of the rule is a spec function, which claims use, and a method of the same name, which
// the code uses and which is proved to agree with it.
import ./season { Season, can_give, needs_more_notice }

// The member can give the talk, and has the notice that they need. A talk that has started is only
// for its invited member, and whoever gave one (see started_talks.stet) is eligible for no other.
pub spec fn is_eligible(season: Season, member: Int, talk: Int) -> Bool {
  0 <= member < season.members.size
    and 0 <= talk < season.talks.size
    and can_give(season.members[member], season.talks[talk])
    and not needs_more_notice(season.members[member], season.talks[talk], season.as_of)
    and if season.talks[talk].has_started(season.as_of) {
      season.talks[talk].invited == season.members[member].name
    } else {
      not season.has_spoken(season.members[member])
    }
}

// This is worked out once, since every pairing is asked about.
pub type Eligibility {
  has_started: List<Bool>,  // For each talk.
  has_spoken: List<Bool>,   // For each member.
}

pub spec fn Eligibility.is_of(self, season: Season) -> Bool {
  @has_started.size == season.talks.size
    and @has_spoken.size == season.members.size
    and (every at, talk in season.talks { @has_started[at] == talk.has_started(season.as_of) })
    and every at, member in season.members { @has_spoken[at] == season.has_spoken(member) }
}

pub fn Eligibility.new(season: Season) -> Eligibility {
  claim result.is_of(season)

  given = season.talks.filter(talk => talk.status_in(season) is :given)
  their_speakers = Set.of(given.filter_map(talk => talk.invited))
  Eligibility {
    has_started: season.talks.map(talk => talk.has_started(season.as_of)),
    has_spoken: season.members.map(member => their_speakers.has(member.name)),
  }
}

// Every pairing is asked about, so a call here would slow a large plan by about 4%.
pub inline fn Eligibility.is_eligible(self, season: Season, member: Size, talk: Size) -> Bool {
  claim if @is_of(season) { result == is_eligible(season, member, talk) }

  is_open = if @has_started[talk] {
    season.talks[talk].invites(season.members[member])
  } else {
    not @has_spoken[member]
  }

  is_open
    and season.members[member].can_give(season.talks[talk])
    and not season.members[member].needs_more_notice(season.talks[talk], season.as_of)
}
