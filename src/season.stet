// What the speakers committee supplies.
import json { Json }
import time { Date }
import ./dates { Period }
import ./names

part started_talks

pub type Name = Text where not names.is_blank(it), "can't be blank"

// No career is longer than a century.
pub type Months = Decimal(2) where 0 <= it <= 1200

pub type Positive = u16 where it >= 1

pub type Stage = student | postdoc | senior

pub data Season is Json {
  as_of: Date,  // Past talks have faded up to this day, and notice is counted from it.
  topics: List<Name>,
  institutes: List<Institute>,
  talks: List<Talk>,
  members: List<Member>,
  policy: Policy = Policy {},
}

// The committee's choices. The first ones are the points that each factor is worth.
pub data Policy {
  service_month: u16 = 20,
  student: u16 = 150,
  postdoc: u16 = 200,
  senior: u16 = 0,
  job_hunting: u16 = 300,
  nomination: u16 = 250,
  past_talk: u16 = 600,  // This is taken off, and halves with each half-life.
  half_life_days: Positive = 365,
  institute_step: Positive = 200,  // Each talk for an institute costs this much more than the last.
  backups: u16 = 2,                // The most that are listed for each talk.
}

pub data Institute {
  name: Name,
  membership: u32? = none,  // A head count. If no institute has one, listed members are counted.
}

pub data Talk {
  name: Name,
  topic: Name,
  dates: Period,          // The speaker is needed on all of these days.
  invited: Name? = none,  // The member who was asked to give it.
}

pub data Member {
  name: Name,
  institute: Name,
  stage: Stage,
  topics: List<Name>,
  available: List<Period>,
  nominated_for: List<Name> = [],
  service_months: Months = 0,
  job_hunting: Bool = false,
  past_talks: List<Date> = [],
  declined: List<Name> = [],  // Talks that they won't give, whether or not they were invited.
  notice_days: u16 = 0,       // The fewest days ahead that they can be asked for a talk.
}

// The talk is on one of the member's topics, they haven't declined it, and they're available on
// each of its days. That's all that an invitation needs to stand, but eligibility.stet asks more.
pub spec fn can_give(member: Member, talk: Talk) -> Bool {
  member.topics.has(talk.topic)
    and not member.declined.has(talk.name)
    and every day in talk.dates.from.day_number()..=talk.dates.to.day_number() {
      dates.is_in_any(member.available, day)
    }
}

pub fn Member.can_give(self, talk: Talk) -> Bool {
  claim result == can_give(self, talk)

  @topics.has(talk.topic) and dates.covers(@available, talk.dates) and not @declined.has(talk.name)
}

pub fn Talk.invites(self, member: Member) -> Bool { @invited == member.name }

// The member needs notice, and the talk starts fewer days after `as_of` than that. Its invited
// member has been asked already, and doesn't lose the talk as it draws near.
pub spec fn needs_more_notice(member: Member, talk: Talk, as_of: Date) -> Bool {
  member.notice_days != 0
    and talk.invited != member.name
    and talk.dates.from.day_number() < as_of.day_number() + member.notice_days
}

pub fn Member.needs_more_notice(self, talk: Talk, as_of: Date) -> Bool {
  claim result == needs_more_notice(self, talk, as_of)

  @notice_days > 0
    and time.days_between(as_of, talk.dates.from) < @notice_days
    and not talk.invites(self)
}

pub fn Season.has_invitations(self) -> Bool { @talks.any(talk => talk.invited is not none) }

internal fn Season.listed_members(self, institute: Institute) -> Int {
  @members.count(member => member.institute == institute.name)
}

pub spec fn Season.has_distinct_institutes(self) -> Bool {
  @institutes.all_distinct(institute => institute.name)
}

pub spec fn Season.has_distinct_talks_and_members(self) -> Bool {
  @talks.all_distinct(talk => talk.name) and @members.all_distinct(member => member.name)
}

// `homes` has the position of each member's institute, and no other institute has that name.
pub spec fn Season.are_homes(self, homes: [Size]) -> Bool {
  homes.size == @members.size and every member, home in homes {
    home < @institutes.size and every index, institute in @institutes {
      (index == home) == (institute.name == @members[member].institute)
    }
  }
}

pub spec fn Season.is_from(self, speaker: Size?, institute: Str) -> Bool {
  speaker is some(member) and member < @members.size and @members[member].institute == institute
}

// How many talks these speakers give for the institute at a position.
pub spec fn Season.talks_held(self, speakers: [Size?], institute: Int) -> Int {
  if not (0 <= institute < @institutes.size) { return 0 }
  speakers.count(speaker => @is_from(speaker, @institutes[institute].name))
}

// Returns positions in `institutes`. The season has to be valid.
internal fn Season.institute_of_each_member(self) -> List<Size> {
  claim if @has_distinct_institutes() { @are_homes(result) }

  var positions = Map<Text, Size>()
  for position, institute in @institutes {
    invariant every name, found in positions {
      found < position and @institutes[found].name == name
    }

    positions[institute.name] = position
  }

  @members.map(member => positions.get(member.institute) else panic("the institute is declared"))
}

// Counts the talks that these speakers give for each institute. The season has to be valid.
internal fn Season.talks_of_each_institute(self, speakers: [Size?]) -> List<Int> {
  claim result.size == @institutes.size
  claim if @has_distinct_institutes() {
    every institute, count in result { count == @talks_held(speakers, institute) }
  }

  homes = @institute_of_each_member()
  var counts = List.filled(@institutes.size, 0)
  for speaker in speakers {
    if speaker is some(member) { counts[homes[member]] += 1 }
  }

  counts
}
