// A plan as the committee reads it: by name, with each score, and each institute beside its share.
import json { Json }
import unicode
import ./changes { Change }
import ./dates { Period }
import ./names
import ./nominations { Unusable }
import ./planner { Plan }
import ./scoring { Score }
import ./season { Season, Talk, can_give, is_shown_as_missed, needs_more_notice, status_in }
import ./shares { Talks }
import ./validation

part tables, proofs/report

pub data Report {
  talks: List<Slot>,
  institutes: List<Comparison>,
  changes: List<Change>,
  unusable_nominations: List<Unusable>,
  invitations: Int = 0,  // How many talks have one, whether it stands or has lapsed.
}

pub Report is Json { skip invitations }

pub data Slot {
  talk: Text,
  dates: Period,
  speaker: Choice?,
  backups: List<Choice>,
  is_missed: Bool = false,  // It has started, and has no speaker.
}

pub data Choice { name: Text, institute: Text, points: Int, score: Score }

pub data Comparison {
  institute: Text,
  membership: Int,
  fair_share: Talks,
  talks: Int,
  difference: Talks,  // It's positive if the institute has more than its share.
}

Slot is Json {
  writes_null = true
  skip is_missed
}

// The report has a slot for each talk, which names the plan's speaker and backups for it.
pub spec fn Report.names_the_plan(self, season: Season, plan: Plan) -> Bool {
  @talks.size == season.talks.size and every talk, slot in @talks {
    talk < min(plan.speakers.size, plan.backups.size)
      and slot.is_of(season, season.talks[talk], plan.speakers[talk], plan.backups[talk])
  }
}

spec fn Slot.is_of(self, season: Season, talk: Talk, speaker: Size?, backups: [Size]) -> Bool {
  @talk == talk.name
    and @dates == talk.dates
    and (@speaker is none) == (speaker is none)
    and @is_missed == (speaker is none and talk.has_started(season.as_of))
    and (if @speaker is some(shown) and speaker is some(member) {
      shown.is_of(season, member, talk)
    })
    and @backups.size == backups.size
    and every rank, shown in @backups { shown.is_of(season, backups[rank], talk) }
}

spec fn Choice.is_of(self, season: Season, member: Int, talk: Talk) -> Bool {
  0 <= member < season.members.size
    and @name == season.members[member].name
    and @institute == season.members[member].institute
    and @points == scoring.points(season.members[member], talk, season.policy, season.as_of)
    and @score.adds_up_to(@points)
}

// The report has a row for each institute, with its share in the plan.
pub spec fn Report.shows_the_shares(self, season: Season, plan: Plan) -> Bool {
  @institutes.size == season.institutes.size and every institute, row in @institutes {
    institute < plan.shares.size
      and row.institute == season.institutes[institute].name
      and row.membership == plan.shares[institute].membership
      and row.fair_share == plan.shares[institute].fair
      and row.difference.units == 100 * row.talks - row.fair_share.units
  }
}

// A reader who counts an institute's speakers gets the number in its row.
pub spec fn Report.counts_its_speakers(self) -> Bool {
  every row in @institutes {
    row.talks == @talks.count(slot => slot.has_speaker_from(row.institute))
  }
}

spec fn Slot.has_speaker_from(self, institute: Str) -> Bool {
  @speaker is some(speaker) and speaker.institute == institute
}

// The plan has to be the one for this season. Talks and institutes stay in the season's order.
pub fn describe(season: Season, plan: Plan) -> Report {
  claim result.names_the_plan(season, plan), result.shows_the_shares(season, plan)
  claim if season.has_distinct_institutes() and plan.speakers.size == season.talks.size {
    result.counts_its_speakers()
  }

  claim result.invitations == season.talks.count(talk => talk.invited is not none)
  claim changes.are_listed(season, plan.speakers, result.changes)
  claim nominations.are_listed(season, result.unusable_nominations)
  claim if season.has_distinct_talks_and_members() {
    nominations.are_in_order(season, result.unusable_nominations)
  }

  held = season.talks_of_each_institute(plan.speakers)
  talks = List.filled_by(season.talks.size, index => {
    slot_of(season, season.talks[index], plan.speakers[index], plan.backups[index])
  })

  institutes = List.filled_by(season.institutes.size, index => {
    share = plan.shares[index]
    Comparison {
      institute: season.institutes[index].name,
      membership: share.membership,
      fair_share: share.fair,
      talks: held[index],
      difference: Talks.units(held[index] * 100) - share.fair,
    }
  })

  Report {
    talks,
    institutes,
    changes: changes.list(season, plan.speakers),
    unusable_nominations: nominations.unusable(season),
    invitations: season.talks.count(talk => talk.invited is not none),
  }
}

fn slot_of(season: Season, talk: Talk, speaker: Size?, backups: [Size]) -> Slot {
  claim result.is_of(season, talk, speaker, backups)

  Slot {
    talk: talk.name,
    dates: talk.dates,
    speaker: speaker.map(member => choice(season, member, talk)),
    backups: backups.map(member => choice(season, member, talk)),
    is_missed: is_shown_as_missed(talk, speaker, season.as_of),
  }
}

fn choice(season: Season, position: Size, talk: Talk) -> Choice {
  claim result.is_of(season, position, talk)

  member = season.members[position]
  score = scoring.score(member, talk, season.policy, season.as_of)
  Choice { name: member.name, institute: member.institute, points: score.total(), score }
}
