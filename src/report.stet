// A plan as the committee reads it: by name, with each score, and each institute beside its share.
import json { Json }
import unicode
import ./changes { Change }
import ./dates { Period }
import ./names
import ./nominations { Unusable }
import ./planner { Plan }
import ./scoring { Score }
import ./season { Season, Talk, can_give, is_shown_as_missed, needs_more_notice, status_in }
import ./shares { Talks }
import ./validation

pub data Report {
  talks: List<Slot>,
  institutes: List<Comparison>,
  changes: List<Change>,
  unusable_nominations: List<Unusable>,
  invitations: Int = 0,  // How many talks have one, whether it stands or has lapsed.
}

pub Report is Json { skip invitations }

pub data Slot {
  talk: Text,
  dates: Period,
  speaker: Choice?,
  backups: List<Choice>,
  is_missed: Bool = false,  // It has started, and has no speaker.
}

pub data Choice { name: Text, institute: Text, points: Int, score: Score }

pub data Comparison {
  institute: Text,
  membership: Int,
  fair_share: Talks,
  talks: Int,
  difference: Talks,  // It's positive if the institute has more than its share.
}

Slot is Json {
  writes_null = true
  skip is_missed
}

// The report has a slot for each talk, which names the plan's speaker and backups for it.
pub spec fn Report.names_the_plan(self, season: Season, plan: Plan) -> Bool {
  @talks.size == season.talks.size and every talk, slot in @talks {
    talk < min(plan.speakers.size, plan.backups.size)
      and slot.is_of(season, season.talks[talk], plan.speakers[talk], plan.backups[talk])
  }
}

spec fn Slot.is_of(self, season: Season, talk: Talk, speaker: Size?, backups: [Size]) -> Bool {
  @talk == talk.name
    and @dates == talk.dates
    and (@speaker is none) == (speaker is none)
    and @is_missed == (speaker is none and talk.has_started(season.as_of))
    and (if @speaker is some(shown) and speaker is some(member) {
      shown.is_of(season, member, talk)
    })
    and @backups.size == backups.size
    and every rank, shown in @backups { shown.is_of(season, backups[rank], talk) }
}

spec fn Choice.is_of(self, season: Season, member: Int, talk: Talk) -> Bool {
  0 <= member < season.members.size
    and @name == season.members[member].name
    and @institute == season.members[member].institute
    and @points == scoring.points(season.members[member], talk, season.policy, season.as_of)
    and @score.adds_up_to(@points)
}

// The report has a row for each institute, with its share in the plan.
pub spec fn Report.shows_the_shares(self, season: Season, plan: Plan) -> Bool {
  @institutes.size == season.institutes.size and every institute, row in @institutes {
    institute < plan.shares.size
      and row.institute == season.institutes[institute].name
      and row.membership == plan.shares[institute].membership
      and row.fair_share == plan.shares[institute].fair
      and row.difference.units == 100 * row.talks - row.fair_share.units
  }
}

// A reader who counts an institute's speakers gets the number in its row.
pub spec fn Report.counts_its_speakers(self) -> Bool {
  every row in @institutes {
    row.talks == @talks.count(slot => slot.is_given_by(row.institute))
  }
}

spec fn Slot.is_given_by(self, institute: Str) -> Bool {
  @speaker is some(speaker) and speaker.institute == institute
}

// The plan has to be the one for this season. Talks and institutes stay in the season's order.
pub fn describe(season: Season, plan: Plan) -> Report {
  claim result.names_the_plan(season, plan), result.shows_the_shares(season, plan)
  claim if season.has_distinct_institutes() and plan.speakers.size == season.talks.size {
    result.counts_its_speakers()
  }

  claim result.invitations == season.talks.count(talk => talk.invited is not none)
  claim changes.are_listed(season, plan.speakers, result.changes)
  claim nominations.are_listed(season, result.unusable_nominations)
  claim if season.has_distinct_talks_and_members() {
    nominations.are_in_order(season, result.unusable_nominations)
  }

  held = season.talks_of_each_institute(plan.speakers)
  talks = List.filled_by(season.talks.size, index => {
    slot_of(season, season.talks[index], plan.speakers[index], plan.backups[index])
  })

  institutes = List.filled_by(season.institutes.size, index => {
    share = plan.shares[index]
    Comparison {
      institute: season.institutes[index].name,
      membership: share.membership,
      fair_share: share.fair,
      talks: held[index],
      difference: Talks.units(held[index] * 100) - share.fair,
    }
  })

  Report {
    talks,
    institutes,
    changes: changes.list(season, plan.speakers),
    unusable_nominations: nominations.unusable(season),
    invitations: season.talks.count(talk => talk.invited is not none),
  }
}

fn slot_of(season: Season, talk: Talk, speaker: Size?, backups: [Size]) -> Slot {
  claim result.is_of(season, talk, speaker, backups)

  Slot {
    talk: talk.name,
    dates: talk.dates,
    speaker: speaker.map(member => choice(season, member, talk)),
    backups: backups.map(member => choice(season, member, talk)),
    is_missed: is_shown_as_missed(talk, speaker, season.as_of),
  }
}

fn choice(season: Season, position: Size, talk: Talk) -> Choice {
  claim result.is_of(season, position, talk)

  member = season.members[position]
  score = scoring.score(member, talk, season.policy, season.as_of)
  Choice { name: member.name, institute: member.institute, points: score.total(), score }
}

// No speaker's name appears again, whether for another talk or as a backup.
pub spec fn Report.names_each_speaker_once(self) -> Bool {
  every talk, slot in @talks {
    every other, other_slot in @talks {
      if slot.speaker is some(speaker) {
        (if other != talk and other_slot.speaker is some(rival) { rival.differs_from(speaker) })
          and every backup in other_slot.backups { backup.differs_from(speaker) }
      }
    }
  }
}

spec fn Choice.differs_from(self, other: Choice) -> Bool {
  names.key(@name) != names.key(other.name)
}

// What the committee reads of the planner's own plan adds up, and asks nobody to speak twice.
pub proof fn the_report_keeps_the_rules(season: Season) {
  claim if planner.assign(season) returns plan and describe(season, plan) returns report {
    report.counts_its_speakers() and report.names_each_speaker_once()
  }

  if planner.assign(season) returns plan and describe(season, plan) returns report {
    validation.names_differ(season)
    prove report.names_the_plan(season, plan)
  }
}

// The committee is told that a talk was missed exactly when it was.
pub proof fn just_the_missed_talks_are_shown_so(season: Season, talk: Size) {
  require talk < season.talks.size

  claim if planner.assign(season) returns plan and describe(season, plan) returns report {
    report.talks[talk].is_missed == (status_in(season.talks[talk], season) is :missed)
  }

  if season.members.find_where(member => season.talks[talk].invites(member)) is some(me)
      and status_in(season.talks[talk], season) is :given {
    planner.a_given_talk_never_changes_hands(season, talk, me)
  }
}

// Each nomination that's ruled out is listed once with its true reason, and no other is listed.
pub proof fn no_nomination_is_lost(season: Season, plan: Plan) {
  require validation.is_valid(season)

  claim if describe(season, plan) returns report {
    nominations.are_accounted_for(season, report.unusable_nominations)
  }

  if describe(season, plan) returns report {
    validation.names_differ(season)
    nominations.each_is_listed_once(season, report.unusable_nominations)
  }
}

// Once a talk has started, the committee hears of a nomination for it only if the member lacks its
// topic or dates, or has declined it.
pub proof fn a_started_talk_lists_only_slips(season: Season, plan: Plan, talk: Size, me: Size) {
  require validation.is_valid(season), talk < season.talks.size, me < season.members.size
  require season.talks[talk].dates.from.day_number() < season.as_of.day_number()

  spec is_slip = season.members[me].nominated_for.has(season.talks[talk].name)
    and not can_give(season.members[me], season.talks[talk])

  claim if describe(season, plan) returns report {
    is_slip == any row in report.unusable_nominations {
      row.talk == season.talks[talk].name and row.member == season.members[me].name
    }
  }

  validation.names_differ(season)
}

// The committee is never told that a talk's own speaker or backup can't give it.
pub proof fn nobody_chosen_is_ruled_out(season: Season) {
  claim if planner.assign(season) returns plan and describe(season, plan) returns report {
    every slot in report.talks {
      every row in report.unusable_nominations {
        if row.talk == slot.talk { not slot.names(row.member) }
      }
    }
  }

  if planner.assign(season) returns plan and describe(season, plan) returns report {
    validation.names_differ(season)
    prove every talk, slot in report.talks {
      slot.talk == season.talks[talk].name
        and slot.names_nobody_ruled_out(season, season.talks[talk])
    }
  }
}

spec fn Slot.names_nobody_ruled_out(self, season: Season, talk: Talk) -> Bool {
  every member in season.members {
    if @names(member.name) {
      can_give(member, talk) and not needs_more_notice(member, talk, season.as_of)
    }
  }
}

spec fn Slot.names(self, member: Str) -> Bool {
  (@speaker is some(speaker) and speaker.name == member)
    or any backup in @backups { backup.name == member }
}

pub fn Report.tables(self) -> Text {
  var parts: List<Text> = [@summary(), talk_table(@talks), institute_table(@institutes)]
  if not @changes.is_empty() { parts.push(change_table(@changes)) }
  if not @unusable_nominations.is_empty() { parts.push(nomination_table(@unusable_nominations)) }
  parts.join("\n")
}

fn Report.summary(self) -> Text {
  filled = @talks.count(slot => slot.speaker is not none)
  var line = "Filled {filled.with_commas()} of {@talks.size.with_noun("talk", "talks")}."
  if @invitations > 0 {
    kept = @invitations - @changes.count(change => change.was is not none)
    line.add(" Kept {kept.with_commas()} of {@invitations.with_noun("invitation", "invitations")}.")
  }

  line + "\n"
}

fn talk_table(slots: [Slot]) -> Text {
  var rows: List<List<Text>> = [["Talk", "Starts", "Speaker", "Institute", "Points", "Backups"]]
  for slot in slots {
    var row: List<Text> = [slot.talk, "{slot.dates.from}"]
    if slot.speaker is some(speaker) {
      backups = slot.backups.map(backup => backup.name).join("; ")
      row.append([
        speaker.name,
        speaker.institute,
        "{speaker.points}",
        if backups == "" { "-" } else { backups },
      ])
    } else {
      row.push(if slot.is_missed { "(missed)" } else { "(empty)" })
    }

    rows.push(row)
  }

  unicode.format_table(rows, [:left, :left, :left, :left, :right])
}

fn institute_table(comparisons: [Comparison]) -> Text {
  var rows: List<List<Text>> = [["Institute", "Members", "Fair share", "Talks", "Difference"]]
  for row in comparisons {
    sign = if row.difference > 0 { "+" } else { "" }
    rows.push([
      row.institute,
      "{row.membership}",
      "{row.fair_share}",
      "{row.talks}",
      "{sign}{row.difference}",
    ])
  }

  unicode.format_table(rows, [:left, :right, :right, :right, :right])
}

fn change_table(changed: [Change]) -> Text {
  var rows: List<List<Text>> = [["Changed talk", "Was", "Now", "Why"]]
  for row in changed {
    rows.push([row.talk, row.was else "-", row.now else "-", "{row.why}"])
  }

  unicode.format_table(rows, [:left, :left, :left, :left])
}

fn nomination_table(unusable: [Unusable]) -> Text {
  var rows: List<List<Text>> = [["Unusable nomination", "Talk", "Ruled out by"]]
  for row in unusable { rows.push([row.member, row.talk, "{row.reason}"]) }
  unicode.format_table(rows, [:left, :left, :left])
}
