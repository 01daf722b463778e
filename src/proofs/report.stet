// What the committee can rely on when it reads a report. These follow from the claims of `describe`
// and `planner.assign`.
part of report

// No speaker's name appears again, whether for another talk or as a backup.
pub spec fn Report.names_each_speaker_once(self) -> Bool {
  every talk, slot in @talks {
    every other, other_slot in @talks {
      if slot.speaker is some(speaker) {
        (if other != talk and other_slot.speaker is some(rival) { rival.differs_from(speaker) })
          and every backup in other_slot.backups { backup.differs_from(speaker) }
      }
    }
  }
}

spec fn Choice.differs_from(self, other: Choice) -> Bool {
  names.key(@name) != names.key(other.name)
}

// What the committee reads of the planner's own plan adds up, and asks nobody to speak twice.
pub proof fn the_report_keeps_the_rules(season: Season) {
  claim if planner.assign(season) returns plan and describe(season, plan) returns report {
    report.counts_its_speakers() and report.names_each_speaker_once()
  }

  if planner.assign(season) returns plan and describe(season, plan) returns report {
    validation.names_differ(season)
    prove report.names_the_plan(season, plan)
  }
}

// The committee is told that a talk was missed exactly when it was.
pub proof fn just_the_missed_talks_are_shown_so(season: Season, talk: Size) {
  require talk < season.talks.size

  claim if planner.assign(season) returns plan and describe(season, plan) returns report {
    report.talks[talk].is_missed == (status_in(season.talks[talk], season) is :missed)
  }

  if planner.assign(season) returns plan and describe(season, plan) returns report {
    validation.names_differ(season)
    prove report.talks[talk].is_missed
      == (plan.speakers[talk] is none and season.talks[talk].has_started(season.as_of))
    if status_in(season.talks[talk], season) is :missed {
      planner.a_missed_talk_has_no_speaker(season, talk)
    }

    prove every me, member in season.members {
      if season.talks[talk].invited == member.name
          and status_in(season.talks[talk], season) is :given {
        plan.speakers[talk] == me
      }
    } by {
      planner.a_given_talk_never_changes_hands(season, talk, me)
    }
  }
}

// Each nomination that's ruled out is listed once with its true reason, and no other is listed.
pub proof fn no_nomination_is_lost(season: Season, plan: Plan) {
  require validation.is_valid(season)

  claim if describe(season, plan) returns report {
    nominations.are_accounted_for(season, report.unusable_nominations)
  }

  if describe(season, plan) returns report {
    validation.names_differ(season)
    nominations.each_is_listed_once(season, report.unusable_nominations)
  }
}

// Once a talk has started, the committee hears of a nomination for it only if the member lacks its
// topic or dates, or has declined it.
pub proof fn a_started_talk_lists_only_slips(season: Season, plan: Plan, talk: Size, me: Size) {
  require validation.is_valid(season), talk < season.talks.size, me < season.members.size
  require season.talks[talk].dates.from.day_number() < season.as_of.day_number()

  spec is_slip = season.members[me].nominated_for.has(season.talks[talk].name)
    and not can_give(season.members[me], season.talks[talk])

  claim if describe(season, plan) returns report {
    is_slip == any row in report.unusable_nominations {
      row.talk == season.talks[talk].name and row.member == season.members[me].name
    }
  }

  validation.names_differ(season)
}

// The committee is never told that a talk's own speaker or backup can't give it.
pub proof fn nobody_chosen_is_ruled_out(season: Season) {
  claim if planner.assign(season) returns plan and describe(season, plan) returns report {
    every slot in report.talks {
      every row in report.unusable_nominations {
        if row.talk == slot.talk { not slot.names(row.member) }
      }
    }
  }

  if planner.assign(season) returns plan and describe(season, plan) returns report {
    validation.names_differ(season)
    prove every talk, slot in report.talks {
      slot.talk == season.talks[talk].name
        and slot.names_nobody_ruled_out(season, season.talks[talk])
    }
  }
}

spec fn Slot.names_nobody_ruled_out(self, season: Season, talk: Talk) -> Bool {
  every member in season.members {
    if @names(member.name) {
      can_give(member, talk) and not needs_more_notice(member, talk, season.as_of)
    }
  }
}

spec fn Slot.names(self, member: Str) -> Bool {
  (@speaker is some(speaker) and speaker.name == member)
    or any backup in @backups { backup.name == member }
}
