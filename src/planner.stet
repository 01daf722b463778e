// `assign` turns a season into a plan, and checks it.
import ./backups
import ./eligibility { is_eligible }
import ./fairness
import ./guarantees { filled_count, is_allowed }
import ./invitations
import ./names
import ./season { Season, can_give, needs_more_notice }
import ./shares { Share }
import ./solver
import ./validation

// A member is given by their position in the season's `members`.
pub data Plan {
  speakers: List<Size?>,      // For each talk. It's none if the talk is empty.
  backups: List<List<Size>>,  // For each talk, best first.
  shares: List<Share>,        // For each institute.
}

// Fills as many talks as can be filled. Of the ways to do that, it keeps the most invitations, and
// of those, takes one with the highest total of scores less institute costs. It fails with a
// validation.Mistake or a flows.TooLarge.
pub fn assign(season: Season) -> Plan {
  claim (fails validation.Mistake) == not validation.is_valid(season)
  claim if succeeds { is_allowed(season, result.speakers) }
  claim if succeeds { backups.are_allowed(season, result.speakers, result.backups) }
  claim if succeeds {
    backups.are_best(season, result.shares, result.speakers, result.backups)
  }

  // Nobody gets a second talk by being listed again.
  claim if succeeds {
    every talk, speaker in result.speakers {
      every earlier in 0..talk {
        if speaker is some(one) and result.speakers[earlier] is some(other) {
          names.key(season.members[one].name) != names.key(season.members[other].name)
        }
      }
    }
  }

  // No plan fills more talks.
  claim if succeeds {
    every other: List<Size?> {
      if is_allowed(season, other) { filled_count(other) <= filled_count(result.speakers) }
    }
  }

  claim if succeeds { invitations.keeps_the_most(season, result.speakers) }

  // Nor does one that fills and keeps as many have a higher total, with shares of just the filled
  // talks.
  claim if succeeds {
    shares.are_fair(season, filled_count(result.speakers), result.shares)
  }

  claim if succeeds { fairness.is_best(season, result.shares, result.speakers) }

  // One institute's head count is never weighed against another's listed members.
  claim if succeeds { shares.are_measured_alike(season, result.shares) }

  validation.validate(season)
  proof validation.names_differ(season)  // Without this, the proof needs a long search.
  solution = solver.solve(season)
  if not guarantees.confirms_allowed_and_fullest(season, solution.speakers, solution.contested) {
    panic("the solver's answer breaks a guarantee")
  }

  if not invitations.confirms_most_kept(season, solution.speakers, solution.kept_prices) {
    panic("the solver's answer isn't shown to keep the most invitations")
  }

  divided = shares.divide(season, solution.speakers.count(speaker => speaker is not none))
  if not fairness.confirms_best_total(season, divided, solution.speakers, solution.prices) {
    panic("the solver's answer isn't shown to have the best total")
  }

  prove every other: List<Size?> {
    if is_allowed(season, other) { filled_count(other) <= filled_count(solution.speakers) }
  } by {
    guarantees.bottleneck_limits(season, solution.speakers, solution.contested, other)
  }

  Plan {
    speakers: solution.speakers,
    backups: backups.choose(season, solution.speakers, divided),
    shares: divided,
  }
}

// If a reshuffle leaves all of the plan's talks filled, it doesn't fill any of its empty ones.
pub proof fn no_reshuffle_fills_an_empty_talk(season: Season, reshuffle: List<Size?>) {
  require is_allowed(season, reshuffle)

  claim if assign(season) returns plan {
    if every talk, speaker in plan.speakers { speaker is none or reshuffle[talk] is not none } {
      every talk, speaker in plan.speakers {
        if speaker is none { reshuffle[talk] is none }
      }
    }
  }
}

// If my invitation stands, I still have a talk.
pub proof fn a_standing_invitation_gets_me_a_talk(season: Season, talk: Size, me: Size) {
  require talk < season.talks.size, me < season.members.size
  require season.talks[talk].invited == season.members[me].name
  require can_give(season.members[me], season.talks[talk])

  claim if assign(season) returns plan { plan.speakers.has(me) }

  if assign(season) returns plan {
    invitations.the_invited_member_speaks(season, plan.speakers, talk, me)
  }
}

pub proof fn i_am_not_asked_for_a_talk_that_i_declined(season: Season, talk: Size, me: Size) {
  require talk < season.talks.size, me < season.members.size
  require season.members[me].declined.has(season.talks[talk].name)

  claim if assign(season) returns plan {
    plan.speakers[talk] != me and not plan.backups[talk].has(me)
  }
}

// Unless I've been invited to it already, I hear of no talk that's too soon for me.
pub proof fn i_am_not_asked_at_short_notice(season: Season, talk: Size, me: Size) {
  require talk < season.talks.size, me < season.members.size
  require season.talks[talk].invited != season.members[me].name

  spec needed = season.members[me].notice_days
  spec left = season.talks[talk].dates.from.day_number() - season.as_of.day_number()

  claim if assign(season) returns plan {
    if plan.speakers[talk] == me or plan.backups[talk].has(me) { needed == 0 or left >= needed }
  }
}

// Nor am I a backup at short notice for a talk that I was invited to.
pub proof fn a_backup_has_their_full_notice(season: Season, talk: Size, me: Size) {
  require talk < season.talks.size, me < season.members.size

  spec needed = season.members[me].notice_days
  spec left = season.talks[talk].dates.from.day_number() - season.as_of.day_number()

  claim if assign(season) returns plan {
    if plan.backups[talk].has(me) { needed == 0 or left >= needed }
  }

  if season.talks[talk].invited == season.members[me].name
      and can_give(season.members[me], season.talks[talk]) {
    a_standing_invitation_gets_me_a_talk(season, talk, me)
  }
}

// Once a talk has started, I'm its speaker only if I was invited, and I'm never its backup.
pub proof fn i_am_not_newly_asked_for_a_started_talk(season: Season, talk: Size, me: Size) {
  require talk < season.talks.size, me < season.members.size
  require season.talks[talk].dates.from.day_number() < season.as_of.day_number()

  spec is_mine = season.talks[talk].invited == season.members[me].name

  claim if assign(season) returns plan {
    (is_mine or plan.speakers[talk] != me) and not plan.backups[talk].has(me)
  }

  if is_mine and can_give(season.members[me], season.talks[talk]) {
    a_standing_invitation_gets_me_a_talk(season, talk, me)
  }
}

// A talk that I was invited to and didn't decline, and that began before `as_of`, stays mine, and
// has no backups. I'm asked for no other.
pub proof fn a_given_talk_never_changes_hands(season: Season, talk: Size, me: Size) {
  require talk < season.talks.size, me < season.members.size
  require season.talks[talk].invited == season.members[me].name
  require not season.members[me].declined.has(season.talks[talk].name)
  require season.talks[talk].dates.from.day_number() < season.as_of.day_number()

  claim if assign(season) returns plan {
    plan.speakers[talk] == me and plan.backups[talk].size == 0
  }

  claim if assign(season) returns plan {
    every other, speaker in plan.speakers {
      if other != talk { speaker != me and not plan.backups[other].has(me) }
    }
  }

  if assign(season) returns plan {
    validation.names_differ(season)
    a_standing_invitation_gets_me_a_talk(season, talk, me)
    prove every other in 0..season.talks.size {
      if is_eligible(season, me, other) { other == talk }
    }

    prove if plan.backups[talk].size > 0 { plan.backups[talk][0] == me }
  }
}

// A talk that began before `as_of` gets nobody if its invited member, if any, has declined it.
pub proof fn a_missed_talk_has_nobody(season: Season, talk: Size) {
  require talk < season.talks.size
  require season.talks[talk].dates.from.day_number() < season.as_of.day_number()
  require every member in season.members {
    if season.talks[talk].invited == member.name { member.declined.has(season.talks[talk].name) }
  }

  claim if assign(season) returns plan {
    plan.speakers[talk] is none and plan.backups[talk].size == 0
  }

  if assign(season) returns plan {
    prove if plan.backups[talk].size > 0 { is_eligible(season, plan.backups[talk][0], talk) }
  }
}

// If I declined the talk that I was invited to, even one that has started, I don't go without while
// a talk to come that I could be asked for stays empty.
pub proof fn declining_leaves_me_free(season: Season, declined: Size, talk: Size, me: Size) {
  require declined < season.talks.size, talk < season.talks.size, me < season.members.size
  require season.talks[declined].invited == season.members[me].name
  require season.members[me].declined.has(season.talks[declined].name)
  require season.talks[talk].dates.from.day_number() >= season.as_of.day_number()
  require can_give(season.members[me], season.talks[talk])
  require not needs_more_notice(season.members[me], season.talks[talk], season.as_of)

  claim if assign(season) returns plan { plan.speakers[talk] is not none or plan.speakers.has(me) }

  if assign(season) returns plan and plan.speakers[talk] is none and not plan.speakers.has(me) {
    prove is_eligible(season, me, talk)
    prove is_allowed(season, plan.speakers.with_item_at(talk, me))
  }
}
