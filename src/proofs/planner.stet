// What a member can rely on, in their own words. These follow from the claims of `assign`.
part of planner

// Filling talks.

// If a reshuffle leaves all of the plan's talks filled, it doesn't fill any of its empty ones.
pub proof fn no_reshuffle_fills_an_empty_talk(season: Season, reshuffle: List<Size?>) {
  require is_allowed(season, reshuffle)

  claim if assign(season) returns plan {
    if every talk, speaker in plan.speakers { speaker is none or reshuffle[talk] is not none } {
      every talk, speaker in plan.speakers {
        if speaker is none { reshuffle[talk] is none }
      }
    }
  }
}

// If I declined the talk that I was invited to, even one that has started, I don't go without while
// a talk to come that I could be asked for stays empty.
pub proof fn declining_leaves_me_free(season: Season, declined: Size, talk: Size, me: Size) {
  require declined < season.talks.size, talk < season.talks.size, me < season.members.size
  require season.talks[declined].invited == season.members[me].name
  require season.members[me].declined.has(season.talks[declined].name)
  require season.talks[talk].dates.from.day_number() >= season.as_of.day_number()
  require can_give(season.members[me], season.talks[talk])
  require not needs_more_notice(season.members[me], season.talks[talk], season.as_of)

  claim if assign(season) returns plan { plan.speakers[talk] is not none or plan.speakers.has(me) }

  if assign(season) returns plan and plan.speakers[talk] is none and not plan.speakers.has(me) {
    validation.names_differ(season)
    prove every other in season.talks {
      if other.invited == season.members[me].name { status_in(other, season) is not :given }
    }

    prove is_allowed(season, plan.speakers.with_item_at(talk, me))
  }
}

// Invitations and declines.

// If my invitation stands, I still have a talk.
pub proof fn a_standing_invitation_gets_me_a_talk(season: Season, talk: Size, me: Size) {
  require talk < season.talks.size, me < season.members.size
  require season.talks[talk].invited == season.members[me].name
  require can_give(season.members[me], season.talks[talk])

  claim if assign(season) returns plan { plan.speakers.has(me) }

  if assign(season) returns plan {
    invitations.the_invited_member_speaks(season, plan.speakers, talk, me)
  }
}

pub proof fn i_am_not_asked_for_a_talk_that_i_declined(season: Season, talk: Size, me: Size) {
  require talk < season.talks.size, me < season.members.size
  require season.members[me].declined.has(season.talks[talk].name)

  claim if assign(season) returns plan {
    plan.speakers[talk] != me and not plan.backups[talk].has(me)
  }
}

// If I could give it, I have a talk already, and otherwise I'm not eligible.
proof fn i_never_back_up_my_own_invitation(season: Season, talk: Size, me: Size) {
  require talk < season.talks.size, me < season.members.size
  require season.talks[talk].invited == season.members[me].name

  claim if assign(season) returns plan { not plan.backups[talk].has(me) }

  if can_give(season.members[me], season.talks[talk]) {
    a_standing_invitation_gets_me_a_talk(season, talk, me)
  }
}

// Notice.

// I have my full notice as a backup, and as a speaker unless I've been invited to the talk already.
pub proof fn i_am_not_asked_at_short_notice(season: Season, talk: Size, me: Size) {
  require talk < season.talks.size, me < season.members.size

  spec is_mine = season.talks[talk].invited == season.members[me].name
  spec needed = season.members[me].notice_days
  spec left = season.talks[talk].dates.from.day_number() - season.as_of.day_number()

  claim if assign(season) returns plan {
    if plan.backups[talk].has(me) or (plan.speakers[talk] == me and not is_mine) {
      needed == 0 or left >= needed
    }
  }

  if is_mine { i_never_back_up_my_own_invitation(season, talk, me) }
}

// Talks that have started.

// A talk that began before `as_of` has no backups, and no speaker but its invited member.
pub proof fn nobody_is_newly_asked_for_a_started_talk(season: Season, talk: Size) {
  require talk < season.talks.size
  require season.talks[talk].dates.from.day_number() < season.as_of.day_number()

  claim if assign(season) returns plan {
    plan.backups[talk].size == 0
      and if plan.speakers[talk] is some(member) {
        season.talks[talk].invited == season.members[member].name
      }
  }

  if assign(season) returns plan and plan.backups[talk].size > 0 {
    prove is_eligible(season, plan.backups[talk][0], talk)
    i_never_back_up_my_own_invitation(season, talk, plan.backups[talk][0])
  }
}

// A talk that I was invited to and didn't decline, and that began before `as_of`, stays mine. I'm
// asked for no other.
pub proof fn a_given_talk_never_changes_hands(season: Season, talk: Size, me: Size) {
  require talk < season.talks.size, me < season.members.size
  require season.talks[talk].invited == season.members[me].name
  require not season.members[me].declined.has(season.talks[talk].name)
  require season.talks[talk].dates.from.day_number() < season.as_of.day_number()

  claim if assign(season) returns plan { plan.speakers[talk] == me }
  claim if assign(season) returns plan {
    every other, speaker in plan.speakers {
      if other != talk { speaker != me and not plan.backups[other].has(me) }
    }
  }

  if assign(season) returns _ {
    validation.names_differ(season)
    a_standing_invitation_gets_me_a_talk(season, talk, me)
    prove every other in 0..season.talks.size {
      if is_eligible(season, me, other) { other == talk }
    }
  }
}

// A talk that began before `as_of` has no speaker if its invited member, if any, has declined it.
pub proof fn a_missed_talk_has_no_speaker(season: Season, talk: Size) {
  require talk < season.talks.size
  require season.talks[talk].dates.from.day_number() < season.as_of.day_number()
  require every member in season.members {
    if season.talks[talk].invited == member.name { member.declined.has(season.talks[talk].name) }
  }

  claim if assign(season) returns plan { plan.speakers[talk] is none }
}
