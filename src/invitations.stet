// What it means to keep an invitation, and why nobody whose invitation stands is left out.
import ./guarantees { filled_count, is_allowed }
import ./season { Season, can_give }
import ./validation

// The speaker is the member who was invited to the talk.
pub spec fn is_kept(season: Season, speaker: Size?, talk: Int) -> Bool {
  speaker is some(member)
    and member < season.members.size
    and 0 <= talk < season.talks.size
    and season.talks[talk].invited == season.members[member].name
}

pub spec fn kept_count(season: Season, speakers: [Size?]) -> Int {
  range_list(0, speakers.size).sum(talk => Int(is_kept(season, speakers[talk], talk)))
}

// No plan that fills as many talks keeps more invitations.
pub spec fn keeps_the_most(season: Season, speakers: [Size?]) -> Bool {
  every other: List<Size?> {
    if is_allowed(season, other) and filled_count(other) == filled_count(speakers) {
      kept_count(season, other) <= kept_count(season, speakers)
    }
  }
}

pub proof fn replacement_is_counted(season: Season, speakers: [Size?], talk: Size, member: Size) {
  require talk < speakers.size

  spec replaced = speakers.with_item_at(talk, member)

  claim kept_count(season, replaced) - kept_count(season, speakers)
    == Int(is_kept(season, member, talk)) - Int(is_kept(season, speakers[talk], talk))

  sum_differs_at(
    range_list(0, speakers.size),
    talk,
    at => Int(is_kept(season, replaced[at], at)),
    at => Int(is_kept(season, speakers[at], at)),
  )
}

// If I had no talk, giving me mine would fill one more, or else keep one more invitation.
pub proof fn the_invited_member_speaks(
  season: Season,
  speakers: List<Size?>,
  talk: Size,
  me: Size,
) {
  require validation.is_valid(season), is_allowed(season, speakers)
  require every other: List<Size?> {
    if is_allowed(season, other) { filled_count(other) <= filled_count(speakers) }
  }

  require keeps_the_most(season, speakers)
  require is_kept(season, me, talk), can_give(season.members[me], season.talks[talk])

  claim speakers.has(me)

  validation.names_differ(season)
  replacement_is_counted(season, speakers, talk, me)
}
