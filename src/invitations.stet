// What it means to keep an invitation.
import ./guarantees { filled_count, is_allowed }
import ./season { Season }

// The speaker is the member who was invited to the talk.
pub spec fn is_kept(season: Season, speaker: Size?, talk: Int) -> Bool {
  speaker is some(member)
    and member < season.members.size
    and 0 <= talk < season.talks.size
    and season.talks[talk].invited == season.members[member].name
}

pub spec fn kept_count(season: Season, speakers: [Size?]) -> Int {
  range_list(0, speakers.size).sum(talk => Int(is_kept(season, speakers[talk], talk)))
}

// No plan that fills as many talks keeps more invitations.
pub spec fn keeps_the_most(season: Season, speakers: [Size?]) -> Bool {
  every other: List<Size?> {
    if is_allowed(season, other) and filled_count(other) == filled_count(speakers) {
      kept_count(season, other) <= kept_count(season, speakers)
    }
  }
}

pub proof fn replacement_is_counted(season: Season, speakers: [Size?], talk: Size, member: Size) {
  require talk < speakers.size

  spec replaced = speakers.with_item_at(talk, member)

  claim kept_count(season, replaced) - kept_count(season, speakers)
    == Int(is_kept(season, member, talk)) - Int(is_kept(season, speakers[talk], talk))

  sum_differs_at(
    range_list(0, speakers.size),
    talk,
    at => Int(is_kept(season, replaced[at], at)),
    at => Int(is_kept(season, speakers[at], at)),
  )
}
