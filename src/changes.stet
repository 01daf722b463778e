// Finds the talks whose speaker isn't the invited member, so that the committee knows whom to write
// to.
import json { Json }
import ./invitations { is_kept }
import ./reasons { Why }
import ./season { Season, Talk }

// `was` is the invited member, and `now` the speaker. Either may be nobody.
pub data Change { talk: Text, was: Text?, now: Text?, why: Why }

pub Change is Json { writes_null = true }

spec fn Change.is_of(self, season: Season, talk: Talk, speaker: Size?) -> Bool {
  @talk == talk.name
    and @was == talk.invited
    and (@now is none) == (speaker is none)
    and (if speaker is some(member) {
      member < season.members.size and @now == season.members[member].name
    })
    and if talk.invited is some(name) {
      any member in season.members { member.name == name and @why.is_true_of(member, talk) }
    } else {
      @why is :new
    }
}

// The positions of the talks that have to be listed, among the first `count`.
spec fn changed_talks(season: Season, speakers: [Size?], count: Int) -> [Int] {
  range_list(0, count).filter(talk => is_changed(season, speakers, talk))
}

spec fn is_changed(season: Season, speakers: [Size?], talk: Int) -> Bool {
  0 <= talk < min(season.talks.size, speakers.size)
    and (season.talks[talk].invited is not none or speakers[talk] is not none)
    and not is_kept(season, speakers[talk], talk)
}

spec fn are_rows_for(season: Season, speakers: [Size?], talks: [Int], listed: [Change]) -> Bool {
  listed.size == talks.size and every at, talk in talks {
    0 <= talk < min(season.talks.size, speakers.size)
      and listed[at].is_of(season, season.talks[talk], speakers[talk])
  }
}

// A season with any invitation has a true row for each changed talk, in order. Any other has none.
pub spec fn are_listed(season: Season, speakers: [Size?], listed: [Change]) -> Bool {
  if every talk in season.talks { talk.invited is none } { return listed.size == 0 }
  are_rows_for(season, speakers, changed_talks(season, speakers, season.talks.size), listed)
}

// The season has to be valid.
pub fn list(season: Season, speakers: [Size?]) -> List<Change> {
  claim are_listed(season, speakers, result)

  if not season.has_invitations() { return [] }

  var listed = List<Change>()
  for at, talk in season.talks {
    invariant are_rows_for(season, speakers, changed_talks(season, speakers, at), listed)

    now: Text? = speakers[at].map(member => season.members[member].name)
    if now == talk.invited { continue }
    listed.push(Change { talk: talk.name, was: talk.invited, now, why: why_changed(season, talk) })
  }

  listed
}

fn why_changed(season: Season, talk: Talk) -> Why {
  if talk.invited is none { return :new }
  member =
    season.members.first_where(each => talk.invites(each)) else panic("the member is declared")
  reasons.why_lost(member, talk)
}
