// Finds the talks whose speaker isn't the invited member, so that the committee knows whom to write
// to.
import json { Json }
import time { Date }
import ./invitations { is_kept }
import ./nominations { Reason }
import ./season { Member, Season, Talk, can_give }

// `was` is the invited member, and `now` the speaker. Either may be nobody.
pub data Change { talk: Text, was: Text?, now: Text?, why: Why }

pub Change is Json { writes_null = true }

// Nobody was invited, the invitation stood, or it lapsed for one of a nomination's reasons. Notice
// never makes one lapse.
pub type Why = new | moved | topic | dates | topic_and_dates | declined

pub Why is Json { topic_and_dates as "topic and dates" }

pub Why is Shown {
  fn text(self) -> Text {
    if self is :topic_and_dates { "topic and dates" } else { @name }
  }
}

spec fn Why.is_true_of(self, member: Member, talk: Talk, as_of: Date) -> Bool {
  match self {
    :new => false
    :moved => can_give(member, talk)
    :topic => Reason.topic.is_true_of(member, talk, as_of)
    :dates => Reason.dates.is_true_of(member, talk, as_of)
    :topic_and_dates => Reason.topic_and_dates.is_true_of(member, talk, as_of)
    :declined => member.declined.has(talk.name)
  }
}

spec fn Change.is_of(self, season: Season, talk: Talk, speaker: Size?) -> Bool {
  @talk == talk.name
    and @was == talk.invited
    and (@now is none) == (speaker is none)
    and (if speaker is some(member) {
      member < season.members.size and @now == season.members[member].name
    })
    and if talk.invited is some(name) {
      any member in season.members {
        member.name == name and @why.is_true_of(member, talk, season.as_of)
      }
    } else {
      @why is :new
    }
}

// The positions of the talks that have to be listed, among the first `count`.
spec fn changed_talks(season: Season, speakers: [Size?], count: Int) -> [Int] {
  range_list(0, count).filter(talk => is_changed(season, speakers, talk))
}

spec fn is_changed(season: Season, speakers: [Size?], talk: Int) -> Bool {
  0 <= talk < min(season.talks.size, speakers.size)
    and (season.talks[talk].invited is not none or speakers[talk] is not none)
    and not is_kept(season, speakers[talk], talk)
}

spec fn are_rows_for(season: Season, speakers: [Size?], talks: [Int], listed: [Change]) -> Bool {
  listed.size == talks.size and every at, talk in talks {
    0 <= talk < min(season.talks.size, speakers.size)
      and listed[at].is_of(season, season.talks[talk], speakers[talk])
  }
}

// A season with any invitation has a true row for each changed talk, in order. Any other has none.
pub spec fn are_listed(season: Season, speakers: [Size?], listed: [Change]) -> Bool {
  if every talk in season.talks { talk.invited is none } { return listed.size == 0 }
  are_rows_for(season, speakers, changed_talks(season, speakers, season.talks.size), listed)
}

// The season has to be valid.
pub fn list(season: Season, speakers: [Size?]) -> List<Change> {
  claim are_listed(season, speakers, result)

  if not season.has_invitations() { return [] }

  var listed = List<Change>()
  for at, talk in season.talks {
    invariant are_rows_for(season, speakers, changed_talks(season, speakers, at), listed)

    now: Text? = speakers[at].map(member => season.members[member].name)
    if now == talk.invited { continue }
    listed.push(Change { talk: talk.name, was: talk.invited, now, why: why_changed(season, talk) })
  }

  listed
}

fn why_changed(season: Season, talk: Talk) -> Why {
  if talk.invited is none { return :new }
  member =
    season.members.first_where(each => talk.invites(each)) else panic("the member is declared")
  match nominations.reason_against(member, talk, season.as_of) {
    none => :moved
    some(:topic) => :topic
    some(:dates) => :dates
    some(:topic_and_dates) => :topic_and_dates
    some(:declined) => :declined
    some(:notice) => panic("an invited member has had their notice")
  }
}
