// Short ways for tests to build the parts of a season.
import random
import time { Date }
import ./dates { Period }
import ./season { Institute, Member, Months, Name, Policy, Season, Stage, Talk }

// Day 0 is 1 March 2027.
pub fn day(number: Int) -> Date {
  Date.of(2027, 3, 1)?.plus_days(number) else panic("a test's days are in the calendar")
}

pub fn days(from: Int, to: Int) -> Period { Period { from: day(from), to: day(to) } }

pub fn talk(name: Name, topic: Name = "higgs") -> Talk { Talk { name, topic, dates: days(10, 12) } }

pub fn invitation(name: Name, invited: Name, topic: Name = "higgs") -> Talk {
  Talk { ..talk(name, topic), invited }
}

// A senior member with nothing for or against them, who is free all year.
pub fn member(name: Name, institute: Name = "CERN", take topics: List<Name> = ["higgs"]) -> Member {
  Member { name, institute, stage: :senior, topics, available: [days(0, 365)] }
}

// Declares just the topics and institutes that are mentioned.
pub fn season_of(take talks: List<Talk>, take members: List<Member>) -> Season {
  var topics = List<Name>(), institutes = List<Institute>()
  for each_talk in talks { topics.push_unique(each_talk.topic) }
  for each_member in members {
    for topic in each_member.topics { topics.push_unique(topic) }
    institutes.push_unique(Institute { name: each_member.institute })
  }

  Season { as_of: day(0), topics, institutes, talks, members }
}

// Gives each institute that has no head count one of just its listed members.
pub fn count_the_rest(edit season: Season) {
  for edit institute in season.institutes {
    listed = season.members.count(each_member => each_member.institute == institute.name)
    if institute.membership is none { institute.membership = u32(listed) }
  }
}

fn has_a_head_count(season: Season) -> Bool {
  season.institutes.any(institute => institute.membership is not none)
}

// Topics and days are few, so that members compete, and some talks have nobody to give them.
pub fn random_season(seed: u64, talk_count: Size, member_count: Size) -> Season {
  var rng = random.new(seed)
  topics: List<Name> = ["higgs", "top", "flavor"]
  institute_count = 3 + member_count / 10
  talks = List<Talk>.filled_by(talk_count, index => Talk {
    name: "talk {index}",
    topic: topics[rng.below(3)],
    dates: random_period(edit rng, 3),
  })

  members = List<Member>.filled_by(member_count, index => Member {
    name: "member {index}",
    institute: "institute {rng.below(institute_count)}",
    stage: Stage.all[rng.below(3)],
    topics: topics.filter(_ => rng.below(3) > 0),
    available: List.filled_by(rng.below(4), _ => random_period(edit rng, 8)),
    nominated_for: talks.filter(_ => rng.below(talk_count) == 0).map(chosen => chosen.name),
    service_months: Months.units(rng.below(2400)),
    job_hunting: rng.below(4) == 0,
    past_talks: List.filled_by(rng.below(3), _ => day(100 - rng.below(2000))),
  })

  institutes = List<Institute>.filled_by(institute_count, index => Institute {
    name: "institute {index}",
    membership: if rng.below(2) == 0 { none } else { u32(member_count + rng.below(20)) },
  })

  policy = Policy { institute_step: u16([1, 200, 5000][rng.below(3)]) }
  var drawn = Season { as_of: day(0), topics, institutes, talks, members, policy }
  if has_a_head_count(drawn) { count_the_rest(edit drawn) }
  drawn
}

fn random_period(edit rng: random.Rng, longest: Int) -> Period {
  from = rng.below(8)
  days(from, from + rng.below(longest))
}

// A season under any policy, in which many members tie, and many past talks are recent or to come.
pub fn odd_season(seed: u64, talk_count: Size, member_count: Size, policy: Policy) -> Season {
  var odd = random_season(seed, talk_count, member_count), rng = random.new(~seed)
  odd.policy = policy
  for edit each_member in odd.members {
    each_member.service_months = Months.units([0, 0, 1, 120_000][rng.below(4)])
    each_member.past_talks = List.filled(rng.below(3), day([2_000_000, 0, -1, -400][rng.below(4)]))
    if rng.below(2) == 0 { each_member.available = [days(0, 365)] }
  }

  for edit institute in odd.institutes {
    if rng.below(8) == 0 { institute.membership = u32.max_value() }
  }

  if has_a_head_count(odd) { count_the_rest(edit odd) }
  odd
}

// What has happened to a drawn season since it was first planned.
pub type Situation =
  | fresh
  | with_declines
  | with_invitations
  | started_uninvited  // Talks may have started, with nobody invited to any.
  | mid_season         // There are declines and invitations, and talks may have been given.
  | late_season        // Talks may have been missed as well.

pub fn in_situation(
  take season: Season,
  situation: Situation,
  seed: u64,
  needs_notice: Bool = false,
) -> Season {
  match situation {
    :fresh => {}
    :with_declines => add_declines(edit season, seed)
    :with_invitations => add_invitations(edit season, seed)
    :started_uninvited => season.as_of = day(Int(seed % 8))
    :mid_season => season = mid_season(season, seed)
    :late_season => season = late_season(season, seed)
  }

  if needs_notice { add_notice(edit season, seed) }
  season
}

// Has each member decline about one talk in five.
fn add_declines(edit season: Season, seed: u64) {
  var rng = random.new(seed +% 1)
  for edit each_member in season.members {
    each_member.declined = season.talks.filter(_ => rng.below(5) == 0).map(chosen => chosen.name)
  }
}

// Invites different members to most of the talks, usually one who could give it.
fn add_invitations(edit season: Season, seed: u64) {
  var rng = random.new(seed +% 2), free = copy season.members
  rng.shuffle(edit free)
  for edit each_talk in season.talks {
    must_stand = rng.below(5) > 0
    at = free.find_where(candidate => candidate.can_give(each_talk) or not must_stand) else continue
    if rng.below(4) > 0 { each_talk.invited = free.remove(at).name }
  }
}

// A season with declines and invitations, in which some talks may have been given. `as_of` stops
// at the first talk with no standing invitation, so that all such talks are still open. They're
// what makes the solver move speakers, and `late_season` has fewer of them left.
fn mid_season(take season: Season, seed: u64) -> Season {
  add_declines(edit season, seed)
  add_invitations(edit season, seed)

  var today = day(Int(seed % 8))
  for each_talk in season.talks {
    stands = season.members.any(who => each_talk.invites(who) and who.can_give(each_talk))
    if not stands and each_talk.dates.from < today { today = each_talk.dates.from }
  }

  season.as_of = today
  season
}

// A season with declines and invitations, on any of its days. Each talk that has started was given,
// has nobody invited, or was declined by its invited member, who may lack its topic or dates too.
fn late_season(take season: Season, seed: u64) -> Season {
  add_declines(edit season, seed)
  add_invitations(edit season, seed)

  var rng = random.new(seed +% 4)
  season.as_of = day(rng.below(9))
  for each_talk in season.talks {
    if each_talk.dates.from >= season.as_of { continue }
    edit invited = season.members.first_where(who => each_talk.invites(who)) else continue
    if not invited.can_give(each_talk) or rng.below(3) == 0 {
      invited.declined.push(each_talk.name)
    }
  }

  season
}

// Has about half of the members need notice, often within a day of what some talk gives them.
fn add_notice(edit season: Season, seed: u64) {
  var rng = random.new(seed +% 3)
  for edit each_member in season.members {
    if rng.below(2) == 0 {
      each_member.notice_days = u16([1, 2, 3, 5, 7, 65_535][rng.below(6)])
    }
  }
}
