// Short ways for tests to build the parts of a season.
import time { Date }
import ./dates { Period }
import ./season { Institute, Member, Name, Season, Talk }

// Day 0 is 1 March 2027.
pub fn day(number: Int) -> Date {
  Date.of(2027, 3, 1)?.plus_days(number) else panic("a test's days are in the calendar")
}

pub fn days(from: Int, to: Int) -> Period { Period { from: day(from), to: day(to) } }

pub fn talk(name: Name, topic: Name = "higgs") -> Talk { Talk { name, topic, dates: days(10, 12) } }

// A senior member with nothing for or against them, who is free all year.
pub fn member(name: Name, institute: Name = "CERN", take topics: List<Name> = ["higgs"]) -> Member {
  Member { name, institute, stage: :senior, topics, available: [days(0, 365)] }
}

// Declares just the topics and institutes that are mentioned.
pub fn season_of(take talks: List<Talk>, take members: List<Member>) -> Season {
  var topics = List<Name>(), institutes = List<Institute>()
  for each_talk in talks { topics.push_unique(each_talk.topic) }
  for each_member in members {
    for topic in each_member.topics { topics.push_unique(topic) }
    institutes.push_unique(Institute { name: each_member.institute })
  }

  Season { as_of: day(0), topics, institutes, talks, members }
}
