// Short ways for tests to build the parts of a season.
import time { Date }
import ./dates { Period }
import ./season { Member, Name, Talk }

// Day 0 is 1 March 2027.
pub fn day(number: Int) -> Date {
  Date.of(2027, 3, 1)?.plus_days(number) else panic("a test's days are in the calendar")
}

pub fn days(from: Int, to: Int) -> Period { Period { from: day(from), to: day(to) } }

pub fn talk(name: Name, topic: Name = "higgs") -> Talk { Talk { name, topic, dates: days(10, 12) } }

// A senior member with nothing for or against them, who is free all year.
pub fn member(name: Name, institute: Name = "CERN", take topics: List<Name> = ["higgs"]) -> Member {
  Member { name, institute, stage: :senior, topics, available: [days(0, 365)] }
}
