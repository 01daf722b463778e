// The rules that a choice of speakers has to keep, and the checks that the solver's answer must
// pass.
//
// `speakers` has an item for each of the season's talks: the position of its speaker among the
// season's members, or none if the talk is empty.
import ./eligibility { Eligibility, is_eligible }
import ./season { Season }

// Each talk has one eligible speaker or none, and nobody speaks twice.
pub spec fn is_allowed(season: Season, speakers: [Size?]) -> Bool {
  speakers.size == season.talks.size and every talk, speaker in speakers {
    if speaker is some(member) {
      is_eligible(season, member, talk) and every other in 0..speakers.size {
        if speakers[other] == speaker { other == talk }
      }
    }
  }
}

pub spec fn filled_count(speakers: [Size?]) -> Int {
  speakers.count(speaker => speaker is not none)
}

// The `contested` talks show that no more can be filled: they include each empty talk, and everyone
// who's eligible for one of them already gives one of them.
pub spec fn is_bottleneck(season: Season, speakers: [Size?], contested: [Bool]) -> Bool {
  contested.size == speakers.size and every talk, speaker in speakers {
    if contested[talk] {
      every member in 0..season.members.size {
        if is_eligible(season, member, talk) { gives_one_of(speakers, contested, member) }
      }
    } else {
      speaker is not none
    }
  }
}

spec fn gives_one_of(speakers: [Size?], contested: [Bool], member: Int) -> Bool {
  any talk in 0..min(speakers.size, contested.size) {
    contested[talk] and speakers[talk] is some(speaker) and speaker == member
  }
}

// Whether the speakers are allowed, and `contested` shows that they fill as many talks as any
// could.
pub fn confirms_allowed_and_fullest(season: Season, speakers: [Size?], contested: [Bool]) -> Bool {
  claim if result {
    is_allowed(season, speakers) and is_bottleneck(season, speakers, contested)
  }

  if speakers.size != season.talks.size or contested.size != speakers.size { return false }

  rule = Eligibility(season)
  var talk_of = Map<Int, Size>()
  for talk, speaker in speakers {
    invariant every member, given in talk_of {
      given < talk
        and speakers[given] is some(who)
        and who == member
        and is_eligible(season, member, given)
    }

    invariant every done in 0..talk {
      if speakers[done] is some(member) { talk_of.get(member) == done } else { contested[done] }
    }

    if speaker is some(member) {
      if member >= season.members.size or talk_of.has(member) { return false }
      if not rule.is_eligible(season, member, talk) { return false }
      talk_of[member] = talk
    } else if not contested[talk] {
      return false
    }
  }

  for member in 0..season.members.size {
    invariant every done in 0..member {
      every talk in 0..contested.size {
        if contested[talk] and is_eligible(season, done, talk) {
          gives_one_of(speakers, contested, done)
        }
      }
    }

    if talk_of.get(member) is some(given) and contested[given] { continue }
    for talk in 0..contested.size {
      invariant every done in 0..talk {
        not (contested[done] and is_eligible(season, member, done))
      }

      if contested[talk] and rule.is_eligible(season, member, talk) { return false }
    }
  }

  true
}

// Hall's argument. Map each talk that `other` fills to one that `speakers` fills: a contested talk
// to the one that its speaker has in `speakers`, and any other to itself. No two have the same
// image.
pub proof fn bottleneck_limits(
  season: Season,
  speakers: [Size?],
  contested: [Bool],
  other: [Size?],
) {
  require is_allowed(season, speakers), is_bottleneck(season, speakers, contested)
  require is_allowed(season, other)

  claim filled_count(other) <= filled_count(speakers)

  prove every talk in filled_talks(other) {
    0 <= image(speakers, contested, other, talk) < speakers.size
      and speakers[image(speakers, contested, other, talk)] is not none
      and contested[image(speakers, contested, other, talk)] == contested[talk]
      and if contested[talk] {
        speakers[image(speakers, contested, other, talk)] == other[talk]
      }
  }

  pigeonhole(
    filled_talks(other),
    talk => image(speakers, contested, other, talk),
    filled_talks(speakers),
  )
}

spec fn image(speakers: [Size?], contested: [Bool], other: [Size?], talk: Int) -> Int {
  if not (0 <= talk < min(contested.size, other.size) and contested[talk]) { return talk }
  speakers.find_where(speaker => speaker == other[talk]) else talk
}

spec fn filled_talks(speakers: [Size?]) -> [Int] {
  claim result.size == filled_count(speakers)
  claim every talk in result { 0 <= talk < speakers.size and speakers[talk] is not none }
  claim every talk, speaker in speakers {
    if speaker is not none { result.has(talk) }
  }

  claim result.all_distinct(talk => talk)

  last = speakers.last() else return []
  filled_talks(speakers[..speakers.size - 1]) + if last is none { [] } else { [speakers.size - 1] }
}
