// Ranks the members who could step in if a speaker withdraws.
import ./eligibility { Eligibility, is_eligible }
import ./lottery
import ./replacements { Tally, total_with }
import ./scoring
import ./season { Season }
import ./shares { Share }

// Each talk's backups are eligible for it, and have no talk of their own.
pub spec fn are_allowed(season: Season, speakers: [Size?], backups: [List<Size>]) -> Bool {
  backups.size == season.talks.size and every talk, members in backups {
    every member in members {
      is_eligible(season, member, talk) and not speakers.has(member)
    }
  }
}

pub spec fn are_best(
  season: Season,
  shares: [Share],
  speakers: [Size?],
  backups: [List<Size>],
) -> Bool {
  every talk, members in backups { are_best_for(season, shares, speakers, talk, members) }
}

// The list has nobody twice, and is in order. A member who could step in is only left out if the
// list is full, and nobody on it is a worse replacement.
spec fn are_best_for(
  season: Season,
  shares: [Share],
  speakers: [Size?],
  talk: Int,
  listed: [Size],
) -> Bool {
  listed.size <= season.policy.backups
    and listed.all_distinct(member => member)
    and listed.sorted(
      (a, b) => total_with(season, shares, speakers, talk, a)
        > total_with(season, shares, speakers, talk, b)
    )
    and every member in 0..season.members.size {
      if is_eligible(season, member, talk) and not speakers.has(member) and not listed.has(member) {
        listed.size == season.policy.backups and every backup in listed {
          total_with(season, shares, speakers, talk, backup)
            >= total_with(season, shares, speakers, talk, member)
        }
      }
    }
}

// Returns each talk's backups, best first. The best is the one who would leave the highest total if
// they replaced the speaker, and nothing else changed. The season has to be valid.
pub fn choose(season: Season, speakers: [Size?], shares: [Share]) -> List<List<Size>> {
  proved require season.has_distinct_institutes(), shares.size == season.institutes.size

  claim are_allowed(season, speakers, result)
  claim are_best(season, shares, speakers, result)

  rule = Eligibility(season)
  tally = Tally(season, speakers)
  by_lot = lottery.draw(season.members.map(member => member.name), season.as_of).items
  free = by_lot.filter(member => not speakers.has(member))

  var backups = List<List<Size>>()
  for talk in 0..season.talks.size {
    invariant backups.size == talk

    invariant are_best(season, shares, speakers, backups)

    found = candidates(season, rule, speakers, shares, tally, free, talk)
    spec eligible = found
    best = best_few(found, season.policy.backups)
    listed = best.map(candidate => candidate.member)
    spec emptied = total_with(season, shares, speakers, talk, none)
    prove every at, member in listed {
      total_with(season, shares, speakers, talk, member) == emptied + best[at].worth
    }

    prove every candidate in eligible {
      listed.has(candidate.member)
        or (listed.size == season.policy.backups and every backup in listed {
          total_with(season, shares, speakers, talk, backup)
            >= total_with(season, shares, speakers, talk, candidate.member)
        })
    }

    prove every member in 0..season.members.size {
      if not speakers.has(member) { free.has(member) }
    }

    backups.push(listed)
  }

  backups
}

// `worth` is what the member would add to the total, if the talk were empty.
type Candidate { member: Size, worth: Int } where worth > Int.min_value()  // It can be negated.

// Those of the `free` members who are eligible for the talk, in the same order.
fn candidates(
  season: Season,
  rule: Eligibility,
  speakers: [Size?],
  shares: [Share],
  tally: Tally,
  free: [Size],
  talk: Size,
) -> List<Candidate> {
  proved require shares.size == season.institutes.size, talk < season.talks.size
  proved require rule.is_of(season), tally.is_of(season, speakers)
  proved require free.all_distinct(member => member)

  claim result.all_distinct(candidate => candidate.member)
  claim every member in free {
    if is_eligible(season, member, talk) {
      any candidate in result { candidate.member == member }
    }
  }

  claim every candidate in result {
    free.has(candidate.member)
      and is_eligible(season, candidate.member, talk)
      and candidate.worth
        == total_with(season, shares, speakers, talk, candidate.member)
          - total_with(season, shares, speakers, talk, none)
  }

  var found = List<Candidate>()
  for at, member in free {
    invariant every candidate in found {
      any done in 0..at { free[done] == candidate.member }
    }

    if not rule.is_eligible(season, member, talk) { continue }
    points =
      scoring.score(season.members[member], season.talks[talk], season.policy, season.as_of).total()
    worth = tally.worth(season, shares, speakers, talk, member, points)
    found.push(Candidate { member, worth })
  }

  found
}

// Returns the best `count` candidates, best first. Those who tie stay in their order.
fn best_few(take found: List<Candidate>, count: Size) -> List<Candidate> {
  claim result.size <= count, result.sorted((a, b) => a.worth > b.worth)
  claim every candidate in result { (old found).has(candidate) }
  claim if (old found).all_distinct(candidate => candidate.member) {
    result.all_distinct(candidate => candidate.member)
  }

  claim every candidate in old found {
    result.has(candidate)
      or (result.size == count and every better in result { better.worth >= candidate.worth })
  }

  found.sort_by_int(candidate => -candidate.worth)
  found.truncate(count)
  found
}
