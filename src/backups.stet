// Ranks the members who could step in if a speaker withdraws.
import ./guarantees { may_give }
import ./lottery
import ./scoring
import ./season { Season }
import ./shares { Share }

// Each talk's backups are eligible for it, and have no talk of their own.
pub spec fn are_allowed(season: Season, speakers: [Size?], backups: [List<Size>]) -> Bool {
  backups.size == season.talks.size and every talk, members in backups {
    every member in members { may_give(season, member, talk) and not speakers.has(member) }
  }
}

// Returns each talk's backups, best first. The best is the one who would leave the highest total if
// they replaced the speaker, and nothing else changed. The season has to be valid.
pub fn choose(season: Season, speakers: [Size?], shares: [Share]) -> List<List<Size>> {
  claim are_allowed(season, speakers, result)

  homes = season.institute_of_each_member()
  held = season.talks_of_each_institute(speakers)
  by_lot = lottery.draw(season.members.map(member => member.name), season.as_of).items
  free = by_lot.filter(member => not speakers.has(member))

  var backups = List<List<Size>>()
  for index, talk in season.talks {
    invariant backups.size == index
    invariant every done, members in backups {
      every member in members { may_give(season, member, done) and not speakers.has(member) }
    }

    vacated = speakers[index].map(speaker => homes[speaker])
    var ranked = free.filter(member => season.members[member].can_give(talk)).map(member => {
      home = homes[member]
      nth = if vacated == home { held[home] } else { held[home] + 1 }
      points = scoring.score(season.members[member], talk, season.policy, season.as_of).total()
      Candidate { member, worth: points - shares[home].cost(nth, season.policy.institute_step) }
    })

    ranked.sort_by_int(candidate => -candidate.worth)
    backups.push(ranked.first_items(season.policy.backups).map(candidate => candidate.member))
  }

  backups
}

type Candidate { member: Size, worth: Int }
