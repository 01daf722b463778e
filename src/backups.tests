import ./planner
import ./samples { member, season_of, talk }
import ./season { Member }

test "a backup from the speaker's own institute takes over its talk, and isn't a further one" {
  ann = Member { ..member("Ann"), service_months: 12 }
  bo = Member { ..member("Bo"), service_months: 1 }
  members = [ann, member("Cy", "DESY"), bo, member("Di", "DESY", [])]
  plan = planner.assign(season_of([talk("A")], members))
  expect plan.speakers == [0] and plan.backups == [[2, 1]]
}

test "speakers don't back each other up, but one member may back up two talks" {
  ann = Member { ..member("Ann"), service_months: 1 }
  bo = Member { ..member("Bo"), service_months: 1 }
  expect planner.assign(season_of([talk("A"), talk("B")], [ann, bo, member("Cy")])).backups
    == [[2], [2]]
}

test "the list stops at the policy's limit, or when nobody else could step in" {
  members = List.filled_by(4, index => Member { ..member("{index}"), job_hunting: index == 0 })
  var four = season_of([talk("A")], members)
  for (limit, listed) in [(0, 0), (2, 2), (3, 3), (65_535, 3)] {
    four.policy.backups = u16(limit)
    backups = planner.assign(four).backups[0]
    expect backups.size == listed and Set.of(backups).size == listed and not backups.has(0)
  }
}

test "tied backups are in the same order however they're listed" {
  members = List.filled_by(6, index => member("{index}"))
  forward = planner.assign(season_of([talk("A")], members)).backups[0]
  backward = planner.assign(season_of([talk("A")], members.reversed())).backups[0]
  expect forward == backward.map(index => 5 - index)
}
