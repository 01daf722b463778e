import ./samples { random_season }

test "the report names the plan's members, and its comparison adds up" (seed: u64) {
  mixed = random_season(seed, 12, 30)
  plan = planner.assign(mixed)
  report = describe(mixed, plan)
  for index, slot in report.talks {
    expect slot.talk == "talk {index}"
    expect slot.speaker.map(speaker => speaker.name)
      == plan.speakers[index].map(who => "member {who}")
    expect slot.backups.map(backup => backup.name) == plan.backups[index].map(who => "member {who}")
  }

  filled = plan.speakers.count(speaker => speaker is not none)
  everyone = report.institutes.sum(row => row.membership)
  for index, row in report.institutes {
    listed = mixed.members.count(each_member => each_member.institute == row.institute)
    expect row.membership
      == (mixed.institutes[index].membership.map(count => Int(count)) else listed)
    expect row.talks == report.talks.count(slot => slot.speaker?.institute == row.institute)
    expect 2 * (row.fair_share.units * everyone - 100 * filled * row.membership).abs() <= everyone
  }
}
