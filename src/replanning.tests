// Plays a committee that follows README.md's steps for planning again. Keep the two in step.
import json
import random
import ./planner
import ./report
import ./samples { add_invitations, add_notice, late_season, random_season }
import ./season { Name, Season }

const example: [u8] = embed "../examples/season.json"

// Plans, writes and records the answers, until the plan changes no talk. `accepts` gives a member's
// answer when they're asked for a talk, by their positions.
fn follow_the_steps(edit season: Season, accepts: fn(Int, Int) -> Bool) {
  loop {
    changed = report.describe(season, planner.assign(season)).changes
    if changed.is_empty() { return }
    for row in changed {
      what = season.talks.find_where(talk => talk.name == row.talk) else panic("it's declared")
      season.talks[what].invited = none
      who = season.members.find_where(member => row.now == member.name) else continue
      season.talks[what].invited = season.members[who].name
      if not accepts(who, what) { season.members[who].declined.push(season.talks[what].name) }
    }
  }
}

test "a speaker who won't move keeps their talk, and one who will hands it on" {
  (will_move, invited): (Bool, List<Name?>) = each(
    (false, ["Ada Okafor", none, "Chen Wei", none]),
    (true, ["Emi Sato", "Ada Okafor", "Chen Wei", none]),
  )

  var season = json.decode_strict<Season>(example)
  season.talks[0].invited = "Ada Okafor"
  season.talks[2].invited = "Chen Wei"
  follow_the_steps(edit season, (who, what) => will_move or (who, what) != (0, 1))
  expect season.talks.map(talk => talk.invited) == invited
}

test "nobody whose invitation stands ends up without a talk that they accept" {
  is_late = each(false, true)
  for seed in 0..300 {
    var season = random_season(u64(seed), 10, 12), rng = random.new(~u64(seed))
    if is_late {
      season = late_season(season, u64(seed))
      add_notice(edit season, u64(seed))
    } else {
      add_invitations(edit season, u64(seed))
    }

    // Each member accepts the talk that they were invited to, and about half of the others.
    before = copy season
    accepts = before.members.map(member => {
      before.talks.map(talk => talk.invites(member) or rng.below(2) == 0)
    })

    follow_the_steps(edit season, (who, what) => accepts[who][what])
    speakers = planner.assign(season).speakers
    for who, member in before.members {
      if before.talks.any(talk => talk.invites(member) and member.can_give(talk)) {
        expect speakers.find(who) is some(what) and accepts[who][what]
      }
    }
  }
}
