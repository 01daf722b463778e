// Plays a committee that follows README.md's steps for planning again. Keep the two in step.
import json
import random
import ./planner
import ./report
import ./samples { Situation, in_situation, invitation, member, random_season, season_of, talk }
import ./season { Name, Season }

const example: [u8] = embed "../examples/season.json"

// Plans, writes and records the answers, until the plan changes no talk. `accepts` gives a member's
// answer when they're asked for a talk, by their positions.
fn follow_the_steps(edit season: Season, accepts: fn(Int, Int) -> Bool) {
  loop {
    changed = report.describe(season, planner.assign(season)).changes
    if changed.is_empty() { return }
    for row in changed {
      // The talk is left alone until its moved speaker has accepted their new one.
      if row.why is :moved { continue }

      what = position_of(season, row.talk)
      season.talks[what].invited = none
      who = season.members.find_where(member => row.now == member.name) else continue
      has_accepted = accepts(who, what)
      if not has_accepted { season.members[who].declined.push(season.talks[what].name) }
      if changed.first_where(other => other.why is :moved and other.was == row.now) is some(move) {
        if not has_accepted { continue }
        season.talks[position_of(season, move.talk)].invited = none
      }

      season.talks[what].invited = season.members[who].name
    }
  }
}

fn position_of(season: Season, name: Str) -> Size {
  season.talks.find_where(talk => talk.name == name) else panic("the talk is declared")
}

test "a speaker who won't move keeps their talk, and one who will hands it on" {
  (will_move, invited): (Bool, List<Name?>) = each(
    (false, ["Ada Okafor", none, "Chen Wei", none]),
    (true, ["Emi Sato", "Ada Okafor", "Chen Wei", none]),
  )

  var season = json.decode_strict<Season>(example)
  season.talks[0].invited = "Ada Okafor"
  season.talks[2].invited = "Chen Wei"
  follow_the_steps(edit season, (who, what) => will_move or (who, what) != (0, 1))
  expect season.talks.map(talk => talk.invited) == invited
}

test "in a chain of moves, each speaker is asked once the talk that they'd move to is free" {
  (refuser, invited): (Int, List<Name?>) =
    each((0, [none, "Ann", "Bo"]), (1, ["Ann", none, "Bo"]), (2, ["Ann", "Bo", none]))

  talks = [talk("A", "a"), invitation("B", "Ann", "b"), invitation("C", "Bo", "c")]
  var season = season_of(talks, [
    member("Ann", topics: ["a", "b"]),
    member("Bo", topics: ["b", "c"]),
    member("Cy", topics: ["c"]),
  ])

  follow_the_steps(edit season, (who, _) => who != refuser)
  expect season.talks.map(talk => talk.invited) == invited
}

test "nobody whose invitation stands ends up without a talk that they accept" {
  (situation, needs_notice) =
    each((Situation.with_invitations, false), (Situation.late_season, true))
  for seed in 0..300 {
    var season = in_situation(random_season(u64(seed), 10, 12), situation, u64(seed), needs_notice)
    var rng = random.new(~u64(seed))

    // Each member accepts the talk that they were invited to, and about half of the others.
    before = copy season
    accepts = before.members.map(member => {
      before.talks.map(talk => talk.invites(member) or rng.below(2) == 0)
    })

    follow_the_steps(edit season, (who, what) => accepts[who][what])
    speakers = planner.assign(season).speakers
    for who, member in before.members {
      if before.talks.any(talk => talk.invites(member) and member.can_give(talk)) {
        expect speakers.find(who) is some(what) and accepts[who][what]
      }
    }
  }
}
