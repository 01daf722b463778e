// How the planner settles ties.
import random
import ./planner { Plan, assign, speaker_names }
import ./samples {
  Situation, count_the_rest, day, in_situation, member, odd_season, season_of, talk,
}
import ./season { Member, Policy, Season }

// Four talks, and members from three institutes who differ in nothing else.
fn everyone_ties(member_count: Size) -> Season {
  members = List.filled_by(member_count, index => member("{index}", "{index % 3}"))
  season_of(List.filled_by(4, index => talk("{index}")), members)
}

// Scores differ by whole steps or not at all, so members tie even across institutes.
fn tied_season(seed: u64, member_count: Size) -> Season {
  var tied = odd_season(seed, 6, member_count, Policy { student: 200, nomination: 200 })
  for edit institute in tied.institutes { institute.membership = 100 }
  for edit each_member in tied.members {
    each_member = Member { ..each_member, service_months: 0, job_hunting: false, past_talks: [] }
  }

  tied
}

fn with_speakers_invited(take season: Season, plan: Plan) -> Season {
  for at, speaker in plan.speakers {
    season.talks[at].invited = speaker.map(who => season.members[who].name)
  }

  season
}

fn expect_order_changes_nothing(ordered: Season, seed: u64) {
  var shuffled = copy ordered, rng = random.new(seed)
  rng.shuffle(edit shuffled.talks)
  rng.shuffle(edit shuffled.members)
  rng.shuffle(edit shuffled.institutes)

  before = speaker_names(ordered)
  for index, name in speaker_names(shuffled) {
    expect ordered.talks.find(shuffled.talks[index]) is some(original) and before[original] == name
  }
}

test "the order of the lists changes nothing, even when everyone ties" (seed: u64) {
  expect_order_changes_nothing(everyone_ties(each(3, 9)), seed)
}

test "the order of the lists changes nothing in mid-season" (seed: u64) {
  tied = tied_season(seed, each(6, 25))
  expect_order_changes_nothing(in_situation(tied, :mid_season, seed), seed)
}

test "over many seasons, a tie goes to each member about as often" {
  var tied = season_of([talk("A")], [member("Aaron"), member("Mia"), member("Zhu", "DESY")])
  tied.institutes[1].membership = 2
  count_the_rest(edit tied)
  var wins = Map<Text, Int>()
  for number in 0..600 {
    tied.as_of = day(-number)
    wins.increment(speaker_names(tied)[0])
  }

  expect wins.size == 3 and wins.all((_, count) => 160 <= count <= 240)
}

test "a declined talk goes to its first backup, even in a tie, and nobody else moves" (seed: u64) {
  tied = tied_season(seed, each(8, 25))
  before = in_situation(tied, each(Situation.all), seed, needs_notice: each(false, true))
  plan = assign(before)
  invited = with_speakers_invited(before, plan)
  expect assign(invited) == plan

  for at, speaker in plan.speakers {
    who = speaker else continue
    backup = plan.backups[at].first() else continue
    var after = copy invited, expected = copy plan.speakers
    after.members[who].declined.push(after.talks[at].name)
    expected[at] = backup
    expect assign(after).speakers == expected
  }
}

// The speakers, and each talk's backups.
type Pinned = (List<Size?>, List<List<Size>>)

// Other plans would be as good, but a committee that runs a season again has to get the same one.
test "ties fall as they always have, before and after invitations" {
  (today, first, again) = each<(Int, Pinned, Pinned)>(
    (
      0,
      ([5, 0, 7, 8], [[2, 1], [3, 6], [1, 4], [2, 1]]),
      ([0, 7, 5, 8], [[3, 6], [4, 3], [2, 1], [2, 1]]),
    ),
    (
      10,
      ([2, 3, 8, 7], [[5, 6], [6, 0], [5, 6], [4, 1]]),
      ([0, 3, 8, 7], [[2, 5], [2, 5], [2, 5], [4, 1]]),
    ),
  )

  // The talks start on day 10, so everyone needs no notice, or has just enough.
  var tied = Season { ..everyone_ties(9), as_of: day(today) }
  notice_days = u16(each(0, 10 - today))
  for edit each_member in tied.members { each_member.notice_days = notice_days }
  plan = assign(tied)
  expect (plan.speakers, plan.backups) == first

  tied.talks[0].invited = "0"
  tied.talks[1].invited = "1"
  tied.members[1].declined = ["1"]
  replanned = assign(tied)
  expect (replanned.speakers, replanned.backups) == again
}
