// Compares the planner with a slow model, which calls none of its code.
import time
import ./planner
import ./report
import ./samples { Situation, in_situation, odd_season, random_season }
import ./season { Policy, Season }

fn is_eligible(season: Season, who: Int, what: Int) -> Bool {
  season.members[who].topics.has(season.talks[what].topic)
    and is_available(season, who, what)
    and not season.members[who].declined.has(season.talks[what].name)
    and is_in_time(season, who, what)
    and fits_the_started_talks(season, who, what)
}

// A letter that's sent on `as_of` leaves the member enough days, or they already have one.
fn is_in_time(season: Season, who: Int, what: Int) -> Bool {
  member = season.members[who]
  talk = season.talks[what]
  if member.notice_days == 0 or talk.invited == member.name { return true }
  ready = season.as_of.plus_days(member.notice_days) else return false
  ready <= talk.dates.from
}

// A talk that has started is only for its invited member. Unless they declined it, they gave it,
// and get no other.
fn fits_the_started_talks(season: Season, who: Int, what: Int) -> Bool {
  member = season.members[who]
  if season.talks[what].dates.from < season.as_of {
    return season.talks[what].invited == member.name
  }

  not season.talks.any(talk => {
    talk.dates.from < season.as_of
      and talk.invited == member.name
      and not member.declined.has(talk.name)
  })
}

fn is_available(season: Season, who: Int, what: Int) -> Bool {
  talk = season.talks[what]
  talk.dates.from.through(talk.dates.to).all(day => {
    season.members[who].available.any(period => period.from <= day and day <= period.to)
  })
}

fn points(season: Season, who: Int, what: Int) -> Int {
  member = season.members[who]
  policy = season.policy
  var total = Int([policy.student, policy.postdoc, policy.senior][Int(member.stage)])
  total += member.service_months.units * policy.service_month / 100
  if member.job_hunting { total += policy.job_hunting }
  if member.nominated_for.has(season.talks[what].name) { total += policy.nomination }
  for given in member.past_talks {
    var weight = Int(policy.past_talk), age = max(time.days_between(given, season.as_of), 0)
    while age >= policy.half_life_days {
      weight /= 2
      age -= policy.half_life_days
    }

    total -= weight - weight.ceil_div(2) * age / policy.half_life_days
  }

  total
}

fn institute_cost(season: Season, institute: Str, nth: Int, filled: Int) -> Int {
  var own = 0, everyone = 0
  for candidate in season.institutes {
    var size = season.members.count(member => member.institute == candidate.name)
    if candidate.membership is some(count) { size = count }
    everyone += size
    if candidate.name == institute { own = size }
  }

  hundredths =
    (100 * filled).mul_div(own, everyone, :half_even) else panic("a test's share is small")
  season.policy.institute_step * nth - season.policy.institute_step * hundredths / 100
}

// The number of talks that are filled, and then the points less the costs.
pub fn worth(season: Season, speakers: [Size?]) -> (Int, Int) {
  filled = speakers.count(speaker => speaker is not none)
  var total = 0, seen = List<Text>()
  for talk, speaker in speakers {
    member = speaker else continue
    institute = season.members[member].institute
    seen.push(institute)
    nth = seen.count(earlier => earlier == institute)
    total += points(season, member, talk) - institute_cost(season, institute, nth, filled)
  }

  (filled, total)
}

pub fn kept(season: Season, speakers: [Size?]) -> Int {
  var count = 0
  for talk, speaker in speakers {
    member = speaker else continue
    if season.talks[talk].invited == season.members[member].name { count += 1 }
  }

  count
}

// A better plan has a higher rank.
pub fn rank(season: Season, speakers: [Size?]) -> (Int, Int, Int) {
  (filled, total) = worth(season, speakers)
  (filled, kept(season, speakers), total)
}

pub fn all_plans(season: Season) -> List<List<Size?>> {
  var plans: List<List<Size?>> = [[]]
  for talk in 0..season.talks.size {
    var longer = List<List<Size?>>()
    for plan in plans {
      longer.push(plan + [none])
      for member in 0..season.members.size {
        if is_eligible(season, member, talk) and not plan.has(member) {
          longer.push(plan + [member])
        }
      }
    }

    plans = longer
  }

  plans
}

fn expect_best(small: Season) {
  plans = all_plans(small)
  speakers = planner.assign(small).speakers
  expect plans.has(speakers)
  expect rank(small, speakers) == plans.map(plan => rank(small, plan)).max()
}

test "a small season's plan fills the most, then keeps the most, then has the best total" {
  situation = each(Situation.all)
  needs_notice = each(false, true)
  for seed in 0..1500 {
    small = random_season(u64(seed), seed % 7, seed % 9)
    expect_best(in_situation(small, situation, u64(seed), needs_notice))
  }
}

test "a small season gets the best plan under any policy" (seed: u64, policy: Policy) {
  small = odd_season(seed, each(3, 4), each(3, 6), policy)
  expect_best(in_situation(small, each(Situation.fresh, :mid_season), seed))
}

// Looks, by Bellman-Ford, for a chain of steps that fills as many talks and costs less. Each
// step is an edge from one node to another, with its cost. An invitation is worth more than all
// the points of a test's season.
fn can_be_improved(season: Season, speakers: [Size?]) -> Bool {
  first_member = season.talks.size
  first_institute = first_member + season.members.size
  source = first_institute + season.institutes.size
  sink = source + 1
  filled = speakers.count(speaker => speaker is not none)

  var edges = List<(Int, Int, Int)>()
  for talk, speaker in speakers {
    edges.push(if speaker is none { (source, talk, 0) } else { (talk, source, 0) })
    for member in 0..season.members.size {
      is_invited = season.talks[talk].invited == season.members[member].name
      bonus = if is_invited { 1_000_000_000_000 } else { 0 }
      if speaker == member {
        edges.push((first_member + member, talk, points(season, member, talk) + bonus))
      } else if is_eligible(season, member, talk) {
        edges.push((talk, first_member + member, -points(season, member, talk) - bonus))
      }
    }
  }

  for index, institute in season.institutes {
    node = first_institute + index
    var held = 0
    for who, member in season.members {
      if member.institute != institute.name { continue }
      if speakers.has(who) {
        held += 1
        edges.push((node, first_member + who, 0))
      } else {
        edges.push((first_member + who, node, 0))
      }
    }

    edges.push((node, sink, institute_cost(season, institute.name, held + 1, filled)))
    edges.push((sink, node, -institute_cost(season, institute.name, held, filled)))
  }

  var distances = List.filled(sink + 1, 0)
  for _ in 0..=sink {
    before = copy distances
    for (from, to, cost) in edges { distances[to] = min(distances[to], distances[from] + cost) }
    if distances == before { return false }
  }

  true
}

// The planner panics if its answer fails a check, so this also tests that it finds the evidence.
fn expect_no_improvement(season: Season) {
  expect not can_be_improved(season, planner.assign(season).speakers)
}

test "a larger season's first plan can't be improved, under any policy" (
  seed: u64,
  policy: Policy,
) {
  expect_no_improvement(odd_season(seed, 12, each(10, 40), policy))
}

test "a larger season's plan in mid-season can't be improved, under any policy" (
  seed: u64,
  policy: Policy,
) {
  odd = odd_season(seed, 12, each(10, 14, 40), policy)
  expect_no_improvement(in_situation(odd, :mid_season, seed))
}

test "a real-sized season's plan can't be improved, even if speakers are scarce" {
  seed = u64(each(0..5))
  real = random_season(seed, 40, each(45, 400))
  needs_notice = each(false, true)
  expect_no_improvement(in_situation(real, each(Situation.all), seed, needs_notice))
}

test "the search for an improvement finds one in just the plans that aren't best" {
  for seed in 0..30 {
    small = random_season(u64(seed), 3, 6)
    best = worth(small, planner.assign(small).speakers)
    for plan in all_plans(small) {
      if worth(small, plan).0 == best.0 {
        expect can_be_improved(small, plan) == (worth(small, plan) != best)
      }
    }
  }
}

test "the backups are the free members who would make the best replacements, in order" {
  situation = each(Situation.all)
  needs_notice = each(false, true)
  for seed in 0..200 {
    var small =
      in_situation(random_season(u64(seed), 5, seed % 25), situation, u64(seed), needs_notice)
    small.policy.backups = u16(seed % 4)
    plan = planner.assign(small)
    for talk, backups in plan.backups {
      free = List<Size>.filled_by(small.members.size, member => member).filter(member => {
        is_eligible(small, member, talk) and not plan.speakers.has(member)
      })

      best = free.map(member => worth_with(small, plan.speakers, talk, member)).sorted().reversed()
      expect backups.map(member => worth_with(small, plan.speakers, talk, member))
        == best.first_items(small.policy.backups)
      expect backups.all(member => free.has(member)) and Set.of(backups).size == backups.size
    }
  }
}

fn worth_with(season: Season, take speakers: List<Size?>, talk: Int, replacement: Size) -> Int {
  speakers[talk] = replacement
  worth(season, speakers).1
}

// Goes through the nominations as they were entered, and sorts them afterward.
fn unusable_nominations(season: Season) -> List<(Text, Text, Text)> {
  var found = List<(Int, Int, Text)>()
  for who, member in season.members {
    for name in member.nominated_for {
      what = season.talks.find_where(talk => talk.name == name) else panic("the talk is declared")
      var faults = List<Text>()
      if not member.topics.has(season.talks[what].topic) { faults.push("topic") }
      if not is_available(season, who, what) { faults.push("dates") }
      if member.declined.has(name) { faults = ["declined"] }
      is_to_come = season.talks[what].dates.from >= season.as_of
      if faults.is_empty() and is_to_come and not is_in_time(season, who, what) {
        faults = ["notice"]
      }

      if not faults.is_empty() { found.push_unique((what, who, faults.join(" and "))) }
    }
  }

  found.sorted().map(((what, who, why)) => (season.members[who].name, season.talks[what].name, why))
}

test "the report lists just the nominations that can't be used" (seed: u64) {
  var drawn = random_season(seed, each(2, 12), 30)
  drawn = in_situation(drawn, each(Situation.all), seed, needs_notice: each(false, true))
  for edit member in drawn.members {
    member.nominated_for = member.nominated_for.reversed() + member.nominated_for
  }

  listed = report.describe(drawn, planner.assign(drawn)).unusable_nominations
  expect listed.map(row => (row.member, row.talk, "{row.reason}")) == unusable_nominations(drawn)
}
