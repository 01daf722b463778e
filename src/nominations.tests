import json
import ./samples { day, days, invitation, member, season_of, talk }
import ./season { Name }

fn nominee(name: Name, take nominated_for: List<Name>) -> Member {
  Member { ..member(name), nominated_for }
}

fn lines(season: Season) -> List<Text> {
  unusable(season).map(row => "{row.member}, {row.talk}: {row.reason}")
}

test "the reason is the topic, the dates or both" {
  ann = Member { ..nominee("Ann", ["A"]), topics: ["top"] }
  bo = Member { ..nominee("Bo", ["A"]), available: [days(0, 11)] }
  cy = Member { ..nominee("Cy", ["A"]), topics: [], available: [] }
  expect lines(season_of([talk("A")], [ann, bo, cy]))
    == ["Ann, A: topic", "Bo, A: dates", "Cy, A: topic and dates"]
}

test "periods that touch cover a talk, and a gap of one day doesn't" {
  ann = Member { ..nominee("Ann", ["A"]), available: [days(11, 12), days(10, 10)] }
  bo = Member { ..nominee("Bo", ["A"]), available: [days(10, 10), days(12, 12)] }
  expect lines(season_of([talk("A")], [ann, bo])) == ["Bo, A: dates"]
}

test "nobody is listed who could give the talk, or wasn't nominated for it" {
  members = [nominee("Ann", ["A"]), nominee("Bo", ["A"]), member("Cy", topics: [])]
  expect lines(season_of([talk("A"), talk("B", "top")], members)) == []
  expect lines(season_of([], [])) == []
}

test "each is listed once, in the season's order of talks and then of members" {
  members = [nominee("Zoë", ["A", "B", "A"]), nominee("Ann", ["A", "B"])]
  expect lines(season_of([talk("B", "top"), talk("A", "top")], members))
    == ["Zoë, B: topic", "Ann, B: topic", "Zoë, A: topic", "Ann, A: topic"]
}

test "a decline replaces any other reason, for that talk alone" {
  ann = Member { ..nominee("Ann", ["A", "B"]), declined: ["A"] }
  bo = Member { ..nominee("Bo", ["A", "B"]), topics: [], available: [], declined: ["A", "A"] }
  expect lines(season_of([talk("A"), talk("B")], [ann, bo]))
    == ["Ann, A: declined", "Bo, A: declined", "Bo, B: topic and dates"]
}

test "notice is the reason only if there's no other" {
  slow = Member { ..nominee("Ann", ["A"]), notice_days: 11 }
  members = [
    slow,
    Member { ..slow, name: "Bo", notice_days: 10 },
    Member { ..slow, name: "Cy", topics: [] },
    Member { ..slow, name: "Di", available: [] },
    Member { ..slow, name: "Ed", topics: [], available: [] },
    Member { ..slow, name: "Flo", declined: ["A"] },
  ]

  expect lines(season_of([talk("A")], members)) == [
    "Ann, A: notice",
    "Cy, A: topic",
    "Di, A: dates",
    "Ed, A: topic and dates",
    "Flo, A: declined",
  ]
}

test "notice isn't held against a talk's invited member, before or after it has been given" {
  members = [nominee("Ann", ["A", "B"]), nominee("Bo", ["A", "B"])]
  var season = season_of([invitation("A", "Ann"), invitation("B", "Bo")], members)
  season.talks[1].dates = days(12, 12)
  season.as_of = day(each(0, 11))
  season.members[0].notice_days = 13
  expect lines(season) == ["Ann, B: notice"]
}

test "notice is listed up to a talk's first day, and only the other reasons after that" {
  ann = Member { ..nominee("Ann", ["A"]), notice_days: 1 }
  var season = season_of([talk("A")], [ann, Member { ..ann, name: "Bo", topics: [] }])
  season.as_of = day(10)
  expect lines(season) == ["Ann, A: notice", "Bo, A: topic"]
  expect json.encode(unusable(season)[0].reason) == `"notice"`
  season.as_of = day(each(11, 2_000_000))
  expect lines(season) == ["Bo, A: topic"]
}
