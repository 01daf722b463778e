import ./flows
import ./samples { count_the_rest, day, days, invitation, member, odd_season, season_of, talk }
import ./season { Institute, Member, Months, Name, Policy, Talk }

pub fn speaker_names(season: Season) -> List<Text> {
  assign(season).speakers.map(speaker => {
    if speaker is some(index) { season.members[index].name } else { "nobody" }
  })
}

fn served(name: Name, institute: Name, service_months: Months) -> Member {
  Member { ..member(name, institute), service_months }
}

// Scores, shares and refusals. Ties are in ties.tests.

test "an empty season has an empty plan" {
  expect assign(season_of([], [])).speakers == []
  expect speaker_names(season_of([talk("A")], [])) == ["nobody"]
  expect speaker_names(season_of([], [member("Ann")])) == []
}

test "the stronger case wins, unless that member is away" {
  ann = served("Ann", "CERN", 12)
  expect speaker_names(season_of([talk("A")], [member("Bo"), ann])) == ["Ann"]

  away = Member { ..ann, available: [days(0, 11)] }
  expect speaker_names(season_of([talk("A")], [member("Bo"), away])) == ["Bo"]
}

test "the member whose talk was longer ago wins" {
  ann = Member { ..member("Ann"), past_talks: [day(-30)] }
  bo = Member { ..member("Bo"), past_talks: [day(-900)] }
  expect speaker_names(season_of([talk("A")], [ann, bo])) == ["Bo"]
}

test "no speaker would go without if their past talks were longer ago" (
  seed: u64,
  policy: Policy,
  older_by: u16,
) {
  odd = odd_season(seed, 4, 12, policy)
  for speaker in assign(odd).speakers {
    who = speaker else continue
    var rested = copy odd
    for edit given in rested.members[who].past_talks {
      given = given.plus_days(-Int(older_by)) else panic("a test's days are in the calendar")
    }

    expect assign(rested).speakers.has(who)
  }
}

test "a talk is filled by a reshuffle, however many points that loses" {
  ann = Member { ..served("Ann", "CERN", 1200), topics: ["higgs", "top"], nominated_for: ["A"] }
  bo = Member { ..member("Bo"), past_talks: List.filled(100, day(0)) }
  expect speaker_names(season_of([talk("A"), talk("B", "top")], [ann, bo])) == ["Bo", "Ann"]
}

test "a member who could give two talks gets the one they're nominated for" {
  ann = Member { ..member("Ann"), nominated_for: ["B"] }
  expect speaker_names(season_of([talk("A"), talk("B")], [ann])) == ["nobody", "Ann"]
}

test "an institute's second talk has to be better by more than a step" {
  for (months, winner) in [(9, "Cy"), (11, "Bo")] {
    bo = served("Bo", "CERN", Months.units(months * 100))
    members = [served("Ann", "CERN", 20), bo, served("Cy", "DESY", 0), member("Di", "DESY", [])]
    expect speaker_names(season_of([talk("A"), talk("B")], members)).sorted() == ["Ann", winner]
  }
}

test "an institute goes far over its share before a talk stays empty" {
  var lopsided = season_of([talk("A"), talk("B")], [member("Ann"), member("Bo")])
  lopsided.institutes.push(Institute { name: "DESY", membership: 4_000_000_000 })
  count_the_rest(edit lopsided)
  lopsided.policy.institute_step = 65_535
  expect speaker_names(lopsided).sorted() == ["Ann", "Bo"]
}

test "only the talks that can be filled are shared out" {
  plan = assign(season_of([talk("A"), talk("B", "top")], [member("Ann"), member("Bo", "DESY")]))
  expect plan.shares.map(share => share.fair) == [0.5, 0.5]
}

test "a season without head counts is planned as if they were its listed members" (seed: u64) {
  var season = odd_season(seed, 12, 40, Policy {})
  for edit institute in season.institutes { institute.membership = none }
  uncounted = assign(season)
  count_the_rest(edit season)
  expect assign(season) == uncounted
}

test "a season with a mistake isn't planned" {
  expect assign(
    season_of([talk("A"), talk("B")], [member("Ann"), member("ann")])
  ) fails validation.Mistake.duplicate(:member, "ann")
}

test "a member who's typed in two ways doesn't get two talks" {
  (one, other) = each(
    ("Ayşe Işık", "Ayşe IŞIK"),
    ("İpek Demir", "İPEK DEMİR"),
    ("J. R. Smith", "J.R. Smith"),
    ("Jean-Luc Roy", "Jean - Luc Roy"),
    ("山田 太郎", "山田太郎"),
    ("김 민수", "김민수"),
    ("Sean O'Neil", "Sean O´Neil"),
    ("Sean O'Neil", "Sean O`Neil"),
    ("Jean-Luc Roy", "Jean\u{2212}Luc Roy"),
    ("Jan van Dijk", "Jan van D\u{133}k"),
    ("金子", "\u{2fa6}子"),
    ("Ada Okafor", "Ada Okafor\u{2800}"),
  )

  twice = season_of([talk("A"), talk("B")], [member(one), member(other)])
  expect assign(twice) fails validation.Mistake.duplicate(:member, _)
}

test "scores that are over 32 bits apart are refused, and not wrapped" {
  ann = Member { ..member("Ann"), past_talks: List.filled(65_538, day(0)) }
  extreme = Season {
    ..season_of([talk("A")], [ann, member("Bo")]),
    policy: Policy { past_talk: 65_535 },
  }

  expect assign(extreme) fails flows.TooLarge {}

  // A mistake is found before any planning.
  institutes = extreme.institutes + [Institute { name: "DESY", membership: 5 }]
  expect assign(Season { ..extreme, institutes }) fails validation.Mistake.membership_missing(_, _)
}

test "scores that are just within 32 bits of each other are planned" {
  ann = Member { ..member("Ann"), past_talks: List.filled(65_537, day(0)) }
  extreme = Season {
    ..season_of([talk("A"), talk("B", "top")], [ann, member("Bo", "DESY", ["higgs", "top"])]),
    policy: Policy { past_talk: 65_535 },
  }

  expect speaker_names(extreme) == ["Ann", "Bo"]
}

test "with equal scores, each institute gets its share to within a talk" {
  sizes = [200, 90, 50, 25, 15, 8, 5, 3, 2, 1, 1]
  var members = List<Member>()
  for institute, size in sizes {
    for index in 0..size { members.push(member("{institute}.{index}", "{institute}")) }
  }

  names = speaker_names(season_of(List.filled_by(40, index => talk("{index}")), members))
  for institute, size in sizes {
    expect size / 10 <= names.count(name => name.starts_with("{institute}.")) <= size.ceil_div(10)
  }
}

test "a strong case wins even from an institute of one" {
  var small = season_of([talk("A")], [member("Ann"), served("Bo", "Tiny", 11)])
  small.institutes[0].membership = 3000
  count_the_rest(edit small)
  expect speaker_names(small) == ["Bo"]
}

// Declines and invitations.

test "a member who declines a talk is neither its speaker nor a backup, but may have another" {
  ann = Member { ..served("Ann", "CERN", 12), declined: ["A"], nominated_for: ["A"] }
  plan = assign(season_of([talk("A")], [ann, member("Bo")]))
  expect plan.speakers == [1] and plan.backups == [[]]
  expect speaker_names(season_of([talk("A"), talk("B")], [ann])) == ["nobody", "Ann"]
}

test "an invitation is kept against the widest gap in scores that can be planned" {
  ann = Member { ..member("Ann"), past_talks: List.filled(65_537, day(0)) }
  extreme = Season {
    ..season_of([invitation("A", "Ann")], [ann, member("Bo", "DESY")]),
    policy: Policy { past_talk: 65_535 },
  }

  expect speaker_names(extreme) == ["Ann"]
}

test "a lapsed invitation frees both its talk and its member" {
  ann = Member { ..member("Ann", topics: ["higgs", "top"]), declined: ["A"] }
  members = [ann, member("Bo"), Member { ..member("Cy", topics: ["top"]), past_talks: [day(0)] }]
  expect speaker_names(season_of([invitation("A", "Ann"), talk("B", "top")], members))
    == ["Bo", "Ann"]
}

test "a talk is filled by moving the fewest speakers, whatever a longer chain would score" {
  talks = [
    talk("A", "a"),
    invitation("B", "Ann", "b"),
    invitation("C", "Bo", "c"),
    invitation("D", "Cy", "d"),
  ]
  members = [
    Member { ..member("Ann", topics: ["a", "b"]), nominated_for: ["A"] },
    member("Bo", topics: ["b", "c"]),
    member("Cy", topics: ["a", "d"]),
    Member { ..served("Di", "CERN", 1200), topics: ["c"] },
    member("Ed", topics: ["d"]),
  ]

  expect speaker_names(season_of(talks, members)) == ["Cy", "Ann", "Bo", "Ed"]
}

test "of two empty talks, the one that's filled is the one that moves nobody" {
  talks = [talk("A", "a"), talk("B", "b"), invitation("C", "Ann", "c")]
  ann = Member { ..member("Ann", topics: ["b", "c"]), nominated_for: ["B"] }
  expect speaker_names(season_of(talks, [ann, member("Bo", topics: ["a", "c"])]))
    == ["Bo", "nobody", "Ann"]
}

test "a kept speaker makes their institute's next talk dearer" {
  members = [member("Ann"), served("Bo", "CERN", 9), member("Cy", "DESY"), member("Di", "DESY", [])]
  expect speaker_names(season_of([invitation("A", "Ann"), talk("B")], members)) == ["Ann", "Cy"]
}

test "if a speaker who declines has no backup, another is moved to fill the talk" {
  ann = Member { ..member("Ann", topics: ["top"]), declined: ["B"] }
  members = [ann, member("Bo", topics: ["higgs", "top"]), member("Cy")]
  expect speaker_names(season_of([invitation("A", "Bo"), invitation("B", "Ann", "top")], members))
    == ["Cy", "Bo"]
}

// Notice.

test "exactly enough notice will do, and a day less rules out a speaker or a backup" {
  var season = season_of([talk("A")], [served("Ann", "CERN", 12), member("Bo")])
  for (ann, bo, speaker, backups) in [(10, 10, "Ann", 1), (10, 11, "Ann", 0), (11, 10, "Bo", 0)] {
    season.members[0].notice_days = u16(ann)
    season.members[1].notice_days = u16(bo)
    expect speaker_names(season) == [speaker] and assign(season).backups[0].size == backups
  }
}

test "a talk stays empty for want of notice, and the member may have a later one" {
  ann = Member { ..member("Ann"), notice_days: 11, nominated_for: ["A"] }
  later = Talk { ..talk("B"), dates: days(11, 11) }
  expect speaker_names(season_of([talk("A")], [ann])) == ["nobody"]
  expect speaker_names(season_of([talk("A"), later], [ann])) == ["nobody", "Ann"]
}

test "an invited member keeps their talk as it draws near, and after it has been given" {
  ann = Member { ..member("Ann"), notice_days: each(10, 65_535) }
  var season = season_of([invitation("A", "Ann")], [ann, served("Bo", "CERN", 12)])
  season.as_of = day(each(0, 1, 10, 11, 2_000_000))
  expect speaker_names(season) == ["Ann"]
}

test "an invited member needs their full notice to be moved, even to a talk on the same days" {
  ann = Member { ..member("Ann", topics: ["higgs", "top"]), notice_days: 10 }
  var season = season_of([invitation("A", "Ann"), talk("B", "top")], [ann, member("Bo")])
  expect speaker_names(season) == ["Bo", "Ann"]
  season.as_of = day(1)
  expect speaker_names(season) == ["Ann", "nobody"]
}

// Talks that have started.

test "a speaker may be moved on the talk's first day, but not once it has been given" {
  ann = member("Ann", topics: ["higgs", "top"])
  later = Talk { ..talk("B", "top"), dates: days(50, 52) }
  var season = season_of([invitation("A", "Ann"), later], [ann, member("Bo"), member("Cy")])
  season.as_of = day(10)
  expect speaker_names(season)[1] == "Ann"

  season.as_of = day(11)
  plan = assign(season)
  expect plan.speakers == [0, none] and plan.backups == [[], []]
}

test "a talk needs a member with no notice on its first day, and gets nobody after that" {
  (today, speaker): (Int, Size?) = each((10, 1), (11, none), (2_000_000, none))
  members = [Member { ..served("Ann", "CERN", 12), notice_days: 1 }, member("Bo")]
  plan = assign(Season { ..season_of([talk("A")], members), as_of: day(today) })
  expect plan.speakers == [speaker] and plan.backups == [[]]
}

test "with no invitations, a talk that's over gets nobody, and leaves its members free" {
  ann = Member { ..served("Ann", "CERN", 12), nominated_for: ["A"] }
  later = Talk { ..talk("B"), dates: days(50, 52) }
  plan = assign(Season { ..season_of([talk("A"), later], [ann, member("Bo")]), as_of: day(20) })
  expect plan.speakers == [none, 0] and plan.backups == [[], [1]]
}
