import ./samples { day, days, invitation, member, season_of, talk }

fn sound_season() -> Season {
  season_of([talk("A")], [member("Zoë"), season.Member { ..member("Bo"), nominated_for: ["A"] }])
}

test "a sound season passes, and so does an empty one" {
  validate(sound_season())
  validate(season_of([], []))
}

test "a member can't be listed twice, even with another spelling" {
  name = each("Zoë", "ZOË", " zoë ", "Zoe\u{308}")
  var twice = sound_season()
  twice.members.push(member(name))
  expect validate(twice) fails :duplicate(:member, _)
}

test "a talk, a topic or an institute can't be listed twice" {
  sound = sound_season()
  expect validate(Season { ..sound, talks: [talk("A"), talk("A")] }) fails :duplicate(:talk, "A")
  expect validate(Season { ..sound, topics: ["higgs", "Higgs"] }) fails :duplicate(:topic, "Higgs")
  expect validate(Season {
    ..sound,
    institutes: sound.institutes + sound.institutes,
  }) fails :duplicate(:institute, "CERN")
}

test "a misspelled name is refused wherever it's used" {
  sound = sound_season()
  expect validate(Season { ..sound, talks: [talk("A", "higs")] }) fails :unknown(
    :topic,
    "higs",
    "A",
  )
  expect validate(Season { ..sound, talks: [talk("B")] }) fails :unknown(:talk, "A", "Bo")
  expect validate(Season { ..sound, members: [member("Cy", "Cern")] }) fails :unknown(
    :institute,
    "Cern",
    "Cy",
  )
  expect validate(Season { ..sound, members: [member("Cy", topics: ["top"])] }) fails :unknown(
    :topic,
    "top",
    "Cy",
  )
}

test "a declined talk has to be one of the season's" {
  cy = Member { ..member("Cy"), declined: ["A", "a"] }
  expect validate(season_of([talk("A")], [cy])) fails :unknown(:talk, "a", "Cy")
}

test "an invited member has to be one of the season's, spelled the same" {
  validate(season_of([invitation("A", "Cy"), talk("B"), talk("C")], [member("Cy")]))
  misspelled = season_of([invitation("A", "cy")], [member("Cy")])
  expect validate(misspelled) fails :unknown(:member, "cy", "A")
}

test "a member with several invitations is refused by the first two, even if they've lapsed" {
  talks = [invitation("D", "Bo"), invitation("C", "Cy"), invitation("B", "Cy")]
  more = [invitation("A", "Cy"), invitation("E", "Bo")]
  members = [member("Bo"), Member { ..member("Cy"), declined: each([], ["C", "B"]) }]
  expect validate(season_of(talks[..] + more, members)) fails :invited_twice("Cy", "C", "B")
}

test "the first started talk whose invited member lacks its topic or dates is refused" {
  lapsed = each(Member { ..member("Cy"), available: [days(0, 11)] }, member("Cy", topics: []))
  talks: List<Talk> = [
    talk("D"),
    invitation("A", "Bo"),
    invitation("C", "Cy"),
    invitation("B", "Di"),
  ]
  var late = season_of(talks, [member("Bo"), Member { ..lapsed, name: "Di" }, lapsed])
  late.as_of = day(10)
  validate(late)
  late.as_of = day(each(11, 2_000_000))
  expect validate(late) fails :started_without_speaker("C")

  // Only a decline of that talk, by that member, shows that they didn't speak.
  late.members[1].declined = ["C"]
  late.members[2].declined = ["B"]
  expect validate(late) fails :started_without_speaker("C")
  late.members[2].declined = ["C"]
  expect validate(late) fails :started_without_speaker("B")
  late.members[1].declined = ["B"]
  validate(late)
}

test "a season with no invitations passes once its talks have started" {
  validate(Season { ..sound_season(), as_of: day(100) })
}

test "a head count includes the members who are listed" {
  var counted = sound_season()
  counted.institutes[0].membership = 2
  validate(counted)
  counted.institutes[0].membership = 1
  expect validate(counted) fails :membership_too_small("CERN", 2)
}

// Its members are all from CERN, which is the second of four institutes.
fn with_head_counts(counts: [u32?; 4]) -> Season {
  listed: List<Name> = ["LAL", "CERN", "KEK", "DESY"]
  institutes =
    List<Institute>.filled_by(4, at => Institute { name: listed[at], membership: counts[at] })
  Season { ..sound_season(), institutes }
}

test "head counts are given for every institute or for none, even one with no members" {
  validate(with_head_counts([none, none, none, none]))
  validate(with_head_counts([0, 2, 0, 9]))
  expect validate(with_head_counts([0, 2, 0, none])) fails :membership_missing("DESY", "LAL")
  expect validate(with_head_counts([none, none, 0, none])) fails :membership_missing("LAL", "KEK")
}

test "the first institute without a head count is named, and the first with one" {
  expect validate(with_head_counts([none, 2, none, 9])) fails :membership_missing("LAL", "CERN")
  expect validate(with_head_counts([5, 2, none, none])) fails :membership_missing("KEK", "LAL")
}

test "any other mistake is named ahead of a missing head count" {
  mixed = with_head_counts([none, 2, 0, 9])
  expect validate(Season { ..mixed, topics: ["higgs", "Higgs"] }) fails :duplicate(:topic, "Higgs")
  expect validate(Season { ..mixed, talks: [talk("B")] }) fails :unknown(:talk, "A", "Bo")
  twice = Season { ..mixed, talks: [invitation("A", "Bo"), invitation("B", "Bo")] }
  expect validate(twice) fails :invited_twice("Bo", "A", "B")
  var late = Season { ..mixed, as_of: day(11), talks: [talk("A"), invitation("B", "Bo")] }
  late.members[1].available = []
  expect validate(late) fails :started_without_speaker("B")
  expect validate(with_head_counts([none, 1, 0, 9])) fails :membership_too_small("CERN", 2)
}
