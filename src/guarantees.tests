import ./samples { member, season_of, talk }

// Ann can give either talk, and Bo only the first.
fn two_talks() -> Season {
  season_of([talk("A"), talk("B", "top")], [member("Ann", topics: ["higgs", "top"]), member("Bo")])
}

// Whether any set of contested talks gets these speakers through.
fn can_pass(season: Season, speakers: [Size?]) -> Bool {
  [[false, false], [false, true], [true, false], [true, true]].any(contested => {
    confirms_allowed_and_fullest(season, speakers, contested)
  })
}

test "the check accepts a full plan, and one that has run out of speakers" {
  expect confirms_allowed_and_fullest(two_talks(), [1, 0], [false, false])
  expect confirms_allowed_and_fullest(
    season_of([talk("A"), talk("B")], [member("Ann")]),
    [0, none],
    [true, true],
  )
}

test "the check refuses a speaker who is used twice, off topic or unknown" {
  expect not can_pass(two_talks(), [0, 0])
  expect not can_pass(two_talks(), [0, 1])
  expect not can_pass(two_talks(), [2, 0])
  expect not can_pass(two_talks(), [1])
}

test "the check refuses an empty talk that a free member or a reshuffle could fill" {
  expect not can_pass(two_talks(), [1, none])
  expect not can_pass(two_talks(), [0, none])
}
