import ./samples { day, member, talk }

test "a past talk halves with each half-life, and ends at nothing" {
  expect [0, 50, 100, 150, 200, 300].map(age => faded(600, age, 100))
    == [600, 450, 300, 225, 150, 75]
  expect faded(65_535, 15, 1) == 1
  expect faded(65_535, each(16, 64, 7_000_000), 1) == 0
}

test "a talk that's still to come counts in full, however far off" {
  expect faded(600, each(-1, -7_000_000), 365) == 600
}

test "each factor has its part of the score" {
  ann = Member {
    ..member("Ann"),
    stage: :postdoc,
    service_months: 6.5,
    job_hunting: true,
    nominated_for: ["A"],
    past_talks: [day(-730), day(-365)],
  }

  for_a = score(ann, talk("A"), Policy {}, day(0))
  expect for_a
    == Score { service: 130, stage: 200, job_hunting: 300, nomination: 250, past_talks: -450 }
  expect for_a.total() == 430
  expect score(ann, talk("B"), Policy {}, day(0)) == Score { ..for_a, nomination: 0 }
}

test "the policy sets what each stage is worth" {
  policy = Policy { student: 3, postdoc: 2, senior: 1 }
  totals = season.Stage.all.map(stage => {
    score(Member { ..member("Ann"), stage }, talk("A"), policy, day(0)).total()
  })

  expect totals == [3, 2, 1]
}
