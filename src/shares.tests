import ./samples { member, season_of }

test "shares follow the head count, or else the members who are listed" {
  var collaboration =
    season_of([], [member("Ann", "CERN"), member("Bo", "DESY"), member("Cy", "DESY")])
  expect divide(collaboration, 4)
    == [Share { membership: 1, fair: 1.33 }, Share { membership: 2, fair: 2.67 }]

  collaboration.institutes[0].membership = 6
  collaboration.institutes[1].membership = 2
  expect divide(collaboration, 4)
    == [Share { membership: 6, fair: 3 }, Share { membership: 2, fair: 1 }]
}

test "with no members at all, there's nothing to share" {
  nobody = Season { ..season_of([], []), institutes: [season.Institute { name: "CERN" }] }
  expect divide(nobody, 0) == [Share { membership: 0, fair: 0 }]
}

test "a talk is a credit under the share, and a cost over it" {
  share = Share { membership: 25, fair: 2.5 }
  expect [1, 2, 3, 4].map(nth => share.cost(nth, 200)) == [-300, -100, 100, 300]
}
