// Seasons that are refused, and the nearest ones that aren't.
import server/scenarios
import ./helpers {
  eps_season, example_plan, example_with, expect_output, expect_refusal, field, invite,
  no_head_count, retype,
}

with scenarios

test "a mistake in the season is named, and nothing is planned" {
  (original, changed, message) = each(
    (
      "job_hunting",
      "jobhunting",
      `"members[0]": line 19: jobhunting isn't allowed here. Did you mean job_hunting?`,
    ),
    ("2027-03-20", "2027-03-02", `"talks[0].dates": ends before it begins`),
    ("6.5", "-1", `"members[2].service_months": must be 0 to 1200`),
    (`"backups": 2`, `"institute_step": 0`, `"policy.institute_step": must be at least 1`),
    ("Emi Sato", " ", `"members[4].name": can't be blank`),
    ("Emi Sato", "chen wei", `the member "chen wei" is listed twice`),
    (`["EPS Higgs"]`, `["EPS"]`, `"Chen Wei" names an unknown talk, "EPS"`),
    (
      `"membership": 8`,
      `"membership": 0`,
      `the membership of "KEK" is less than the 1 listed among the members`,
    ),
  )

  expect_refusal(example_with([retype(original, changed)]), message)
}

test "a member who's listed again with other spacing is refused" {
  name = each("Ada  Okafor", "ADA  okafor", "Ada\u{a0}Okafor", "Ada Okafor\u{200b}")
  expect_refusal(example_with([retype("Emi Sato", name)]), "the member \"{name}\" is listed twice")
}

test "a talk isn't given to a member whose name shows nothing" {
  expect_refusal(
    example_with([retype("Emi Sato", "\u{200e}")]),
    `"members[4].name": can't be blank`,
  )
}

test "a season with only some head counts is refused" {
  advice = "give it for every institute or for none"
  expect_refusal(
    example_with([no_head_count(20), no_head_count(12)]),
    `"CERN" has no membership, though "KEK" has one: ` + advice,
  )

  zero_and_null = eps_season(
    `[{"name": "DESY", "membership": 0}, {"name": "CERN", "membership": 20}, `
      + `{"name": "KEK", "membership": null}]`
  )

  message = `"KEK" has no membership, though "DESY" has one: ` + advice
  expect_refusal(zero_and_null, message, "--json")
}

test "a head count that's too small is named ahead of one that's missing" {
  expect_refusal(
    eps_season(`[{"name": "DESY"}, {"name": "CERN", "membership": 1}]`),
    `the membership of "CERN" is less than the 2 listed among the members`,
  )
}

test "a head count of 0 is given" {
  input =
    example_with([retype(`"membership": 8}`, `"membership": 8}, {"name": "LAL", "membership": 0}`)])
  stdout = example_plan + "LAL              0        0.00      0        0.00\n"
  expect_output(input, stdout)
}

test "an invitation to a stranger is refused, and so is a member's second" {
  twice = [
    invite("Moriond Higgs", "Chen Wei"),
    invite("Moriond top", "Ada Okafor"),
    invite("EPS Higgs", "Chen Wei"),
  ]

  expect_refusal(
    example_with([invite("EPS Higgs", "Chen")]),
    `"EPS Higgs" names an unknown member, "Chen"`,
  )
  expect_refusal(
    example_with(twice),
    `"Chen Wei" is invited to both "Moriond Higgs" and "EPS Higgs"`,
  )
}

test "null invites nobody" {
  expect_output(example_with([field("EPS Higgs", "invited", "null")]), example_plan)
}

test "notice has to be a whole number from 0 to 65535" {
  (value, message) = each(
    ("-1", "must be 0 to 65535"),
    ("65536", "must be 0 to 65535"),
    ("1.5", "must be a whole number"),
    (`"14"`, "must be a whole number"),
    ("null", "is null"),
  )

  expect_refusal(
    example_with([field("Bruno Keller", "notice_days", value)]),
    "\"members[1].notice_days\": {message}",
  )
}
