// Scores, institute costs and ties.
import json
import server/scenarios
import ./helpers { decline, edited, example_with, expect_output, field, invite, retype, with_dates }

with scenarios

const own_policy_plan = `
  {
    "talks": [{
      "talk": "Moriond Higgs", "dates": {"from": "2027-03-14", "to": "2027-03-20"},
      "speaker": {"name": "Chen Wei", "institute": "DESY", "points": 187, "score":
        {"service": 97, "stage": 90, "job_hunting": 0, "nomination": 0, "past_talks": 0}},
      "backups": [
        {"name": "Bruno Keller", "institute": "CERN", "points": -28, "score":
          {"service": 210, "stage": 40, "job_hunting": 0, "nomination": 0, "past_talks": -278}},
        {"name": "Emi Sato", "institute": "KEK", "points": -250, "score":
          {"service": 60, "stage": 90, "job_hunting": 0, "nomination": 0, "past_talks": -400}}
      ]
    }, {
      "talk": "Moriond top", "dates": {"from": "2027-03-21", "to": "2027-03-27"},
      "speaker": {"name": "Ada Okafor", "institute": "CERN", "points": 325, "score":
        {"service": 135, "stage": 120, "job_hunting": 70, "nomination": 0, "past_talks": 0}},
      "backups": []
    }, {
      "talk": "EPS Higgs", EPS_DATES,
      "speaker": {"name": "Dana Roth", "institute": "DESY", "points": 297, "score":
        {"service": 180, "stage": 120, "job_hunting": 0, "nomination": 0, "past_talks": -3}},
      "backups": [
        {"name": "Bruno Keller", "institute": "CERN", "points": -28, "score":
          {"service": 210, "stage": 40, "job_hunting": 0, "nomination": 0, "past_talks": -278}}
      ]
    }, {
      "talk": "Vertex upgrade", "dates": {"from": "2027-09-06", "to": "2027-09-10"},
      "speaker": null, "backups": []
    }],
    "institutes": [
      {"institute": "CERN", "membership": 20, "fair_share": 1.50, "talks": 1, "difference": -0.50},
      {"institute": "DESY", "membership": 12, "fair_share": 0.90, "talks": 2, "difference": 1.10},
      {"institute": "KEK", "membership": 8, "fair_share": 0.60, "talks": 0, "difference": -0.60}
    ],
    "changes": [],
    "unusable_nominations": []
  }
  `

test "each setting is used, and a past talk counts even if it's repeated or still to come" {
  policy = `"service_month": 15, "student": 90, "postdoc": 120, "senior": 40, "job_hunting": 70, `
    + `"nomination": 33, "past_talk": 400, "half_life_days": 100, "institute_step": 50, `
    + `"backups": 3`
  input = example_with([
    retype(`"backups": 2`, policy),
    retype(`["2026-07-30"]`, `["2026-07-30", "2026-07-30"]`),
    field("Emi Sato", "past_talks", `["2027-02-01"]`),
  ])

  expect_output(input, json.pretty(with_dates(own_policy_plan)) + "\n", "--json")
}

test "an institute's cost can outweigh a higher score, for a speaker or a backup" {
  season = `
    {
      "as_of": "2027-01-07", "topics": ["higgs", "top"],
      "institutes": [
        {"name": "CERN", "membership": 10},
        {"name": "DESY", "membership": 10},
        {"name": "KEK", "membership": 10}
      ],
      "talks": [
        {"name": "EPS Higgs", "topic": "higgs", EPS_DATES},
        {"name": "EPS top", "topic": "top", EPS_DATES}
      ],
      "members": [
        {"name": "Ada Okafor", "institute": "CERN", "stage": "senior", ALL_YEAR,
          "topics": ["higgs"], "service_months": 30},
        {"name": "Bruno Keller", "institute": "CERN", "stage": "senior", ALL_YEAR,
          "topics": ["top"], "service_months": 12},
        {"name": "Chen Wei", "institute": "DESY", "stage": "senior", ALL_YEAR,
          "topics": ["top"], "service_months": 5},
        {"name": "Emi Sato", "institute": "KEK", "stage": "senior", ALL_YEAR,
          "topics": ["top"], "service_months": 3}
      ]
    }
    `

  stdout = """
    Filled 2 of 2 talks.

    Talk       Starts      Speaker     Institute  Points  Backups
    EPS Higgs  2027-07-12  Ada Okafor  CERN          600  -
    EPS top    2027-07-12  Chen Wei    DESY          100  Emi Sato; Bruno Keller

    Institute  Members  Fair share  Talks  Difference
    CERN            10        0.67      1       +0.33
    DESY            10        0.67      1       +0.33
    KEK             10        0.67      0       -0.67

    """

  expect_output(with_dates(season), stdout)
}

const everyone_ties = `
  {
    "as_of": "2027-01-08", "topics": ["higgs"],
    "institutes": [{"name": "CERN"}, {"name": "DESY"}, {"name": "KEK"}],
    "talks": [
      {"name": "EPS Higgs", "topic": "higgs", EPS_DATES},
      {"name": "EPS di-Higgs", "topic": "higgs", EPS_DATES}
    ],
    "members": [
      {"name": "Ada Okafor", "institute": "CERN", "stage": "senior", ALL_YEAR,
        "topics": ["higgs"]},
      {"name": "Bruno Keller", "institute": "CERN", "stage": "senior", ALL_YEAR,
        "topics": ["higgs"]},
      {"name": "Chen Wei", "institute": "DESY", "stage": "senior", ALL_YEAR,
        "topics": ["higgs"]},
      {"name": "Dana Roth", "institute": "DESY", "stage": "senior", ALL_YEAR,
        "topics": ["higgs"]},
      {"name": "Emi Sato", "institute": "KEK", "stage": "senior", ALL_YEAR,
        "topics": ["higgs"]},
      {"name": "Fay Lund", "institute": "KEK", "stage": "senior", ALL_YEAR,
        "topics": ["higgs"]}
    ]
  }
  `

test "when everyone ties, the lot chooses speakers from different institutes" {
  stdout = """
    Filled 2 of 2 talks.

    Talk          Starts      Speaker       Institute  Points  Backups
    EPS Higgs     2027-07-12  Bruno Keller  CERN            0  Ada Okafor; Chen Wei
    EPS di-Higgs  2027-07-12  Emi Sato      KEK             0  Chen Wei; Fay Lund

    Institute  Members  Fair share  Talks  Difference
    CERN             2        0.67      1       +0.33
    DESY             2        0.67      0       -0.67
    KEK              2        0.67      1       +0.33

    """

  expect_output(with_dates(everyone_ties), stdout)
}

test "when everyone ties, a first backup from another institute steps in" {
  news = [
    invite("EPS Higgs", "Bruno Keller"),
    invite("EPS di-Higgs", "Emi Sato"),
    decline("Emi Sato", "EPS di-Higgs"),
  ]

  stdout = """
    Filled 2 of 2 talks. Kept 1 of 2 invitations.

    Talk          Starts      Speaker       Institute  Points  Backups
    EPS Higgs     2027-07-12  Bruno Keller  CERN            0  Emi Sato; Ada Okafor
    EPS di-Higgs  2027-07-12  Chen Wei      DESY            0  Fay Lund; Dana Roth

    Institute  Members  Fair share  Talks  Difference
    CERN             2        0.67      1       +0.33
    DESY             2        0.67      1       +0.33
    KEK              2        0.67      0       -0.67

    Changed talk  Was       Now       Why
    EPS di-Higgs  Emi Sato  Chen Wei  declined

    """

  expect_output(edited(with_dates(everyone_ties), news), stdout)
}
