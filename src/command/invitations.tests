// Planning again, once invitations have gone out.
import json
import server/scenarios
import ./helpers {
  as_of, decline, example_with, expect_output, field, invite, with_dates, with_invitations,
}

with scenarios

// Only Ada can give the new tracker talk, and Dana would score far more than Chen, who's invited.
const three_eps_talks = `
  {
    "as_of": "2027-04-01", "topics": ["higgs", "top", "tracker"],
    "institutes": [{"name": "CERN"}, {"name": "DESY"}],
    "talks": [
      {"name": "EPS Higgs", "topic": "higgs", EPS_DATES, "invited": "Ada Okafor"},
      {"name": "EPS top", "topic": "top", EPS_DATES, "invited": "Chen Wei"},
      {"name": "EPS tracker", "topic": "tracker", EPS_DATES}
    ],
    "members": [
      {"name": "Ada Okafor", "institute": "CERN", "stage": "postdoc", ALL_YEAR,
        "topics": ["higgs", "tracker"]},
      {"name": "Bruno Keller", "institute": "CERN", "stage": "senior", ALL_YEAR,
        "topics": ["higgs"]},
      {"name": "Chen Wei", "institute": "DESY", "stage": "student", ALL_YEAR,
        "topics": ["higgs", "top"]},
      {"name": "Dana Roth", "institute": "DESY", "stage": "postdoc", ALL_YEAR,
        "topics": ["top"], "service_months": 24, "job_hunting": true},
      {"name": "Emi Sato", "institute": "DESY", "stage": "student", ALL_YEAR,
        "topics": ["top"], "nominated_for": ["EPS tracker"], "declined": ["EPS tracker"]}
    ]
  }
  `

const three_eps_talks_plan = `
  {
    "talks": [{
      "talk": "EPS Higgs", EPS_DATES,
      "speaker": {"name": "Bruno Keller", "institute": "CERN", "points": 0, "score":
        {"service": 0, "stage": 0, "job_hunting": 0, "nomination": 0, "past_talks": 0}},
      "backups": []
    }, {
      "talk": "EPS top", EPS_DATES,
      "speaker": {"name": "Chen Wei", "institute": "DESY", "points": 150, "score":
        {"service": 0, "stage": 150, "job_hunting": 0, "nomination": 0, "past_talks": 0}},
      "backups": [
        {"name": "Dana Roth", "institute": "DESY", "points": 980, "score":
          {"service": 480, "stage": 200, "job_hunting": 300, "nomination": 0, "past_talks": 0}},
        {"name": "Emi Sato", "institute": "DESY", "points": 150, "score":
          {"service": 0, "stage": 150, "job_hunting": 0, "nomination": 0, "past_talks": 0}}
      ]
    }, {
      "talk": "EPS tracker", EPS_DATES,
      "speaker": {"name": "Ada Okafor", "institute": "CERN", "points": 200, "score":
        {"service": 0, "stage": 200, "job_hunting": 0, "nomination": 0, "past_talks": 0}},
      "backups": []
    }],
    "institutes": [
      {"institute": "CERN", "membership": 2, "fair_share": 1.20, "talks": 2, "difference": 0.80},
      {"institute": "DESY", "membership": 3, "fair_share": 1.80, "talks": 1, "difference": -0.80}
    ],
    "changes": [
      {"talk": "EPS Higgs", "was": "Ada Okafor", "now": "Bruno Keller", "why": "moved"},
      {"talk": "EPS tracker", "was": null, "now": "Ada Okafor", "why": "new"}
    ],
    "unusable_nominations": [{"member": "Emi Sato", "talk": "EPS tracker", "reason": "declined"}]
  }
  `

test "a declined talk goes to its first backup, and the report says so" {
  news = with_invitations([decline("Chen Wei", "EPS Higgs")])
  stdout = """
    Filled 3 of 4 talks. Kept 2 of 3 invitations.

    Talk            Starts      Speaker     Institute  Points  Backups
    Moriond Higgs   2027-03-14  Emi Sato    KEK           230  Chen Wei; Bruno Keller
    Moriond top     2027-03-21  Ada Okafor  CERN          680  -
    EPS Higgs       2027-07-12  Dana Roth   DESY          290  Bruno Keller
    Vertex upgrade  2027-09-06  (empty)

    Institute  Members  Fair share  Talks  Difference
    CERN            20        1.50      1       -0.50
    DESY            12        0.90      1       +0.10
    KEK              8        0.60      1       +0.40

    Changed talk  Was       Now        Why
    EPS Higgs     Chen Wei  Dana Roth  declined

    Unusable nomination  Talk       Ruled out by
    Chen Wei             EPS Higgs  declined

    """

  expect_output(example_with(news), stdout)
}

test "of two backups who tie, the one who drew the earlier lot steps in" {
  season = `
    {
      "as_of": "2027-01-07", "topics": ["higgs", "top"], "institutes": [{"name": "CERN"}],
      "talks": [
        {"name": "EPS Higgs", "topic": "higgs", EPS_DATES, "invited": "Ada Okafor"},
        {"name": "EPS top", "topic": "top", EPS_DATES, "invited": "Dana Roth"}
      ],
      "members": [
        {"name": "Ada Okafor", "institute": "CERN", "stage": "postdoc", ALL_YEAR,
          "topics": ["higgs"], "declined": ["EPS Higgs"]},
        {"name": "Chen Wei", "institute": "CERN", "stage": "student", ALL_YEAR,
          "topics": ["higgs"]},
        {"name": "Bruno Keller", "institute": "CERN", "stage": "student", ALL_YEAR,
          "topics": ["higgs"]},
        {"name": "Dana Roth", "institute": "CERN", "stage": "senior", ALL_YEAR, "topics": ["top"]}
      ]
    }
    `

  stdout = """
    Filled 2 of 2 talks. Kept 1 of 2 invitations.

    Talk       Starts      Speaker       Institute  Points  Backups
    EPS Higgs  2027-07-12  Bruno Keller  CERN          150  Chen Wei
    EPS top    2027-07-12  Dana Roth     CERN            0  -

    Institute  Members  Fair share  Talks  Difference
    CERN             4        2.00      2        0.00

    Changed talk  Was         Now           Why
    EPS Higgs     Ada Okafor  Bruno Keller  declined

    """

  expect_output(with_dates(season), stdout)
}

test "a speaker who won't move declines the other talk" {
  news = [
    invite("Moriond Higgs", "Ada Okafor"),
    invite("EPS Higgs", "Bruno Keller"),
    field("Vertex upgrade", "invited", "null"),
    decline("Ada Okafor", "Moriond top"),
    field("Dana Roth", "declined", `["EPS Higgs", "EPS Higgs"]`),
  ]

  stdout = """
    Filled 2 of 4 talks. Kept 2 of 2 invitations.

    Talk            Starts      Speaker       Institute  Points  Backups
    Moriond Higgs   2027-03-14  Ada Okafor    CERN          930  Chen Wei; Emi Sato
    Moriond top     2027-03-21  (empty)
    EPS Higgs       2027-07-12  Bruno Keller  CERN         -188  Chen Wei
    Vertex upgrade  2027-09-06  (empty)

    Institute  Members  Fair share  Talks  Difference
    CERN            20        1.00      2       +1.00
    DESY            12        0.60      0       -0.60
    KEK              8        0.40      0       -0.40

    """

  expect_output(example_with(news), stdout)
}

test "a moved speaker who declines while still invited to their old talk keeps it" {
  news = [
    invite("Moriond Higgs", "Ada Okafor"),
    invite("EPS Higgs", "Chen Wei"),
    decline("Ada Okafor", "Moriond top"),
  ]

  stdout = """
    Filled 2 of 4 talks. Kept 2 of 2 invitations.

    Talk            Starts      Speaker     Institute  Points  Backups
    Moriond Higgs   2027-03-14  Ada Okafor  CERN          930  Emi Sato; Bruno Keller
    Moriond top     2027-03-21  (empty)
    EPS Higgs       2027-07-12  Chen Wei    DESY          530  Dana Roth; Bruno Keller
    Vertex upgrade  2027-09-06  (empty)

    Institute  Members  Fair share  Talks  Difference
    CERN            20        1.00      1        0.00
    DESY            12        0.60      1       +0.40
    KEK              8        0.40      0       -0.40

    """

  expect_output(example_with(news), stdout)
}

test "the tables list moved speakers, new ones and lapsed invitations" {
  news = [
    as_of("2027-03-14"),
    invite("Moriond Higgs", "Ada Okafor"),
    invite("EPS Higgs", "Chen Wei"),
    invite("Vertex upgrade", "Dana Roth"),
  ]

  stdout = """
    Filled 3 of 4 talks. Kept 1 of 3 invitations.

    Talk            Starts      Speaker     Institute  Points  Backups
    Moriond Higgs   2027-03-14  Emi Sato    KEK           230  Bruno Keller
    Moriond top     2027-03-21  Ada Okafor  CERN          680  -
    EPS Higgs       2027-07-12  Chen Wei    DESY          530  Dana Roth; Bruno Keller
    Vertex upgrade  2027-09-06  (empty)

    Institute  Members  Fair share  Talks  Difference
    CERN            20        1.50      1       -0.50
    DESY            12        0.90      1       +0.10
    KEK              8        0.60      1       +0.40

    Changed talk    Was         Now         Why
    Moriond Higgs   Ada Okafor  Emi Sato    moved
    Moriond top     -           Ada Okafor  new
    Vertex upgrade  Dana Roth   -           dates

    """

  expect_output(example_with(news), stdout)
}

test "the JSON lists the changed talks before the nominations" {
  stdout = json.pretty(with_dates(three_eps_talks_plan)) + "\n"
  expect_output(with_dates(three_eps_talks), stdout, "--json")
}

// Dana's and Emi's invitations have lapsed, and only Ada can take over the tracker talk.
const chain_of_moves = `
  {
    "as_of": "2027-01-07", "topics": ["higgs", "top", "tracker", "trigger"],
    "institutes": [{"name": "CERN"}, {"name": "DESY"}],
    "talks": [
      {"name": "EPS tracker", "topic": "tracker", EPS_DATES, "invited": "Dana Roth"},
      {"name": "EPS Higgs", "topic": "higgs", EPS_DATES, "invited": "Ada Okafor"},
      {"name": "EPS top", "topic": "top", EPS_DATES, "invited": "Bruno Keller"},
      {"name": "EPS trigger", "topic": "trigger", EPS_DATES, "invited": "Emi Sato"}
    ],
    "members": [
      {"name": "Ada Okafor", "institute": "CERN", "stage": "postdoc", ALL_YEAR,
        "topics": ["tracker", "higgs"]},
      {"name": "Bruno Keller", "institute": "CERN", "stage": "senior", ALL_YEAR,
        "topics": ["higgs", "top"]},
      {"name": "Chen Wei", "institute": "DESY", "stage": "student", ALL_YEAR,
        "topics": ["top"]},
      {"name": "Dana Roth", "institute": "DESY", "stage": "senior", ALL_YEAR,
        "topics": []},
      {"name": "Emi Sato", "institute": "DESY", "stage": "senior", "available": [],
        "topics": ["top"]}
    ]
  }
  `

const chain_of_moves_plan = `
  {
    "talks": [{
      "talk": "EPS tracker", EPS_DATES,
      "speaker": {"name": "Ada Okafor", "institute": "CERN", "points": 200, "score":
        {"service": 0, "stage": 200, "job_hunting": 0, "nomination": 0, "past_talks": 0}},
      "backups": []
    }, {
      "talk": "EPS Higgs", EPS_DATES,
      "speaker": {"name": "Bruno Keller", "institute": "CERN", "points": 0, "score":
        {"service": 0, "stage": 0, "job_hunting": 0, "nomination": 0, "past_talks": 0}},
      "backups": []
    }, {
      "talk": "EPS top", EPS_DATES,
      "speaker": {"name": "Chen Wei", "institute": "DESY", "points": 150, "score":
        {"service": 0, "stage": 150, "job_hunting": 0, "nomination": 0, "past_talks": 0}},
      "backups": []
    }, {
      "talk": "EPS trigger", EPS_DATES,
      "speaker": null, "backups": []
    }],
    "institutes": [
      {"institute": "CERN", "membership": 2, "fair_share": 1.20, "talks": 2, "difference": 0.80},
      {"institute": "DESY", "membership": 3, "fair_share": 1.80, "talks": 1, "difference": -0.80}
    ],
    "changes": [
      {"talk": "EPS tracker", "was": "Dana Roth", "now": "Ada Okafor", "why": "topic"},
      {"talk": "EPS Higgs", "was": "Ada Okafor", "now": "Bruno Keller", "why": "moved"},
      {"talk": "EPS top", "was": "Bruno Keller", "now": "Chen Wei", "why": "moved"},
      {"talk": "EPS trigger", "was": "Emi Sato", "now": null, "why": "topic and dates"}
    ],
    "unusable_nominations": []
  }
  `

test "a chain of moves fills one more talk, though it keeps no invitation" {
  stdout = """
    Filled 3 of 4 talks. Kept 0 of 4 invitations.

    Talk         Starts      Speaker       Institute  Points  Backups
    EPS tracker  2027-07-12  Ada Okafor    CERN          200  -
    EPS Higgs    2027-07-12  Bruno Keller  CERN            0  -
    EPS top      2027-07-12  Chen Wei      DESY          150  -
    EPS trigger  2027-07-12  (empty)

    Institute  Members  Fair share  Talks  Difference
    CERN             2        1.20      2       +0.80
    DESY             3        1.80      1       -0.80

    Changed talk  Was           Now           Why
    EPS tracker   Dana Roth     Ada Okafor    topic
    EPS Higgs     Ada Okafor    Bruno Keller  moved
    EPS top       Bruno Keller  Chen Wei      moved
    EPS trigger   Emi Sato      -             topic and dates

    """

  input = with_dates(chain_of_moves)
  expect_output(input, stdout)
  expect_output(input, json.pretty(with_dates(chain_of_moves_plan)) + "\n", "--json")
}
