// Talks that have started, and so have been given or missed.
import json
import server/scenarios
import ./helpers {
  ada_is_free_from, as_of, decline, example_with, expect_output, expect_refusal, field, invite,
  notice, retype, with_invitations,
}

with scenarios

const started_talk_plan = `
  {
    "talks": [{
      "talk": "Moriond Higgs", "dates": {"from": "2027-03-14", "to": "2027-03-20"},
      "speaker": null, "backups": []
    }, {
      "talk": "Moriond top", "dates": {"from": "2027-03-21", "to": "2027-03-27"},
      "speaker": {"name": "Ada Okafor", "institute": "CERN", "points": 680, "score":
        {"service": 180, "stage": 200, "job_hunting": 300, "nomination": 0, "past_talks": 0}},
      "backups": []
    }, {
      "talk": "EPS Higgs", "dates": {"from": "2027-07-12", "to": "2027-07-16"},
      "speaker": {"name": "Chen Wei", "institute": "DESY", "points": 530, "score":
        {"service": 130, "stage": 150, "job_hunting": 0, "nomination": 250, "past_talks": 0}},
      "backups": [
        {"name": "Dana Roth", "institute": "DESY", "points": 303, "score":
          {"service": 240, "stage": 200, "job_hunting": 0, "nomination": 0, "past_talks": -137}},
        {"name": "Bruno Keller", "institute": "CERN", "points": -133, "score":
          {"service": 280, "stage": 0, "job_hunting": 0, "nomination": 0, "past_talks": -413}}
      ]
    }, {
      "talk": "Vertex upgrade", "dates": {"from": "2027-09-06", "to": "2027-09-10"},
      "speaker": null, "backups": []
    }],
    "institutes": [
      {"institute": "CERN", "membership": 20, "fair_share": 1.00, "talks": 1, "difference": 0.00},
      {"institute": "DESY", "membership": 12, "fair_share": 0.60, "talks": 1, "difference": 0.40},
      {"institute": "KEK", "membership": 8, "fair_share": 0.40, "talks": 0, "difference": -0.40}
    ],
    "changes": CHANGES,
    "unusable_nominations": UNUSABLE
  }
  `

fn started_talk_json(changes: Str, unusable: Str) -> Text {
  json.pretty(started_talk_plan.replace("CHANGES", changes).replace("UNUSABLE", unusable)) + "\n"
}

test "a talk can still be filled on its first day" {
  stdout = """
    Filled 2 of 4 talks.

    Talk            Starts      Speaker     Institute  Points  Backups
    Moriond Higgs   2027-03-14  (missed)
    Moriond top     2027-03-21  Ada Okafor  CERN          680  -
    EPS Higgs       2027-07-12  Chen Wei    DESY          530  Dana Roth; Bruno Keller
    Vertex upgrade  2027-09-06  (empty)

    Institute  Members  Fair share  Talks  Difference
    CERN            20        1.00      1        0.00
    DESY            12        0.60      1       +0.40
    KEK              8        0.40      0       -0.40

    """

  expect_output(example_with([as_of("2027-03-21")]), stdout)
}

test "a talk that has been given stays, and makes no nomination unusable" {
  news = [
    as_of("2027-03-15"),
    invite("Moriond Higgs", "Ada Okafor"),
    invite("EPS Higgs", "Chen Wei"),
    retype(`["Moriond Higgs"]`, `["Moriond Higgs", "Moriond top"]`),
    field("Emi Sato", "nominated_for", `["Moriond Higgs"]`),
  ]

  stdout = """
    Filled 2 of 4 talks. Kept 2 of 2 invitations.

    Talk            Starts      Speaker     Institute  Points  Backups
    Moriond Higgs   2027-03-14  Ada Okafor  CERN          930  -
    Moriond top     2027-03-21  (empty)
    EPS Higgs       2027-07-12  Chen Wei    DESY          530  Dana Roth; Bruno Keller
    Vertex upgrade  2027-09-06  (empty)

    Institute  Members  Fair share  Talks  Difference
    CERN            20        1.00      1        0.00
    DESY            12        0.60      1       +0.40
    KEK              8        0.40      0       -0.40

    """

  expect_output(example_with(news), stdout)
}

test "talks that are over are shown as missed, and their members get later ones" {
  stdout = """
    Filled 1 of 4 talks.

    Talk            Starts      Speaker     Institute  Points  Backups
    Moriond Higgs   2027-03-14  (missed)
    Moriond top     2027-03-21  (missed)
    EPS Higgs       2027-07-12  Ada Okafor  CERN          680  Chen Wei; Dana Roth
    Vertex upgrade  2027-09-06  (empty)

    Institute  Members  Fair share  Talks  Difference
    CERN            20        0.50      1       +0.50
    DESY            12        0.30      0       -0.30
    KEK              8        0.20      0       -0.20

    """

  expect_output(example_with([as_of("2027-04-01")]), stdout)
}

test "a talk that started with nobody invited doesn't stop the plan" {
  news = with_invitations([as_of("2027-09-07")])
  stdout = """
    Filled 3 of 4 talks. Kept 3 of 3 invitations.

    Talk            Starts      Speaker     Institute  Points  Backups
    Moriond Higgs   2027-03-14  Emi Sato    KEK           230  -
    Moriond top     2027-03-21  Ada Okafor  CERN          680  -
    EPS Higgs       2027-07-12  Chen Wei    DESY          530  -
    Vertex upgrade  2027-09-06  (missed)

    Institute  Members  Fair share  Talks  Difference
    CERN            20        1.50      1       -0.50
    DESY            12        0.90      1       +0.10
    KEK              8        0.60      1       +0.40

    """

  expect_output(example_with(news), stdout)
}

test "a started talk that its invited member declined doesn't stop the plan" {
  news = with_invitations([as_of("2027-03-15"), decline("Emi Sato", "Moriond Higgs")])
  stdout = """
    Filled 2 of 4 talks. Kept 2 of 3 invitations.

    Talk            Starts      Speaker     Institute  Points  Backups
    Moriond Higgs   2027-03-14  (missed)
    Moriond top     2027-03-21  Ada Okafor  CERN          680  -
    EPS Higgs       2027-07-12  Chen Wei    DESY          530  Dana Roth; Bruno Keller
    Vertex upgrade  2027-09-06  (empty)

    Institute  Members  Fair share  Talks  Difference
    CERN            20        1.00      1        0.00
    DESY            12        0.60      1       +0.40
    KEK              8        0.40      0       -0.40

    Changed talk   Was       Now  Why
    Moriond Higgs  Emi Sato  -    declined

    """

  expect_output(example_with(news), stdout)
}

test "a member who wasn't invited to a missed talk is free to be a backup" {
  news = [as_of("2027-03-22"), invite("Moriond Higgs", "Emi Sato"), invite("EPS Higgs", "Chen Wei")]
  stdout = """
    Filled 2 of 4 talks. Kept 2 of 2 invitations.

    Talk            Starts      Speaker   Institute  Points  Backups
    Moriond Higgs   2027-03-14  Emi Sato  KEK           230  -
    Moriond top     2027-03-21  (missed)
    EPS Higgs       2027-07-12  Chen Wei  DESY          530  Ada Okafor; Dana Roth
    Vertex upgrade  2027-09-06  (empty)

    Institute  Members  Fair share  Talks  Difference
    CERN            20        1.00      0       -1.00
    DESY            12        0.60      1       +0.40
    KEK              8        0.40      1       +0.60

    """

  expect_output(example_with(news), stdout)
}

test "whoever declined a missed talk may have another, even without its dates" {
  news = [
    as_of("2027-03-15"),
    invite("Moriond Higgs", "Ada Okafor"),
    invite("EPS Higgs", "Chen Wei"),
    decline("Ada Okafor", "Moriond Higgs"),
    ada_is_free_from("2027-03-21"),
  ]

  changes = `[{"talk": "Moriond Higgs", "was": "Ada Okafor", "now": null, "why": "declined"}, `
    + `{"talk": "Moriond top", "was": null, "now": "Ada Okafor", "why": "new"}]`
  unusable = `[{"member": "Ada Okafor", "talk": "Moriond Higgs", "reason": "declined"}]`
  expect_output(example_with(news), started_talk_json(changes, unusable), "--json")
}

test "a started talk is refused if its invited member lacks the dates" {
  late = [
    as_of("2027-04-01"),
    invite("Moriond top", "Ada Okafor"),
    invite("EPS Higgs", "Chen Wei"),
    ada_is_free_from("2027-04-01"),
  ]

  expect_refusal(
    example_with(late),
    `"Moriond top" has started, but has no invited member who could give it`,
  )
}

test "in the JSON, a missed talk is empty, and lists nothing under notice" {
  input = example_with([
    as_of("2027-03-15"),
    retype(`["EPS Higgs"]`, `["EPS Higgs", "Moriond Higgs"]`),
    notice("Chen Wei", 1),
    notice("Emi Sato", 0),
  ])

  stdout = started_talk_json("[]", "[]")
  expect_output(input, stdout, "--json")
}

test "notice is listed only for a talk to come, even for one who has spoken" {
  news = with_invitations([
    as_of("2027-03-15"),
    notice("Ada Okafor", 1),
    field("Dana Roth", "nominated_for", `["Moriond Higgs", "EPS Higgs"]`),
    notice("Dana Roth", 120),
    retype("2027-03-31", "2027-07-31"),
    field("Emi Sato", "nominated_for", `["EPS Higgs"]`),
    notice("Emi Sato", 150),
  ])

  stdout = """
    Filled 3 of 4 talks. Kept 3 of 3 invitations.

    Talk            Starts      Speaker     Institute  Points  Backups
    Moriond Higgs   2027-03-14  Emi Sato    KEK           230  -
    Moriond top     2027-03-21  Ada Okafor  CERN          680  -
    EPS Higgs       2027-07-12  Chen Wei    DESY          530  Bruno Keller
    Vertex upgrade  2027-09-06  (empty)

    Institute  Members  Fair share  Talks  Difference
    CERN            20        1.50      1       -0.50
    DESY            12        0.90      1       +0.10
    KEK              8        0.60      1       +0.40

    Unusable nomination  Talk           Ruled out by
    Dana Roth            Moriond Higgs  dates
    Dana Roth            EPS Higgs      notice
    Emi Sato             EPS Higgs      notice

    """

  expect_output(example_with(news), stdout)
}
