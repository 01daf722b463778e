// Nominations that can't be used.
import json
import server/scenarios
import ./helpers {
  decline, edited, eps_season, example_with, expect_output, field, no_head_count, notice, retype,
}

with scenarios

// The JSON for `eps_season`, in which Ada speaks.
fn eps_json(backups: Str, membership: Int, unusable: Str) -> Text {
  shape = `
    {
      "talks": [{
        "talk": "EPS Higgs", "dates": {"from": "2027-07-12", "to": "2027-07-16"},
        "speaker": {
          "name": "Ada Okafor", "institute": "CERN", "points": 500, "score":
            {"service": 0, "stage": 200, "job_hunting": 300, "nomination": 0, "past_talks": 0}
        },
        "backups": [BACKUPS]
      }],
      "institutes": [{
        "institute": "CERN", "membership": COUNT, "fair_share": 1.00, "talks": 1, "difference": 0.00
      }],
      "changes": [],
      "unusable_nominations": [UNUSABLE]
    }
    `
  filled = shape.replace("BACKUPS", backups).replace("COUNT", "{membership}")
  json.pretty(filled.replace("UNUSABLE", unusable)) + "\n"
}

test "the JSON ends with an empty list if a nominee just wasn't chosen" {
  bruno = `{"name":"Bruno Keller","institute":"CERN","points":250,"score":`
    + `{"service":0,"stage":0,"job_hunting":0,"nomination":250,"past_talks":0}}`
  expect_output(eps_season(`[{"name": "CERN"}]`), eps_json(bruno, 2, ""), "--json")
}

test "the JSON ends with the nominations that can't be used" {
  chen = `{"name": "Chen Wei", "institute": "CERN", "stage": "student", "topics": ["top"], `
    + `"available": [], "nominated_for": ["EPS Higgs"]}`
  input = edited(eps_season(`[{"name": "CERN"}]`), [
    retype("2027-07-14", "2027-07-13"),
    retype(`["EPS Higgs"]}`, `["EPS Higgs"]}, ` + chen),
  ])

  unusable = `{"member":"Bruno Keller","talk":"EPS Higgs","reason":"dates"},`
    + `{"member":"Chen Wei","talk":"EPS Higgs","reason":"topic and dates"}`
  expect_output(input, eps_json("", 3, unusable), "--json")
}

test "the tables end with the nominations that can't be used" {
  input = example_with([
    no_head_count(20),
    no_head_count(12),
    no_head_count(8),
    field("Bruno Keller", "nominated_for", `["Vertex upgrade"]`),
    field("Emi Sato", "nominated_for", `["Vertex upgrade", "EPS Higgs"]`),
    field(
      "Dana Roth",
      "nominated_for",
      `["Vertex upgrade", "Moriond Higgs", "Vertex upgrade", "EPS Higgs"]`,
    ),
  ])

  stdout = """
    Filled 3 of 4 talks.

    Talk            Starts      Speaker     Institute  Points  Backups
    Moriond Higgs   2027-03-14  Emi Sato    KEK           230  Chen Wei; Bruno Keller
    Moriond top     2027-03-21  Ada Okafor  CERN          680  -
    EPS Higgs       2027-07-12  Dana Roth   DESY          540  Chen Wei; Bruno Keller
    Vertex upgrade  2027-09-06  (empty)

    Institute  Members  Fair share  Talks  Difference
    CERN             2        1.20      1       -0.20
    DESY             2        1.20      1       -0.20
    KEK              1        0.60      1       +0.40

    Unusable nomination  Talk            Ruled out by
    Dana Roth            Moriond Higgs   dates
    Emi Sato             EPS Higgs       dates
    Bruno Keller         Vertex upgrade  topic
    Dana Roth            Vertex upgrade  dates
    Emi Sato             Vertex upgrade  topic and dates

    """

  expect_output(input, stdout)
}

test "a nomination that's ruled out by more than notice keeps its reason" {
  news = [
    retype(`["EPS Higgs"]`, `["EPS Higgs", "Moriond top"]`),
    decline("Chen Wei", "EPS Higgs"),
    notice("Chen Wei", 200),
    field(
      "Dana Roth",
      "nominated_for",
      `["Moriond Higgs", "Moriond top", "EPS Higgs", "Vertex upgrade"]`,
    ),
    notice("Dana Roth", 65_535),
  ]

  stdout = """
    Filled 3 of 4 talks.

    Talk            Starts      Speaker       Institute  Points  Backups
    Moriond Higgs   2027-03-14  Emi Sato      KEK           230  -
    Moriond top     2027-03-21  Ada Okafor    CERN          680  -
    EPS Higgs       2027-07-12  Bruno Keller  CERN         -188  -
    Vertex upgrade  2027-09-06  (empty)

    Institute  Members  Fair share  Talks  Difference
    CERN            20        1.50      2       +0.50
    DESY            12        0.90      0       -0.90
    KEK              8        0.60      1       +0.40

    Unusable nomination  Talk            Ruled out by
    Dana Roth            Moriond Higgs   dates
    Chen Wei             Moriond top     topic
    Dana Roth            Moriond top     topic and dates
    Chen Wei             EPS Higgs       declined
    Dana Roth            EPS Higgs       notice
    Dana Roth            Vertex upgrade  dates

    """

  expect_output(example_with(news), stdout)
}
