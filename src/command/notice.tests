// Members who need notice.
import server/scenarios
import ./helpers { as_of, decline, example_with, expect_output, notice, with_invitations }

with scenarios

test "66 days of notice are enough for a talk in 66 days, and 67 aren't" {
  news = [notice("Bruno Keller", 67), notice("Emi Sato", 66)]
  stdout = """
    Filled 3 of 4 talks.

    Talk            Starts      Speaker     Institute  Points  Backups
    Moriond Higgs   2027-03-14  Emi Sato    KEK           230  -
    Moriond top     2027-03-21  Ada Okafor  CERN          680  -
    EPS Higgs       2027-07-12  Chen Wei    DESY          530  Dana Roth; Bruno Keller
    Vertex upgrade  2027-09-06  (empty)

    Institute  Members  Fair share  Talks  Difference
    CERN            20        1.50      1       -0.50
    DESY            12        0.90      1       +0.10
    KEK              8        0.60      1       +0.40

    """

  expect_output(example_with(news), stdout)
}

test "a talk that's declined late passes over a backup who needs more notice" {
  news = with_invitations([
    as_of("2027-06-14"),
    decline("Chen Wei", "EPS Higgs"),
    notice("Bruno Keller", 14),
    notice("Dana Roth", 42),
  ])

  stdout = """
    Filled 3 of 4 talks. Kept 2 of 3 invitations.

    Talk            Starts      Speaker       Institute  Points  Backups
    Moriond Higgs   2027-03-14  Emi Sato      KEK           230  -
    Moriond top     2027-03-21  Ada Okafor    CERN          680  -
    EPS Higgs       2027-07-12  Bruno Keller  CERN          -58  -
    Vertex upgrade  2027-09-06  (empty)

    Institute  Members  Fair share  Talks  Difference
    CERN            20        1.50      2       +0.50
    DESY            12        0.90      0       -0.90
    KEK              8        0.60      1       +0.40

    Changed talk  Was       Now           Why
    EPS Higgs     Chen Wei  Bruno Keller  declined

    Unusable nomination  Talk       Ruled out by
    Chen Wei             EPS Higgs  declined

    """

  expect_output(example_with(news), stdout)
}

test "a nominee who needs more notice is listed, and may have a later talk" {
  news = [notice("Ada Okafor", 73), notice("Emi Sato", 67)]
  stdout = """
    Filled 3 of 4 talks.

    Talk            Starts      Speaker     Institute  Points  Backups
    Moriond Higgs   2027-03-14  Chen Wei    DESY          280  Bruno Keller
    Moriond top     2027-03-21  Ada Okafor  CERN          680  -
    EPS Higgs       2027-07-12  Dana Roth   DESY          290  Bruno Keller
    Vertex upgrade  2027-09-06  (empty)

    Institute  Members  Fair share  Talks  Difference
    CERN            20        1.50      1       -0.50
    DESY            12        0.90      2       +1.10
    KEK              8        0.60      0       -0.60

    Unusable nomination  Talk           Ruled out by
    Ada Okafor           Moriond Higgs  notice

    """

  expect_output(example_with(news), stdout)
}

test "a talk stays empty if its only speaker needs more notice" {
  news = [notice("Ada Okafor", 74)]
  stdout = """
    Filled 2 of 4 talks.

    Talk            Starts      Speaker     Institute  Points  Backups
    Moriond Higgs   2027-03-14  Chen Wei    DESY          280  Emi Sato; Bruno Keller
    Moriond top     2027-03-21  (empty)
    EPS Higgs       2027-07-12  Ada Okafor  CERN          680  Dana Roth; Bruno Keller
    Vertex upgrade  2027-09-06  (empty)

    Institute  Members  Fair share  Talks  Difference
    CERN            20        1.00      1        0.00
    DESY            12        0.60      1       +0.40
    KEK              8        0.40      0       -0.40

    Unusable nomination  Talk           Ruled out by
    Ada Okafor           Moriond Higgs  notice

    """

  expect_output(example_with(news), stdout)
}
