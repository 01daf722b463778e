import ./samples { day, invitation, member, season_of, talk }
import ./season { Member }

fn report_on(season: Season) -> Report { describe(season, planner.assign(season)) }

test "the tables show speakers, backups, empty talks and shares" {
  zoe = Member { ..member("Zoë"), stage: :student }
  small =
    season_of([talk("A"), talk("B", "top")], [member("Bo", "DESY"), zoe, member("Cy", "DESY", [])])
  expect report_on(small).tables() == """
    Filled 1 of 2 talks.

    Talk  Starts      Speaker  Institute  Points  Backups
    A     2027-03-11  Zoë      CERN          150  Bo
    B     2027-03-11  (empty)

    Institute  Members  Fair share  Talks  Difference
    DESY             2        0.67      0       -0.67
    CERN             1        0.33      1       +0.67

    """
}

test "a talk with no speaker is empty on its first day, and missed after that" {
  (today, shown) = each((10, "(empty)"), (11, "(missed)"), (2_000_000, "(missed)"))
  tables = report_on(Season { ..season_of([talk("A")], []), as_of: day(today) }).tables()
  expect tables.lines()[3] == "A     2027-03-11  {shown}"
}

test "a name can't add a line to a table" {
  tables = report_on(season_of([talk("A")], [member("Ann\nB  2027-03-11  Eve")])).tables()
  expect not tables.contains("\nB")
}

test "the name of a nominee who's ruled out can't add a line to a table" {
  nominee = Member { ..member("Ann\nBo  A  dates", topics: []), nominated_for: ["A"] }
  tables = report_on(season_of([talk("A")], [nominee])).tables()
  expect tables.ends_with("topic\n") and not tables.contains("\nBo")
}

test "the name of a member whose invitation lapsed can't add a line to a table" {
  name = "Ann\nB  Bo  -  dates"
  tables = report_on(season_of([invitation("A", name)], [member(name, topics: [])])).tables()
  expect tables.ends_with("topic\n") and not tables.contains("\nB")
}

test "one invitation is counted in the singular, whether it's kept or not" {
  for (topic, counts) in [("higgs", "1 of 1 talk. Kept 1"), ("top", "0 of 1 talk. Kept 0")] {
    tables = report_on(season_of([invitation("A", "Ann", topic)], [member("Ann")])).tables()
    expect tables.lines()[0] == "Filled {counts} of 1 invitation."
  }
}

test "the first line puts commas in all of its numbers" {
  one = report_on(season_of([invitation("A", "Ann")], [member("Ann")]))
  large = Report { ..one, talks: List.filled(3000, one.talks[0]), invitations: 1000 }
  expect large.tables().lines()[0]
    == "Filled 3,000 of 3,000 talks. Kept 1,000 of 1,000 invitations."
}
