import ./samples { day, invitation, member, season_of, talk }

test "a started talk is given, missed or in doubt, and is still to come on its first day" {
  (asked, ann, status) = each<(Talk, Member, Status)>(
    (invitation("A", "Ann"), Member { ..member("Ann"), notice_days: 65_535 }, :given),
    (talk("A"), member("Ann"), :missed),
    (invitation("A", "Ann"), Member { ..member("Ann"), declined: ["A"] }, :missed),
    (invitation("A", "Ann"), Member { ..member("Ann", topics: []), declined: ["A"] }, :missed),
    (invitation("A", "Ann"), member("Ann", topics: []), :in_doubt),
    (invitation("A", "Ann"), Member { ..member("Ann"), available: [] }, :in_doubt),
  )

  first_day = Season { ..season_of([asked], [member("Bo"), ann]), as_of: day(10) }
  expect asked.status_in(first_day) == :to_come
  expect asked.status_in(Season { ..first_day, as_of: day(11) }) == status
}
