import ./samples { days, invitation, member, season_of, talk }
import ./season { Member, Name }

fn lines(season: Season, speakers: [Size?]) -> List<Text> {
  list(season, speakers).map(row => {
    "{row.talk}: {row.was else "nobody"} to {row.now else "nobody"}, {row.why}"
  })
}

test "a season with no invitations has no changes" {
  expect lines(season_of([talk("A")], [member("Ann")]), [0]) == []
}

test "a kept talk isn't listed, and nor is an empty one with no invitation" {
  expect lines(season_of([invitation("A", "Ann"), talk("B")], [member("Ann")]), [0, none]) == []
}

test "new and moved speakers are listed in the season's order" {
  season = season_of([talk("B"), invitation("A", "Ann")], [member("Ann"), member("Bo")])
  expect lines(season, [0, 1]) == ["B: nobody to Ann, new", "A: Ann to Bo, moved"]
}

test "a lapsed invitation has the reason that a nomination would" {
  (ann, why) = each(
    (member("Ann", topics: []), "topic"),
    (Member { ..member("Ann"), available: [days(0, 11)] }, "dates"),
    (Member { ..member("Ann", topics: []), available: [] }, "topic and dates"),
    (Member { ..member("Ann", topics: []), declined: ["A"] }, "declined"),
  )

  season = season_of([invitation("A", "Ann")], [ann])
  expect lines(season, [none]) == ["A: Ann to nobody, {why}"]
  expect json.encode(list(season, [none]))
    == `[{"talk":"A","was":"Ann","now":null,"why":"` + why + `"}]`
}

test "notice is never why an invited member lost a talk" {
  (declined, why): (List<Name>, Str) = each(([], "moved"), (["A"], "declined"))
  ann = Member { ..member("Ann"), notice_days: 11, declined }
  season = season_of([invitation("A", "Ann"), Talk { ..talk("B"), dates: days(50, 52) }], [ann])
  expect lines(season, [none, 0]) == ["A: Ann to nobody, {why}", "B: nobody to Ann, new"]
}
