import ./samples { days, member, talk }

test "a member needs the topic and all of the days" {
  ann = member("Ann", topics: ["top", "higgs"])
  expect ann.can_give(talk("A", "higgs"))
  expect not ann.can_give(talk("A", "dark matter"))
  expect not Member { ..ann, available: [days(0, 11)] }.can_give(talk("A"))
}

test "a nomination doesn't make up for the topic" {
  expect not Member { ..member("Ann"), nominated_for: ["A"] }.can_give(talk("A", "top"))
}
