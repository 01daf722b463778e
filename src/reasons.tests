test "each reason has the same words in the tables and the JSON, and is read back from them" {
  reasons: List<Text> = ["topic", "dates", "topic and dates", "declined", "notice"]
  expect Reason.all.map(reason => "{reason}") == reasons
  expect json.encode(Reason.all) == json.encode(reasons)
  expect json.decode<List<Reason>>(json.encode(reasons)) == Reason.all

  whys: List<Text> = ["new", "moved", "topic", "dates", "topic and dates", "declined"]
  expect Why.all.map(why => "{why}") == whys
  expect json.encode(Why.all) == json.encode(whys)
  expect json.decode<List<Why>>(json.encode(whys)) == Why.all
}
