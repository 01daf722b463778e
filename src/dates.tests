import ./samples { days }

test "both ends of a period count" {
  expect covers([days(3, 5)], days(3, 5))
  expect not covers([days(4, 9)], days(3, 5))
  expect not covers([days(0, 4)], days(3, 5))
  expect not covers([], days(3, 3))
}

test "periods join up in any order, but not across a missing day" {
  expect covers([days(5, 9), days(0, 2), days(2, 4)], days(1, 8))
  expect not covers([days(5, 9), days(0, 3)], days(1, 8))
}

test "a period runs over a leap day and to the end of the calendar" {
  winter = json.decode<List<Period>>(
    `[{"from":"2028-01-01","to":"2028-02-28"},{"from":"2028-03-01","to":"9999-12-31"}]`
  )
  expect not covers(winter, json.decode<Period>(`{"from":"2028-02-28","to":"2028-03-01"}`))
  expect covers(winter, json.decode<Period>(`{"from":"2028-03-01","to":"9999-12-31"}`))
}

test "a backward period is refused" {
  expect json.try_decode<Period>(`{"from":"2027-03-02","to":"2027-03-01"}`) is none
}
