fn at(text: Str) -> Moment { time.parse(text) else panic("not a time") }

test "the small hours belong to the evening before, by the workshop's clock" {
  schedule = Schedule { zone_name: "America/Los_Angeles" }
  late = schedule.day_at(at("2027-03-02T11:59:00Z"))
  expect "{late.date}" == "2027-03-01" and late.ends == at("2027-03-02T12:00:00Z")
  expect "{schedule.day_at(late.ends).date}" == "2027-03-02"
}

test "a day ends once, even if the clocks skip its hour or repeat it" {
  schedule = Schedule { zone_name: "Europe/Berlin", end_hour: 2 }
  expect schedule.day_at(at("2027-03-27T20:00:00Z")).ends == at("2027-03-28T01:00:00Z")
  autumn = schedule.day_at(at("2027-10-30T20:00:00Z"))
  expect autumn.ends == at("2027-10-31T01:00:00Z")
  expect schedule.day_at(autumn.ends).ends == at("2027-11-01T01:00:00Z")
}
