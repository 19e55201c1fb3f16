fn at(text: Str) -> Moment { time.parse(text) else panic("not a time") }

test "the small hours belong to the evening before, by the workshop's clock" {
  schedule = Schedule { zone_name: "America/Los_Angeles" }
  late = schedule.day_at(at("2027-03-02T11:59:00Z"))
  expect "{late.date}" == "2027-03-01" and late.ends == at("2027-03-02T12:00:00Z")
  expect "{schedule.day_at(late.ends).date}" == "2027-03-02"
}

test "a day ends once, even if the clocks skip its hour or repeat it" {
  schedule = Schedule { zone_name: "Europe/Berlin", end_hour: 2 }
  expect schedule.day_at(at("2027-03-27T20:00:00Z")).ends == at("2027-03-28T01:00:00Z")
  autumn = schedule.day_at(at("2027-10-30T20:00:00Z"))
  expect autumn.ends == at("2027-10-31T01:00:00Z")
  expect schedule.day_at(autumn.ends).ends == at("2027-11-01T01:00:00Z")
}

test "new hours end a day at once if its night has passed, and never put off one that's over" {
  monday = Schedule {}.day_at(at("2027-03-01T09:00:00Z"))
  three_am = at("2027-03-02T03:00:00Z")
  expect Schedule { end_hour: each(2, 3) }.rescheduled(monday, three_am)
    == OpenDay { ..monday, ends: three_am, is_cut_short: true }
  expect Schedule { end_hour: 8 }.rescheduled(monday, three_am).ends == at("2027-03-02T08:00:00Z")
  expect Schedule { end_hour: 8 }.rescheduled(monday, monday.ends) == monday
}

test "setting the zone corrects a day's date, and doesn't end it in the middle" {
  began = at("2027-03-01T22:00:00Z")  // That's 9 AM on Tuesday in Sydney.
  day = Schedule { zone_name: "Australia/Sydney" }.rescheduled(
    Schedule {}.day_at(began),
    began + 5h,
  )
  expect "{day.date}" == "2027-03-02" and day.began == began
  expect day.ends == at("2027-03-02T17:00:00Z")
}

table City    | zone_name: Str {
  honolulu    | "Pacific/Honolulu"
  los_angeles | "America/Los_Angeles"
  london      | "Europe/London"
  berlin      | "Europe/Berlin"
  auckland    | "Pacific/Auckland"
}

type HourOfDay = Int where 0 <= it < 24

test "in a new zone, a day ends when that zone's clock first shows its hour, or at once if it has" (
  cities: (City, City),
  end_hour: EndHour,
  start: HourOfDay,
  elapsed: HourOfDay,
) {
  was = Schedule { zone_name: cities.0.zone_name, end_hour }
  day = was.day_at(at("2027-03-01T00:30:00Z") + 1h * start)
  now = min(day.began + 1h * elapsed, day.ends - 1m)
  moved = was.changed(cities.1.zone_name, end_hour, now).rescheduled(day, now)

  clock = tzdata.load(cities.1.zone_name) else panic("it's a real zone")
  var night = day.began + 30m
  while clock.to_local(night).time.hour != end_hour { night += 1h }
  expect moved.ends == max(night, now) and moved.is_cut_short == (night <= now)
  expect moved.date == clock.to_local(night - 24h).date and moved.began == day.began
}
