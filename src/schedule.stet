// When the workshop's day ends.
import time
import tzdata
import zone

// It's in the small hours, so that one evening is never split between two reports.
pub type EndHour = Int where 0 <= it <= 8, "Choose an hour from midnight to 8 AM."

pub data Schedule {
  zone_name: Text = "UTC",
  end_hour: EndHour = 4,
  first_date: time.Date? = none,  // The days before this one had ended when the hour was chosen.

  // When a recent day started, if the hours were changed during it. `days.ticks_count_from` says
  // why.
  starts: Map<time.Date, Moment> = Map(),
}

// A day that someone has come in on, and that hasn't been reported yet.
pub data OpenDay {
  date: time.Date,
  // When the first person checked in, or the day before ended with someone still in.
  began: Moment,
  ends: Moment,
  is_cut_short: Bool = false,  // New hours have ended it at once.
}

// Returns the day that `now` falls in.
pub fn Schedule.day_at(self, now: Moment) -> OpenDay {
  claim now < result.ends and not result.is_cut_short

  local = @local()
  var date = shifted(local.to_local(now).date, -1)
  if @first_date is some(first) and date < first { date = first }
  loop {
    ends = @end_of(local, date)
    if now < ends { return OpenDay { date, began: now, ends } }
    date = shifted(date, 1)
  }
}

// A later hour doesn't bring back a day that has ended. Another zone may, since by a wrong clock
// that day can have ended before its night.
pub fn Schedule.changed(self, zone_name: Str, end_hour: EndHour, now: Moment) -> Schedule {
  today = @day_at(now).date
  first_date = if zone_name == @zone_name { some(today) } else { none }
  var starts = @starts.filter((date, _) => date >= shifted(today, -1))
  starts[today] = @start_of(today)
  Schedule { zone_name, end_hour, first_date, starts }
}

// Returns a day that began under other hours, as it stands under these. If its night has already
// passed, it ends at once, since running on into the next day would lose its report.
pub fn Schedule.rescheduled(self, day: OpenDay, now: Moment) -> OpenDay {
  if day.ends <= now { return day }
  moved = @day_at(day.began)
  OpenDay { ..moved, ends: max(moved.ends, now), is_cut_short: moved.ends <= now }
}

// When a day started by the clock. New hours can move that earlier, but never later.
pub fn Schedule.start_of(self, date: time.Date) -> Moment {
  by_these_hours = @end_of(@local(), shifted(date, -1))
  min(by_these_hours, @starts.get(date) else by_these_hours)
}

fn Schedule.local(self) -> zone.Zone {
  tzdata.load(@zone_name) else panic("a zone is checked before it's saved")
}

fn Schedule.end_of(self, local: zone.Zone, date: time.Date) -> Moment {
  hour = time.TimeOfDay { hour: @end_hour, minute: 0, second: 0, ms: 0 }
  match local.to_moment(zone.LocalTime { date: shifted(date, 1), time: hour }) {
    :unique(moment) | :ambiguous(_, moment) | :skipped(_, moment) => moment
  }
}

fn shifted(date: time.Date, days: Int) -> time.Date {
  date.plus_days(days) else panic("the clock is within the years 1 to 9998")
}
