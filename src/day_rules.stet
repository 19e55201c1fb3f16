// How a day may end. `State.rules` asks these about every change. They share no code with
// days.stet, which ends it, and they have their own copy of its limits.
import ./area { Area }
import ./state { State, today }

// Whether this change closes a day whose time has come.
pub fn ends_day(before: State, after: State, now: Moment) -> Bool {
  is_overdue(before, now) and not is_overdue(after, now)
}

fn is_overdue(db: State, now: Moment) -> Bool {
  db.open_days.get(today) is some(day) and day.ends <= now
}

// A day that doesn't end stays open. A manager may move its end, but only before that has come.
pub fn keeps_day_open(before: State, after: State, now: Moment, is_manager: Bool) -> Bool {
  was = before.open_days.get(today) else return true
  day = after.open_days.get(today) else return false
  day == was or (is_manager and now < was.ends and day.began == was.began)
}

// If the end of a day is moved, the day is saved as cut short exactly when that ends it at once.
pub fn says_if_cut_short(before: State, after: State, now: Moment) -> Bool {
  was = before.open_days.get(today) else return true
  day = after.open_days.get(today) else return true
  day == was or day.is_cut_short == (day.ends <= now)
}

pub fn is_cut_short(db: State) -> Bool { db.open_days.get(today) is some(day) and day.is_cut_short }

// Nobody goes from this area who has entered it, or anywhere else, in the last four hours, or who
// has done anything in the last one.
pub fn only_idle_leave(db: State, before: Area, after: Area, now: Moment) -> Bool {
  before.users.all((id, since) => {
    latest = db.last_entered.get(id) else since
    acted = db.last_active.get(id) else since
    after.users.has(id) or (since + 4h <= now and latest + 4h <= now and acted + 1h <= now)
  })
}

// Whoever was last to use this area still answers for it, if they're still in the building.
pub fn keeps_owner_who_is_in(building: Area, before: Area, after: Area) -> Bool {
  mark = before.last_out else return true
  after.last_out == mark or not building.users.has(mark.by)
}
