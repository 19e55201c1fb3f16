// The workshop's day opens when the first person checks in. When it ends, what's undone is saved
// for the manager, and those who forgot to check out come off the board.
import server/backend { Tx }
import server/private_rows { Private }
import ./area { Area }
import ./day_rules
import ./forgetful
import ./records { AreaOvernight, managers, Night }
import ./schedule { OpenDay }
import ./state { State, today }

pub fn open(edit db: State, now: Moment) {
  if not db.open_days.has(today) { db.open_days.insert(today, db.schedule.day_at(now)) }
}

pub fn end(edit db: State, edit tx: Tx, _key: Str) {
  claim day_rules.ends_day(old db, db, tx.now)

  // The report that's saved has what's undone in every area, whoever is on the board.
  claim any id: Text {
    (old db).nights.row(id) is none
      and db.nights.row(id) is some(stored)
      and stored.read(private_rows.read_as(managers)) is some(night)
      and tells_what_was_left(night, old db)
  }

  day = db.open_days.get(today) else panic("a day that's due is there")
  if tx.now < day.ends { panic("a day isn't due before it ends") }
  if db.building.users.has(tx.user_id) { panic("no person asks for a day to end") }

  // New hours can end a day in the afternoon, when hours at one machine are no sign of having gone.
  forgotten: List<Text> = if day.is_cut_short { [] } else { forgetful.find(db, tx.now) }
  (report_id, tonight) = (tx.new_id(), report(db, day, forgotten))
  forgetful.clear_board(edit db, edit tx, forgotten)
  db.departures.clear()
  db.open_days.remove(today)
  if not db.building.users.is_empty() { open(edit db, tx.now) }
  prove tells_what_was_left(tonight, old db)
  db.nights.insert(report_id, Private(managers, tonight))
  db.last_reported = tx.now
}

// An area that's still in use is reported too, since its user may in fact have gone home.
pub fn report(db: State, day: OpenDay, forgotten: [Text]) -> Night {
  claim is_reported(result, db.building)
  claim every id: Text {
    if db.areas.row(id) is some(area) { is_reported(result, area) }
  }

  claim every part in result.areas {
    any (_, area) in db.all_areas() {
      is_report_of(part, area) and part.is_in_use != is_left(area, forgotten)
    }
  }

  ticks_from = ticks_count_from(db, day)
  Night {
    date: day.date,
    last_out: db.building.last_out,
    forgotten,
    still_working: db.building.users.keys().filter(person => not forgotten.has(person)),
    areas: db.all_areas().map(((_, area)) => overnight(area, ticks_from, forgotten)),
    departures: db.departures.all().values(),
  }
}

// A tick was done on this day if it was made at this time or later.
fn ticks_count_from(db: State, day: OpenDay) -> Moment {
  // A manager may mark a chore before anyone comes in, so it goes by the clock, and not by the
  // first check-in. If a later hour was chosen during the day, `Schedule.starts` keeps this from
  // moving past such a tick.
  by_the_clock = db.schedule.start_of(day.date)

  // An earlier hour moves that back, over ticks that the last report has listed already.
  unreported = max(by_the_clock, db.last_reported)

  // Whatever has been ticked since the first check-in counts, even if the server's clock has been
  // put back, or the hour was moved by a release that didn't save `starts`.
  min(unreported, day.began)
}

fn overnight(area: Area, ticks_from: Moment, forgotten: [Text]) -> AreaOvernight {
  claim is_report_of(result, area) and result.is_in_use != is_left(area, forgotten)

  AreaOvernight {
    name: area.name,
    last_users: if area.last_out is some(mark) { [mark.by] } else { area.users.keys() },
    chores: area.chores.filter(chore => not (chore.status is :done(mark) and mark.at < ticks_from)),
    is_in_use: area.users.any((id, _) => not forgotten.has(id)),
  }
}

// ## The terms that those claims use

spec fn tells_what_was_left(night: Night, before: State) -> Bool {
  night.date == before.open_days.row(today)?.date
    and night.last_out == before.building.last_out
    and (every id: Text {
      if before.departures.row(id) is some(departure) { night.departures.has(departure) }
    })
    and is_reported(night, before.building)
    and every id: Text {
      if before.areas.row(id) is some(area) { is_reported(night, area) }
    }
}

spec fn is_reported(night: Night, area: Area) -> Bool {
  any part in night.areas { is_report_of(part, area) }
}

// It has every chore of the area's that's undone, with its notes, and makes none up.
spec fn is_report_of(part: AreaOvernight, area: Area) -> Bool {
  part.name == area.name
    and (every chore in area.chores { chore.status is :done(_) or part.chores.has(chore) })
    and (every chore in part.chores { area.chores.has(chore) })
}

spec fn is_left(area: Area, forgotten: [Text]) -> Bool {
  every person, _ in area.users { forgotten.has(person) }
}
