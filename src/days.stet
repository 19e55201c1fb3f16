// The workshop's day opens when the first person checks in. When it ends, what's undone is saved
// for the manager, and those who forgot to check out come off the board.
import server/backend { Tx }
import server/private_rows { Private }
import ./area { Area }
import ./day_rules
import ./records { AreaOvernight, managers, Night, Visit }
import ./schedule { OpenDay }
import ./state { State, today }

// Someone who has entered an area this recently is taken to be working through the night.
const still_working_for = 4h

pub fn open(edit db: State, now: Moment) {
  if not db.open_days.has(today) { db.open_days.insert(today, db.schedule.day_at(now)) }
}

pub fn end(edit db: State, edit tx: Tx, _key: Str) {
  claim day_rules.ends_day(old db, db, tx.now)
  claim day_rules.only_idle_leave(old db, old db.building, db.building, tx.now)
  claim every id: Text {
    if (old db).areas.row(id) is some(was) {
      db.areas.row(id) is some(area) and day_rules.only_idle_leave(old db, was, area, tx.now)
    }
  }

  // The report that's saved has what's undone in every area that's now empty.
  claim any id: Text {
    (old db).nights.row(id) is none
      and db.nights.row(id) is some(stored)
      and stored.read(private_rows.read_as(managers)) is some(night)
      and tells_what_was_left(night, old db, db)
  }

  day = db.open_days.get(today) else panic("a day that's due is there")
  if tx.now < day.ends { panic("a day isn't due before it ends") }

  forgotten = db.building.users.keys().filter(person => not is_still_working(db, person, tx.now))
  prove every person: Text {
    if forgotten.has(person) { is_idle(old db, person, old tx.now) }
  }

  (report_id, tonight) = (tx.new_id(), report(db, day, forgotten))
  spec saved = tonight
  db.nights.insert(report_id, Private(managers, tonight))
  for person in forgotten {
    visit = Visit { arrived: db.building.users[person], left: none, ending: :forgot }
    db.visits.insert(tx.new_id(), Private(person, visit))
  }

  prove tx.now == old tx.now
  prove identical(db.building, old db.building)
  clear_board(edit db, tx, forgotten)
  prove every person, _ in old db.building.users {
    db.building.users.has(person) or is_idle(old db, person, tx.now)
  }

  db.open_days.remove(today)
  if not db.building.users.is_empty() { open(edit db, tx.now) }
  prove tells_what_was_left(saved, old db, db)
  prove db.nights.row(report_id) is some(stored)
    and stored.read(private_rows.read_as(managers)) is some(night)
    and identical(night, saved)
}

// This asks the areas too, since data from the first release has nothing in `last_entered`.
fn is_still_working(db: State, person: Str, now: Moment) -> Bool {
  claim if not result { is_idle(db, person, now) }

  is_recent(db.last_entered.get(person), now)
    or db.all_areas().any(((_, area)) => is_recent(area.users.get(person), now))
}

fn is_recent(entered: Moment?, now: Moment) -> Bool {
  entered is some(since) and now < since + still_working_for
}

fn clear_board(edit db: State, tx: Tx, forgotten: [Text]) {
  require not forgotten.has(tx.user_id)  // No person asks for this change.
  claim every id: Text { is_cleared(old db, db, id, forgotten) }
  claim every id: Text {
    db.building.users.has(id) == ((old db).building.users.has(id) and not forgotten.has(id))
  }

  rows = db.areas.all().to_list()
  for done, (id, area) in rows {
    invariant every other: Text {
      is_cleared(old db, db, other, forgotten) or any i in done..rows.size { rows[i].0 == other }
    }

    db.areas.put(id, area.next_morning(forgotten))
  }

  db.building = db.building.next_morning(forgotten)
}

// An area that someone is still working in hasn't been left, so it isn't reported.
pub fn report(db: State, day: OpenDay, forgotten: [Text]) -> Night {
  claim if is_left(db.building, forgotten) { is_reported(result, db.building) }
  claim every id: Text {
    if db.areas.row(id) is some(area) and is_left(area, forgotten) { is_reported(result, area) }
  }

  claim every part in result.areas {
    any (_, area) in db.all_areas() { is_left(area, forgotten) and is_report_of(part, area) }
  }

  left_areas = db.all_areas().filter(((_, area)) => area.users.all((id, _) => forgotten.has(id)))
  Night {
    date: day.date,
    last_out: db.building.last_out,
    forgotten,
    still_working: db.building.users.keys().filter(person => not forgotten.has(person)),
    areas: left_areas.map(((_, area)) => overnight(area, day)),
  }
}

fn overnight(area: Area, day: OpenDay) -> AreaOvernight {
  claim is_report_of(result, area)

  AreaOvernight {
    name: area.name,
    last_users: if area.last_out is some(mark) { [mark.by] } else { area.users.keys() },
    chores: area.chores.filter(chore => not (chore.status is :done(mark) and mark.at < day.began)),
  }
}

// ## The terms that those claims use

spec fn tells_what_was_left(night: Night, before: State, after: State) -> Bool {
  night.date == before.open_days.row(today)?.date
    and night.last_out == before.building.last_out
    and (if after.building.users.is_empty() { is_reported(night, before.building) })
    and every id: Text {
      if before.areas.row(id) is some(area)
          and (every person, _ in area.users { not after.is_using(id, person) }) {
        is_reported(night, area)
      }
    }
}

spec fn is_reported(night: Night, area: Area) -> Bool {
  any part in night.areas { is_report_of(part, area) }
}

// It has every chore of the area's that's undone, with its notes, and makes none up.
spec fn is_report_of(part: AreaOvernight, area: Area) -> Bool {
  part.name == area.name
    and (every chore in area.chores { chore.status is :done(_) or part.chores.has(chore) })
    and (every chore in part.chores { area.chores.has(chore) })
}

spec fn is_idle(db: State, person: Str, now: Moment) -> Bool {
  not is_recent(db.last_entered.row(person), now)
    and not is_recent(db.building.users.get(person), now)
    and every id: Text {
      if db.areas.row(id) is some(area) { not is_recent(area.users.get(person), now) }
    }
}

spec fn is_cleared(before: State, after: State, id: Str, forgotten: [Text]) -> Bool {
  was = before.areas.row(id) else return after.areas.row(id) is none
  after.areas.row(id) is some(area) and every person: Text {
    area.users.has(person) == (was.users.has(person) and not forgotten.has(person))
  }
}

spec fn is_left(area: Area, forgotten: [Text]) -> Bool {
  every person, _ in area.users { forgotten.has(person) }
}
