// The workshop's day opens when the first person checks in. When it ends, what's undone is saved
// for the manager, and those who forgot to check out come off the board.
import server/backend { Tx }
import server/private_rows { Private }
import ./area { Area }
import ./day_rules
import ./records { AreaOvernight, managers, Night, Visit }
import ./schedule { OpenDay }
import ./state { State, today }

// Someone who has entered an area this recently is taken to be working through the night.
const still_working_for = 4h

pub fn open(edit db: State, now: Moment) {
  if not db.open_days.has(today) { db.open_days.insert(today, db.schedule.day_at(now)) }
}

pub fn end(edit db: State, edit tx: Tx, _key: Str) {
  claim day_rules.ends_day(old db, db, tx.now)
  claim day_rules.only_idle_leave(old db, old db.building, db.building, tx.now)
  claim every id: Text {
    if (old db).areas.row(id) is some(was) {
      db.areas.row(id) is some(area) and day_rules.only_idle_leave(old db, was, area, tx.now)
    }
  }

  day = db.open_days.get(today) else panic("a day that's due is there")
  if tx.now < day.ends { panic("a day isn't due before it ends") }

  forgotten = db.building.users.keys().filter(person => not is_still_working(db, person, tx.now))
  prove every person: Text {
    if forgotten.has(person) { is_idle(old db, person, old tx.now) }
  }

  db.nights.insert(tx.new_id(), Private(managers, report(db, day, forgotten)))
  for person in forgotten {
    visit = Visit { arrived: db.building.users[person], left: none, ending: :forgot }
    db.visits.insert(tx.new_id(), Private(person, visit))
  }

  prove tx.now == old tx.now
  prove identical(db.building, old db.building)
  clear_board(edit db, tx, forgotten)
  prove every person, _ in old db.building.users {
    db.building.users.has(person) or is_idle(old db, person, tx.now)
  }

  db.open_days.remove(today)
  if not db.building.users.is_empty() { open(edit db, tx.now) }
}

// This asks the areas too, since data from the first release has nothing in `last_entered`.
fn is_still_working(db: State, person: Str, now: Moment) -> Bool {
  claim if not result { is_idle(db, person, now) }

  is_recent(db.last_entered.get(person), now)
    or db.all_areas().any(((_, area)) => is_recent(area.users.get(person), now))
}

spec fn is_idle(db: State, person: Str, now: Moment) -> Bool {
  not is_recent(db.last_entered.row(person), now)
    and not is_recent(db.building.users.get(person), now)
    and every id: Text {
      if db.areas.row(id) is some(area) { not is_recent(area.users.get(person), now) }
    }
}

fn is_recent(entered: Moment?, now: Moment) -> Bool {
  entered is some(since) and now < since + still_working_for
}

fn clear_board(edit db: State, tx: Tx, forgotten: [Text]) {
  require not forgotten.has(tx.user_id)  // No person asks for this change.
  claim every id: Text { is_cleared(old db, db, id, forgotten) }
  claim every id: Text {
    db.building.users.has(id) == ((old db).building.users.has(id) and not forgotten.has(id))
  }

  rows = db.areas.all().to_list()
  for done, (id, area) in rows {
    invariant every other: Text {
      is_cleared(old db, db, other, forgotten) or any i in done..rows.size { rows[i].0 == other }
    }

    db.areas.put(id, area.next_morning(forgotten))
  }

  db.building = db.building.next_morning(forgotten)
}

spec fn is_cleared(before: State, after: State, id: Str, forgotten: [Text]) -> Bool {
  was = before.areas.row(id) else return after.areas.row(id) is none
  after.areas.row(id) is some(area) and every person: Text {
    area.users.has(person) == (was.users.has(person) and not forgotten.has(person))
  }
}

// An area that someone is still working in hasn't been left, so it isn't reported.
pub fn report(db: State, day: OpenDay, forgotten: [Text]) -> Night {
  left_areas = db.all_areas().filter(((_, area)) => area.users.all((id, _) => forgotten.has(id)))
  Night {
    date: day.date,
    last_out: db.building.last_out,
    forgotten,
    still_working: db.building.users.keys().filter(person => not forgotten.has(person)),
    areas: left_areas.map(((_, area)) => overnight(area, day)),
  }
}

fn overnight(area: Area, day: OpenDay) -> AreaOvernight {
  claim every chore in area.chores { chore.status is :done(_) or result.chores.has(chore) }

  AreaOvernight {
    name: area.name,
    last_users: if area.last_out is some(mark) { [mark.by] } else { area.users.keys() },
    chores: area.chores.filter(chore => not (chore.status is :done(mark) and mark.at < day.began)),
  }
}
