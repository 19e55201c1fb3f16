// When a day ends, those who forgot to check out come off the board.
import server/backend { Tx }
import server/private_rows { Private }
import ./area { Area }
import ./area_rules
import ./day_rules
import ./records { Visit }
import ./state { State }

// Someone who has entered an area this recently is taken to be working through the night.
const still_working_for = 4h

// Anything else counts for less time, since someone who ticks their chores is usually about to go.
const still_closing_for = 1h

pub fn find(db: State, now: Moment) -> List<Text> {
  claim every person: Text {
    result.has(person) == (db.building.users.has(person) and is_idle(db, person, now))
  }

  db.building.users.keys().filter(person => not is_still_working(db, person, now))
}

// This asks the areas too, since data from the first release has nothing in `last_entered`.
fn is_still_working(db: State, person: Str, now: Moment) -> Bool {
  claim result != is_idle(db, person, now)

  is_recent(db.last_entered.get(person), now)
    or is_closing_up(db.last_active.get(person), now)
    or db.all_areas().any(((_, area)) => is_recent(area.users.get(person), now))
}

fn is_recent(entered: Moment?, now: Moment) -> Bool {
  entered is some(since) and now < since + still_working_for
}

fn is_closing_up(acted: Moment?, now: Moment) -> Bool {
  acted is some(at) and now < at + still_closing_for
}

pub fn clear_board(edit db: State, edit tx: Tx, forgotten: [Text]) {
  proved require not forgotten.has(tx.user_id)
  proved require every person: Text {
    if forgotten.has(person) { is_idle(db, person, tx.now) }
  }

  // These are what the proofs of `State.rules` need.
  claim is_board_cleared(old db, db, forgotten, old tx.user_id, old tx.now)
  claim are_booked_right(old db, db, old db.building)
  claim if (old db).has_valid_ticks() { db.has_valid_ticks() }

  clear_areas(edit db, forgotten)
  evening = replace(edit db.building, db.building.next_morning(db.building, forgotten))
  book_visits(edit db, edit tx, evening, forgotten)
}

fn clear_areas(edit db: State, forgotten: [Text]) {
  claim every id: Text { is_cleared(old db, db, id, forgotten) }

  rows = db.areas.all().to_list()
  for done, (id, area) in rows {
    invariant every other: Text {
      is_cleared(old db, db, other, forgotten) or any i in done..rows.size { rows[i].0 == other }
    }

    db.areas.put(id, area.next_morning(db.building, forgotten))
  }
}

// `evening` is the building as it was while they were still on the board.
fn book_visits(edit db: State, edit tx: Tx, evening: Area, forgotten: [Text]) {
  proved require db.building.last_out is none
  proved require every person in forgotten { not db.building.users.has(person) }
  claim are_booked_right(old db, db, evening)

  for person in forgotten {
    invariant are_booked_right(old db, db, evening)

    stored = Private(person, Visit { arrived: evening.users[person], left: none, ending: :forgot })
    prove state.matches_board(stored, evening, db.building)
    db.visits.insert(tx.new_id(), stored)
  }
}

// ## The terms that those claims use

spec fn is_idle(db: State, person: Str, now: Moment) -> Bool {
  not is_recent(db.last_entered.row(person), now)
    and not is_closing_up(db.last_active.row(person), now)
    and not is_recent(db.building.users.get(person), now)
    and every id: Text {
      if db.areas.row(id) is some(area) { not is_recent(area.users.get(person), now) }
    }
}

spec fn is_cleared(before: State, after: State, id: Str, forgotten: [Text]) -> Bool {
  was = before.areas.row(id) else return after.areas.row(id) is none
  identical(after.areas.row(id), some(was.next_morning(before.building, forgotten)))
}

spec fn is_board_cleared(
  before: State,
  after: State,
  forgotten: [Text],
  caller: Str,
  now: Moment,
) -> Bool {
  identical(after.building, before.building.next_morning(before.building, forgotten))
    and is_fair_morning(before, after, before.building, after.building, forgotten, caller, now)
    and every id: Text {
      is_cleared(before, after, id, forgotten)
        and if before.areas.row(id) is some(was) {
          after.areas.row(id) is some(area)
            and is_fair_morning(before, after, was, area, forgotten, caller, now)
        }
    }
}

// What the rules ask of one area, or of the building, as a day ends.
spec fn is_fair_morning(
  before: State,
  after: State,
  was: Area,
  area: Area,
  forgotten: [Text],
  caller: Str,
  now: Moment,
) -> Bool {
  day_rules.only_idle_leave(before, was, area, now)
    and (if forgotten.is_empty() { area_rules.nobody_leaves(was, area, caller) })
    and area_rules.is_only_vacated(was, area, caller)
    and area_rules.caller_does_nothing(was, area, caller)
    and area_rules.keeps_others_ticks(was, area, caller)
    and (area.last_out is none or area.last_out == was.last_out)
    and day_rules.keeps_owner_who_is_in(after.building, was, area)
}

// No past visit changes, and each new one is of someone who forgot.
spec fn are_booked_right(before: State, after: State, evening: Area) -> Bool {
  every id: Text {
    identical(after.visits.row(id), before.visits.row(id))
      or (before.visits.row(id) is none
        and after.visits.row(id) is some(stored)
        and state.matches_board(stored, evening, after.building)
        and stored.read(private_rows.read_as(stored.owner)) is some(visit)
        and visit.ending is :forgot
        and visit.taken_off_by is none)
  }
}
