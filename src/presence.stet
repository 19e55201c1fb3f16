// Coming and going. Changes take effect one at a time, so of two people who check out at once, the
// second finds the first gone.
import calls { Seen }
import server/backend { Staff, Tx }
import server/private_rows { Private }
import ./access
import ./board { Stay }
import ./chore { Mark }
import ./days
import ./exits
import ./questions
import ./records { Visit }
import ./roles { Role }
import ./state { building_id, State }

export mutation check_in(edit db: State, edit tx: Tx) {
  claim succeeds == (tx.role >= Role.member.rank())
  claim if succeeds { db.building.users.has(tx.user_id) }

  walk_in(edit db, access.mark(tx))
}

fn walk_in(edit db: State, mark: Mark) {
  days.open(edit db, mark.at)
  if not db.building.users.has(mark.by) { questions.drop_unanswered(edit db, mark.by) }
  db.taken_off.remove(mark.by)
  db.building.enter(mark)
  db.last_entered.put(mark.by, mark.at)
  questions.note_use(edit db, mark)
}

export mutation enter(edit db: State, edit tx: Tx, area_id: Text) {
  claim succeeds == (tx.role >= Role.member.rank() and (old db).area(area_id) is not none)
  claim if succeeds {
    db.area(area_id) is some(entered) and entered.users.has(tx.user_id)
  }

  mark = access.mark(tx)
  walk_in(edit db, mark)
  var area = access.area(db, access.caller(tx), area_id)
  area.enter(mark)
  db.put_area(area_id, area)
}

// Returns whether that has left them any chores, as the last to use it.
export mutation leave(edit db: State, edit tx: Tx, area_id: Text) -> Bool {
  claim succeeds
    == (tx.role >= Role.member.rank() and area_id != building_id and (old db).areas.has(area_id))
  claim if succeeds { not db.is_using(area_id, tx.user_id) }
  claim identical(db.building, old db.building)

  // Everyone now sees the chores as they did, so only their own old ticks fall due.
  claim if succeeds {
    (old db).area(area_id) is some(was)
      and db.area(area_id) is some(saved)
      and saved.chores == was.as_seen_by(tx.user_id, tx.now).chores
  }

  var area = access.area(db, access.caller(tx), area_id)
  if area_id == building_id { fail calls.invalid("To leave the building, check out.") }
  area.leave(access.mark(tx), :walked_out)
  db.put_area(area_id, area)
  questions.note_use(edit db, access.mark(tx))
  area.last_out?.by == tx.user_id and area.chores.any(chore => not chore.is_done())
}

// Returns whether they were the last one out.
export mutation check_out(edit db: State, edit tx: Tx) -> Bool {
  spec person = old tx.user_id
  spec was_alone = every id, _ in old db.building.users { id == person }
  claim succeeds == (tx.role >= Role.member.rank() and (old db).building.users.has(person))

  // The answer, the board and the book of visits all agree on who was last.
  claim if succeeds { result == was_alone and not db.building.users.has(person) }
  claim if succeeds {
    db.building.last_out == if result { some(Mark { by: person, at: tx.now }) } else { none }
  }

  claim if succeeds {
    any id: Text {
      (old db).visits.row(id) is none
        and db.visits.row(id) is some(stored)
        and stored.read(private_rows.read_as(person)) is some(saved)
        and saved.left == tx.now
        and saved.ending == if result { :last_out } else { :checked_out }
    }
  }

  mark = access.mark(tx)
  arrived = db.building.users.get(mark.by) else fail calls.invalid("You're already checked out.")
  exits.leave_board(edit db, mark, :walked_out)
  is_last = db.building.last_out == mark
  visit = Visit { arrived, left: mark.at, ending: if is_last { :last_out } else { :checked_out } }
  db.visits.insert(tx.new_id(), Private(mark.by, visit))
  is_last
}

// For someone who has gone home without checking out. If they've done anything since the manager
// looked, it's refused.
export mutation check_out_other(_manager: Staff, edit db: State, edit tx: Tx, seen: Seen<Stay>) {
  person = seen.value.person_id
  if person == tx.user_id {
    fail calls.invalid("To check yourself out, choose “I'm leaving”.")
  }

  since = db.building.users.get(person) else fail calls.invalid("They've already checked out.")
  seen.check_unchanged(
    Stay(db, person, since),
    message: "They've just used the board, so they may still be here.",
  )
  check_out_by_manager(edit db, edit tx, person)
}

// This does nothing if they aren't on the board.
pub fn check_out_by_manager(edit db: State, edit tx: Tx, person: Str) {
  arrived = db.building.users.get(person) else return
  db.visits.insert(tx.new_id(), Private(person, Visit { arrived, left: none, ending: :by_manager }))
  exits.leave_board(edit db, Mark { by: person, at: tx.now }, :by_manager)
}
