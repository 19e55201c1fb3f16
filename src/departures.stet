// How members settle that someone went home without checking out. Either that person says so, or
// another takes them off the board once they've had time to answer.
import calls { Seen }
import server/backend { Tx }
import server/private_rows { Private }
import ./access
import ./board { Search }
import ./chore { Mark }
import ./question_mail
import ./questions
import ./records { Departure, Visit }
import ./state { State }

export mutation say_gone(edit db: State, edit tx: Tx) {
  mark = access.mark(tx)
  if not db.building.users.has(mark.by) { fail calls.invalid("You're already off the board.") }
  depart(edit db, edit tx, mark.by, taken_off_by: none)
}

// `seen` is the search that the caller confirmed. One that has been answered stays refused, even
// once a later question has gone unanswered.
export mutation take_off(edit db: State, edit tx: Tx, seen: Seen<Search>) {
  mark = access.mark_from_inside(db, tx)
  person = seen.value.person_id
  if person == mark.by { fail calls.invalid("You can't take yourself off.") }
  if not db.building.users.has(person) { fail calls.invalid("They're no longer on the board.") }
  if db.questions.get(person)?.answered is not none {
    fail calls.invalid("They've answered that they're still here.")
  }

  open = questions.open_for(db, person, mark.at)
    else fail calls.invalid("They have no open question. Ask whether they're still here.")
  if mark.at < open.wait_ends() { fail calls.invalid("Give them five minutes to answer.") }
  seen.check_unchanged(
    Search { person_id: person, asked_at: open.asked.at, areas: areas_of(db, person) },
    message: "Things have changed since you looked for them. Look again.",
  )

  depart(edit db, edit tx, person, taken_off_by: mark.by)
  db.taken_off.put(person, mark)
  question_mail.tell(edit tx, person, :taken_off, mark)
  questions.note_use(edit db, mark)
}

fn areas_of(db: State, person: Str) -> List<Text> {
  board.marked_by(db.areas.all().to_list(), person)
}

fn depart(edit db: State, edit tx: Tx, person: Str, taken_off_by: Text?) {
  visit = Visit {
    arrived: db.building.users[person],
    left: none,
    ending: if taken_off_by is none { :said_gone } else { :taken_off },
    taken_off_by,
  }

  (id, gone) = (tx.new_id(), Mark { by: person, at: tx.now })
  db.visits.insert(id, Private(person, visit))
  db.departures.insert(id, Departure { gone, taken_off_by, areas: areas_of(db, person) })
  abandon_areas(edit db, gone)
}

fn abandon_areas(edit db: State, gone: Mark) {
  for (id, area) in db.areas.all().to_list() {
    if area.users.has(gone.by) { _ = db.areas.update(id, it => it.abandon(gone)) }
  }

  db.building.abandon(gone)
}
