// How members settle that someone went home without checking out. Either that person says so, or
// another takes them off the board once they've had time to answer.
import calls { Seen }
import server/backend { Tx }
import server/private_rows { Private }
import ./access
import ./area { Area }
import ./board { Search }
import ./chore { Mark }
import ./exits
import ./question_mail
import ./question_rules
import ./questions
import ./records { Departure, Visit }
import ./roles { Role }
import ./state { State }

export mutation say_gone(edit db: State, edit tx: Tx) {
  claim succeeds == (tx.role >= Role.member.rank() and (old db).building.users.has(tx.user_id))
  claim if succeeds { has_departed(old db, db, tx.user_id) }

  mark = access.mark(tx)
  if not db.building.users.has(mark.by) { fail calls.invalid("You're already off the board.") }
  depart(edit db, edit tx, mark.by, taken_off_by: none)
}

// `seen` is the search that the caller confirmed. One that has been answered stays refused, even
// once a later question has gone unanswered.
export mutation take_off(edit db: State, edit tx: Tx, seen: Seen<Search>) {
  spec taker = Mark { by: old tx.user_id, at: old tx.now }
  claim if succeeds {
    question_rules.may_take_off(old db, seen.value.person_id, taker)
      and (old db).questions.row(seen.value.person_id)?.asked.at == seen.value.asked_at
      and has_departed(old db, db, seen.value.person_id)
  }

  mark = access.mark_from_inside(db, tx)
  person = seen.value.person_id
  if person == mark.by { fail calls.invalid("You can't take yourself off.") }
  if not db.building.users.has(person) { fail calls.invalid("They're no longer on the board.") }
  if db.questions.get(person)?.answered is not none {
    fail calls.invalid("They've answered that they're still here.")
  }

  open = questions.open_for(db, person, mark.at)
    else fail calls.invalid("They have no open question. Ask whether they're still here.")
  if mark.at < open.wait_ends() { fail calls.invalid("Give them five minutes to answer.") }
  seen.check_unchanged(
    Search { person_id: person, asked_at: open.asked.at, areas: areas_of(db, person) },
    message: "Things have changed since you looked for them. Look again.",
  )

  depart(edit db, edit tx, person, taken_off_by: mark.by)
  db.taken_off.put(person, mark)
  question_mail.tell(edit tx, person, :taken_off, mark)
  questions.note_use(edit db, mark)
}

fn areas_of(db: State, person: Str) -> List<Text> {
  board.marked_by(db.areas.all().to_list(), person)
}

fn depart(edit db: State, edit tx: Tx, person: Str, taken_off_by: Text?) {
  visit = Visit {
    arrived: db.building.users[person],
    left: none,
    ending: if taken_off_by is none { :said_gone } else { :taken_off },
    taken_off_by,
  }

  (id, gone) = (tx.new_id(), Mark { by: person, at: tx.now })
  db.visits.insert(id, Private(person, visit))
  db.departures.insert(id, Departure { gone, taken_off_by, areas: areas_of(db, person) })
  exits.leave_board(edit db, gone, :went_home)
}

// ## The terms that the claims use

// They're off the board, everyone else is where they were, and nobody is newly recorded as last.
spec fn has_departed(before: State, after: State, person: Str) -> Bool {
  has_gone_from(before.building, after.building, person) and every id: Text {
    if before.areas.row(id) is some(was) {
      after.areas.row(id) is some(area) and has_gone_from(was, area, person)
    }
  }
}

spec fn has_gone_from(before: Area, after: Area, person: Str) -> Bool {
  after.last_out == before.last_out and every id: Text {
    after.users.has(id) == (before.users.has(id) and id != person)
  }
}
