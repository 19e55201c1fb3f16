// Asking someone on the board whether they're still here, and their answer.
import calls
import server/backend { Now, Tx, User }
import ./access
import ./board { Stamp }
import ./chore { Mark }
import ./question { Question }
import ./question_mail
import ./question_rules
import ./roles { Role }
import ./state { State }

pub fn open_for(db: State, person: Str, now: Moment) -> Question? {
  latest = try db.questions.get(person)
  if db.building.users.has(person) and latest.is_open(now) { latest } else { none }
}

fn has_just_answered(db: State, person: Str, now: Moment) -> Bool {
  db.questions.get(person) is some(latest)
    and latest.answered is not none
    and now < latest.wait_ends()
}

// Whether asking would open a new question.
pub fn can_be_asked(db: State, person: Str, now: Moment) -> Bool {
  open_for(db, person, now) is none and not has_just_answered(db, person, now)
}

// Who is asking the caller, if anyone is. Nobody else is told, since it would show when the asker
// used the board.
export query mine(user: User, db: State, now: Now) -> Stamp? {
  claim if succeeds {
    (result is not none) == question_rules.has_open_question(db, user.id, now)
  }

  open_for(db, access.member(user).id, now).map(open => Stamp(db, open.asked))
}

export mutation ask(edit db: State, edit tx: Tx, person_id: Text) {
  spec asker = Mark { by: old tx.user_id, at: old tx.now }
  claim succeeds
    == (tx.role >= Role.member.rank() and question_rules.may_ask(old db, person_id, asker))
  claim if succeeds { question_rules.has_open_question(db, person_id, asker.at) }

  mark = access.mark_from_inside(db, tx)
  if person_id == mark.by { fail calls.invalid("You can't ask yourself.") }
  if not db.building.users.has(person_id) { fail calls.invalid("They're no longer on the board.") }
  if has_just_answered(db, person_id, mark.at) {
    fail calls.invalid("They said that they're still here less than ten minutes ago.")
  }

  ask_if_possible(edit db, edit tx, person_id, mark)
  note_use(edit db, mark)
}

export mutation ask_everyone(edit db: State, edit tx: Tx) {
  spec asker = Mark { by: old tx.user_id, at: old tx.now }
  claim succeeds == (tx.role >= Role.member.rank() and (old db).building.users.has(asker.by))
  claim if succeeds {
    every person: Text {
      if question_rules.may_ask(old db, person, asker) {
        question_rules.has_open_question(db, person, asker.at)
      }
    }
  }

  mark = access.mark_from_inside(db, tx)
  everyone = db.building.users.keys()
  for done, person in everyone {
    invariant every other: Text {
      if question_rules.may_ask(old db, other, mark) {
        question_rules.has_open_question(db, other, mark.at)
          or (question_rules.may_ask(db, other, mark)
            and any i in done..everyone.size { everyone[i] == other })
      }
    }

    if person != mark.by { ask_if_possible(edit db, edit tx, person, mark) }
  }

  note_use(edit db, mark)
}

fn ask_if_possible(edit db: State, edit tx: Tx, person: Str, mark: Mark) {
  if not can_be_asked(db, person, mark.at) { return }
  db.questions.put(person, Question { asked: mark })
  question_mail.tell(edit tx, person, :asked, mark)
}

export mutation say_still_here(edit db: State, edit tx: Tx) {
  claim succeeds == (tx.role >= Role.member.rank() and (old db).building.users.has(tx.user_id))
  claim identical(db.building, old db.building) and identical(db.areas, old db.areas)

  // However long anyone waits, they can't then be taken off without being asked again.
  claim if succeeds {
    every taker: Mark {
      taker.at < tx.now or not question_rules.may_take_off(db, tx.user_id, taker)
    }
  }

  mark = access.mark(tx)
  if not db.building.users.has(mark.by) {
    fail calls.invalid("You're no longer on the board. If you're still here, check in again.")
  }

  note_use(edit db, mark)
}

// Whatever counts as using the board calls this. Only the first use after a question is saved as
// its answer, since members see that time.
pub fn note_use(edit db: State, mark: Mark) {
  db.last_active.put(mark.by, mark.at)
  if open_for(db, mark.by, mark.at) is some(open) {
    db.questions.put(mark.by, Question { ..open, answered: mark.at })
  }
}

// A question ends however its person leaves the board, and this keeps it from coming back with
// them.
pub fn drop_unanswered(edit db: State, person: Str) {
  if db.questions.get(person)?.answered is none { db.questions.remove(person) }
}
