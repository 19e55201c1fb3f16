// How a question may change, and what it allows. `State.rules` asks these about every change. They
// share no code with the mutations, and they have their own copy of the limits.
import ./area { Area }
import ./chore { Mark }
import ./question { Question }
import ./records { Visit }
import ./state { State }

pub fn has_open_question(db: State, person: Str, now: Moment) -> Bool {
  db.building.users.has(person)
    and db.questions.get(person) is some(latest)
    and latest.answered is none
    and now < latest.asked.at + 30m
}

pub fn may_ask(db: State, person: Str, asker: Mark) -> Bool {
  person != asker.by
    and db.building.users.has(asker.by)
    and db.building.users.has(person)
    and not (db.questions.get(person)?.answered is some(at) and asker.at < at + 10m)
}

// A question is asked afresh in the caller's name, or answered by its own person. One that ended
// unanswered when they left may be dropped.
pub fn is_fair_change(before: State, person: Str, changed: Question?, caller: Mark) -> Bool {
  (was, was_open) = (before.questions.get(person), has_open_question(before, person, caller.at))
  saved = changed else return not before.building.users.has(person) and was?.answered is none
  if saved.answered is some(at) {
    was_open and Mark { by: person, at } == caller and saved.asked == was?.asked
  } else {
    not was_open and saved.asked == caller and may_ask(before, person, caller)
  }
}

pub fn may_take_off(db: State, person: Str, taker: Mark) -> Bool {
  person != taker.by
    and db.building.users.has(taker.by)
    and has_open_question(db, person, taker.at)
    and db.questions.get(person) is some(open)
    and open.asked.at + 5m <= taker.at
}

// Anyone else who goes from this area could be taken off. They leave the whole board, and are told.
pub fn only_silent_leave(before: State, after: State, was: Area, area: Area, caller: Mark) -> Bool {
  was.users.all((id, _) => {
    area.users.has(id)
      or id == caller.by
      or (may_take_off(before, id, caller)
        and not after.building.users.has(id)
        and after.taken_off.get(id) == caller)
  })
}

// A visit that ends in one of these two ways says who really ended it, and has no time of leaving.
pub fn is_true_ending(before: State, owner: Str, visit: Visit, caller: Mark) -> Bool {
  match visit.ending {
    :said_gone => visit.left is none and visit.taken_off_by is none and owner == caller.by
    :taken_off =>
      visit.left is none and visit.taken_off_by == caller.by and may_take_off(before, owner, caller)
    else => visit.taken_off_by is none
  }
}
