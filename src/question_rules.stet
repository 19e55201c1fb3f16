// How a question may change, and what it allows. `State.rules` asks these about every change. They
// share no code with the mutations, and they have their own copy of the limits.
import ./chore { Mark }
import ./question { Question }
import ./state { State }

pub fn has_open_question(db: State, person: Str, now: Moment) -> Bool {
  db.building.users.has(person)
    and db.questions.get(person) is some(latest)
    and latest.answered is none
    and now < latest.asked.at + 30m
}

pub fn may_ask(db: State, person: Str, asker: Mark) -> Bool {
  person != asker.by
    and db.building.users.has(asker.by)
    and db.building.users.has(person)
    and not (db.questions.get(person)?.answered is some(at) and asker.at < at + 10m)
}

// A question is asked afresh in the caller's name, or answered by its own person. One that ended
// unanswered when they left may be dropped.
pub fn is_fair_change(before: State, person: Str, changed: Question?, caller: Mark) -> Bool {
  (was, was_open) = (before.questions.get(person), has_open_question(before, person, caller.at))
  saved = changed else return not before.building.users.has(person) and was?.answered is none
  if saved.answered is some(at) {
    was_open and Mark { by: person, at } == caller and saved.asked == was?.asked
  } else {
    not was_open and saved.asked == caller and may_ask(before, person, caller)
  }
}
