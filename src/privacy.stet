// Proves that the queries which aren't just for managers keep their secrets. Nothing calls this
// code. Each proof asks twice, with different secrets, and compares the replies and the refusals.
import calls { CallError }
import error
import server/backend { Now, User }
import ./board { Board, Stamp }
import ./chore { Mark }
import ./closing { Checklist, Leaving }
import ./questions
import ./roles { Role }
import ./state { State }
import ./visits { Book }

// Add a case for each new query about the workshop that doesn't take `Staff`.
pub type Query = board | leaving | checklist(area_id: Text) | question | visits

type Outcome =
  | board(Board)
  | leaving(Leaving)
  | checklist(Checklist)
  | question(Stamp?)
  | visits(Book)
  | refused(CallError)
  | failed(error.Error)

fn ask(user: User, db: State, now: Now, asked: Query) -> Outcome {
  match asked {
    :board => Outcome.board(board.show(user, db, now))
    :leaving => Outcome.leaving(closing.leaving(user, db, now))
    :checklist(area_id) => Outcome.checklist(closing.checklist(user, db, now, area_id))
    :question => Outcome.question(questions.mine(user, db, now))
    :visits => Outcome.visits(visits.latest(user, db))
  } catch refusal {
    match refusal {
      CallError(reason) => :refused(reason)
      error.Error(reason) => :failed(reason)
    }
  }
}

// Someone who hasn't been let in gets the same answer, whatever is saved.
pub fn newcomer_learns_nothing(
  user: User,
  db: State,
  other: State,
  now: Now,
  asked: Query,
) -> ProofOnly<Bool> fails nothing {
  claim result

  if user.role >= Role.member.rank() { return proof_only(true) }
  (first, second) = (ask(user, db, now, asked), ask(user, other, now, asked))
  proof_only(identical(first, second))
}

// The board and the chores give away nothing from the tables of the past. `visits.latest` has to
// read those, so it has a claim of its own.
pub fn past_changes_no_reply(
  user: User,
  edit db: State,
  other: State,
  now: Now,
  asked: Query,
) -> ProofOnly<Bool> fails nothing {
  claim result

  if asked is :visits { return proof_only(true) }

  // Only a manager's board says when each person who is in was last active.
  if asked is :board
      and user.role >= Role.manager.rank()
      and db.building.users.any((id, _) => db.last_active.get(id) != other.last_active.get(id)) {
    return proof_only(true)
  }

  first = ask(user, db, now, asked)
  db.visits = copy other.visits
  db.nights = copy other.nights
  db.last_reported = other.last_reported
  db.departures = copy other.departures
  db.last_entered = copy other.last_entered
  db.last_active = copy other.last_active
  second = ask(user, db, now, asked)
  proof_only(identical(first, second))
}

// Nobody but the person concerned learns who asked them, or who took them off.
pub fn asker_changes_no_reply(
  user: User,
  edit db: State,
  now: Now,
  asked: Query,
  person: Text,
  other: Mark,
) -> ProofOnly<Bool> fails nothing {
  claim result

  if asked is :visits or person == user.id { return proof_only(true) }
  first = ask(user, db, now, asked)
  _ = db.questions.update(person, question => { question.asked.by = other.by })
  db.taken_off.put(person, other)
  second = ask(user, db, now, asked)
  proof_only(identical(first, second))
}
