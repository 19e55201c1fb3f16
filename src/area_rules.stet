// How an area may change. Each function compares it before and after the caller's change, and
// `State.rules` asks them about every area. They share no code with the methods that make the
// changes.
import ./area { Area }
import ./chore { Chore }

pub fn entering_makes_chores_due(before: Area, after: Area, caller: Str) -> Bool {
  nobody_enters(before, after, caller) or after.chores.all(chore => chore.status is :due)
}

// If an entry kept the round, a tick from before it would still be accepted.
pub fn each_entry_starts_a_round(before: Area, after: Area, caller: Str) -> Bool {
  after.round == if nobody_enters(before, after, caller) { before.round } else { before.round +% 1 }
}

// If this person goes from it, every tick of theirs that stands is under an hour old.
pub fn leaves_no_old_tick(before: Area, after: Area, person: Str, now: Moment) -> Bool {
  if not before.users.has(person) or after.users.has(person) { return true }
  not after.chores.any(
    chore => chore.status is :done(mark) and mark.by == person and mark.at + 1h <= now
  )
}

// A chore that's newly ticked or passed on is in the caller's name, and nobody else is there.
pub fn is_only_closed_when_free(before: Area, after: Area, caller: Str) -> Bool {
  is_free = is_free_for(before, caller) and is_free_for(after, caller)
  after.chores.all(chore => {
    has_status_of(before, chore)
      or chore.status is :due
      or (is_free and is_signed_by(chore, caller))
  })
}

fn is_signed_by(chore: Chore, person: Str) -> Bool {
  match chore.status {
    :done(mark) => mark.by == person
    :passed_on(mark) => mark.by == person
    :due => false
  }
}

// That covers unticking and notes too.
pub fn is_left_alone_while_in_use(before: Area, after: Area, caller: Str) -> Bool {
  is_free_for(before, caller) or nobody_works_on_chores(before, after, caller)
}

// It's left empty, and no chore changes, except that its users' hour-old ticks fall due.
pub fn only_old_ticks_lapse(before: Area, after: Area, now: Moment) -> Bool {
  after.users.is_empty() and after.chores.all(chore => {
    has_progress_of(before, chore) or before.chores.any(was => {
      was.status is :done(mark)
        and before.users.has(mark.by)
        and mark.at + 1h <= now
        and chore == Chore { ..was, status: :due }
    })
  })
}

pub fn has_same_chores(before: Area, after: Area, _caller: Str) -> Bool {
  before.chores == after.chores
}

// Unless someone enters, each chore keeps its status and its notes. Chores may come and go.
pub fn nobody_works_on_chores(before: Area, after: Area, caller: Str) -> Bool {
  not nobody_enters(before, after, caller)
    or after.chores.all(chore => has_progress_of(before, chore) or is_added(before, after, chore))
}

// Other people's ticks only go when someone enters, or with a chore that's removed.
pub fn keeps_others_ticks(before: Area, after: Area, caller: Str) -> Bool {
  nobody_works_on_chores(before, after, caller) or before.chores.all(was => {
    was.status is not :done(_) or is_signed_by(was, caller) or has_status_of(after, was)
  })
}

// Other people's notes only go when a chore that was done falls due again.
pub fn keeps_others_notes(before: Area, after: Area, caller: Str) -> Bool {
  someone_enters = not nobody_enters(before, after, caller)
  after.chores.all(chore => {
    before.chores.any(was => {
      is_cleared = someone_enters and was.status is :done(_) and chore.notes.is_empty()
      was.id == chore.id and (is_cleared or differ_only_in_notes_by(was, chore, caller))
    }) or is_added(before, after, chore)
  })
}

fn differ_only_in_notes_by(was: Chore, chore: Chore, person: Str) -> Bool {
  was.notes.all(note => note.mark.by == person or chore.notes.has(note))
    and chore.notes.all(note => note.mark.by == person or was.notes.has(note))
}

fn is_free_for(area: Area, person: Str) -> Bool { area.users.all((id, _) => id == person) }

pub fn has_ticks_only_if_free(area: Area) -> Bool {
  not area.chores.any(chore => chore.status is :done(mark) and not is_free_for(area, mark.by))
}

fn has_status_of(area: Area, chore: Chore) -> Bool {
  area.chores.any(other => other.id == chore.id and other.status == chore.status)
}

fn has_progress_of(area: Area, chore: Chore) -> Bool {
  area.chores.any(
    other => other.id == chore.id and other.status == chore.status and other.notes == chore.notes
  )
}

// A new chore is blank, and doesn't take the place of another.
fn is_added(before: Area, after: Area, chore: Chore) -> Bool {
  chore.status is :due
    and chore.notes.is_empty()
    and before.chores.all(was => has_progress_of(after, was))
}

// If the caller was in it and now nobody is, they're recorded as last.
pub fn last_out_is_recorded(before: Area, after: Area, caller: Str) -> Bool {
  not before.users.has(caller) or not after.users.is_empty() or after.last_out?.by == caller
}

// Whoever is newly recorded as last is the caller, and was alone there.
pub fn last_out_was_alone(before: Area, after: Area, caller: Str) -> Bool {
  mark = after.last_out else return true
  was_alone = before.users.has(caller) and before.users.all((id, _) => id == caller)
  before.last_out == mark or (mark.by == caller and was_alone)
}

pub fn last_out_stays(before: Area, after: Area, caller: Str) -> Bool {
  before.last_out is none
    or after.last_out == before.last_out
    or not nobody_enters(before, after, caller)
}

pub fn only_caller_enters(before: Area, after: Area, caller: Str) -> Bool {
  after.users.all((id, _) => before.users.has(id) or id == caller)
}

pub fn nobody_enters(before: Area, after: Area, _caller: Str) -> Bool {
  after.users.all((id, _) => before.users.has(id))
}

// Nobody comes as another goes, so the count of its users says how many went.
pub fn is_one_way(before: Area, after: Area) -> Bool {
  after.users.all((id, _) => before.users.has(id))
    or before.users.all((id, _) => after.users.has(id))
}

pub fn nobody_leaves(before: Area, after: Area, _caller: Str) -> Bool {
  before.users.all((id, _) => after.users.has(id))
}

pub fn only_caller_leaves(before: Area, after: Area, caller: Str) -> Bool {
  before.users.all((id, _) => after.users.has(id) or id == caller)
}

// Changing the setup doesn't count, since a manager can do that from home.
pub fn caller_does_nothing(before: Area, after: Area, caller: Str) -> Bool {
  before.users.has(caller) == after.users.has(caller)
    and nobody_works_on_chores(before, after, caller)
}

pub fn has_same_setup(before: Area, after: Area, _caller: Str) -> Bool {
  before.name == after.name
    and before.chores.map(chore => (chore.id, chore.details))
      == after.chores.map(chore => (chore.id, chore.details))
}

// What the rules ask of an area that people have only gone from, whoever the caller is. Claiming it
// of a loop over the areas keeps the proofs of `State.rules` short.
pub spec fn is_only_vacated(before: Area, after: Area, caller: Str) -> Bool {
  nobody_enters(before, after, caller)
    and after.round == before.round
    and has_same_setup(before, after, caller)
    and is_only_closed_when_free(before, after, caller)
    and keeps_others_notes(before, after, caller)
}
