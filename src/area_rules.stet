// How an area may change. Each function compares it before and after the caller's change, and
// `State.rules` asks them about every area. They share no code with the methods that make the
// changes.
import ./area { Area }
import ./chore { Chore }

pub fn entering_makes_chores_due(before: Area, after: Area, _caller: Str) -> Bool {
  after.users.all((id, _) => before.users.has(id))
    or after.chores.all(chore => chore.status is not :done(_))
}

// A new tick is in the caller's name, and nobody else is there.
pub fn is_only_closed_when_free(before: Area, after: Area, caller: Str) -> Bool {
  is_free = before.users.all((id, _) => id == caller) and after.users.all((id, _) => id == caller)
  after.chores.all(chore => match chore.status {
    :done(mark) => (is_free and mark.by == caller) or has_status_of(before, chore)
    else => true
  })
}

fn has_status_of(area: Area, chore: Chore) -> Bool {
  area.chores.any(other => other.id == chore.id and other.status == chore.status)
}

// If the caller was in it and now nobody is, they're recorded as last.
pub fn last_out_is_recorded(before: Area, after: Area, caller: Str) -> Bool {
  not before.users.has(caller) or not after.users.is_empty() or after.last_out?.by == caller
}

// Whoever is newly recorded as last is the caller, and was alone there.
pub fn last_out_was_alone(before: Area, after: Area, caller: Str) -> Bool {
  mark = after.last_out else return true
  was_alone = before.users.has(caller) and before.users.all((id, _) => id == caller)
  before.last_out == mark or (mark.by == caller and was_alone)
}

pub fn only_caller_enters(before: Area, after: Area, caller: Str) -> Bool {
  after.users.all((id, _) => before.users.has(id) or id == caller)
}

pub fn nobody_enters(before: Area, after: Area, _caller: Str) -> Bool {
  after.users.all((id, _) => before.users.has(id))
}

pub fn only_caller_leaves(before: Area, after: Area, caller: Str) -> Bool {
  before.users.all((id, _) => after.users.has(id) or id == caller)
}

pub fn has_same_setup(before: Area, after: Area, _caller: Str) -> Bool {
  before.name == after.name
    and before.chores.map(chore => (chore.id, chore.details))
      == after.chores.map(chore => (chore.id, chore.details))
}
