// Whose job each chore is. These are plain functions of an area, the building and a person.
import ./area { Area }
import ./chore { Chore }

pub type Duty =
  | in_use    // Someone else is using the area.
  | yours     // You were the last to use it, or you're the last one out.
  | may_help  // It's free, and you're in the building.
  | not_here

// True both of someone who is alone in an area or the building, and of whoever has left it empty.
pub fn is_last(area: Area, person: Str) -> Bool {
  claim result == was_last_in(area, person)

  area.last_out?.by == person or (area.users.has(person) and not area.is_used_by_other_than(person))
}

// An area stays yours after you check out, since that may be when you learn that you were its last.
pub fn duty_in(area: Area, building: Area, person: Str) -> Duty {
  claim (result is :in_use) == (any id, _ in area.users { id != person })
  claim (result is :yours) == falls_to(area, building, person)

  if area.is_used_by_other_than(person) { return :in_use }
  if is_last(area, person) or is_last(building, person) { return :yours }
  if building.users.has(person) { :may_help } else { :not_here }
}

// A person's own tick stays on their list for this long, so that a slip can be undone.
const time_to_undo = 1h

fn is_fresh_tick(chore: Chore, person: Str, now: Moment) -> Bool {
  chore.status is :done(mark) and mark.by == person and now < mark.at + time_to_undo
}

// The chores of this area that someone is asked to do as they leave.
pub fn own_chores(area: Area, building: Area, person: Str, now: Moment) -> List<Chore> {
  spec is_free = every id, _ in area.users { id == person }
  spec is_alone = every id: Text { building.users.has(id) == (id == person) }
  spec was_last_here = area.users.has(person) or area.last_out?.by == person

  // Nothing that's undone is hidden from the area's last user, or from the last one out.
  claim if is_free and (was_last_here or is_alone or building.last_out?.by == person) {
    every chore in area.chores { chore.status is :done(_) or result.has(chore) }
  }

  // Nobody is asked to redo another's work, or to switch things off around them.
  claim every chore in result {
    if chore.status is :done(mark) { mark.by == person }
  }

  claim is_free or result.is_empty()

  // Nobody else is given them.
  claim falls_to(area, building, person) or result.is_empty()
  claim every chore in result { area.chores.has(chore) }

  if duty_in(area, building, person) is not :yours { return [] }
  area.chores.filter(chore => not chore.is_done() or is_fresh_tick(chore, person, now))
}

// The chores that they could spare the last one out: those that have been passed on, and those
// whose owner has gone.
pub fn spare_chores(area: Area, building: Area, person: Str, now: Moment) -> List<Chore> {
  claim every chore in area.chores {
    if is_offered(chore, area, building, person) { result.has(chore) }
  }

  claim every chore in result {
    area.chores.has(chore)
      and is_free_for(area, person)
      and (is_offered(chore, area, building, person)
        or (chore.status is :done(mark) and mark.by == person))
  }

  if duty_in(area, building, person) is not :may_help { return [] }
  is_owner_in = area.last_out is some(mark) and building.users.has(mark.by)
  area.chores.filter(chore => match chore.status {
    :due => not is_owner_in
    :passed_on(_) => true
    :done(_) => is_fresh_tick(chore, person, now)
  })
}

// ## The terms that the claims use, here and in closing.stet

pub spec fn is_free_for(area: Area, person: Str) -> Bool {
  every id, _ in area.users { id == person }
}

pub spec fn was_last_in(area: Area, person: Str) -> Bool {
  is_free_for(area, person) and (area.users.has(person) or area.last_out?.by == person)
}

pub spec fn falls_to(area: Area, building: Area, person: Str) -> Bool {
  was_last_in(area, person) or (is_free_for(area, person) and was_last_in(building, person))
}

pub spec fn is_offered(chore: Chore, area: Area, building: Area, person: Str) -> Bool {
  has_owner_gone = every id, _ in building.users { area.last_out?.by != id }
  building.users.has(person)
    and is_free_for(area, person)
    and not falls_to(area, building, person)
    and (chore.status is :passed_on(_) or (chore.status is :due and has_owner_gone))
}
