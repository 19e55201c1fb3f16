// Who may see and do what. Queries and mutations get their rows from these functions, and don't
// test the caller themselves. An export that takes `Staff` is for managers alone.
import calls
import server/backend { Staff, Tx, User }
import server/private_rows { Private }
import ./area { Area }
import ./chore { Chore, Mark }
import ./duty { Duty }
import ./records { managers, Night, Visit }
import ./roles
import ./state { State }

// A caller who has been let in. Only this module can make one.
pub check Member { pub readonly id: Text }

fn admit(id: Str, rank: Int) -> Member {
  claim succeeds == (rank >= roles.Role.member.rank())

  if not roles.is_member(rank) {
    fail calls.forbidden("A manager has to let you in first.").with_code("waiting")
  }

  Member { id }
}

pub fn member(user: User) -> Member { admit(user.id, user.role) }

// The same for a mutation. It goes by the Tx, since that's what `State.rules` sees.
pub fn caller(tx: Tx) -> Member { admit(tx.user_id, tx.role) }

// What the caller signs this change with.
pub fn mark(tx: Tx) -> Mark { Mark { by: caller(tx).id, at: tx.now } }

// The same, for what only someone who is checked in may do.
pub fn mark_from_inside(db: State, tx: Tx) -> Mark {
  if not db.building.users.has(caller(tx).id) { fail calls.forbidden("Check in first.") }
  mark(tx)
}

// Whether the page offers to ask this person, or to take them off, when the time is right.
pub fn may_look_for(db: State, looker: Member, person: Str) -> Bool {
  db.building.users.has(looker.id) and person != looker.id
}

// ## Areas
// Every member sees every area.

pub fn areas(db: State, _member: Member) -> List<(Text, Area)> { db.all_areas() }

pub fn area(db: State, _member: Member, id: Str) -> Area { found(db.area(id)) }

pub type ChoreAction = tick | untick(chore_id: Text) | pass_on

// The area itself refuses while someone else is using it.
table chore_refusal(person_has: Duty, action: ChoreAction) -> Str? {
  :not_here | _        => "Check in first."
  :may_help | :pass_on => "That chore isn't yours to pass on."
  _         | _        => none
}

pub fn area_to_close(db: State, closer: Member, id: Str, action: ChoreAction) -> Area {
  closing = found(db.area(id))
  person_has = duty.duty_in(closing, db.building, closer.id)
  if chore_refusal(person_has, action) is some(reason) { fail calls.forbidden(reason) }
  if person_has is :yours
      and action is :untick(chore_id)
      and closing.chores.any(
        chore => chore.id == chore_id and is_out_of_reach(db, closer.id, chore)
      ) {
    fail calls.forbidden("Check in to undo someone else's tick.")
  }

  closing
}

// An area can still fall to someone who has checked out, but other people's ticks in it don't.
fn is_out_of_reach(db: State, person: Str, chore: Chore) -> Bool {
  not db.building.users.has(person) and chore.status is :done(ticked) and ticked.by != person
}

// Whether the page offers them this chore's checkbox.
pub fn may_toggle(db: State, person: Str, person_has: Duty, chore: Chore) -> Bool {
  person_has is :yours | :may_help and not is_out_of_reach(db, person, chore)
}

// A manager works from the latest report without being checked in, so only on their own ticks.
pub fn may_undo_from_report(person: Str, chore: Chore) -> Bool {
  chore.status is :done(ticked) and ticked.by == person
}

// This goes by the Tx, since a claim can't tell that a `Staff` is the one who signs the tick.
pub fn area_to_mark(db: State, tx: Tx, id: Str, chore_id: Str, is_done: Bool) -> Area {
  if not roles.is_manager(tx.role) { fail calls.forbidden("Only a manager can do that.") }
  marking = found(db.area(id))
  chore = marking.chores[marking.position_of(chore_id)]
  if not is_done {
    if not chore.is_done() { fail calls.invalid("That chore is no longer ticked.") }
    if not may_undo_from_report(tx.user_id, chore) {
      fail calls.forbidden("Someone else ticked that, and you can only undo your own tick here.")
    }
  }

  marking
}

pub fn areas_to_set_up(db: State, _manager: Staff) -> List<(Text, Area)> { db.all_areas() }

pub fn area_to_set_up(db: State, _manager: Staff, id: Str) -> Area { found(db.area(id)) }

fn found(take area: Area?) -> Area {
  area else fail calls.not_found("That area has been removed.")
}

// ## The past
// It would show a stranger anyone's habits, so its rows are private.

// A manager needs that time to judge whether someone has gone home.
pub fn may_see_last_active(user: User) -> Bool { roles.is_manager(user.role) }

pub fn latest_visits(db: State, user: User, count: Size) -> List<(Text, Private<Visit>)> {
  if roles.is_manager(user.role) { return db.visits.all().reversed().limit(count).to_list() }
  db.visits.all_with_key(it => it.person, member(user).id).reversed().limit(count).to_list()
}

pub fn read_visit(user: User, stored: Private<Visit>) -> Visit? {
  claim (result is not none) == (stored.owner == user.id or user.role >= roles.Role.manager.rank())

  reader = if roles.is_manager(user.role) { stored.owner } else { user.id }
  stored.read(private_rows.read_as(reader))
}

pub fn night(db: State, _manager: Staff, id: Str) -> Night? {
  claim (result is not none) == (db.nights.row(id)?.owner == managers)

  stored = try db.nights.get(id)
  stored.read(private_rows.read_as(managers))
}

pub fn latest_nights(db: State, manager: Staff, count: Size) -> List<(Text, Night)> {
  ids = db.nights.all().reversed().limit(count).keys()
  ids.filter_map(id => some((id, try night(db, manager, id))))
}
