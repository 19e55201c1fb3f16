// The chores that someone is shown as they leave, and ticking them or passing them on.
import server/backend { Now, Tx, User }
import ./access
import ./account { name_of }
import ./area { Area }
import ./board { Stamp }
import ./chore { Chore, Details, Remark }
import ./duty { Duty }
import ./state { building_id, State }

pub type Progress = due | passed_on(Stamp) | done(Stamp)
pub data ShownNote { author: Text, text: Text }
pub data ShownChore { key id: Text, details: Details, progress: Progress, notes: List<ShownNote> }

pub fn ShownChore.new(db: State, chore: Chore) -> ShownChore {
  ShownChore {
    id: chore.id,
    details: chore.details,
    progress: match chore.status {
      :due => :due
      :passed_on(mark) => :passed_on(Stamp(db, mark))
      :done(mark) => :done(Stamp(db, mark))
    },
    notes: chore.notes.map(note => ShownNote {
      author: name_of(db, note.mark.by),
      text: note.text,
    }),
  }
}

// Some or all of one area's chores.
pub data Checklist {
  key area_id: Text,
  name: Text,
  round: Int,
  duty: Duty,
  other_users: List<Text>,
  chores: List<ShownChore>,
}

fn Checklist.new(db: State, person: Str, area_id: Str, area: Area, chores: [Chore]) -> Checklist {
  Checklist {
    area_id,
    name: area.name,
    round: area.round,
    duty: duty.duty_in(area, db.building, person),
    other_users: others_in(db, area, person),
    chores: chores.map(chore => ShownChore(db, chore)),
  }
}

fn others_in(db: State, area: Area, person: Str) -> List<Text> {
  area.users.keys().filter(id => id != person).map(id => name_of(db, id)).sorted()
}

pub data Leaving {
  is_in: Bool,
  is_last: Bool,
  others_in: List<Text>,
  own: List<Checklist> = [],
  spare: List<Checklist> = [],
}

export query leaving(user: User, db: State, now: Now) -> Leaving {
  member = access.member(user)
  building = access.area(db, member, building_id)
  var shown = Leaving {
    is_in: building.users.has(member.id),
    is_last: duty.is_last(building, member.id),
    others_in: others_in(db, building, member.id),
  }

  for (id, area) in access.areas(db, member) {
    own = duty.own_chores(area, building, member.id, now)
    spare = duty.spare_chores(area, building, member.id, now)
    if not own.is_empty() { shown.own.push(Checklist(db, member.id, id, area, own)) }
    if not spare.is_empty() { shown.spare.push(Checklist(db, member.id, id, area, spare)) }
  }

  shown
}

export query checklist(user: User, db: State, area_id: Text) -> Checklist {
  area = access.area(db, access.member(user), area_id)
  Checklist(db, user.id, area_id, area, area.chores)
}

export mutation set_done(
  edit db: State,
  edit tx: Tx,
  id: Text,
  area_id: Text,
  round: Int,
  is_done: Bool,
) {
  var area = access.area_to_close(db, access.caller(tx), area_id, :tick)
  if is_done { area.tick(id, round, access.mark(tx)) } else { area.untick(id, round, tx.user_id) }
  db.put_area(area_id, area)
}

export mutation pass_on(
  edit db: State,
  edit tx: Tx,
  id: Text,
  area_id: Text,
  round: Int,
  note: Remark,
) {
  var area = access.area_to_close(db, access.caller(tx), area_id, :pass_on)
  area.pass_on(id, round, access.mark(tx), note)
  db.put_area(area_id, area)
}
