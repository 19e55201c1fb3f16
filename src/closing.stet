// The chores that someone is shown as they leave, and ticking them or passing them on.
import server/backend { Now, Tx, User }
import ./access
import ./account { name_of }
import ./area { Area }
import ./board { Stamp }
import ./chore { Chore, Details, Mark, Note, Remark }
import ./duty { Duty }
import ./questions
import ./roles { Role }
import ./state { building_id, State }

pub type Progress = due | passed_on(Stamp) | done(Stamp)
pub data ShownNote { author: Text, text: Text }

pub fn ShownNote.new(db: State, note: Note) -> ShownNote {
  ShownNote { author: name_of(db, note.mark.by), text: note.text }
}

pub data ShownChore {
  key id: Text,
  details: Details,
  progress: Progress,
  notes: List<ShownNote>,
  may_toggle: Bool = false,  // Whether its reader may tick or untick it. In a report, nobody may.
}

pub fn ShownChore.new(db: State, chore: Chore) -> ShownChore {
  claim shows(result, chore)

  ShownChore {
    id: chore.id,
    details: chore.details,
    progress: match chore.status {
      :due => :due
      :passed_on(mark) => :passed_on(Stamp(db, mark))
      :done(mark) => :done(Stamp(db, mark))
    },
    notes: chore.notes.map(note => ShownNote(db, note)),
  }
}

// Some or all of one area's chores.
pub data Checklist {
  key area_id: Text,
  name: Text,
  round: Int,
  duty: Duty,
  other_users: List<Text>,
  chores: List<ShownChore>,
}

fn Checklist.new(db: State, person: Str, area_id: Str, area: Area, chores: [Chore]) -> Checklist {
  claim result.area_id == area_id and result.round == area.round
  claim every chore in chores {
    any shown in result.chores { shows(shown, chore) }
  }

  claim every shown in result.chores {
    any chore in chores { shows(shown, chore) }
  }

  person_has = duty.duty_in(area, db.building, person)
  Checklist {
    area_id,
    name: area.name,
    round: area.round,
    duty: person_has,
    other_users: others_in(db, area, person),
    chores: chores.map(chore => ShownChore {
      ..ShownChore(db, chore),
      may_toggle: access.may_toggle(db, person, person_has, chore),
    }),
  }
}

fn others_in(db: State, area: Area, person: Str) -> List<Text> {
  area.users.keys().filter(id => id != person).map(id => name_of(db, id)).sorted()
}

pub data Leaving {
  is_in: Bool,
  is_last: Bool,
  others_in: List<Text>,
  own: List<Checklist> = [],
  spare: List<Checklist> = [],
}

export query leaving(user: User, db: State, now: Now) -> Leaving {
  claim succeeds == (user.role >= Role.member.rank())
  claim if succeeds { result.is_last == duty.was_last_in(db.building, user.id) }

  // Everyone is shown what's undone in the areas that fall to them.
  claim if succeeds {
    every id: Text {
      if db.area(id) is some(area) and duty.falls_to(area, db.building, user.id) {
        has_undone_of(result.own, id, area.as_seen_by(user.id, now))
      }
    }
  }

  // For the last one out, that's every chore that remains anywhere.
  claim if succeeds and result.is_last and db.is_valid() {
    every id: Text {
      if db.area(id) is some(area) { has_undone_of(result.own, id, area.as_seen_by(user.id, now)) }
    }
  }

  // Nobody is given another's area, or a chore that someone else has done.
  claim if succeeds {
    every list in result.own { is_fairly_given(db, list, user.id, now) }
  }

  member = access.member(user)
  building = access.area(db, member, building_id)
  areas = access.areas(db, member)
  Leaving {
    is_in: building.users.has(member.id),
    is_last: duty.is_last(building, member.id),
    others_in: others_in(db, building, member.id),
    own: own_lists(db, areas, member.id, now),
    spare: spare_lists(db, areas, member.id, now),
  }
}

fn own_lists(db: State, areas: [(Text, Area)], person: Str, now: Moment) -> List<Checklist> {
  claim every (id, area) in areas {
    if duty.falls_to(area, db.building, person) {
      has_undone_of(result, id, area.as_seen_by(person, now))
    }
  }

  claim every list in result {
    any (id, area) in areas {
      list.area_id == id and is_own_list(list, area, db.building, person, now)
    }
  }

  var lists = List<Checklist>()
  for (id, area) in areas {
    chores = duty.own_chores(area.as_seen_by(person, now), db.building, person, now)
    if not chores.is_empty() { lists.push(Checklist(db, person, id, area, chores)) }
  }

  lists
}

fn spare_lists(db: State, areas: [(Text, Area)], person: Str, now: Moment) -> List<Checklist> {
  var lists = List<Checklist>()
  for (id, area) in areas {
    chores = duty.spare_chores(area, db.building, person, now)
    if not chores.is_empty() { lists.push(Checklist(db, person, id, area, chores)) }
  }

  lists
}

export query checklist(user: User, db: State, now: Now, area_id: Text) -> Checklist {
  claim if succeeds {
    db.area(area_id) is some(saved) and every chore in saved.as_seen_by(user.id, now).chores {
      any shown in result.chores { shows(shown, chore) }
    }
  }

  area = access.area(db, access.member(user), area_id).as_seen_by(user.id, now)
  Checklist(db, user.id, area_id, area, area.chores)
}

export mutation set_done(
  edit db: State,
  edit tx: Tx,
  id: Text,
  area_id: Text,
  round: Int,
  is_done: Bool,
) {
  spec person = old tx.user_id
  claim succeeds
    == (tx.role >= Role.member.rank()
      and (old db).area(area_id) is some(was)
      and is_open_to(was, id, round, person)
      and ((old db).building.users.has(person)
        or (duty.falls_to(was, old db.building, person)
          and (is_done or not is_ticked_by_another(was, id, person)))))
  claim if succeeds {
    db.area(area_id) is some(saved)
      and any chore in saved.chores { chore.id == id and (chore.status is :done(_)) == is_done }
  }

  // A tick on what they're shown as undone is a new one, even if an old one was still saved.
  spec signed = Mark { by: person, at: old tx.now }
  claim if succeeds
      and is_done
      and (old db).area(area_id) is some(was)
      and is_undone_for(was, id, signed) {
    db.area(area_id) is some(saved)
      and any chore in saved.chores { chore.id == id and chore.status == :done(signed) }
  }

  action: access.ChoreAction = if is_done { :tick } else { :untick(id) }
  area = access.area_to_close(db, access.caller(tx), area_id, action)
  save_tick(edit db, area_id, area, id, round, is_done, access.mark(tx))
}

// Ticks or unticks a chore, in an area that access.stet has given the caller for that.
pub fn save_tick(
  edit db: State,
  area_id: Str,
  take area: Area,
  chore_id: Str,
  round: Int,
  is_done: Bool,
  mark: Mark,
) {
  if is_done { area.tick(chore_id, round, mark) } else { area.untick(chore_id, round, mark.by) }
  db.put_area(area_id, area)
  questions.note_use(edit db, mark)
}

export mutation pass_on(
  edit db: State,
  edit tx: Tx,
  id: Text,
  area_id: Text,
  round: Int,
  note: Remark,
) {
  spec person = old tx.user_id
  spec signed = Mark { by: person, at: old tx.now }
  claim if succeeds {
    (old db).area(area_id) is some(was)
      and is_open_to(was, id, round, person)
      and duty.falls_to(was, old db.building, person)
  }

  claim if tx.role >= Role.member.rank()
      and (old db).area(area_id) is some(was)
      and is_open_to(was, id, round, person)
      and duty.falls_to(was, old db.building, person)
      and is_undone_for(was, id, signed) {
    succeeds
  }

  claim if succeeds {
    db.area(area_id) is some(saved) and any chore in saved.chores {
      chore.id == id
        and chore.status == :passed_on(signed)
        and (note.is_blank()
          or any kept in chore.notes { kept.mark == signed and kept.text == note })
    }
  }

  var area = access.area_to_close(db, access.caller(tx), area_id, :pass_on)
  area.pass_on(id, round, access.mark(tx), note)
  db.put_area(area_id, area)
  questions.note_use(edit db, access.mark(tx))
}

// ## The terms that the claims use

pub spec fn shows(shown: ShownChore, chore: Chore) -> Bool {
  shown.id == chore.id
    and shown.details == chore.details
    and (shown.progress is :done(_)) == (chore.status is :done(_))
}

pub spec fn is_open_to(area: Area, chore_id: Str, round: Int, person: Str) -> Bool {
  duty.is_free_for(area, person)
    and round == area.round
    and any chore in area.chores { chore.id == chore_id }
}

spec fn is_ticked_by_another(area: Area, chore_id: Str, person: Str) -> Bool {
  any chore in area.chores {
    chore.id == chore_id and chore.status is :done(mark) and mark.by != person
  }
}

spec fn is_undone_for(area: Area, chore_id: Str, mark: Mark) -> Bool {
  every chore in area.as_seen_by(mark.by, mark.at).chores {
    chore.id != chore_id or chore.status is not :done(_)
  }
}

// Each is listed with the round in which a tick would be accepted.
spec fn has_undone_of(lists: [Checklist], area_id: Str, area: Area) -> Bool {
  every chore in area.chores {
    chore.status is :done(_) or any list in lists {
      list.area_id == area_id
        and list.round == area.round
        and any shown in list.chores { shows(shown, chore) }
    }
  }
}

spec fn is_fairly_given(db: State, list: Checklist, person: Str, now: Moment) -> Bool {
  (list.area_id == building_id and is_own_list(list, db.building, db.building, person, now))
    or (db.areas.row(list.area_id) is some(area)
      and is_own_list(list, area, db.building, person, now))
}

spec fn is_own_list(list: Checklist, area: Area, building: Area, person: Str, now: Moment) -> Bool {
  duty.falls_to(area, building, person) and every shown in list.chores {
    any chore in area.as_seen_by(person, now).chores {
      shows(shown, chore) and (if chore.status is :done(mark) { mark.by == person })
    }
  }
}
