// The chores that the latest report has as undone, which a manager can mark as done from there.
// The report itself never changes, so how they stand now is read from the board.
import calls
import server/backend { Staff, Tx }
import ./access
import ./area { Area }
import ./board { Stamp }
import ./chore { Chore, Mark, Note }
import ./closing { ShownNote }
import ./records { Night }
import ./roles { Role }
import ./state { building_id, State }

pub data Leftover {
  night_id: Text,
  area_id: Text,
  round: Int,
  done: Stamp?,
  may_undo: Bool,
  later_notes: List<ShownNote>,
}

// By chore id. One that has been removed isn't there.
export query show(manager: Staff, db: State) -> Map<Text, Leftover> {
  var shown = Map<Text, Leftover>()
  (night_id, night) = access.latest_nights(db, manager, 1).first() else return shown
  left = Map.of(night.undone(), chore => (chore.id, chore.notes))
  for (area_id, area) in db.all_areas() {
    for chore in area.chores {
      reported_notes = left.get(chore.id) else continue
      shown[chore.id] = Leftover {
        night_id,
        area_id,
        round: area.round,
        done: if chore.status is :done(mark) { some(Stamp(db, mark)) } else { none },
        may_undo: access.may_undo_from_report(manager.id, chore),
        later_notes: added_since(reported_notes, chore.notes).map(note => ShownNote(db, note)),
      }
    }
  }

  shown
}

// A note's time isn't shown, so the same words from the same person aren't news.
fn added_since(reported: [Note], notes: [Note]) -> List<Note> {
  notes.filter(
    note => not reported.any(was => was.mark.by == note.mark.by and was.text == note.text)
  )
}

fn undone_ids(night: Night) -> Set<Text> {
  claim every id: Text { result.has(id) == was_left(night, id) }

  Set.of(night.undone().map(chore => chore.id))
}

export mutation set_done(
  manager: Staff,
  edit db: State,
  edit tx: Tx,
  id: Text,
  night_id: Text,
  area_id: Text,
  round: Int,
  is_done: Bool,
) {
  spec signed = Mark { by: old tx.user_id, at: old tx.now }
  spec is_open = is_left_over(old db, manager, night_id, id)
    and (old db).area(area_id) is some(was)
    and closing.is_open_to(was, id, round, signed.by)
  claim if succeeds { tx.role >= Role.manager.rank() and is_open }

  // They needn't be checked in.
  claim if tx.role >= Role.manager.rank()
      and is_open
      and (old db).area(area_id) is some(was)
      and (is_done
        or every chore in was.chores { chore.id != id or is_ticked_by(chore, signed.by) }) {
    succeeds
  }

  claim if succeeds {
    db.area(area_id) is some(saved) and any chore in saved.chores {
      chore.id == id and if is_done { chore.status is :done(_) } else { chore.status is :due }
    }
  }

  // Nothing else changes in the building or in any area, so nobody goes on the board.
  claim if succeeds {
    (old db).area(area_id) is some(was)
      and db.area(area_id) is some(saved)
      and is_only_marked(was, saved, id, signed)
  }

  claim area_id == building_id or identical(db.building, old db.building)
  claim every other: Text {
    (other == area_id and other != building_id)
      or identical(db.areas.row(other), (old db).areas.row(other))
  }

  // No visit is booked, no report changes, and no day opens that would get one.
  claim identical(db.visits, old db.visits)
    and identical(db.nights, old db.nights)
    and identical(db.open_days, old db.open_days)

  check_is_left_over(db, manager, night_id, id)
  area = access.area_to_mark(db, tx, area_id, id, is_done)
  closing.save_tick(edit db, area_id, area, id, round, is_done, access.mark(tx))
}

fn check_is_left_over(db: State, manager: Staff, night_id: Str, chore_id: Str) {
  claim succeeds == is_left_over(db, manager, night_id, chore_id)

  (latest_id, night) = access.latest_nights(db, manager, 1).first()
    else fail calls.invalid("There's no finished report yet.")
  if night_id != latest_id { fail calls.invalid("That's no longer the latest report.") }
  if not undone_ids(night).has(chore_id) {
    fail calls.invalid("That chore wasn't left undone that night.")
  }
}

// ## The terms that the claims use

spec fn was_left(night: Night, chore_id: Str) -> Bool {
  any part in night.areas {
    any chore in part.chores { chore.id == chore_id and chore.status is not :done(_) }
  }
}

spec fn is_left_over(db: State, manager: Staff, night_id: Str, chore_id: Str) -> Bool {
  access.latest_nights(db, manager, 1).first() is some((latest_id, night))
    and latest_id == night_id
    and was_left(night, chore_id)
}

spec fn is_ticked_by(chore: Chore, person: Str) -> Bool {
  chore.status is :done(mark) and mark.by == person
}

// At most this chore's status changes. It gets the caller's tick or loses it, and another's stands.
spec fn is_only_marked(before: Area, after: Area, chore_id: Str, signed: Mark) -> Bool {
  identical(after, Area { ..before, chores: after.chores })
    and after.chores.size == before.chores.size
    and every i, was in before.chores {
      is_own = is_ticked_by(was, signed.by)
      after.chores[i] == was
        or (was.id == chore_id
          and (is_own or was.status is not :done(_))
          and (after.chores[i] == Chore { ..was, status: :done(signed) }
            or (is_own and after.chores[i] == Chore { ..was, status: :due })))
    }
}
