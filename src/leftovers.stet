// The chores that the latest report has as undone, which a manager can mark as done from there.
// The report itself never changes, so how they stand now is read from the board.
import calls
import server/backend { Staff, Tx }
import ./access
import ./board { Stamp }
import ./questions
import ./records { Night }
import ./state { State }

pub data Leftover { night_id: Text, area_id: Text, round: Int, done: Stamp?, may_undo: Bool }

// By chore id. One that has been removed isn't there.
export query show(manager: Staff, db: State) -> Map<Text, Leftover> {
  var shown = Map<Text, Leftover>()
  (night_id, night) = access.latest_nights(db, manager, 1).first() else return shown
  left = undone_ids(night)
  for (area_id, area) in db.all_areas() {
    for chore in area.chores {
      if not left.has(chore.id) { continue }
      shown[chore.id] = Leftover {
        night_id,
        area_id,
        round: area.round,
        done: if chore.status is :done(mark) { some(Stamp(db, mark)) } else { none },
        may_undo: access.may_undo_from_report(manager.id, chore),
      }
    }
  }

  shown
}

fn undone_ids(night: Night) -> Set<Text> {
  chores = night.areas.flat_map(area => area.chores.filter(chore => not chore.is_done()))
  Set.of(chores.map(chore => chore.id))
}

export mutation set_done(
  manager: Staff,
  edit db: State,
  edit tx: Tx,
  id: Text,
  night_id: Text,
  area_id: Text,
  round: Int,
  is_done: Bool,
) {
  check_is_left_over(db, manager, night_id, id)
  var area = access.area_to_mark(db, manager, tx, area_id, id, is_done)
  if is_done { area.tick(id, round, access.mark(tx)) } else { area.untick(id, round, tx.user_id) }
  db.put_area(area_id, area)
  questions.note_use(edit db, access.mark(tx))
}

fn check_is_left_over(db: State, manager: Staff, night_id: Str, chore_id: Str) {
  (latest_id, night) = access.latest_nights(db, manager, 1).first()
    else fail calls.invalid("There's no finished report yet.")
  if night_id != latest_id { fail calls.invalid("That's no longer the latest report.") }
  if not undone_ids(night).has(chore_id) {
    fail calls.invalid("That chore wasn't left undone that night.")
  }
}
