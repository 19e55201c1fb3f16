// How one person comes off the board, by any of the ways in `Exit`. At the end of a day several may
// go at once, which is in forgetful.stet.
import ./area { Area, Exit }
import ./area_rules
import ./chore { Mark }
import ./state { State }

// Takes them out of every area, and the building. The caller books their visit.
pub fn leave_board(edit db: State, gone: Mark, exit: Exit) {
  // These are what the proofs of `State.rules` need.
  claim every id: Text { not db.is_using(id, gone.by) }
  claim if (old db).has_valid_ticks() { db.has_valid_ticks() }
  claim is_fair_exit(old db.building, db.building, gone, exit)
  claim every id: Text { is_fair_exit_from_row(old db, db, id, gone, exit) }
  claim if (old db).building.users.has(gone.by) {
    db.building.users.size == (old db).building.users.size - 1
  }

  rows = db.areas.all().to_list()
  for done, (id, area) in rows {
    invariant every other: Text {
      if db.is_using(other, gone.by) {
        any i in done..rows.size { rows[i].0 == other and rows[i].1.users.has(gone.by) }
      }
    }

    invariant every other: Text { is_fair_exit_from_row(old db, db, other, gone, exit) }

    proof leaving_is_fair(area, gone, exit)
    if area.users.has(gone.by) { db.areas.put(id, area.left_by(gone, exit)) }
  }

  proof leaving_is_fair(db.building, gone, exit)
  db.building.leave(gone, exit)
}

// ## The terms that those claims use

spec fn is_fair_exit_from_row(
  before: State,
  after: State,
  id: Str,
  gone: Mark,
  exit: Exit,
) -> Bool {
  identical(after.areas.row(id), before.areas.row(id))
    or (before.areas.row(id) is some(was)
      and after.areas.row(id) is some(area)
      and is_fair_exit(was, area, gone, exit))
}

// Only they have gone from it, and it has changed only as the rules allow for that exit.
spec fn is_fair_exit(before: Area, after: Area, gone: Mark, exit: Exit) -> Bool {
  (every id: Text {
    after.users.has(id) == (before.users.has(id) and id != gone.by)
  })
    and (exit is :walked_out or after.last_out == before.last_out)
    and (exit is :by_manager or area_rules.leaves_no_old_tick(before, after, gone.by, gone.at))
    and every caller: Text {
      area_rules.is_only_vacated(before, after, caller)
        and if area_rules.has_ticks_only_if_free(before) {
          area_rules.is_left_alone_while_in_use(before, after, caller)
            or area_rules.only_old_ticks_lapse(before, after, gone.at)
        }
    }
}

proof fn leaving_is_fair(area: Area, gone: Mark, exit: Exit) {
  claim is_fair_exit(area, area.left_by(gone, exit), gone, exit)
}
