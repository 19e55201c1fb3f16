// Who may see and do what. Queries and mutations get their rows from these functions, and don't
// test the caller themselves. An export that takes `Staff` is for managers alone.
import calls
import server/backend { Staff, User }
import ./area { Area }
import ./roles
import ./state { State }

// A caller who has been let in. Only this module can make one.
pub check Member { pub readonly id: Text }

pub fn member(user: User) -> Member {
  claim succeeds == roles.is_member(user.role)

  if not roles.is_member(user.role) {
    fail calls.forbidden("A manager has to let you in first.").with_code("waiting")
  }

  Member { id: user.id }
}

pub fn areas(db: State, _member: Member) -> List<(Text, Area)> { db.areas.all().to_list() }

pub fn areas_to_set_up(db: State, _manager: Staff) -> List<(Text, Area)> { db.all_areas() }

pub fn area_to_set_up(db: State, _manager: Staff, id: Str) -> Area { found(db.area(id)) }

fn found(take area: Area?) -> Area {
  area else fail calls.not_found("That area has been removed.")
}
