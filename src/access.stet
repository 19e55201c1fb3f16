// Who may see and do what. Queries and mutations get their rows from these functions, and don't
// test the caller themselves.
import server/backend { User }
import ./area { Area }
import ./state { State }

pub fn areas(db: State, _user: User) -> List<(Text, Area)> { db.areas.all().to_list() }
