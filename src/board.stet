// The sign-in board, which says who is in and what they're using.
import server/backend { User }
import ./access
import ./state { State }

pub data AreaCard { key id: Text, name: Text }

export query show(user: User, db: State) -> List<AreaCard> {
  access.areas(db, access.member(user)).map(((id, area)) => AreaCard { id, name: area.name })
}
