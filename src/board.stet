// The sign-in board, which says who is in and what they're using.
import server/backend { User }
import ./access { Member }
import ./account { name_of }
import ./area { Area }
import ./chore { Mark }
import ./state { building_id, State }

// A Mark as the page shows it.
pub data Stamp { name: Text, at: Moment }

pub fn Stamp.new(db: State, mark: Mark) -> Stamp {
  Stamp { name: name_of(db, mark.by), at: mark.at }
}

pub data Arrival { person_id: Text, since: Moment }
pub data PersonIn { arrival: Arrival, name: Text, is_me: Bool, areas: List<Text> }

pub data AreaCard {
  key id: Text,
  name: Text,
  users: List<Text>,
  is_mine: Bool,
  chores_left: Int,
  last_out: Stamp?,
}

// People are in the order that they came in.
pub data Board { people: List<PersonIn>, areas: List<AreaCard>, building: AreaCard }

export query show(user: User, db: State) -> Board {
  member = access.member(user)
  building = access.area(db, member, building_id)
  areas = access.areas(db, member).filter(((id, _)) => id != building_id)
  people = arrivals(building).map(arrival => PersonIn {
    arrival,
    name: name_of(db, arrival.person_id),
    is_me: arrival.person_id == member.id,
    areas: areas
      .filter(((_, area)) => area.users.has(arrival.person_id))
      .map(((_, area)) => Text(area.name)),
  })

  Board {
    people,
    areas: areas.map(((id, area)) => AreaCard(db, member, id, area)),
    building: AreaCard(db, member, building_id, building),
  }
}

fn arrivals(area: Area) -> List<Arrival> {
  area.users.map((person_id, since) => Arrival { person_id, since }).sorted_by(it => it.since)
}

fn AreaCard.new(db: State, member: Member, id: Str, area: Area) -> AreaCard {
  AreaCard {
    id,
    name: area.name,
    users: arrivals(area).map(arrival => name_of(db, arrival.person_id)),
    is_mine: area.users.has(member.id),
    chores_left: area.chores.count(chore => not chore.is_done()),
    last_out: area.last_out.map(mark => Stamp(db, mark)),
  }
}
