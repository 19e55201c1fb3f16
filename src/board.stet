// The sign-in board, which says who is in and what they're using.
import server/backend { Now, User }
import ./access { Member }
import ./account { name_of }
import ./area { Area }
import ./chore { Mark }
import ./state { building_id, State }

// A Mark as the page shows it.
pub data Stamp { name: Text, at: Moment }

pub fn Stamp.new(db: State, mark: Mark) -> Stamp {
  Stamp { name: name_of(db, mark.by), at: mark.at }
}

// A visit that hasn't ended. It's what a manager goes by in deciding that someone has gone home.
pub data Stay { person_id: Text, since: Moment, last_active: Moment }

// Data from an earlier release has nothing in `last_active`.
pub fn Stay.new(db: State, person_id: Str, since: Moment) -> Stay {
  Stay { person_id, since, last_active: db.last_active.get(person_id) else since }
}

pub data PersonIn {
  key person_id: Text,
  name: Text,
  since: Moment,
  is_me: Bool,
  areas: List<Text>,
  stay: Stay?,  // Only a manager is sent this.
}

pub data AreaCard {
  key id: Text,
  name: Text,
  users: List<Text>,
  is_mine: Bool,
  chores_left: Int,
  last_out: Stamp?,
}

// People are in the order that they came in.
pub data Board { people: List<PersonIn>, areas: List<AreaCard>, building: AreaCard }

export query show(user: User, db: State, now: Now) -> Board {
  member = access.member(user)
  building = access.area(db, member, building_id)
  areas = access.areas(db, member).filter(((id, _)) => id != building_id)
  people = arrivals(building).map(((person, since)) => PersonIn {
    person_id: person,
    name: name_of(db, person),
    since,
    is_me: person == member.id,
    areas: areas.filter(((_, area)) => area.users.has(person)).map(((_, area)) => Text(area.name)),
    stay: if access.may_see_last_active(user) { some(Stay(db, person, since)) } else { none },
  })

  Board {
    people,
    areas: areas.map(((id, area)) => AreaCard(db, member, id, area, now)),
    building: AreaCard(db, member, building_id, building, now),
  }
}

fn arrivals(area: Area) -> List<(Text, Moment)> {
  area.users.map((person, since) => (person, since)).sorted_by(((_, since)) => since)
}

fn AreaCard.new(db: State, member: Member, id: Str, area: Area, now: Moment) -> AreaCard {
  AreaCard {
    id,
    name: area.name,
    users: arrivals(area).map(((person, _)) => name_of(db, person)),
    is_mine: area.users.has(member.id),
    chores_left: area.as_seen_by(member.id, now).chores.count(chore => not chore.is_done()),
    last_out: area.last_out.map(mark => Stamp(db, mark)),
  }
}
