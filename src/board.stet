// The sign-in board, which says who is in and what they're using.
import server/backend { Now, User }
import ./access { Member }
import ./account { name_of }
import ./area { Area }
import ./chore { Mark }
import ./questions
import ./state { building_id, State }

// A Mark as the page shows it.
pub data Stamp { name: Text, at: Moment }

pub fn Stamp.new(db: State, mark: Mark) -> Stamp {
  Stamp { name: name_of(db, mark.by), at: mark.at }
}

// A visit that hasn't ended. It's what a manager goes by in deciding that someone has gone home.
pub data Stay { person_id: Text, since: Moment, last_active: Moment }

// Data from an earlier release has nothing in `last_active`.
pub fn Stay.new(db: State, person_id: Str, since: Moment) -> Stay {
  Stay { person_id, since, last_active: db.last_active.get(person_id) else since }
}

// What someone goes by in looking for a person who hasn't answered.
pub data Search { person_id: Text, asked_at: Moment, areas: List<Text> }

// How a person's question stands. The wait is until they may be taken off, or asked again.
pub type Standing =
  | unasked
  | asked(search: Search, minutes_to_wait: Int)
  | answered(at: Moment, minutes_to_wait: Int)

fn Standing.new(db: State, person_id: Str, since: Moment, areas: [Text], now: Moment) -> Standing {
  latest = db.questions.get(person_id) else return :unasked
  minutes = latest.minutes_to_wait(now)
  if latest.is_open(now) {
    return :asked(Search { person_id, asked_at: latest.asked.at, areas }, minutes)
  }

  // An answer from an earlier visit only matters until they can be asked again.
  at = latest.answered else return :unasked
  if since <= at or minutes > 0 { :answered(at, minutes) } else { :unasked }
}

pub data PersonIn {
  key person_id: Text,
  name: Text,
  since: Moment,
  is_me: Bool,
  areas: List<Text>,
  stay: Stay?,  // Only a manager is sent this.
  question: Standing,
  may_ask: Bool,
  may_take_off: Bool,
}

pub data AreaCard {
  key id: Text,
  name: Text,
  users: List<Text>,
  is_mine: Bool,
  chores_left: Int,
  last_out: Stamp?,
}

// People are in the order that they came in.
pub data Board {
  people: List<PersonIn>,
  areas: List<AreaCard>,
  building: AreaCard,
  taken_off: Stamp?,  // Who took its reader off the board, until they next check in.
}

export query show(user: User, db: State, now: Now) -> Board {
  member = access.member(user)
  building = access.area(db, member, building_id)
  areas = access.areas(db, member).filter(((id, _)) => id != building_id)
  people = arrivals(building).map(((person, since)) => {
    marked = marked_by(areas, person)
    question = Standing(db, person, since, marked, now)
    may_look = access.may_look_for(db, member, person)
    PersonIn {
      person_id: person,
      name: name_of(db, person),
      since,
      is_me: person == member.id,
      areas: marked,
      stay: if access.may_see_last_active(user) { some(Stay(db, person, since)) } else { none },
      question,
      may_ask: may_look and questions.can_be_asked(db, person, now),
      may_take_off: may_look and question is :asked(_, 0),
    }
  })

  Board {
    people,
    areas: areas.map(((id, area)) => AreaCard(db, member, id, area, now)),
    building: AreaCard(db, member, building_id, building, now),
    taken_off: db.taken_off.get(member.id).map(mark => Stamp(db, mark)),
  }
}

pub fn marked_by(areas: [(Text, Area)], person: Str) -> List<Text> {
  areas.filter(((_, area)) => area.users.has(person)).map(((_, area)) => Text(area.name))
}

fn arrivals(area: Area) -> List<(Text, Moment)> {
  area.users.map((person, since) => (person, since)).sorted_by(((_, since)) => since)
}

fn AreaCard.new(db: State, member: Member, id: Str, area: Area, now: Moment) -> AreaCard {
  AreaCard {
    id,
    name: area.name,
    users: arrivals(area).map(((person, _)) => name_of(db, person)),
    is_mine: area.users.has(member.id),
    chores_left: area.as_seen_by(member.id, now).chores.count(chore => not chore.is_done()),
    last_out: area.last_out.map(mark => Stamp(db, mark)),
  }
}
