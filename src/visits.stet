// The sign-in book, which has each visit that has ended.
import fields
import server/backend { User }
import ./access
import ./account { name_of }
import ./records { Ending }
import ./roles { Role }
import ./state { State }

pub data VisitRow {
  key id: Text,
  name: Text,
  arrived: Moment,
  left: Moment?,
  ending: Ending,
  taken_off_by: Text?,
}

pub VisitRow is fields.Fields

// `has_older` says that the book goes back further than these rows.
pub data Book { rows: List<VisitRow>, has_older: Bool }

const max_rows = 1_000

// The visit that ended last comes first.
export query latest(user: User, db: State) -> Book {
  claim if succeeds and user.role < Role.manager.rank() {
    every row in result.rows { db.visits.row(row.id)?.owner == user.id }
  }

  var rows = access.latest_visits(db, user, max_rows + 1).filter_map(((id, stored)) => {
    visit = try access.read_visit(user, stored)
    some(VisitRow {
      id,
      name: name_of(db, stored.owner),
      arrived: visit.arrived,
      left: visit.left,
      ending: visit.ending,
      taken_off_by: visit.taken_off_by.map(taker => name_of(db, taker)),
    })
  })

  has_older = rows.size > max_rows
  rows.truncate(max_rows)
  Book { rows, has_older }
}
