// What the server saves. Rows are held in memory, and each change is synced to a log on disk before
// the reply is sent. rules.stet has the rules that every change has to follow.
part rules

import server/members
import server/private_rows { Private }
import server/saved_state { Tx }
import server/store
import ./area { Area }
import ./area_rules
import ./chore { Mark }
import ./day_rules
import ./question { Question }
import ./question_rules
import ./records { Departure, Ending, Night, Visit, VisitIndexes }
import ./roles { Role }
import ./schedule { OpenDay, Schedule }

// A form shows the message that follows each `where`.
pub type UserName = Text
  where not it.is_blank() and it.char_count() <= 100, "Enter a name of up to 100 characters."

pub type State {
  // By user id. Show these to others, and not email addresses.
  pub names: store.Table<Text, UserName> = store.Table(),

  // Everyone who is checked in is using this, so its last one out is the workshop's.
  pub building: Area = Area { name: "Whole building" },
  pub areas: store.Table<Text, Area> = store.Table(),  // by id

  // When each person last checked in or marked an area. An area forgets that once they've left it.
  pub last_entered: store.Table<Text, Moment> = store.Table(),

  // The same, but counting any use of the board, such as working on a chore or asking someone.
  pub last_active: store.Table<Text, Moment> = store.Table(),

  // The latest that each person was asked, which may have ended.
  pub questions: store.Table<Text, Question> = store.Table(),

  // Who took each person off the board on a question, until that person next checks in.
  pub taken_off: store.Table<Text, Mark> = store.Table(),

  // Those that are waiting for today's report, each under its visit's id.
  pub departures: store.Table<Text, Departure> = store.Table(),
  pub visits: store.Table<Text, Private<Visit>, store.InMemory, VisitIndexes> = store.Table(),
  pub nights: store.Table<Text, Private<Night>> = store.Table(),

  // When the latest of those was written, for `days.ticks_count_from`.
  pub last_reported: Moment = Moment.epoch(),
  pub schedule: Schedule = Schedule {},

  // This has at most one row, under `today`. It's a table so that a job can wait for its time.
  pub open_days: store.Table<Text, OpenDay, store.InMemory, DayIndexes> = store.Table(),
}

pub const today = "today"

pub data DayIndexes { ends: store.Due }

pub DayIndexes is store.Indexes<Text, OpenDay> {
  fn add_keys(edit self, _key: Text, day: OpenDay) { @ends.add(day.ends) }
}

pub State is store.Tables

pub const database = saved_state.Database<State>.new()

// Users sign in with an email address that they've shown is theirs. Their session is in a cookie.
pub const store_options: saved_state.Options = saved_state.Options {
  members: members.Options {
    token_transport: :cookie,
    names: :confirmed_emails,
    // So that a manager who leaves can be removed by another.
    top_role: Role.manager.rank(),
  },
}

// The id by which the page names the building, as it would any other area.
pub const building_id = "building"

pub fn State.area(self, id: Str) -> Area? {
  if id == building_id { @building } else { @areas.get(id) }
}

pub fn State.put_area(edit self, id: Str, take area: Area) {
  if id == building_id { @building = area } else { @areas.put(id, area) }
}

// The building comes last, since locking it does.
pub fn State.all_areas(self) -> List<(Text, Area)> {
  claim any (id, area) in result { id == building_id and identical(area, @building) }
  claim every id: Text {
    if @areas.row(id) is some(area) {
      any row in result { row.0 == id and identical(row.1, area) }
    }
  }

  claim every (id, area) in result {
    (id == building_id and identical(area, @building)) or identical(@areas.row(id), some(area))
  }

  @areas.all().to_list() + [(building_id, @building)]
}
