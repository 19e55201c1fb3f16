// The overnight reports, which tell the managers what was left undone.
import calls
import fields
import time
import server/backend { Staff }
import ./access
import ./account { name_of }
import ./board { Stamp }
import ./closing { ShownChore }
import ./days
import ./records { Night, Outcome }
import ./state { State, today }

pub data ReportedArea {
  name: Text,
  last_users: List<Text>,
  chores: List<ShownChore>,
  is_in_use: Bool,
}

pub data ReportedDeparture { gone: Stamp, taken_off_by: Text?, areas: List<Text> }

pub data Report {
  id: Text,
  is_final: Bool,
  date: time.Date,
  last_out: Stamp?,
  forgotten: List<Text>,
  still_working: List<Text>,
  departures: List<ReportedDeparture>,

  // Each has the chores with that `Outcome`, and leaves out an area that has none.
  left: List<ReportedArea>,
  in_use: List<ReportedArea>,
  done: List<ReportedArea>,
}

// The id `today` gives the day so far. With no id, or if that day has ended, this gives the latest
// report that there is.
export query report(manager: Staff, db: State, id: Text?) -> Report? {
  // A manager who asks for a saved report is sent everything that it has as undone.
  claim if id is some(asked)
      and asked != today
      and access.night(db, manager, asked) is some(saved) {
    succeeds and result is some(shown) and shows_undone(shown, saved)
  }

  if id is some(asked) and asked != today { return saved_report(db, manager, asked) }
  latest = access.latest_nights(db, manager, 1)
  if db.open_days.get(today) is some(day) and (id == today or latest.is_empty()) {
    return Report(db, today, days.report(db, day, []))
  }

  saved_report(db, manager, (try latest.first()).0)
}

fn saved_report(db: State, manager: Staff, id: Str) -> Report {
  night = access.night(db, manager, id) else fail calls.not_found("There's no such report.")
  Report(db, id, night)
}

fn Report.new(db: State, id: Str, night: Night) -> Report {
  claim shows_undone(result, night)

  Report {
    id,
    is_final: id != today,
    date: night.date,
    last_out: night.last_out.map(mark => Stamp(db, mark)),
    forgotten: names_of(db, night.forgotten),
    still_working: names_of(db, night.still_working),
    departures: night.departures.map(it => ReportedDeparture {
      gone: Stamp(db, it.gone),
      taken_off_by: it.taken_off_by.map(taker => name_of(db, taker)),
      areas: it.areas,
    }),
    left: reported_areas(db, night, :left),
    in_use: reported_areas(db, night, :in_use),
    done: reported_areas(db, night, :done),
  }
}

fn names_of(db: State, ids: [Text]) -> List<Text> { ids.map(id => name_of(db, id)).sorted() }

fn reported_areas(db: State, night: Night, outcome: Outcome) -> List<ReportedArea> {
  claim outcome is :done or lists_undone(result, night, outcome is :in_use)

  night.areas.filter_map(area => {
    chores = area.chores_with(outcome)
    if chores.is_empty() { return none }
    some(ReportedArea {
      name: area.name,
      last_users: names_of(db, area.last_users),
      chores: chores.map(chore => ShownChore(db, chore)),
      is_in_use: area.is_in_use,
    })
  })
}

pub data NightRow {
  key id: Text,
  date: time.Date,
  last_out: Text?,
  undone: Int,
  safety_undone: Int,
  undone_in_use: Int,
}

pub NightRow is fields.Fields

// A chore that keeps being left, and on how many nights it was.
pub data Habit { key id: Text, title: Text, area: Text, nights: Int }

// `habits` is counted over the latest `recent_count` nights.
pub data History {
  nights: List<NightRow>,
  habits: List<Habit>,
  recent_count: Int,
  next_report: Moment?,
}

const nights_listed = 366
const nights_for_habits = 30
const habits_listed = 5

export query history(manager: Staff, db: State) -> History {
  nights = access.latest_nights(db, manager, nights_listed)
  recent = nights[..min(nights.size, nights_for_habits)].map(((_, night)) => night)
  History {
    nights: nights.map(((id, night)) => NightRow(db, id, night)),
    habits: habits(recent),
    recent_count: recent.size,
    next_report: db.open_days.get(today)?.ends,
  }
}

fn NightRow.new(db: State, id: Str, night: Night) -> NightRow {
  left = night.chores_with(:left)
  NightRow {
    id,
    date: night.date,
    last_out: night.last_out.map(mark => name_of(db, mark.by)),
    undone: left.size,
    safety_undone: left.count(chore => chore.details.is_safety),
    undone_in_use: night.chores_with(:in_use).size,
  }
}

// `nights` has the newest first, so a chore that has been reworded goes by its latest title.
fn habits(nights: [Night]) -> List<Habit> {
  var by_id = Map<Text, Habit>()
  for night in nights {
    for area in night.areas {
      for chore in area.chores_with(:left) {
        first = Habit { id: chore.id, title: chore.details.title, area: area.name, nights: 0 }
        by_id.get_or_insert(chore.id, first).nights += 1
      }
    }
  }

  var repeated = by_id.values().filter(habit => habit.nights > 1).sorted_by(habit => -habit.nights)
  repeated.truncate(habits_listed)
  repeated
}

// ## The terms that the claims use

spec fn shows_undone(shown: Report, night: Night) -> Bool {
  lists_undone(shown.left, night, false) and lists_undone(shown.in_use, night, true)
}

// It has every undone chore of the areas that were still in use, or of those that weren't.
spec fn lists_undone(areas: [ReportedArea], night: Night, is_in_use: Bool) -> Bool {
  every part in night.areas {
    every chore in part.chores {
      part.is_in_use != is_in_use or chore.status is :done(_) or any area in areas {
        area.name == part.name and any shown in area.chores { closing.shows(shown, chore) }
      }
    }
  }
}
