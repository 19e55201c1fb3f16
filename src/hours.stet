// How a manager says when the day ends.
import calls { Edit }
import tzdata
import server/backend { Staff, Tx }
import ./schedule { EndHour, Schedule }
import ./state { State, today }

// The zone is none if its field has been cleared.
pub data Hours { zone_name: Text?, end_hour: EndHour }

fn Hours.new(saved: Schedule) -> Hours {
  Hours { zone_name: saved.zone_name, end_hour: saved.end_hour }
}

export query show(_manager: Staff, db: State) -> Hours { Hours(db.schedule) }

export query zone_names(_manager: Staff, _db: State) -> List<Text> { tzdata.names() }

export mutation change(_manager: Staff, edit db: State, edit tx: Tx, hours: Edit<Hours>) -> Hours {
  typed = hours.over(Hours(db.schedule))
  zone_name = typed.zone_name else ""
  if tzdata.load(zone_name) is none {
    fail calls.invalid("Choose a time zone from the list.", field: "zone_name")
  }

  db.schedule = db.schedule.changed(zone_name, typed.end_hour, tx.now)
  if db.open_days.get(today) is some(day) {
    db.open_days.put(today, db.schedule.rescheduled(day, tx.now))
  }

  typed
}
