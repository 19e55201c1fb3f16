// How the workshop was left on one night.
import locale
import ../../src/closing { ShownChore }
import ../../src/leftovers { Leftover }
import ../../src/nights { Report, ReportedArea, ReportedDeparture }
import ./chore_text { ChoreStory, ChoreText, Notes }
import ./wording { When }

fn count_chores(areas: [ReportedArea]) -> Int { areas.sum(area => area.chores.size) }

// `leftovers` is by chore id, and only the latest finished report has any.
pub view NightReport(report: Report, leftovers: Map<Text, Leftover>) {
  <div class="stack">
    <div class="banner dark">
      <hgroup class="stack">
        date = locale.date(report.date, style: :full)
        <p>
          if report.is_final { "The night of {date}" } else { "{date}, so far" }
        </p>
        <h2>{verdict(report)}</h2>
        <p>
          if report.last_out is some(last) {
            "{last.name} was last out, at {locale.moment_time(last.at)}."
          } else if report.still_working.is_empty() {
            "Nobody checked out last."
          }
        </p>
      </hgroup>
    </div>
    if not report.forgotten.is_empty() {
      <p class="alert warning">"{locale.list(report.forgotten)} never checked out."</p>
    }
    for i, departure in report.departures key i {
      <p class="alert warning">{describe(departure)}</p>
    }
    for i, area in report.left key i {
      <div class="card undone"><AreaReport area={area} leftovers={leftovers}/></div>
    }
    if not report.still_working.is_empty() {
      <p class="alert">
        "Still checked in: {locale.list(report.still_working)}. "
        "If they had gone home, any chores below were left too."
      </p>
    }
    for i, area in report.in_use key i {
      <div class="card in-use"><AreaReport area={area} leftovers={leftovers}/></div>
    }
    if not report.done.is_empty() {
      <details class="finished">
        <summary>"{wording.chores(count_chores(report.done))} done that day"</summary>
        for i, area in report.done key i { <div class="card"><AreaReport area={area}/></div> }
      </details>
    }
  </div>
}

fn verdict(report: Report) -> Text {
  undone = count_chores(report.left)
  if undone > 0 { return "{wording.chores(undone)} left undone" }
  if report.still_working.is_empty() { "All closed up" } else { "Still open" }
}

fn describe(departure: ReportedDeparture) -> Text {
  (name, time) = (departure.gone.name, locale.moment_time(departure.gone.at))
  areas = if departure.areas.is_empty() {
    "with no area marked"
  } else {
    "from {locale.list(departure.areas)}"
  }

  if departure.taken_off_by is some(taker) {
    "{name} was taken off by {taker} at {time}, {areas}."
  } else {
    "{name} said at {time} that they'd gone home, {areas}."
  }
}

view AreaReport(area: ReportedArea, leftovers: Map<Text, Leftover> = Map()) {
  <header class="card-title">
    <h3>{area.name}</h3>
    if not area.last_users.is_empty() {
      <small class="muted">
        if area.is_in_use { "In use by " } else { "Last used by " }
        {locale.list(area.last_users)}
      </small>
    }
  </header>
  <ul class="checklist reported">
    for chore in area.chores {
      <li class.done-since={leftovers.get(chore.id)?.done is not none}>
        <ChoreText details={chore.details}/>
        if leftovers.get(chore.id) is some(leftover) {
          <FollowUp chore={chore} leftover={leftover}/>
        }
        <ChoreStory chore={chore}/>
        if leftovers.get(chore.id) is some(leftover) and not leftover.later_notes.is_empty() {
          <div class="chore-story later">
            <small class="muted">"Since this report"</small>
            <Notes notes={leftover.later_notes}/>
          </div>
        }
      </li>
    }
  </ul>
}

// It waits for the server's answer, since someone else may have ticked the chore first.
view FollowUp(chore: ShownChore, leftover: Leftover) {
  fn set_done(is_done: Bool) {
    await Server.leftovers.set_done(
      chore.id, leftover.night_id, leftover.area_id, leftover.round, is_done,
    )
  }

  if leftover.done is some(stamp) {
    <div class="since">
      <small class="success">"Done since by {stamp.name}, at " <When at={stamp.at}/></small>
      if leftover.may_undo {
        <button
          class="ghost small"
          aria-label="Undo: {chore.details.title}"
          on.click={await set_done(false)}
        >
          "Undo"
        </button>
      }
    </div>
  } else {
    <button
      class="small"
      aria-label="Mark as done: {chore.details.title}"
      on.click={await set_done(true)}
    >
      "Mark as done"
    </button>
  }
}
