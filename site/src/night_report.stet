// How the workshop was left on one night.
import locale
import ../../src/nights { Report, ReportedArea, ReportedDeparture }
import ./chore_text { ChoreStory, ChoreText }
import ./wording

fn count_chores(areas: [ReportedArea]) -> Int { areas.sum(area => area.chores.size) }

fn left_areas(report: Report) -> List<ReportedArea> {
  report.undone.filter(area => not area.is_in_use)
}

pub view NightReport(report: Report) {
  <div class="stack">
    <div class="banner dark">
      <hgroup class="stack">
        date = locale.date(report.date, style: :full)
        <p>
          if report.is_final { "The night of {date}" } else { "{date}, so far" }
        </p>
        <h2>{verdict(report)}</h2>
        <p>
          if report.last_out is some(last) {
            "{last.name} was last out, at {locale.moment_time(last.at)}."
          } else if report.still_working.is_empty() {
            "Nobody checked out last."
          }
        </p>
      </hgroup>
    </div>
    if not report.forgotten.is_empty() {
      <p class="alert warning">"{locale.list(report.forgotten)} never checked out."</p>
    }
    for i, departure in report.departures key i {
      <p class="alert warning">{describe(departure)}</p>
    }
    for i, area in left_areas(report) key i {
      <div class="card undone"><AreaReport area={area}/></div>
    }
    if not report.still_working.is_empty() {
      <p class="alert">
        "Still checked in: {locale.list(report.still_working)}. "
        "If they had gone home, any chores below were left too."
      </p>
    }
    for i, area in report.undone.filter(it => it.is_in_use) key i {
      <div class="card in-use"><AreaReport area={area}/></div>
    }
    if not report.done.is_empty() {
      <details class="finished">
        <summary>"{wording.chores(count_chores(report.done))} done that day"</summary>
        for i, area in report.done key i { <div class="card"><AreaReport area={area}/></div> }
      </details>
    }
  </div>
}

fn verdict(report: Report) -> Text {
  undone = count_chores(left_areas(report))
  if undone > 0 { return "{wording.chores(undone)} left undone" }
  if report.still_working.is_empty() { "All closed up" } else { "Still open" }
}

fn describe(departure: ReportedDeparture) -> Text {
  (name, time) = (departure.gone.name, locale.moment_time(departure.gone.at))
  areas = if departure.areas.is_empty() {
    "with no area marked"
  } else {
    "from {locale.list(departure.areas)}"
  }

  if departure.taken_off_by is some(taker) {
    "{name} was taken off by {taker} at {time}, {areas}."
  } else {
    "{name} said at {time} that they'd gone home, {areas}."
  }
}

view AreaReport(area: ReportedArea) {
  <header class="card-title">
    <h3>{area.name}</h3>
    if not area.last_users.is_empty() {
      <small class="muted">
        if area.is_in_use { "In use by " } else { "Last used by " }
        {locale.list(area.last_users)}
      </small>
    }
  </header>
  <ul class="checklist reported">
    for chore in area.chores {
      <li><ChoreText details={chore.details}/><ChoreStory chore={chore}/></li>
    }
  </ul>
}
