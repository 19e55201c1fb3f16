// What was left undone last night, and on the nights before.
import locale
import extra/data_table
import ../../src/leftovers
import ../../src/nights { History, NightRow }
import ./layout { Shell }
import ./night_report { NightReport }
import ./wording { When }

view OvernightScreen(night: Text? = none) at "/overnight" in Shell {
  live chosen = await Server.nights.report(night)
  live history = await Server.nights.history()
  live leftovers = await Server.leftovers.show()

  <title>"Overnight"</title>
  <hgroup id="report">
    <h1>"Overnight"</h1>
    <p>
      if @history.next_report is some(next) {
        "Next report: " <When at={next}/> ". "
        if @chosen?.is_final == true { <a href="/overnight?night=today">"See today so far"</a> }
      } else {
        "Nobody has been in today."
      }
    </p>
  </hgroup>
  if @chosen is some(report) {
    <div class="with-aside">
      <NightReport
        report={report}
        leftovers={@leftovers.filter((_, it) => it.night_id == report.id)}
      />
      <Habits history={@history}/>
    </div>
    if not @history.nights.is_empty() {
      <section>
        <h2>"Night by night"</h2>
        <NightTable nights={@history.nights} chosen_id={report.id}/>
      </section>
    }
  } else {
    <p class="empty">
      "After each day that anyone comes in, what they left undone is reported here."
    </p>
  }
}

view Habits(history: History) {
  <div class="stack">
    <h2>"Often left"</h2>
    if history.habits.is_empty() {
      <p class="muted">"No chore has been left more than once lately."</p>
    }
    <ul class="list habits">
      for habit in history.habits {
        <li>
          <div>
            <span>{habit.title}</span>
            <small>"{habit.area} · {habit.nights} of {history.recent_count} nights"</small>
            <progress aria-hidden="true" value={habit.nights} max={history.recent_count}></progress>
          </div>
        </li>
      }
    </ul>
  </div>
}

view NightTable(nights: List<NightRow>, chosen_id: Text) {
  live columns = [
    data_table.column("date", "Night of"),
    data_table.column("last_out", "Last out"),
    data_table.column("undone", "Left undone"),
    data_table.column("safety_undone", "Of those, safety"),
    data_table.column("undone_in_use", "In areas still in use"),
  ]
  live table = data_table.table(nights, night => night.id, @columns, default_sort: "-date")

  <data_table.Table table={@table} label="Nights">
    view cell(night, field) {
      match field {
        "date" => <a
          class="row-link"
          href="/overnight?night={night.id}#report"
          aria-current={if night.id == chosen_id { "true" }}
        >
          {locale.date(night.date)}
        </a>
        "last_out" => "{night.last_out else "Nobody"}"
        else => "{@table.cell_text(night, field)}"
      }
    }
  </data_table.Table>
  <data_table.Footer table={@table}/>
}
