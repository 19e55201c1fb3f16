// The sign-in book. A manager sees everyone's visits, and a member their own.
import locale
import extra/data_table { DataTable, FilterOption }
import ../../src/account
import ../../src/records { Ending }
import ../../src/visits
import ./layout { Shell }

table ending_label(ending: Ending) -> Str {
  :checked_out => "Checked out"
  :last_out    => "Last one out"
  :by_manager  => "Checked out by a manager"
  :forgot      => "Never checked out"
  :said_gone   => "Said they'd gone home"
  :taken_off   => "Taken off the board"
}

view VisitsScreen() at "/visits" in Shell {
  live book = await Server.visits.latest()
  live me = await Server.account.profile()
  live endings = Ending.all.map(it => FilterOption { value: it.name, label: ending_label(it) })
  live columns = [
    data_table.column("name", "Name"),
    data_table.column("arrived", "Arrived"),
    data_table.column("left", "Left"),
    data_table.column("ending", "How it ended", options: @endings),
  ]
  live table = data_table.table(@book.rows, visit => visit.id, @columns)

  <title>"Visits"</title>
  <hgroup>
    <h1>"Visits"</h1>
    <p>
      if @me.role is :manager {
        "Everyone's past visits. Members see only their own."
      } else {
        "Your past visits, which only you and the managers can look up."
      }
      if @book.has_older { " These are the latest {@book.rows.size.with_commas()}." }
    </p>
  </hgroup>
  <DataTable table={@table} label="Visits" empty="A visit is listed here once it has ended.">
    view cell(visit, field) {
      match field {
        "arrived" => "{locale.date_time(visit.arrived)}"
        "left" => if visit.left is some(left) { {locale.moment_time(left)} } else { "Not known" }
        "ending" => <EndingBadge ending={visit.ending} taken_off_by={visit.taken_off_by}/>
        else => "{visit.name}"
      }
    }
  </DataTable>
}

view EndingBadge(ending: Ending, taken_off_by: Text?) {
  <span
    class="badge"
    class.success={ending is :last_out}
    class.warning={ending is not :last_out | :checked_out}
  >
    if taken_off_by is some(taker) { "Taken off by {taker}" } else { {ending_label(ending)} }
  </span>
}
