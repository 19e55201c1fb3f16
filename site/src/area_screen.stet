// All of one area's chores, whoever they fall to.
import ../../src/closing { Checklist }
import ./checklist { ChoreRows, count_undone }
import ./layout { Shell }
import ./wording

view AreaScreen(id: Text) at "/areas/{id}" in Shell {
  live list = await Server.closing.checklist(id)
  live leaving = await Server.closing.leaving()

  <title>{@list.name}</title>
  <div class="stack sheet">
    <hgroup>
      <h1>{@list.name}</h1>
      <p>{explanation(@list)}</p>
    </hgroup>
    if not @list.chores.is_empty() {
      <div class="card"><ChoreRows list={@list} is_last={@leaving.is_last}/></div>
    }
    <a class="button" href="/">"Back to the board"</a>
  </div>
}

fn explanation(list: Checklist) -> Text {
  if list.chores.is_empty() { return "It has no closing chores." }
  if count_undone([list]) == 0 { return "Everything is done, until someone uses it again." }
  match list.duty {
    :in_use => "{wording.who_is(list.other_users)} using it, so it can't be closed yet."
    :yours => "It's yours to close, now or when you leave."
    :may_help => "Nobody is using it, so you can help to close it."
    :not_here => "Check in to tick these."
  }
}
