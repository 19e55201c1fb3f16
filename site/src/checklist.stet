// An area's chores, to tick or pass on.
import widgets/dialog
import ../../src/closing { Checklist, ShownChore }
import ./chore_text { ChoreStory, ChoreText }
import ./layout { Field }

pub fn count_undone(lists: [Checklist]) -> Int {
  lists.sum(list => list.chores.count(chore => chore.progress is not :done(_)))
}

// The last one out has nobody to pass a chore to, so they leave it for the manager to see.
pub view ChoreRows(list: Checklist, is_last: Bool) {
  <ul class="checklist">
    for chore in list.chores {
      <ChoreRow list={list} chore={chore} is_last={is_last}/>
    }
  </ul>
}

view ChoreRow(list: Checklist, chore: ShownChore, is_last: Bool) {
  // A tick shows at once, and goes back if it's refused.
  live is_done =
    Server.closing.set_done.pending_for(chore.id)?.is_done else (chore.progress is :done(_))
  live verb = if is_last { "Can't do" } else { "Pass on" }
  var is_passing = false

  <li class.done={@is_done}>
    <label>
      <input
        type="checkbox"
        aria-label={chore.details.title}
        checked={@is_done}
        disabled={not chore.may_toggle}
        on.change={Server.closing.set_done(chore.id, list.area_id, list.round, checked)}
      />
      <ChoreText details={chore.details}/>
    </label>
    if list.duty is :yours and not @is_done {
      label = if chore.progress is :due or is_last { @verb } else { "Add a note" }
      <button
        class="small"
        aria-label="{label}: {chore.details.title}"
        on.click={@is_passing = true}
      >
        {label}
      </button>
    }
    <ChoreStory chore={chore}/>
    if @is_passing {
      <PassDialog list={list} chore={chore} is_last={is_last} on.close={@is_passing = false}/>
    }
  </li>
}

view PassDialog(list: Checklist, chore: ShownChore, is_last: Bool, on.close) {
  <dialog.Dialog aria-label="Pass a chore on" on.close={on.close()}>
    <h2>{chore.details.title}</h2>
    <form
      on.submit={
        await Server.closing.pass_on(chore.id, list.area_id, list.round, form)
        on.close()
      }
    >
      <p class="muted">
        if is_last {
          "Nobody else is in, so this goes to the manager in the overnight report."
        } else {
          "It's offered to everyone who leaves after you, and falls to the last one out."
        }
      </p>
      <Field label="What should they know? (optional)" name="note" autocomplete="off" autofocus/>
      <footer>
        <button type="button" on.click={on.close()}>"Cancel"</button>
        <button class="primary">"Pass it on"</button>
      </footer>
    </form>
  </dialog.Dialog>
}
