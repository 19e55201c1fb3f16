// One area's chores on the setup screen, and the dialogs that add and edit them.
import calls
import editing { Draft }
import icons { Icon }
import extra/sortable { Sortable }
import widgets/dialog
import ../../src/chore { Details }
import ../../src/setup { AreaPlan, ChorePlan }
import ./chore_text { ChoreText }
import ./layout { Field }

pub view ChorePlans(area: AreaPlan) {
  var is_adding = false
  var edited_id: Text? = none

  // A move shows at once, and goes back if it's refused.
  live chores = {
    var moved = copy area.chores
    for call in Server.setup.move_chore.pending {
      move(edit moved, call.args.id, call.args.next_id)
    }

    moved
  }

  if @chores.is_empty() { <p class="muted">"No chores yet."</p> }
  <Sortable
    items={@chores}
    id={chore => chore.id}
    name={chore => chore.details.title}
    label="Chores for {area.name}"
    on.move={Server.setup.move_chore(area.id, value.id, value.before)}
  >
    view row(chore) {
      <ChorePlanRow area_id={area.id} chore={chore} on.open={@edited_id = chore.id}/>
    }
  </Sortable>
  <button
    class="ghost add-chore"
    aria-label="Add a chore to {area.name}"
    on.click={@is_adding = true}
  >
    <Icon name={icons.plus}/>
    "Add a chore"
  </button>
  if @is_adding {
    <NewChoreDialog area={area} on.close={@is_adding = false}/>
  }
  if area.chores.first_where(chore => chore.id == @edited_id) is some(chore) {
    <EditChoreDialog area_id={area.id} chore={chore} on.close={@edited_id = none}/>
  }
}

fn move(edit chores: List<ChorePlan>, id: Str, next_id: Text?) {
  moved = chores.remove(chores.find_where(chore => chore.id == id) else return)
  chores.insert(chores.find_where(chore => chore.id == next_id) else chores.size, moved)
}

view ChorePlanRow(area_id: Text, chore: ChorePlan, on.open) {
  live decision = calls.deciding_on(chore)
  live title = chore.details.title

  fn remove() {
    if await dialog.confirm("Remove “{@title}”?", accept: "Remove", is_destructive: true) {
      await Server.setup.remove_chore(area_id, @decision.seen)
    }
  }

  <div class="chore-plan">
    <ChoreText details={chore.details}/>
    <button class="ghost icon small" aria-label="Edit {@title}" on.click={on.open()}>
      <Icon name={icons.pencil}/>
    </button>
    <button class="ghost icon small" aria-label="Remove {@title}" on.click={await remove()}>
      <Icon name={icons.x}/>
    </button>
  </div>
}

view NewChoreDialog(area: AreaPlan, on.close) {
  var draft = Draft<Details>.blank()

  <dialog.Dialog aria-label="New chore" on.close={on.close()}>
    <h2>"New chore for {area.name}"</h2>
    <form
      edits={edit @draft}
      key={area.id}
      on.submit={
        await Server.setup.add_chore(area.id, form)
        on.close()
      }
    >
      <ChoreFields details={edit @draft} on.cancel={on.close()}/>
    </form>
  </dialog.Dialog>
}

view EditChoreDialog(area_id: Text, chore: ChorePlan, on.close) {
  var draft = Draft.of(chore.details)

  <dialog.Dialog aria-label="Edit the chore" on.close={on.close()}>
    <h2>"Edit the chore"</h2>
    <form
      edits={edit @draft}
      key={chore.id}
      on.submit={
        await Server.setup.edit_chore(area_id, chore.id, form)
        on.close()
      }
    >
      <ChoreFields details={edit @draft} on.cancel={on.close()}/>
    </form>
  </dialog.Dialog>
}

view ChoreFields(edit details: Draft<Details>, on.cancel) {
  <Field label="What to do" value={edit @details.title} required autofocus/>
  <Field label="Where or how (optional)" value={edit @details.hint}/>
  <label><input type="checkbox" checked={edit @details.is_safety}/> "It matters for safety"</label>
  <footer>
    <button type="button" on.click={on.cancel()}>"Cancel"</button>
    <button class="primary">"Save"</button>
  </footer>
}
