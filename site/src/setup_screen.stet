// Where a manager lists the areas and their closing chores.
import calls
import editing { Draft }
import icons { Icon }
import widgets/dialog
import ../../src/hours
import ../../src/setup { AreaPlan }
import ./chore_plans { ChorePlans }
import ./hours_form { HoursForm, ZoneWarning }
import ./layout { Field, Shell }

view SetupScreen() at "/setup" in Shell {
  live areas = await Server.setup.areas()
  live saved_hours = await Server.hours.show()

  <title>"Setup"</title>
  <header>
    <hgroup>
      <h1>"Setup"</h1>
      <p>"List what has to be done when each area is closed, in the order you'd walk round it."</p>
    </hgroup>
    <NewAreaForm/>
  </header>
  <ZoneWarning hours={@saved_hours}/>
  if @areas.all(area => area.is_building and area.chores.is_empty()) {
    <div class="empty">
      <p>"Add your first area, or start from a typical workshop and edit it to match yours."</p>
      <button on.click={await Server.setup.load_sample()}>"Load a sample workshop"</button>
    </div>
  }
  <div class="plans">
    for area in @areas { <AreaPlanCard area={area}/> }
  </div>
  <article class="card stack">
    <hgroup>
      <h2>"The end of the day"</h2>
      <p>"That's when the overnight report is made, and anyone who forgot is checked out."</p>
    </hgroup>
    <HoursForm hours={@saved_hours}/>
  </article>
}

view NewAreaForm() {
  <form
    class="row"
    on.submit={
      _ = await Server.setup.add_area(form)
      form.reset()
    }
  >
    <div><input name="name" aria-label="New area" placeholder="New area" required/></div>
    <button class="primary">"Add area"</button>
  </form>
}

view AreaPlanCard(area: AreaPlan) {
  live decision = calls.deciding_on(area)
  var is_renaming = false

  fn remove() {
    detail = "Its chores go with it. Past overnight reports stay as they are."
    if await dialog.confirm(
      "Remove {area.name}?",
      detail: detail,
      accept: "Remove",
      is_destructive: true,
    ) {
      await Server.setup.remove_area(@decision.seen)
    }
  }

  <article class="card stack">
    <header class="card-title">
      <h2>{area.name}</h2>
      if area.is_building {
        <span class="badge">"For the last one out"</span>
      } else {
        <button
          class="ghost icon small"
          aria-label="Rename {area.name}"
          on.click={@is_renaming = true}
        >
          <Icon name={icons.pencil}/>
        </button>
        <button class="ghost icon small" aria-label="Remove {area.name}" on.click={await remove()}>
          <Icon name={icons.trash_2}/>
        </button>
      }
    </header>
    <ChorePlans area={area}/>
    if @is_renaming {
      <RenameDialog area={area} on.close={@is_renaming = false}/>
    }
  </article>
}

view RenameDialog(area: AreaPlan, on.close) {
  var draft = Draft.of(area.name)

  <dialog.Dialog aria-label="Rename the area" on.close={on.close()}>
    <h2>"Rename the area"</h2>
    <form
      edits={edit @draft}
      key={area.id}
      on.submit={
        await Server.setup.rename_area(area.id, form)
        on.close()
      }
    >
      <Field label="Name" value={edit @draft} required autofocus/>
      <footer>
        <button type="button" on.click={on.close()}>"Cancel"</button>
        <button class="primary">"Save"</button>
      </footer>
    </form>
  </dialog.Dialog>
}
