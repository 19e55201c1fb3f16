// The part of the setup screen that says when the day ends.
import calls { Edit }
import editing { Draft }
import locale
import text_search
import widgets/combobox { Option, SelectField }
import widgets/toasts
import ../../src/hours { Hours }

// A new server goes by UTC, where the day could end in the middle of the workshop's evening.
pub view ZoneWarning(hours: Hours) {
  if hours.zone_name == "UTC" and locale.zone_name() is some(here) and here != "UTC" {
    <div class="alert warning row">
      <p>"The workshop's clock is set to UTC, so its day may end at the wrong time."</p>
      <button
        class="end"
        on.click={_ = await Server.hours.change(Edit.of(hours, Hours { ..hours, zone_name: here }))}
      >
        "Use {zone_option(here).label}"
      </button>
    </div>
  }
}

fn zone_option(name: Text) -> Option { Option { value: name, label: name.replace("_", " ") } }

pub view HoursForm(hours: Hours) {
  var draft = Draft.of(hours)
  var search = ""
  live zone_names = Server.hours.zone_names()
  live options = @zone_names.map(names => {
    var found = names.map(zone_option).filter(option => text_search.contains(option.label, @search))
    found.truncate(50)
    found
  })

  <form
    class="hours"
    edits={edit @draft}
    key="hours"
    on.submit={
      await Server.hours.change(form)
      toasts.show("The end of the day has been saved.", kind: :success)
    }
  >
    <label>
      "The day ends at"
      <select value={edit @draft.end_hour}>
        for hour in 0..=8 key hour {
          <option value={hour}>
            if hour == 0 { "Midnight" } else { "{hour} AM" }
          </option>
        }
      </select>
    </label>
    <div class="zone">
      <label>
        "Time zone"
        <SelectField
          value={edit @draft.zone_name}
          options={@options}
          saved={hours.zone_name.map(zone_option)}
          on.search={@search = value}
        />
      </label>
    </div>
    <button>"Save the time"</button>
  </form>
}
