// Someone who is on the board, and what the reader can do if they may have gone home.
import avatar { Avatar }
import calls
import locale
import widgets/dialog
import ../../src/board { PersonIn, Search, Standing, Stay }
import ../../src/departures
import ../../src/presence
import ../../src/questions
import ./wording { When }

pub view PersonRow(person: PersonIn) {
  // It outlasts its question, so that an answer meanwhile brings a refusal that says so.
  var confirming: Search? = none

  fn check_out(stay: Stay) {
    // allow(unchecked-edit): a stay keeps changing as they work, and the dialog describes this one.
    seen = calls.Seen.of(stay)
    last_used = "They last used the board on {locale.date_time(seen.value.last_active)}."
    detail =
      "{last_used} Only do this if they've gone home, since others can then close their areas."
    if await dialog.confirm("Check {person.name} out?", detail: detail, accept: "They've gone") {
      await Server.presence.check_out_other(seen)
    }
  }

  <li>
    <Avatar name={person.name}/>
    <div>
      <span>
        {person.name} if person.is_me { " (you)" }
      </span>
      <small>
        "Since " <When at={person.since}/>
        if not person.areas.is_empty() { " · {person.areas.join(", ")}" }
      </small>
      <QuestionStatus standing={person.question}/>
    </div>
    <span class="person-actions">
      if person.may_ask {
        <button
          class="small"
          aria-label="Still here? Ask {person.name}"
          on.click={await Server.questions.ask(person.person_id)}
        >
          "Still here?"
        </button>
      }
      if person.may_take_off and person.question is :asked(search, _) {
        <button class="small" aria-label="Take off {person.name}" on.click={@confirming = search}>
          "Take off"
        </button>
      }
      if person.stay is some(stay) and not person.is_me {
        <button
          class="ghost small"
          aria-label="Check out {person.name}"
          on.click={await check_out(stay)}
        >
          "Check out"
        </button>
      }
    </span>
    if @confirming is some(search) {
      <TakeOffDialog name={person.name} search={search} on.close={@confirming = none}/>
    }
  </li>
}

view TakeOffDialog(name: Str, search: Search, on.close) {
  fn take_off() {
    // allow(unchecked-edit): the dialog describes this search, and a later one needs another look.
    await Server.departures.take_off(calls.Seen.of(search))
    on.close()
  }

  <dialog.AlertDialog aria-label="Take {name} off the board" on.close={on.close()}>
    <h2>"Have you looked for {name}?"</h2>
    <form on.submit={await take_off()}>
      <p>
        <strong>
          if search.areas.is_empty() {
            "They've marked no area, so look all round the building."
          } else {
            "Look in {locale.list(search.areas)}."
          }
        </strong>
        " Someone at a machine may not hear their phone."
      </p>
      <footer>
        <button type="button" on.click={on.close()}>"Cancel"</button>
        <button class="primary">"I've looked, take them off"</button>
      </footer>
    </form>
  </dialog.AlertDialog>
}

view QuestionStatus(standing: Standing) {
  match standing {
    :unasked => {}
    :asked(_, 0) => <small class="question">"Asked, and hasn't answered"</small>
    :asked(_, minutes) => <small class="question">"Asked · {minutes} min left to wait"</small>
    :answered(at, minutes) => <small class="question">
      "Still here at " <When at={at}/>
      if minutes > 0 { " · can be asked again in {minutes} min" }
    </small>
  }
}
