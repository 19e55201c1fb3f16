// What someone is shown as they leave. It stays up after they've checked out, since someone else
// may have slipped out just ahead of them and left them more to do.
import icons { Icon }
import widgets/dialog
import ../../src/closing { Checklist, Leaving }
import ../../src/presence
import ./checklist { ChoreRows, count_undone }
import ./layout { Shell }
import ./wording

view LeavingScreen() at "/leaving" in Shell {
  live leaving = await Server.closing.leaving()
  live undone = count_undone(@leaving.own)

  <title>"Leaving"</title>
  <div class="stack sheet">
    <div class="banner dark" id="verdict" tabindex="-1" role="status">
      <hgroup class="stack">
        <h1>{headline(@leaving.is_in, @leaving.is_last, @undone > 0)}</h1>
        <p>{summary(@leaving, @undone)}</p>
      </hgroup>
    </div>
    <div class="stack own">
      for list in @leaving.own { <ChecklistCard list={list} is_last={@leaving.is_last}/> }
    </div>
    if not @leaving.spare.is_empty() {
      <hgroup>
        <h2>"Have a minute?"</h2>
        <p>"These aren't yours, but each is one less for the last one out."</p>
      </hgroup>
      <div class="stack spare">
        for list in @leaving.spare { <ChecklistCard list={list} is_last={false}/> }
      </div>
    }
    if @leaving.is_in {
      <CheckOutBar is_last={@leaving.is_last} undone={@undone}/>
      if not @leaving.is_last {
        <small class="muted">
          "Has everyone really gone? Ask a manager to check them out, and see "
          <a href="/">"the board"</a>
          " for what's still open."
        </small>
      }
    } else {
      <a class="button" href="/">"Back to the board"</a>
    }
  </div>
}

table headline(is_in: Bool, is_last: Bool, has_chores: Bool) -> Str {
  true  | true  | _     => "You're the last one out"
  true  | false | true  => "Before you go"
  true  | false | false => "You're free to go"
  false | true  | true  => "You were the last one out"
  false | true  | false => "All closed up"
  false | false | _     => "You're checked out"
}

fn summary(leaving: Leaving, undone: Int) -> Text {
  chores = wording.chores(undone)
  if leaving.is_last {
    if undone == 0 { return "Every chore is done. Good night!" }
    if leaving.is_in { return "Everyone else has gone, which leaves {chores}." }
    return "You're checked out, with {chores} still undone. Tick what you can before you lock up."
  }

  own = if undone == 0 {
    "Nothing is left for you to close."
  } else {
    "The areas that you were last to use have {chores} left."
  }

  if leaving.others_in.is_empty() {
    own
  } else {
    "{own} {wording.who_is(leaving.others_in)} still in."
  }
}

view ChecklistCard(list: Checklist, is_last: Bool) {
  live undone = count_undone([list])

  <article class="card">
    <header class="card-title">
      <h2>{list.name}</h2>
      if @undone == 0 {
        <span class="badge success">"Done"</span>
      } else {
        <span class="badge">"{@undone} left"</span>
      }
    </header>
    <ChoreRows list={list} is_last={is_last}/>
  </article>
}

view CheckOutBar(is_last: Bool, undone: Int) {
  fn check_out() {
    if is_last and undone > 0 {
      question = "Leave {wording.chores(undone)} undone?"
      detail = "Nobody else is in, so the manager will see them in the overnight report."
      if not await dialog.confirm(question, detail: detail, accept: "Check out anyway") { return }
    }

    // The list may be about to grow, so this brings its top into view.
    Window.focus("verdict")
    _ = await Server.presence.check_out()
  }

  <div class="check-out">
    <p class="muted">
      if undone == 0 {
        "See you next time."
      } else if is_last {
        "{wording.chores(undone)} to go."
      } else {
        "What you don't tick is passed on."
      }
    </p>
    <button class="lamp" on.click={await check_out()}>
      <Icon name={icons.door_open}/>"Check out"
    </button>
  </div>
}
