// What someone is shown as they leave. It stays up after they've checked out, since someone else
// may have slipped out just ahead of them and left them more to do.
import icons { Icon }
import widgets/dialog
import ../../src/board { PersonIn }
import ../../src/closing { Checklist, Leaving }
import ../../src/presence
import ../../src/questions
import ./checklist { ChoreRows, count_undone }
import ./layout { Shell }
import ./person_row { PersonRow }
import ./wording

view LeavingScreen() at "/leaving" in Shell {
  live leaving = await Server.closing.leaving()
  live board = await Server.board.show()
  live undone = count_undone(@leaving.own)
  live others = @board.people.filter(person => not person.is_me)
  live may_be_last = not @others.is_empty() and @others.all(it => it.question is :asked(_, _))

  <title>"Leaving"</title>
  <div class="stack sheet">
    <div class="banner dark" id="verdict" tabindex="-1" role="status">
      <hgroup class="stack">
        <h1>{headline(@leaving.is_in, @leaving.is_last, @may_be_last, @undone > 0)}</h1>
        <p>{summary(@leaving, @undone)}</p>
      </hgroup>
    </div>
    <div class="stack own">
      for list in @leaving.own { <ChecklistCard list={list} is_last={@leaving.is_last}/> }
    </div>
    if @leaving.is_in and not @leaving.is_last { <RollCall others={@others}/> }
    if not @leaving.spare.is_empty() {
      <hgroup>
        <h2>"Have a minute?"</h2>
        <p>"These aren't yours, but each is one less for the last one out."</p>
      </hgroup>
      <div class="stack spare">
        for list in @leaving.spare { <ChecklistCard list={list} is_last={false}/> }
      </div>
    }
    if @leaving.is_in {
      <CheckOutBar is_last={@leaving.is_last} may_be_last={@may_be_last} undone={@undone}/>
    } else {
      <a class="button" href="/">"Back to the board"</a>
    }
  </div>
}

table headline(is_in: Bool, is_last: Bool, may_be_last: Bool, has_chores: Bool) -> Str {
  true  | true  | _     | _     => "You're the last one out"
  true  | false | true  | _     => "You may be the last"
  true  | false | false | true  => "Before you go"
  true  | false | false | false => "You're free to go"
  false | true  | _     | true  => "You were the last one out"
  false | true  | _     | false => "All closed up"
  false | false | _     | _     => "You're checked out"
}

fn summary(leaving: Leaving, undone: Int) -> Text {
  chores = wording.chores(undone)
  if leaving.is_last {
    if undone == 0 { return "Every chore is done. Good night!" }
    if leaving.is_in { return "Everyone else has gone, which leaves {chores}." }
    return "You're checked out, with {chores} still undone. Tick what you can before you lock up."
  }

  own = if undone == 0 {
    "Nothing is left for you to close."
  } else {
    "The areas that you were last to use have {chores} left."
  }

  if leaving.others_in.is_empty() {
    own
  } else {
    "{own} {wording.who_is(leaving.others_in)} still in."
  }
}

view ChecklistCard(list: Checklist, is_last: Bool) {
  live undone = count_undone([list])

  <article class="card">
    <header class="card-title">
      <h2>{list.name}</h2>
      if @undone == 0 {
        <span class="badge success">"Done"</span>
      } else {
        <span class="badge">"{@undone} left"</span>
      }
    </header>
    <ChoreRows list={list} is_last={is_last}/>
  </article>
}

// For someone who finds the building empty, though the board says otherwise.
view RollCall(others: List<PersonIn>) {
  live asked = others.filter(person => person.question is not :unasked)

  <div class="card stack roll-call">
    <hgroup>
      <h2>"Has everyone really gone?"</h2>
      <p>
        "Ask whether they're still here. After five minutes with no answer, you can look for them and take them off the board."
      </p>
    </hgroup>
    if others.any(person => person.may_ask) {
      <button on.click={await Server.questions.ask_everyone()}>"I think I'm the last"</button>
    }
    if not @asked.is_empty() {
      <ul class="list people-in">
        for person in @asked { <PersonRow person={person}/> }
      </ul>
    }
  </div>
}

// `may_be_last` says that everyone else on the board has an open question.
view CheckOutBar(is_last: Bool, may_be_last: Bool, undone: Int) {
  fn check_out() {
    if is_last and undone > 0 {
      question = "Leave {wording.chores(undone)} undone?"
      detail = "Nobody else is in, so the manager will see them in the overnight report."
      if not await dialog.confirm(question, detail: detail, accept: "Check out anyway") { return }
    } else if may_be_last {
      question = "Nobody may be left to lock up"
      detail =
        "Everyone else on the board has been asked if they're still here, and hasn't answered."
      if not await dialog.confirm(question, detail: detail, accept: "Check out anyway") { return }
    }

    // The list may be about to grow, so this brings its top into view.
    Window.focus("verdict")
    _ = await Server.presence.check_out()
  }

  <div class="check-out">
    <p class="muted">
      if may_be_last {
        "Nobody else has answered yet."
      } else if undone == 0 {
        "See you next time."
      } else if is_last {
        "{wording.chores(undone)} to go."
      } else {
        "What you don't tick is passed on."
      }
    </p>
    <button class="lamp" on.click={await check_out()}>
      <Icon name={icons.door_open}/>"Check out"
    </button>
  </div>
}
