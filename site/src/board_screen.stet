// The first screen, which says who is in and what they're using.
import icons { Icon }
import locale
import router
import ../../src/account
import ../../src/board { AreaCard, Board }
import ../../src/presence
import ./checklist { count_undone }
import ./facade { Facade, light }
import ./layout { Shell }
import ./person_row { PersonRow }
import ./still_here
import ./wording { When }
import ../../src/closing { Leaving }

view BoardScreen() at "/" in Shell {
  live board = await Server.board.show()
  live leaving = await Server.closing.leaving()
  live me = await Server.account.profile()
  live is_manager = @me.role is :manager

  if @board.taken_off is some(taken) {
    <p class="alert warning" role="alert">
      <span>
        "{taken.name} took you off the board at "
        <When at={taken.at}/>
        ". If you're still here, check in again."
      </span>
    </p>
  }
  <Banner board={@board} my_chores={count_owed(@leaving)}/>
  <div class="with-aside">
    <div class="stack">
      <h2>"Areas"</h2>
      if @board.areas.is_empty() {
        <div class="empty">
          <p>"No areas have been set up yet."</p>
          if @is_manager { <a class="button" href="/setup">"Set up the workshop"</a> }
        </div>
      }
      <ul class="areas">
        for area in @board.areas { <AreaTile area={area}/> }
      </ul>
      <p><a href="/areas/{@board.building.id}">"Chores for the whole building"</a></p>
    </div>
    <div class="stack">
      <h2>"Who's in"</h2>
      if @board.people.is_empty() { <p class="empty">"Nobody is checked in."</p> }
      <ul class="list people-in">
        for person in @board.people { <PersonRow person={person}/> }
      </ul>
    </div>
  </div>
}

// A chore that they've passed on is no longer theirs, unless it has come back to them as the last.
fn count_owed(leaving: Leaving) -> Int {
  if leaving.is_last { return count_undone(leaving.own) }
  leaving.own.sum(list => list.chores.count(chore => chore.progress is :due))
}

view Banner(board: Board, my_chores: Int) {
  live me = board.people.first_where(person => person.is_me)
  live undone = board.areas.sum(area => area.chores_left) + board.building.chores_left

  <div class="banner dark">
    <div class="stack">
      <hgroup>
        <h1>
          match board.people.size {
            0 => "The workshop is empty"
            1 if @me is not none => "You're the only one in"
            1 => "1 person is in"
            else => "{board.people.size} people are in"
          }
        </h1>
        <p>
          if @me is some(me) {
            "You've been in since " <When at={me.since}/> "."
          } else if board.building.last_out is some(last) {
            "{last.name} was last out (" <When at={last.at}/> ")."
          } else {
            "You aren't checked in."
          }
          if board.people.is_empty() and @undone > 0 { " {wording.chores(@undone)} left undone." }
        </p>
      </hgroup>
      <div class="row">
        if @me is none {
          <button class="lamp" on.click={await Server.presence.check_in()}>
            <Icon name={icons.log_in}/>
            "Check in"
          </button>
        } else {
          <a class="button lamp" href="/leaving"><Icon name={icons.door_open}/>"I'm leaving"</a>
        }
        if my_chores > 0 {
          <a href="/leaving">"{wording.chores(my_chores)} on your list"</a>
        }
        if @me is some(me) and me.question is not :asked(_, _) {
          <button class="link" on.click={await still_here.say_gone()}>
            "I've already gone home"
          </button>
        }
      </div>
    </div>
    <Facade windows={board.areas.map(light)} door={light(board.building)}/>
  </div>
}

view AreaTile(area: AreaCard) {
  fn finish() {
    if await Server.presence.leave(area.id) { router.push("/areas/{area.id}") }
  }

  <li class="card area light-{light(area).name}" class.mine={area.is_mine}>
    <span class="bulb">{light(area).label}</span>
    <h3>{area.name}</h3>
    <p class="muted">
      if not area.users.is_empty() {
        {locale.list(area.users)}
      } else if area.last_out is some(last) {
        "Last used by {last.name}, " <When at={last.at}/>
      } else {
        "Nobody is here"
      }
    </p>
    <footer>
      if area.is_mine {
        <button aria-label="Finish in {area.name}" on.click={await finish()}>
          "I've finished"
        </button>
      } else {
        <button aria-label="Use {area.name}" on.click={await Server.presence.enter(area.id)}>
          "Use this area"
        </button>
      }
      <a href="/areas/{area.id}" aria-label="Chores in {area.name}">
        if light(area) is :left_open { "{wording.chores(area.chores_left)} left" } else { "Chores" }
      </a>
    </footer>
  </li>
}
