// Three members and a manager do things in any order, while days pass and the server restarts.
// After each step, everything that they can see is compared with the model in model.tests.
import calls { Edit, Seen }
import concurrency_check
import tasks
import server/scenarios { TestClient, kill, start, wait }
import ./board { Search, Stay }
import ./chore { Details }
import ./closing { ShownChore }
import ./helpers { board_of, cards_of, go_home, invited, small_workshop, visits_of }
import ./hours { Hours }
import ./leftovers { Leftover }
import ./main { play }
import ./model {
  Act, Closing, Job, Model, Order, Overnight, Place, Screens, Sheet, Who, Word, Work,
}
import ./nights { Report }
import ./setup { AreaPlan, ChorePlan }

// The real server, and the people who use it.
type Scene {
  manager: TestClient,
  members: List<(TestClient, Text)>,
  area_ids: List<Text>,

  // Each chore's id, its area's id and its round, as a person's screen last showed them.
  shown: Map<(Who, Job), (Text, Text, Int)> = Map(),
  searches: Map<(Who, Text), Search> = Map(),  // by who was shown it, and whom it's for
  shown_to_manager: List<board.PersonIn> = [],
  shown_on_report: List<(Text, Text, Leftover)> = [],
}

fn Scene.new() -> Scene {
  shop = small_workshop()
  members = Who.all.map(who => invited(who.name))
  wait(14h + 30m)  // The model starts at 11:30 PM.
  Scene { manager: shop.manager, members, area_ids: [shop.wood, shop.metal, state.building_id] }
}

fn Scene.client(self, who: Who) -> TestClient { @members[Int(who)].0 }
fn Scene.area_id_of(self, place: Place) -> Text { @area_ids[Int(place)] }

// A long wait moves the clock in jumps, so this stops at the day's end. That would otherwise come
// some minutes late, and take off someone who was just short of their four hours.
fn Scene.pause(self, length: Duration) {
  until = Clock.now() + length
  if @manager.send(Server.nights.history()).next_report is some(ends) and ends + 1s < until {
    wait(ends - Clock.now())
    wait(1s)
  }

  wait(until - Clock.now())
}

fn is_accepted(send: fn() fails calls.CallError) -> Bool {
  send() catch refusal {
    expect refusal.kind is :forbidden | :invalid
      or refusal.kind is :not_found and is_about_removal(refusal.message)
    return false
  }

  true
}

fn is_about_removal(message: Str) -> Bool {
  message == "That area has been removed." or message == "That chore has been taken off the list."
}

// ## Members

fn Scene.reload(edit self, who: Who) {
  for card in cards_of(@client(who)) {
    list = @client(who).send(Server.closing.checklist(card.id))
    for job in Job.all {
      listed = list.chores.first_where(it => it.details.title == job.title) else continue
      @shown[(who, job)] = (listed.id, card.id, list.round)
    }
  }

  for person in board_of(@client(who)).people {
    if person.question is :asked(search, _) { @searches[(who, person.name)] = search }
  }
}

fn Scene.act(self, who: Who, act: Act) -> Bool {
  client = @client(who)
  is_accepted(() => match act {
    :enter(:building) => client.send(Server.presence.check_in())
    :enter(place) => client.send(Server.presence.enter(@area_id_of(place)))
    :leave(:building) => _ = go_home(client)
    :leave(place) => _ = client.send(Server.presence.leave(@area_id_of(place)))
    :work(job, work) | :work_unseen(job, work) => @work(who, job, work)
    :say(word) => @say(who, word)
  })
}

fn Scene.say(self, who: Who, word: Word) {
  @client(who).send(match word {
    :ask(other) => Server.questions.ask(@members[Int(other)].1)
    :ask_everyone => Server.questions.ask_everyone()
    :still_here => Server.questions.say_still_here()
    :gone => Server.departures.say_gone()
    :take_off(other) | :take_off_unseen(other) => {
      made_up = Search { person_id: @members[Int(other)].1, asked_at: Moment.epoch(), areas: [] }
      Server.departures.take_off(Seen.of(@searches.get((who, Text(other.name))) else made_up))
    }
  })
}

fn Scene.work(self, who: Who, job: Job, work: Work) {
  (id, area_id, round) = @shown.get((who, job)) else (Text("unseen"), @area_id_of(job.place), 0)
  @client(who).send(match work {
    :tick => Server.closing.set_done(id, area_id, round, true)
    :untick => Server.closing.set_done(id, area_id, round, false)
    :pass(excuse) => Server.closing.pass_on(id, area_id, round, excuse.text)
  })
}

// ## The manager

fn Scene.reload_manager(edit self) {
  @shown_to_manager = board_of(@manager).people
  @shown_on_report = @leftovers()
}

// Each comes after its chore's title and id.
fn Scene.leftovers(self) -> List<(Text, Text, Leftover)> {
  shown = @manager.send(Server.leftovers.show())
  chores = @manager.send(Server.setup.areas()).flat_map(plan => plan.chores)
  chores.filter_map(it => some((Text(it.details.title), it.id, try shown.get(it.id))))
}

fn Scene.obey(edit self, order: Order) -> Bool { is_accepted(() => @send_order(order)) }

fn Scene.send_order(edit self, order: Order) {
  match order {
    :check_out(who) => @check_out(who, board_of(@manager).people)
    :check_out_unseen(who) => @check_out(who, @shown_to_manager)
    :remove_or_add(job) => if @plan_of(job) is some(plan) {
      @manager.send(Server.setup.remove_chore(@area_id_of(job.place), Seen.of(plan)))
    } else {
      @manager.send(Server.setup.add_chore(@area_id_of(job.place), Details { title: job.title }))
    }
    :reword(job) => {
      plan = @plan_of(job) else ChorePlan { id: "gone", details: Details { title: job.title } }
      typed = Edit.of(plan.details, Details { ..plan.details, hint: "{plan.details.hint}!" })
      _ = @manager.send(Server.setup.edit_chore(@area_id_of(job.place), plan.id, typed))
    }
    :move_last(job) => @manager.send(
      Server.setup.move_chore(@area_id_of(job.place), @plan_of(job)?.id else "gone", none)
    )
    :remove_or_add_metal_shop => if @area_plan(:metal) is some(plan) {
      @manager.send(Server.setup.remove_area(Seen.of(plan)))
    } else {
      @area_ids[Int(Place.metal)] = @manager.send(Server.setup.add_area("Metal shop"))
    }
    :end_day_at(chosen) => {
      saved = @manager.send(Server.hours.show())
      _ = @manager.send(Server.hours.change(Edit.of(saved, Hours {
        ..saved,
        end_hour: chosen.hour,
      })))
    }
    :mark(job, is_done) => {
      @shown_on_report = @leftovers()
      @mark_from_report(job, is_done)
    }
    :mark_unseen(job, is_done) => @mark_from_report(job, is_done)
  }
}

fn Scene.mark_from_report(self, job: Job, is_done: Bool) {
  @manager.send(
    if @shown_on_report.first_where(it => it.0 == job.title) is some((_, id, shown)) {
      Server.leftovers.set_done(id, shown.night_id, shown.area_id, shown.round, is_done)
    } else {
      Server.leftovers.set_done("unseen", "unseen", @area_id_of(job.place), 0, is_done)
    }
  )
}

fn Scene.check_out(self, who: Who, shown: [board.PersonIn]) {
  listed = shown.first_where(it => it.name == who.name)?.stay
  long_ago = Moment.epoch()
  stay = listed
    else Stay { person_id: @members[Int(who)].1, since: long_ago, last_active: long_ago }
  @manager.send(Server.presence.check_out_other(Seen.of(stay)))
}

fn Scene.area_plan(self, place: Place) -> AreaPlan? {
  @manager.send(Server.setup.areas()).first_where(it => it.id == @area_id_of(place))
}

fn Scene.plan_of(self, job: Job) -> ChorePlan? {
  (try @area_plan(job.place)).chores.first_where(it => it.details.title == job.title)
}

// ## What people see

fn Scene.screens(self) -> Screens {
  Screens {
    sheets: Who.all.map(who => sheet(@client(who))),
    board: cards_of(@manager).map(
      it => "{it.users.sorted().join(" ")}, {it.chores_left} left, last {it.last_out?.name else "nobody"}"
    ),
    visits: Who.all.map(
      who => visits_of(@client(who)).map(it => ending(it.ending.name, it.taken_off_by))
    ),
    nights: @manager.send(Server.nights.history()).nights
      .filter_map(row => @manager.send(Server.nights.report(row.id)).map(overnight)),
    leftovers: @leftovers().map(((title, _, it)) => {
      (title, it.done?.name, it.may_undo, it.later_notes.map(note => "{note.author}: {note.text}"))
    }),
  }
}

fn ending(name: Str, taken_off_by: Text?) -> Text {
  if taken_off_by is some(taker) { "taken_off by {taker}" } else { name }
}

fn sheet(client: TestClient) -> Sheet {
  (shown, their_board) = (client.send(Server.closing.leaving()), board_of(client))
  areas = their_board.areas + [their_board.building]
  chores = areas.flat_map(card => client.send(Server.closing.checklist(card.id)).chores)
  Sheet {
    is_in: shown.is_in,
    is_last: shown.is_last,
    own: shown.own.flat_map(list => list.chores.map(line)),
    spare: shown.spare.flat_map(list => list.chores.map(line)),
    all: chores.map(it => (line(it), it.may_toggle)),
    left: areas.map(card => card.chores_left),
    asked_by: client.send(Server.questions.mine())?.name,
    taken_off_by: their_board.taken_off?.name,
    people: their_board.people.map(it => (standing(it), it.may_ask, it.may_take_off)).sorted(),
  }
}

fn standing(person: board.PersonIn) -> Text {
  match person.question {
    :unasked => person.name
    :asked(search, minutes) =>
      "{person.name} asked, wait {minutes}, look in {search.areas.join(", ")}"
    :answered(_, minutes) => "{person.name} answered, wait {minutes}"
  }
}

fn overnight(report: Report) -> Overnight {
  Overnight {
    day: report.date.day - 1,  // No run lasts beyond March.
    last_out: report.last_out?.name,
    forgotten: report.forgotten,
    still_working: report.still_working,
    departures: report.departures.map(
      it => "{it.gone.name} {ending("said_gone", it.taken_off_by)} from {it.areas.join(", ")}"
    ),
    undone: report.left.flat_map(area => area.chores.map(line)),
    undone_in_use: report.in_use.flat_map(area => area.chores.map(line)),
    done: report.done.flat_map(area => area.chores.map(line)),
  }
}

fn line(shown: ShownChore) -> Text {
  progress: Text = match shown.progress {
    :due => "due"
    :passed_on(stamp) => "passed on by {stamp.name}"
    :done(stamp) => "done by {stamp.name}"
  }

  notes = shown.notes.map(note => "{note.author}: {note.text}").join(", ")
  "{shown.details.title}{shown.details.hint}, {progress} ({notes})"
}

// ## Taking steps

table Pause | hours: Int {
  short     | 1
  medium    | 3
  long      | 17
}

table Lull    | minutes: Int {
  one         | 1
  four        | 4
  five        | 5
  twenty_five | 25
}

type Event = order(Order) | pause(Pause) | lull(Lull) | restart

// Most of what happens is what members do.
data Turn { acts: [(Who, Act); 3], event: Event }

// The server and the model, which take each step together and have to agree after it.
type Trial { scene: Scene, plain: Model }

fn Trial.new() -> Trial { Trial { scene: Scene(), plain: Model.new() } }

fn Trial.take_turn(edit self, turn: Turn) {
  @scene.reload_manager()
  @plain.reload_manager()
  for (who, act) in turn.acts { @take_step(who, act) }
  @let_happen(turn.event)
}

fn Trial.take_step(edit self, who: Who, act: Act) {
  if act is :work(_, _) | :say(:take_off(_)) { @scene.reload(who) }
  expect @scene.act(who, act) == @plain.act(who, act)
  expect @scene.screens() == @plain.screens()
}

fn Trial.let_happen(edit self, event: Event) {
  match event {
    :order(order) => expect @scene.obey(order) == @plain.obey(order)
    :pause(pause) => {
      @scene.pause(1h * pause.hours)
      @plain.wait(60 * pause.hours)
    }
    :lull(lull) => {
      wait(1m * lull.minutes)
      @plain.wait(lull.minutes)
    }
    :restart => {
      kill()
      start([])
    }
  }

  wait(2s)  // New hours may end the day, which is done in the background.
  expect @scene.screens() == @plain.screens()
}

// ## One step at a time

test "after any steps, everyone sees just what the model says" (turns: [Turn; 14]) with scenarios {
  set_time_limit(10m)
  play(() => {
    var trial = Trial()
    for turn in turns { trial.take_turn(turn) }
  })
}

test "someone who enters just after midnight is still working when the day ends" with scenarios {
  play(() => {
    var trial = Trial()
    for lull in [Lull.twenty_five, Lull.five] { trial.let_happen(:lull(lull)) }
    trial.take_step(:ann, :enter(:wood))
    trial.let_happen(:pause(:long))
    expect trial.plain.screens().nights[0].still_working == ["ann"]
  })
}

// The steps above seldom leave anyone alone for long enough to close up and then work on.
test "after someone ticks everything and stays on, everyone sees just what the model says" (
  using: [Place; 2],
  acts: [Act; 3],
  event: Event,
  next: Turn,
) with scenarios {
  set_time_limit(10m)
  stays_an_hour = each(true, false)
  play(() => {
    var trial = Trial()
    for place in using { trial.take_step(:ann, :enter(place)) }
    for job in Job.all { trial.take_step(:ann, :work(job, :tick)) }
    if stays_an_hour { trial.let_happen(:pause(:short)) }
    for act in acts { trial.take_step(:ann, act) }
    trial.let_happen(event)
    trial.take_turn(next)
  })
}

// Nor do they often leave a question open for five minutes.
test "while people ask and answer, everyone sees just what the model says" (
  using: [Place; 3],
  rounds: [(Lull, [(Who, Word); 2], (Who, Act)); 5],
  event: Event,
) with scenarios {
  set_time_limit(10m)
  play(() => {
    var trial = Trial()
    for who in Who.all {
      trial.take_step(who, :enter(using[Int(who)]))
      for job in Job.all { trial.take_step(who, :work(job, :tick)) }
    }

    trial.let_happen(:pause(:short))
    trial.take_step(:bo, :say(:ask_everyone))
    for (lull, words, (actor, act)) in rounds {
      trial.let_happen(:lull(lull))
      for (who, word) in words { trial.take_step(who, :say(word)) }
      trial.take_step(actor, act)
    }

    trial.let_happen(event)
    trial.let_happen(:pause(:long))
  })
}

// Nor do new hours often end a day on people who have been idle for long.
test "while the hours change in the night, everyone sees just what the model says" (
  using: [Place; 3],
  rounds: [(Closing, (Who, Act), Pause); 3],
) with scenarios {
  set_time_limit(10m)
  play(() => {
    var trial = Trial()
    trial.let_happen(:order(:end_day_at(:eight)))
    for who in Who.all { trial.take_step(who, :enter(using[Int(who)])) }
    for _ in 0..2 { trial.let_happen(:pause(:medium)) }
    for (chosen, (who, act), pause) in rounds {
      trial.let_happen(:order(:end_day_at(chosen)))
      trial.take_step(who, act)
      trial.let_happen(:pause(pause))
    }

    trial.let_happen(:pause(:long))
  })
}

// Ann leaves every chore undone, and it's then the next evening.
fn Trial.leave_everything_overnight(edit self) {
  @take_step(:ann, :enter(:wood))
  @take_step(:ann, :work(:windows, :pass(:jammed)))
  @take_step(:ann, :leave(:building))
  @let_happen(:pause(:long))
}

// Nor does the manager often mark a chore that's on the report, in an area that's free.
test "while the manager works from the report, everyone sees just what the model says" (
  rounds: [([Job; 2], Event, (Who, Act), (Job, Bool)); 4],
) with scenarios {
  set_time_limit(10m)
  play(() => {
    var trial = Trial()
    trial.leave_everything_overnight()
    for (marked, event, (who, act), (job, is_done)) in rounds {
      for done in marked { trial.let_happen(:order(:mark(done, true))) }
      trial.let_happen(event)
      trial.take_step(who, act)
      trial.let_happen(:order(:mark_unseen(job, is_done)))
    }

    trial.let_happen(:pause(:long))
  })
}

// Nor do they often move the hour on the morning that they mark one.
test "while the manager marks and moves the hour, everyone sees just what the model says" (
  rounds: [(Job, Closing, Pause, (Who, Act)?); 6],
) with scenarios {
  set_time_limit(10m)
  play(() => {
    var trial = Trial()
    trial.take_step(:ann, :enter(:building))
    for _ in 0..2 { trial.let_happen(:pause(:medium)) }
    for (job, chosen, pause, step) in rounds {
      trial.let_happen(:order(:mark(job, true)))
      trial.let_happen(:order(:end_day_at(chosen)))
      trial.let_happen(:pause(pause))
      if step is some((who, act)) { trial.take_step(who, act) }
    }

    trial.take_step(:bo, :enter(:building))
    for _ in 0..2 { trial.let_happen(:pause(:long)) }
  })
}

// ## Everyone at once

type Move = member(Who, Act) | manager(Order) | look
type Answer = allowed(Bool) | saw(Screens)

// A whole server is too slow for `simulate` to try many orders. Here each generated input runs in
// an order of its own.
test "when everyone acts at once, it's as if they had taken turns" (
  opening: [(Who, Place); 4],
  acts: [[Act; 2]; 3],
  order: Order,
) with scenarios {
  set_time_limit(10m)
  play(() => {
    var trial = Trial()
    for (who, place) in opening {
      expect trial.scene.act(who, :enter(place)) and trial.plain.act(who, :enter(place))
    }

    trial.race(acts, order)
  })
}

test "when the manager marks a chore as others come and work, it's as if they had taken turns" (
  acts: [[Act; 2]; 3],
  job: Job,
  is_done: Bool,
) with scenarios {
  set_time_limit(10m)
  play(() => {
    var trial = Trial()
    trial.leave_everything_overnight()
    if not is_done { trial.let_happen(:order(:mark(job, true))) }
    trial.take_step(:bo, :enter(:building))
    trial.race(acts, :mark(job, is_done))
  })
}

type Parting = take_off(Who) | still_here | gone | check_out

test "when everyone answers, takes off and checks out at once, it's as if they had taken turns" (
  using: [Place; 3],
  partings: [[Parting; 2]; 3],
  checked_out: Who,
) with scenarios {
  set_time_limit(10m)
  play(() => {
    var trial = Trial()
    for who in Who.all { trial.take_step(who, :enter(using[Int(who)])) }
    trial.take_step(:bo, :say(:ask_everyone))
    trial.let_happen(:lull(:five))
    trial.race(partings.map(pair => [as_act(pair[0]), as_act(pair[1])]), :check_out(checked_out))
  })
}

fn as_act(parting: Parting) -> Act {
  match parting {
    :take_off(who) => :say(:take_off(who))
    :still_here => :say(:still_here)
    :gone => :say(:gone)
    :check_out => :leave(:building)
  }
}

fn Trial.race(edit self, acts: [[Act; 2]], order: Order) {
  for who in Who.all {
    @scene.reload(who)
    @plain.reload(who)
  }

  @scene.reload_manager()
  @plain.reload_manager()
  var racers = Who.all.map(who => acts[Int(who)].map(act => without_reload(who, act)))
  racers.push([
    :manager(match order {
      :check_out(who) => :check_out_unseen(who)
      :mark(job, is_done) => :mark_unseen(job, is_done)
      else => order
    }),
  ])
  records = tasks.map_index(racers.size, i => racers[i].map(move => record(@scene, move)))
  wait(2s)
  made = concurrency_check.merge(records) + [record(@scene, :look)]
  expect made.all(call => call.result is not none)
  violation = concurrency_check.find_violation(@plain, made, (edit current, call) => {
    call.result == expected(edit current, call.request)
  })

  expect violation is none
}

// So that each act is one call.
fn without_reload(who: Who, act: Act) -> Move {
  :member(who, match act {
    :work(job, work) => :work_unseen(job, work)
    :say(:take_off(other)) => :say(:take_off_unseen(other))
    else => act
  })
}

fn record(scene: Scene, move: Move) -> concurrency_check.Call<Move, Answer> {
  timing = concurrency_check.Timing { gaps: [0s, 1ms] }
  concurrency_check.call(move, timing, chosen => actual(scene, chosen))
}

fn actual(take scene: Scene, move: Move) -> Answer {
  match move {
    :member(who, act) => :allowed(scene.act(who, act))
    :manager(order) => :allowed(scene.obey(order))
    :look => :saw(scene.screens())
  }
}

fn expected(edit plain: Model, move: Move) -> Answer {
  match move {
    :member(who, act) => :allowed(plain.act(who, act))
    :manager(order) => :allowed(plain.obey(order))
    :look => :saw(plain.screens())
  }
}
