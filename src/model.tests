// A plain model of the small workshop, written from SPEC.md and NOTES.md. It shares no code with
// the server, which routes.tests compares with it.

pub type Who = ann | bo | cy
pub type Place = wood | metal | building

pub table Job | place: Place | title: Str {
  sweep       | :wood        | "Sweep"
  windows     | :wood        | "Shut windows"
  compressor  | :metal       | "Compressor off"
  lock        | :building    | "Lock up"
}

pub table Excuse | text: Str {
  jammed         | "It's jammed"
  no_time        | "No time"
  blank          | ""
}

pub type Work = tick | untick | pass(Excuse)

pub type Word = ask(Who) | ask_everyone | still_here | gone | take_off(Who) | take_off_unseen(Who)

// `work` reloads the person's screen first, and `work_unseen` goes by what it last showed. So it is
// with `take_off`.
pub type Act = enter(Place) | leave(Place) | work(Job, Work) | work_unseen(Job, Work) | say(Word)

pub table Closing | hour: u8 {
  midnight        | 0
  two             | 2
  eight           | 8
}

// What the manager does. Like `work_unseen`, those that are `unseen` don't reload their screen
// first.
pub type Order =
  | check_out(Who)
  | check_out_unseen(Who)
  | remove_or_add(Job)
  | reword(Job)
  | move_last(Job)
  | remove_or_add_metal_shop
  | end_day_at(Closing)
  | mark(Job, is_done: Bool)
  | mark_unseen(Job, is_done: Bool)

// What one person is shown, with a line for each chore. `own` and `spare` are on their leaving
// screen, `all` is on the areas' screens, and `left` is their board's count for each area.
pub data Sheet {
  is_in: Bool,
  is_last: Bool,
  own: List<Text>,
  spare: List<Text>,
  all: List<(Text, Bool)>,  // Each says whether its checkbox is offered too.
  left: List<Int>,
  asked_by: Text?,
  taken_off_by: Text?,
  people: List<(Text, Bool, Bool)>,  // Each one's question, and the offers to ask and to take off.
}

pub data Overnight {
  day: Int,  // The first Monday is 0.
  last_out: Text?,
  forgotten: List<Text>,
  still_working: List<Text>,
  departures: List<Text>,
  undone: List<Text>,
  undone_in_use: List<Text>,
  done: List<Text>,
}

// Everything that anyone can see. `visits` has how each person's ended. Those and the nights are
// newest first.
pub data Screens {
  sheets: List<Sheet>,
  board: List<Text>,
  visits: List<List<Text>>,
  nights: List<Overnight>,

  // Who has done each since, the offer to undo it, and the notes that it has got since.
  leftovers: List<(Text, Text?, Bool, List<Text>)>,
}

type Progress = due | passed(Who) | done(Who, Minute) | marked(Minute)

data Task {
  job: Job,
  hint: Text = "",
  progress: Progress = :due,
  notes: List<(Who, Excuse)> = [],
  was_ticked_today: Bool = false,
  marked_on: Int = 0,      // the day's number
  was_left: Bool = false,  // by the latest report
  reported_notes: List<(Who, Excuse)> = [],
}

fn Task.is_done(self) -> Bool { @progress is :done(_, _) | :marked(_) }

// The manager may have marked it on an earlier day, when nobody came in.
fn Task.was_done_on(self, day: Day) -> Bool {
  @is_done() and @was_ticked_today and (@progress is not :marked(_) or @marked_on >= day.number)
}

fn Task.doer(self) -> Text? {
  match @progress {
    :done(who, _) => who.name
    :marked(_) => "Manager"
    else => none
  }
}

fn Task.later_notes(self) -> List<Text> {
  later = @notes.filter(note => not @reported_notes.has(note))
  later.map(((who, excuse)) => "{who.name}: {excuse.text}")
}

fn Task.line(self) -> Text {
  progress: Text = match @progress {
    :due => "due"
    :passed(who) => "passed on by {who.name}"
    :done(who, _) => "done by {who.name}"
    :marked(_) => "done by Manager"
  }

  notes = @notes.map(((who, excuse)) => "{who.name}: {excuse.text}").join(", ")
  "{@job.title}{@hint}, {progress} ({notes})"
}

// Counted from the start of the first Monday.
type Minute = Int
const hour = 60
const whole_day = 24 * hour

data Day { number: Int, began: Minute }

data Asking { number: Int, by: Who, at: Minute }

pub type Model {
  // What people do happens just after its minute, so that nothing ties with the end of a day.
  now: Minute = 23 * hour + 30,
  end_hour: Int = 4,
  first_day: Int = 0,
  day: Day? = none,
  places: List<Place> = [:wood, :metal, :building],
  tasks: List<Task> = Job.all.map(job => Task { job }),
  using: Set<(Who, Place)> = Set(),
  last_entered: Map<Who, Minute> = Map(),
  last_acted: Map<Who, Minute> = Map(),
  last_out: Map<Place, Who> = Map(),
  up_to_date: Set<(Who, Job)> = Set(),
  idle_since_manager_looked: Set<Who> = Set(),
  up_to_date_on_report: Set<Job> = Set(),
  questions_asked: Int = 0,
  open_questions: Map<Who, Asking> = Map(),
  answered_at: Map<Who, Minute> = Map(),
  answered_this_visit: Set<Who> = Set(),
  questions_seen: Set<(Who, Int)> = Set(),
  taken_off_by: Map<Who, Who> = Map(),
  departures: List<Text> = [],
  visits: List<List<Text>> = [[], [], []],
  nights: List<Overnight> = [],
}

pub fn Model.new() -> Model { Model {} }

fn Model.users(self, place: Place) -> List<Who> { Who.all.filter(who => @using.has((who, place))) }
fn Model.is_in(self, who: Who) -> Bool { @using.has((who, Place.building)) }
fn Model.is_free_for(self, who: Who, place: Place) -> Bool { @users(place).all(it => it == who) }

fn Model.is_last_in(self, who: Who, place: Place) -> Bool {
  @users(place) == [who] or @last_out.get(place) == who
}

fn Model.owns(self, who: Who, job: Job) -> Bool {
  @is_last_in(who, job.place) or @is_last_in(who, :building)
}

// The task as this person finds it. It's due if they've used its place for an hour since their
// tick.
fn Model.as_found_by(self, who: Who, task: Task) -> Task {
  is_old = task.progress is :done(doer, at) and doer == who and @now - at >= hour
  if is_old and @using.has((who, task.job.place)) { Task { ..task, progress: :due } } else { task }
}

// ## Members

// Returns whether it's allowed.
pub fn Model.act(edit self, who: Who, act: Act) -> Bool {
  is_allowed = match act {
    :enter(chosen) => @enter(who, chosen)
    :leave(chosen) => @leave(who, chosen)
    :work_unseen(job, work) => @work(who, job, work)
    :work(job, work) => {
      @reload(who)
      @work(who, job, work)
    }
    :say(word) => @say(who, word)
  }

  if not is_allowed { return false }
  @last_acted[who] = @now
  @idle_since_manager_looked.swap_remove(who)
  if @open_questions.swap_remove(who) is not none {
    @answered_at[who] = @now
    @answered_this_visit.add(who)
  }

  true
}

pub fn Model.reload(edit self, who: Who) {
  for task in @tasks { @up_to_date.add((who, task.job)) }
  for _, open in @open_questions { @questions_seen.add((who, open.number)) }
}

fn Model.enter(edit self, who: Who, chosen: Place) -> Bool {
  if not @places.has(chosen) { return false }
  if @day is none { @day = Day { number: @day_of(@now), began: @now } }
  @last_entered[who] = @now
  @taken_off_by.swap_remove(who)
  for place in [Place.building, chosen] {
    if @using.has((who, place)) { continue }
    @using.add((who, place))
    @last_out.swap_remove(place)
    @up_to_date.retain(((_, job)) => job.place != place)
    @up_to_date_on_report.retain(job => job.place != place)
    for edit task in @tasks {
      if task.job.place != place { continue }
      if task.is_done() { task.notes.clear() }
      task.progress = :due
    }
  }

  true
}

fn Model.leave(edit self, who: Who, chosen: Place) -> Bool {
  if not @places.has(chosen) { return false }
  if chosen is :building {
    if not @is_in(who) { return false }
    @book(who, if @users(:building) == [who] { "last_out" } else { "checked_out" })
  }

  for place in Place.all.filter(it => it == chosen or chosen is :building) {
    if @users(place) == [who] { @last_out[place] = who }
    @tasks = @tasks.map(it => if it.job.place == place { @as_found_by(who, it) } else { it })
    @using.swap_remove((who, place))
  }

  true
}

fn Model.book(edit self, who: Who, ending: Str) {
  @visits[Int(who)].insert(0, ending)
  @open_questions.swap_remove(who)
  @answered_this_visit.swap_remove(who)
}

fn Model.work(edit self, who: Who, job: Job, work: Work) -> Bool {
  is_in = @is_in(who)
  may_help = work is not :pass(_) and is_in and @is_free_for(who, job.place)
  if not @up_to_date.has((who, job)) or not (@owns(who, job) or may_help) { return false }
  at = @tasks.find_where(it => it.job == job) else return false
  @tasks[at] = @as_found_by(who, @tasks[at])
  edit task = @tasks[at]
  match work {
    :tick => if not task.is_done() {
      (task.progress, task.was_ticked_today) = (:done(who, @now), true)
    }
    :untick => if task.is_done() {
      if task.doer() != who.name and not is_in { return false }
      task.progress = :due
    }
    :pass(excuse) => {
      if task.is_done() { return false }
      task.progress = :passed(who)
      if excuse is not :blank {
        task.notes = task.notes.filter(note => note.0 != who) + [(who, excuse)]
      }
    }
  }

  true
}

// ## Questions

fn Model.say(edit self, who: Who, word: Word) -> Bool {
  if word is :take_off(_) { @reload(who) }
  if not @is_in(who) { return false }
  match word {
    :ask(other) => {
      if other == who or not @is_in(other) or @minutes_of_peace(other) > 0 { return false }
      if @may_ask(who, other) { @ask(who, other) }
    }
    :ask_everyone => for other in Who.all {
      if @may_ask(who, other) { @ask(who, other) }
    }
    :still_here => {}
    :gone => @depart(who, "said_gone")
    :take_off(other) | :take_off_unseen(other) => {
      if not @may_take_off(who, other) { return false }
      if not @questions_seen.has((who, @open_questions[other].number)) { return false }
      @depart(other, "taken_off by {who.name}")
      @taken_off_by[other] = who
    }
  }

  true
}

fn Model.minutes_of_peace(self, who: Who) -> Int {
  max(0, (@answered_at.get(who) else return 0) + 10 - @now)
}

fn Model.may_ask(self, who: Who, other: Who) -> Bool {
  who != other
    and @is_in(who)
    and @is_in(other)
    and not @open_questions.has(other)
    and @minutes_of_peace(other) == 0
}

fn Model.may_take_off(self, who: Who, other: Who) -> Bool {
  who != other and @is_in(who) and @open_questions.get(other) is some(open) and @now - open.at >= 5
}

fn Model.ask(edit self, who: Who, other: Who) {
  @questions_asked += 1
  @open_questions[other] = Asking { number: @questions_asked, by: who, at: @now }
  @answered_this_visit.swap_remove(other)
}

fn Model.depart(edit self, who: Who, ending: Str) {
  @departures.push("{who.name} {ending} from {@marked(who)}")
  @tasks = @tasks.map(it => @as_found_by(who, it))
  @remove_from_board(who, ending)
}

fn Model.marked(self, who: Who) -> Text {
  shops = [(Place.wood, "Wood shop"), (Place.metal, "Metal shop")]
  shops.filter(((place, _)) => @using.has((who, place))).map(it => it.1).join(", ")
}

fn Model.standing(self, who: Who) -> Text {
  if @open_questions.get(who) is some(open) {
    return "{who.name} asked, wait {max(0, open.at + 5 - @now)}, look in {@marked(who)}"
  }

  peace = @minutes_of_peace(who)
  if peace > 0 or @answered_this_visit.has(who) {
    "{who.name} answered, wait {peace}"
  } else {
    who.name
  }
}

// ## The manager

// Returns whether it's allowed.
pub fn Model.obey(edit self, order: Order) -> Bool {
  match order {
    :check_out(who) => {
      if not @is_in(who) { return false }
      @remove_from_board(who, "by_manager")
    }
    :check_out_unseen(who) => return @idle_since_manager_looked.has(who) and @obey(:check_out(who))
    :remove_or_add(job) => {
      if not @places.has(job.place) { return false }
      @up_to_date.retain(seen => seen.1 != job)
      if @tasks.any(it => it.job == job) {
        @tasks.retain(it => it.job != job)
      } else {
        @tasks.push(Task { job })
      }
    }
    :reword(job) => @tasks[@tasks.find_where(it => it.job == job) else return false].hint += "!"
    :move_last(job) => {
      moved = @tasks.remove(@tasks.find_where(it => it.job == job) else return false)
      @tasks.push(moved)
    }
    :remove_or_add_metal_shop => {
      if not @users(:metal).is_empty() { return false }
      @places = Place.all.filter(place => place is not :metal or not @places.has(place))
      @tasks.retain(it => it.job.place is not :metal)
      @last_out.swap_remove(Place.metal)
    }
    :end_day_at(closing) => {
      @first_day = @day_of(@now)
      @end_hour = closing.hour

      // An earlier hour can bring a mark into the next day. A later one never puts it back.
      for edit task in @tasks {
        if task.progress is :marked(at) {
          task.marked_on = max(task.marked_on, (at - Int(closing.hour) * hour) / whole_day)
        }
      }

      day = copy @day else return true
      if @day_of(@now) > max(day.number, @day_of(day.began)) {
        @end_day(day, forgotten: [])
      } else {
        @day = Day { ..day, number: @day_of(@now) }
      }
    }
    :mark(job, is_done) => {
      @reload_report()
      return @mark_from_report(job, is_done)
    }
    :mark_unseen(job, is_done) => return @mark_from_report(job, is_done)
  }

  true
}

fn Model.mark_from_report(edit self, job: Job, is_done: Bool) -> Bool {
  if not @up_to_date_on_report.has(job) or not @users(job.place).is_empty() { return false }
  today = @day_of(@now)
  edit task = @tasks[@tasks.find_where(it => it.job == job and it.was_left) else return false]
  if not is_done {
    if task.progress is not :marked(_) { return false }
    task.progress = :due
  } else if not task.is_done() {
    (task.progress, task.was_ticked_today, task.marked_on) = (:marked(@now), true, today)
  }

  true
}

pub fn Model.reload_manager(edit self) {
  @idle_since_manager_looked = Set.of(@users(:building))
  @reload_report()
}

fn Model.reload_report(edit self) {
  @up_to_date_on_report = Set.of(@tasks.filter(it => it.was_left).map(it => it.job))
}

fn Model.remove_from_board(edit self, who: Who, ending: Str) {
  @using.retain(it => it.0 != who)
  @book(who, ending)
}

// ## Time

fn Model.day_of(self, time: Minute) -> Int {
  max(@first_day, (time - @end_hour * hour) / whole_day)
}

pub fn Model.wait(edit self, minutes: Int) {
  for _ in 0..minutes {
    @now += 1
    if copy @day is some(day) and @day_of(@now) > day.number {
      last_minute = @now - 1
      @end_day(
        day,
        forgotten: @users(:building).filter(who => not @seems_present(who, last_minute)),
      )
    }
  }

  now = @now
  @open_questions.retain((_, open) => now - open.at < 30)
}

fn Model.seems_present(self, who: Who, at: Minute) -> Bool {
  at - @last_entered[who] < 4 * hour or at - @last_acted[who] < hour
}

fn Model.end_day(edit self, day: Day, forgotten: List<Who>) {
  for who in forgotten { @remove_from_board(who, "forgot") }
  @nights.insert(0, Overnight {
    day: day.number,
    last_out: @last_out.get(Place.building).map(who => Text(who.name)),
    forgotten: names(forgotten),
    still_working: names(@users(:building)),
    departures: @departures,
    undone: @lines(it => @users(it.job.place).is_empty() and not it.is_done()),
    undone_in_use: @lines(it => not @users(it.job.place).is_empty() and not it.is_done()),
    done: @lines(it => it.was_done_on(day)),
  })

  for edit task in @tasks {
    (task.was_ticked_today, task.was_left) = (false, not task.is_done())
    task.reported_notes = task.notes
  }

  @up_to_date_on_report.clear()
  @departures.clear()
  still_in = @users(:building)
  @last_out.retain((_, who) => still_in.has(who))
  @day = if @using.is_empty() { none } else { Day { number: @day_of(@now), began: @now } }
}

// ## What people see

pub fn Model.screens(self) -> Screens {
  Screens {
    sheets: Who.all.map(who => @sheet(who)),
    board: @places.map(place => {
      left = @count_left(place)
      "{names(@users(place)).join(" ")}, {left} left, last {@last_out.get(place)?.name else "nobody"}"
    }),
    visits: @visits,
    nights: @nights,
    leftovers: @in_order()
      .filter(it => it.was_left)
      .map(it => (Text(it.job.title), it.doer(), it.progress is :marked(_), it.later_notes())),
  }
}

fn Model.sheet(self, who: Who) -> Sheet {
  seen = Model { ..self, tasks: @tasks.map(it => @as_found_by(who, it)) }
  Sheet {
    is_in: @is_in(who),
    is_last: @is_last_in(who, :building),
    own: seen.lines(it => @owns(who, it.job) and (not it.is_done() or @can_undo(who, it))),
    spare: seen.lines(it => @is_spare(who, it)),
    all: seen.in_order().map(it => (it.line(), @may_toggle(who, it))),
    left: @places.map(place => seen.count_left(place)),
    asked_by: @open_questions.get(who).map(open => Text(open.by.name)),
    taken_off_by: @taken_off_by.get(who).map(taker => Text(taker.name)),
    people: @users(:building).map(it => (@standing(it), @may_ask(who, it), @may_take_off(who, it))),
  }
}

// A checkbox is offered exactly when pressing it would be allowed.
fn Model.may_toggle(self, who: Who, task: Task) -> Bool {
  var trial = copy self
  trial.act(who, :work(task.job, if task.is_done() { :untick } else { :tick }))
}

fn Model.count_left(self, place: Place) -> Int {
  @tasks.count(it => it.job.place == place and not it.is_done())
}

fn Model.can_undo(self, who: Who, task: Task) -> Bool {
  task.progress is :done(doer, at) and doer == who and @now - at < hour
}

fn Model.is_spare(self, who: Who, task: Task) -> Bool {
  if not @is_in(who) or not @is_free_for(who, task.job.place) or @owns(who, task.job) {
    return false
  }

  if task.is_done() { return @can_undo(who, task) }
  task.progress is :passed(_) or not @users(:building).any(other => @owns(other, task.job))
}

fn Model.lines(self, is_listed: fn(Task) -> Bool) -> List<Text> {
  @in_order().filter(is_listed).map(it => it.line())
}

fn Model.in_order(self) -> List<Task> { @tasks.sorted_by(it => Int(it.job.place)) }

fn names(people: [Who]) -> List<Text> { people.map(who => Text(who.name)) }
