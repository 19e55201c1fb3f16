import calls { Edit, ExportCall, Seen }
import tasks
import test_tabs { css, in_row }
import server/scenarios { TestClient, anonymous, kill, start, wait }
import ./chore { Details }
import ./helpers {
  board_of, cards_of, done_that_day, drop_in, due, go_home, invited, joined, latest_report, member,
  pass, row_of, set_hours, small_workshop, tick, who_is_in, Workshop,
}
import ./main { play }
import ./model { Excuse, Job }
import ./presence
import ./questions
import ./schedule
import ./setup
import ./state { building_id }
import ./visits

with scenarios

pub data Morning {
  shop: Workshop,
  manager: TestClient,
  di: TestClient,
  ann: TestClient,
  bo: TestClient,
}

// Ann checked out at 9 PM on Monday, and left the windows and the compressor. It's 8 AM on Tuesday.
pub fn Morning.new() -> Morning {
  (shop, (di, _), ann, bo) =
    (small_workshop(), invited("di", :manager), member("ann"), member("bo"))
  for area_id in [copy shop.wood, copy shop.metal] { ann.send(Server.presence.enter(area_id)) }
  wait(12h)
  tick(ann, shop.wood, "Sweep")
  tick(ann, building_id, "Lock up")
  pass(ann, shop.wood, "Shut windows", "The latch is stiff")
  expect go_home(ann)
  wait(11h)
  Morning { shop, manager: shop.manager, di, ann, bo }
}

fn chore_id_of(manager: TestClient, title: Str) -> Text {
  chores = manager.send(Server.setup.areas()).flat_map(plan => plan.chores)
  copy (chores.first_where(it => it.details.title == title) else panic("it's not set up")).id
}

fn leftover(manager: TestClient, title: Str) -> Leftover {
  copy manager.send(Server.leftovers.show()).get(chore_id_of(manager, title))
    else panic("it wasn't left")
}

// The call that the manager's screen would make now.
fn marking(manager: TestClient, title: Str, is_done: Bool = true) -> ExportCall<()> {
  shown = leftover(manager, title)
  id = chore_id_of(manager, title)
  Server.leftovers.set_done(id, shown.night_id, shown.area_id, shown.round, is_done)
}

fn mark_from_report(manager: TestClient, title: Str, is_done: Bool = true) {
  manager.send(marking(manager, title, is_done))
}

fn Morning.expect_refused(self, client: TestClient, call: ExportCall<()>, reason: Str) {
  (shown, left) = (board_of(@manager), @manager.send(Server.leftovers.show()))
  expect client.send(call) fails e and e.message.contains(reason)
  expect board_of(@manager) == shown and @manager.send(Server.leftovers.show()) == left
}

test "marking ticks just that chore, and leaves the board, the book and the report alone" {
  play(() => {
    it = Morning()
    (report, book) = (latest_report(it.manager), it.manager.send(Server.visits.latest()))
    expect it.manager.send(Server.leftovers.show()).size == 2
    mark_from_report(it.manager, "Compressor off")
    expect who_is_in(it.bo).is_empty()
      and cards_of(it.bo).map(card => card.chores_left) == [1, 0, 0]
    lock = copy it.bo.send(Server.closing.checklist(building_id)).chores[0]
    expect lock.progress is :done(stamp) and stamp.name == "ann"
    wait(24h)
    expect latest_report(it.manager) == report and it.manager.send(Server.visits.latest()) == book
    expect leftover(it.di, "Compressor off").done?.name == "Manager"
  })
}

test "marked chores stay done until someone enters their area" {
  play(() => {
    it = Morning()
    for title in ["Shut windows", "Compressor off"] { mark_from_report(it.manager, title) }
    wait(10h)
    it.bo.send(Server.presence.check_in())
    expect due(it.bo) == ["Lock up"]
    it.bo.send(Server.presence.enter(it.shop.metal))
    expect due(it.bo) == ["Compressor off", "Lock up"]
    expect leftover(it.manager, "Compressor off").done is none
  })
}

test "a manager undoes only their own tick, even when checked in, and the chore is then due" {
  play(() => {
    it = Morning()
    if each(false, true) { it.di.send(Server.presence.check_in()) }
    mark_from_report(it.manager, "Shut windows")
    expect leftover(it.manager, "Shut windows").may_undo
    expect not leftover(it.di, "Shut windows").may_undo
    undoing = marking(it.di, "Shut windows", is_done: false)
    it.expect_refused(it.di, undoing, "only undo your own")
    mark_from_report(it.manager, "Shut windows", is_done: false)
    windows = copy it.bo.send(Server.closing.checklist(it.shop.wood)).chores[1]
    expect windows.progress is :due and windows.notes.size == 1
    it.expect_refused(
      it.manager,
      marking(it.di, "Shut windows", is_done: false),
      "no longer ticked",
    )
  })
}

test "of two managers who mark a chore at once, the first keeps the credit" {
  (fastest, lag) = (each(0..2), each(0ms, 2m))
  play(() => {
    it = Morning()
    racers = [copy it.manager, copy it.di].map(client => (client, marking(client, "Shut windows")))
    _ = tasks.map_index(2, i => {
      if i != fastest { wait(lag) }
      racers[i].0.send(racers[i].1)
    })

    seen = racers.map(((client, _)) => leftover(client, "Shut windows"))
    expect seen[0].done is not none and seen[0].done == seen[1].done
    expect seen.count(shown => shown.may_undo) == 1
    expect lag == 0ms or seen[fastest].may_undo
  })
}

test "marking is refused for a member, a newcomer and a visitor" {
  play(() => {
    (it, is_done) = (Morning(), each(true, false))
    if each(false, true) { it.ann.send(Server.presence.check_in()) }
    if not is_done { mark_from_report(it.manager, "Compressor off") }
    (shown, left) = (board_of(it.manager), it.manager.send(Server.leftovers.show()))
    for (outsider, kind) in [
      (copy it.ann, calls.CallErrorKind.forbidden),
      (joined("mal"), calls.CallErrorKind.forbidden),
      (anonymous(), calls.CallErrorKind.signed_out),
    ] {
      expect outsider.send(marking(it.manager, "Compressor off", is_done)) fails e
        and e.kind == kind
      expect outsider.send(Server.leftovers.show()) fails e and e.kind == kind
    }

    expect board_of(it.manager) == shown and it.manager.send(Server.leftovers.show()) == left
  })
}

test "a tap that can't be carried out changes nothing, and says why" {
  play(() => {
    it = Morning()
    call = marking(it.manager, "Compressor off")
    metal = copy it.shop.plans()[1]
    reason = each("is using", "since you looked", "off the list", "removed", "latest report")
    if reason == "is using" or reason == "since you looked" {
      it.bo.send(Server.presence.enter(metal.id))
      if reason == "since you looked" { go_home(it.bo) }
    } else if reason == "off the list" {
      it.di.send(Server.setup.remove_chore(metal.id, Seen.of(metal.chores[0])))
    } else if reason == "removed" {
      it.di.send(Server.setup.remove_area(Seen.of(metal)))
    } else {
      it.bo.send(Server.presence.check_in())
      wait(24h)
    }

    it.expect_refused(it.manager, call, reason)
  })
}

test "only what a finished report has as undone can be marked" {
  play(() => {
    it = Morning()
    it.manager.send(Server.setup.add_chore(it.shop.wood, Details { title: "Oil the planer" }))
    shown = leftover(it.manager, "Shut windows")
    id = chore_id_of(it.manager, each("Sweep", "Oil the planer"))
    call = Server.leftovers.set_done(id, shown.night_id, shown.area_id, shown.round, true)
    it.expect_refused(it.manager, call, "wasn't left undone")
  })
}

test "marking answers a manager's open question, and keeps them on the board at the day's end" {
  play(() => {
    it = Morning()
    for client in [copy it.manager, copy it.bo] { client.send(Server.presence.check_in()) }
    wait(19h + 30m)
    it.bo.send(Server.questions.ask_everyone())
    mark_from_report(it.manager, "Compressor off")
    expect row_of(it.bo, "Manager").question is :answered(_, _)
    wait(45m)
    expect latest_report(it.manager).still_working == ["Manager", "bo"]
  })
}

// ## Which day a marked chore was done on

test "a chore that's marked before anyone comes in was done that day, and on no other" {
  play(() => {
    (it, comes_on_tuesday) = (Morning(), each(true, false))
    mark_from_report(it.manager, "Compressor off")
    wait(if comes_on_tuesday { 10h } else { 34h })
    drop_in(it.bo)
    wait(14h)
    expect done_that_day(it.manager) == if comes_on_tuesday { ["Compressor off"] } else { [] }
  })
}

test "an earlier hour doesn't put a tick that's been reported in the next report too" {
  play(() => {
    it = Morning()
    it.bo.send(Server.presence.check_in())
    wait(17h)
    tick(it.bo, it.shop.wood, "Shut windows")
    go_home(it.bo)
    wait(1h)
    set_hours(it.manager, 0)
    wait(1h)
    expect done_that_day(it.manager) == ["Shut windows"]
    mark_from_report(it.manager, "Compressor off")
    wait(1h)
    it.bo.send(Server.presence.check_in())
    wait(24h)
    expect done_that_day(it.manager) == ["Compressor off"]
  })
}

test "moving the day's end later doesn't lose a chore that was marked that morning" {
  play(() => {
    (shop, ann) = (small_workshop(), member("ann"))
    drop_in(ann)
    wait(22h)  // It's 7 AM on Tuesday.
    mark_from_report(shop.manager, "Compressor off")
    wait(5m)
    set_hours(shop.manager, 8)
    wait(10h + 55m)
    for (date, done) in [("2027-03-02", 1), ("2027-03-03", 0)] {
      drop_in(ann)
      wait(24h)
      expect "{latest_report(shop.manager).date}" == date
      expect done_that_day(shop.manager) == List.filled(done, Text("Compressor off"))
    }
  })
}

// It's the same day in all of these at 6 PM in UTC, whichever hour the day ends at.
table Zone    | zone_name: Str {
  utc         | "UTC"
  berlin      | "Europe/Berlin"
  new_york    | "America/New_York"
  los_angeles | "America/Los_Angeles"
}

data NewHours { end_hour: schedule.EndHour, zone: Zone }

fn change_hours(manager: TestClient, chosen: NewHours?) {
  if chosen is some(it) { set_hours(manager, it.end_hour, it.zone.zone_name) }
  wait(30m)
}

test "however the hours change, a marked chore is done in that day's report, and in no other" (
  before_marking: NewHours?,
  before_visit: [NewHours?; 3],
  after_visit: NewHours?,
  follows_quiet_day: Bool,
) {
  set_time_limit(5m)
  play(() => {
    (shop, ann) = (small_workshop(), member("ann"))
    drop_in(ann)
    wait(19h + 30m)
    if follows_quiet_day {
      mark_from_report(shop.manager, "Sweep")  // Nobody comes in on this day, so it has no report.
      wait(24h)
    }

    // It's 4:30 AM, so the day has begun.
    change_hours(shop.manager, before_marking)
    mark_from_report(shop.manager, "Compressor off")
    for chosen in before_visit { change_hours(shop.manager, chosen) }
    wait(11h + 30m)
    drop_in(ann)
    change_hours(shop.manager, after_visit)
    wait(23h + 30m)
    expect latest_report(shop.manager).date.day == if follows_quiet_day { 3 } else { 2 }
    expect done_that_day(shop.manager) == ["Compressor off"]
    drop_in(ann)
    wait(24h)
    expect done_that_day(shop.manager).is_empty()
  })
}

// ## The page

const buttons = ".reported button"
const since = ".since small"

test "one tap marks a chore, on another manager's open screen too, and after a restart"
    with test_tabs {
  play(() => {
    it = Morning()
    wait(10m)
    (tab, dis) = (it.manager.open_tab("/overnight"), it.di.open_tab("/overnight"))
    expect tab.texts(css(buttons)) == ["Mark as done", "Mark as done"]
    expect tab.is_visible("Mark as done: Shut windows")
    tab.click("Mark as done: Compressor off")
    expect tab.texts(css(since)) == ["Done since by Manager, at 8:10 AM"]
    wait(3s)
    if each(false, true) {
      kill()
      start([])
      dis.reload()
    }

    expect dis.texts(css(since)) == ["Done since by Manager, at 8:10 AM"]
    expect dis.texts(css(".done-since .chore-title")) == ["Compressor off"]
    expect dis.texts(css(buttons)) == ["Mark as done"] and dis.is_visible("2 chores left undone")
    dis.click("Mark as done: Shut windows")
    expect dis.is_visible("“The latch is stiff” ann") and dis.is_visible("2 chores left undone")
    expect dis.texts(css("tbody :is(th, td)")) == ["Mar 1, 2027", "ann", "2", "1", "0"]
  })
}

test "undoing brings the button back" with test_tabs {
  play(() => {
    it = Morning()
    tab = it.manager.open_tab("/overnight")
    tab.click("Mark as done: Compressor off")
    wait(1m)
    tab.click("Undo: Compressor off")
    expect tab.is_visible("Mark as done: Compressor off") and tab.count(css(since)) == 0
    expect cards_of(it.bo).map(card => card.chores_left) == [1, 1, 0]
  })
}

test "a member's tick shows as done since, with no button" with test_tabs {
  play(() => {
    it = Morning()
    wait(30m)
    it.bo.send(Server.presence.check_in())
    wait(5m)
    tab = it.manager.open_tab("/overnight")
    tick(it.bo, it.shop.wood, "Shut windows")
    go_home(it.bo)
    wait(3s)
    expect tab.texts(css(since)) == ["Done since by bo, at 8:35 AM"]
    expect tab.count(css(buttons)) == 1 and tab.is_visible("Mark as done: Compressor off")
  })
}

test "a reworded chore keeps its button, and a removed one loses it" with test_tabs {
  play(() => {
    it = Morning()
    (windows, compressor) = (copy it.shop.plans()[0].chores[1], copy it.shop.plans()[1].chores[0])
    rewording = Edit.of(windows.details, Details { title: "Latch the windows" })
    _ = it.manager.send(Server.setup.edit_chore(it.shop.wood, windows.id, rewording))
    it.manager.send(Server.setup.remove_chore(it.shop.metal, Seen.of(compressor)))
    tab = it.manager.open_tab("/overnight")
    expect tab.texts(css(".undone .chore-title")) == ["Shut windows", "Compressor off"]
    expect tab.count(css(buttons)) == 1
    tab.click("Mark as done: Shut windows")
    ticked = copy it.bo.send(Server.closing.checklist(it.shop.wood)).chores[1]
    expect ticked.details.title == "Latch the windows" and ticked.progress is :done(_)
  })
}

test "only the latest finished report has buttons" with test_tabs {
  set_time_limit(2m)
  play(() => {
    it = Morning()
    drop_in(it.bo)
    tab = it.manager.open_tab("/overnight")
    expect tab.count(css(buttons)) == 2
    tab.click("See today so far")
    expect tab.is_visible("3 chores left undone") and tab.count(css(buttons)) == 0
    tab.click("Mar 1, 2027")
    expect tab.count(css(buttons)) == 2
    wait(24h)
    mark_from_report(it.manager, "Compressor off")
    wait(3s)
    expect tab.is_visible("2 chores left undone")
    expect tab.count(css(buttons)) == 0 and tab.count(css(since)) == 0
    tab.click("Mar 2, 2027")
    expect tab.texts(css(buttons)) == ["Mark as done", "Undo", "Mark as done"]
  })
}

test "a chore in an area that was still in use can be marked once it's free" with test_tabs {
  play(() => {
    (shop, owl) = (small_workshop(), member("owl"))
    wait(17h)
    owl.send(Server.presence.check_in())
    wait(3h)
    tab = shop.manager.open_tab("/overnight")
    tab.click("Mark as done: Lock up")
    expect tab.screen().contains("Someone else is using “Whole building”")
    expect tab.count(css(since)) == 0
    go_home(owl)
    tab.click("Mark as done: Lock up")
    expect tab.texts(css(".in-use .since small")) == ["Done since by Manager, at 5:00 AM"]
  })
}

test "on a phone, the buttons fit a thumb" with test_tabs {
  play(() => {
    it = Morning()
    mark_from_report(it.manager, "Compressor off")
    phone = it.manager.open_tab("/overnight")
    phone.resize(360, 640)
    for label in ["Mark as done: Shut windows", "Undo: Compressor off"] {
      box = phone.bounding_box(label)
      expect box.height >= 40.0 and 0.0 <= box.x and box.x + box.width <= 360.0
    }
  })
}

// ## Notes that are left after the day's end

const notes = ".reported .note"

test "a note that's left just after the day's end is on the morning's report" with test_tabs {
  set_time_limit(2m)
  is_late = each(true, false)
  play(() => {
    (shop, ann) = (small_workshop(), member("ann"))
    wait(15h + 30m)  // It's 12:30 AM on Tuesday.
    ann.send(Server.presence.enter(shop.metal))
    wait(3h)
    if not is_late { pass(ann, shop.metal, "Compressor off", "Valve stuck") }
    wait(1h)
    if is_late { pass(ann, shop.metal, "Compressor off", "Valve stuck") }
    go_home(ann)
    wait(3h + 30m)
    tab = shop.manager.open_tab("/overnight")
    expect tab.is_visible("2 chores left undone")
    expect tab.texts(css(".in-use header small")) == ["In use by ann", "In use by ann"]
    expect tab.texts(css(notes)) == ["“Valve stuck” ann"]
    expect tab.is_visible(in_row("Compressor off", css(".note")))
    expect tab.is_visible("Since this report") == is_late
    tab.click("See today so far")
    expect tab.texts(css(notes)) == ["“Valve stuck” ann"]
      and not tab.is_visible("Since this report")

    wait(24h)
    tab.visit("/overnight")
    expect tab.texts(css(notes)) == ["“Valve stuck” ann"]
      and not tab.is_visible("Since this report")
    tab.click("Mar 1, 2027")
    expect tab.count(css(notes)) == if is_late { 0 } else { 1 }
  })
}

data Passing { is_bo: Bool, job: Job, excuse: Excuse }

test "whenever a note is left on an undone chore, the latest report shows it once" (
  evening: [Passing; 4],
  morning: [Passing; 4],
) with test_tabs {
  set_time_limit(5m)
  play(() => {
    (shop, ann, bo) = (small_workshop(), member("ann"), member("bo"))
    area_ids = [copy shop.wood, copy shop.metal, building_id]
    var latest_notes = Map<(Job, Bool), Text>(), that_night = Map<(Job, Bool), Text>()
    for i, it in evening[..] + morning {
      if i == evening.size {
        that_night = copy latest_notes
        wait(20h)
      }

      (client, name) = if it.is_bo { (copy bo, "bo") } else { (copy ann, "ann") }
      client.send(Server.presence.check_in())
      pass(client, area_ids[Int(it.job.place)], it.job.title, it.excuse.text)
      go_home(client)
      if it.excuse is not :blank {
        latest_notes[(it.job, it.is_bo)] = "“{it.excuse.text}” {name}"
      }
    }

    tab = shop.manager.open_tab("/overnight")
    for job in Job.all {
      saved = that_night.filter((key, _) => key.0 == job).values()
      later = latest_notes.filter((key, note) => key.0 == job and not saved.has(note)).values()
      expect tab.texts(in_row(job.title, css(".note"))).sorted() == (saved + later).sorted()
      expect tab.texts(in_row(job.title, css(".later .note"))).sorted() == later.sorted()
    }
  })
}

test "a long later note fits a phone, and shows on a screen that's open" with test_tabs {
  play(() => {
    it = Morning()
    phone = it.manager.open_tab("/overnight")
    phone.resize(360, 640)
    it.bo.send(Server.presence.check_in())
    pass(it.bo, it.shop.wood, "Shut windows", "x".repeat(200))
    wait(3s)
    expect phone.texts(css(notes)) == ["“The latch is stiff” ann", "“{"x".repeat(200)}” bo"]
    expect not phone.overflows_horizontally(css("html"))
  })
}
