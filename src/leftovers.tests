import calls { Edit, ExportCall, Seen }
import tasks
import server/scenarios { TestClient, anonymous, kill, start, wait }
import ./account { joined }
import ./chore { Details }
import ./closing { due, pass, tick }
import ./main { play }
import ./nights { Report }
import ./people { invited, member }
import ./presence { board_of, go_home, who_is_in }
import ./questions { row_of }
import ./setup { small_workshop, Workshop }
import ./state { building_id }
import ./visits

with scenarios

data Morning {
  shop: Workshop,
  manager: TestClient,
  di: TestClient,
  ann: TestClient,
  bo: TestClient,
}

// Ann checked out at 9 PM on Monday, and left the windows and the compressor. It's 8 AM on Tuesday.
fn Morning.new() -> Morning {
  (shop, (di, _), ann, bo) =
    (small_workshop(), invited("di", :manager), member("ann"), member("bo"))
  for area_id in [copy shop.wood, copy shop.metal] { ann.send(Server.presence.enter(area_id)) }
  wait(12h)
  tick(ann, shop.wood, "Sweep")
  tick(ann, building_id, "Lock up")
  pass(ann, shop.wood, "Shut windows", "The latch is stiff")
  expect go_home(ann)
  wait(11h)
  Morning { shop, manager: shop.manager, di, ann, bo }
}

fn latest(manager: TestClient) -> Report {
  manager.send(Server.nights.report(none)) else panic("someone was in")
}

fn id_of(manager: TestClient, title: Str) -> Text {
  chores = manager.send(Server.setup.areas()).flat_map(plan => plan.chores)
  copy (chores.first_where(it => it.details.title == title) else panic("it's not set up")).id
}

fn leftover(manager: TestClient, title: Str) -> Leftover {
  copy manager.send(Server.leftovers.show()).get(id_of(manager, title)) else panic("it wasn't left")
}

// The call that the manager's screen would make now.
fn marking(manager: TestClient, title: Str, is_done: Bool = true) -> ExportCall<()> {
  shown = leftover(manager, title)
  id = id_of(manager, title)
  Server.leftovers.set_done(id, shown.night_id, shown.area_id, shown.round, is_done)
}

fn mark(manager: TestClient, title: Str, is_done: Bool = true) {
  manager.send(marking(manager, title, is_done))
}

fn chores_left(client: TestClient) -> List<Int> {
  shown = board_of(client)
  (shown.areas + [shown.building]).map(area => area.chores_left)
}

fn Morning.expect_refused(self, client: TestClient, call: ExportCall<()>, reason: Str) {
  (shown, left) = (board_of(@manager), @manager.send(Server.leftovers.show()))
  expect client.send(call) fails e and e.message.contains(reason)
  expect board_of(@manager) == shown and @manager.send(Server.leftovers.show()) == left
}

test "marking ticks just that chore, and leaves the board, the book and the report alone" {
  play(() => {
    it = Morning()
    (report, book) = (latest(it.manager), it.manager.send(Server.visits.latest()))
    expect it.manager.send(Server.leftovers.show()).size == 2
    mark(it.manager, "Compressor off")
    expect who_is_in(it.bo).is_empty() and chores_left(it.bo) == [1, 0, 0]
    lock = copy it.bo.send(Server.closing.checklist(building_id)).chores[0]
    expect lock.progress is :done(stamp) and stamp.name == "ann"
    wait(24h)
    expect latest(it.manager) == report and it.manager.send(Server.visits.latest()) == book
    expect leftover(it.di, "Compressor off").done?.name == "Manager"
  })
}

test "marked chores stay done until someone enters their area" {
  play(() => {
    it = Morning()
    for title in ["Shut windows", "Compressor off"] { mark(it.manager, title) }
    wait(10h)
    it.bo.send(Server.presence.check_in())
    expect due(it.bo) == ["Lock up"]
    it.bo.send(Server.presence.enter(it.shop.metal))
    expect due(it.bo) == ["Compressor off", "Lock up"]
    expect leftover(it.manager, "Compressor off").done is none
  })
}

test "a manager undoes only their own tick, even when checked in, and the chore is then due" {
  play(() => {
    it = Morning()
    if each(false, true) { it.di.send(Server.presence.check_in()) }
    mark(it.manager, "Shut windows")
    expect leftover(it.manager, "Shut windows").may_undo
    expect not leftover(it.di, "Shut windows").may_undo
    undoing = marking(it.di, "Shut windows", is_done: false)
    it.expect_refused(it.di, undoing, "only undo your own")
    mark(it.manager, "Shut windows", is_done: false)
    windows = copy it.bo.send(Server.closing.checklist(it.shop.wood)).chores[1]
    expect windows.progress is :due and windows.notes.size == 1
    it.expect_refused(
      it.manager,
      marking(it.di, "Shut windows", is_done: false),
      "no longer ticked",
    )
  })
}

test "of two managers who mark a chore at once, the first keeps the credit" {
  (fastest, lag) = (each(0..2), each(0ms, 2m))
  play(() => {
    it = Morning()
    racers = [copy it.manager, copy it.di].map(client => (client, marking(client, "Shut windows")))
    _ = tasks.map_index(2, i => {
      if i != fastest { wait(lag) }
      racers[i].0.send(racers[i].1)
    })

    seen = racers.map(((client, _)) => leftover(client, "Shut windows"))
    expect seen[0].done is not none and seen[0].done == seen[1].done
    expect seen.count(shown => shown.may_undo) == 1
    expect lag == 0ms or seen[fastest].may_undo
  })
}

test "marking is refused for a member, a newcomer and a visitor" {
  play(() => {
    (it, is_done) = (Morning(), each(true, false))
    if each(false, true) { it.ann.send(Server.presence.check_in()) }
    if not is_done { mark(it.manager, "Compressor off") }
    (shown, left) = (board_of(it.manager), it.manager.send(Server.leftovers.show()))
    for (outsider, kind) in [
      (copy it.ann, calls.CallErrorKind.forbidden),
      (joined("mal"), calls.CallErrorKind.forbidden),
      (anonymous(), calls.CallErrorKind.signed_out),
    ] {
      expect outsider.send(marking(it.manager, "Compressor off", is_done)) fails e
        and e.kind == kind
      expect outsider.send(Server.leftovers.show()) fails e and e.kind == kind
    }

    expect board_of(it.manager) == shown and it.manager.send(Server.leftovers.show()) == left
  })
}

test "a tap that can't be carried out changes nothing, and says why" {
  play(() => {
    it = Morning()
    call = marking(it.manager, "Compressor off")
    metal = copy it.shop.plans()[1]
    reason = each("is using", "since you looked", "off the list", "removed", "latest report")
    if reason == "is using" or reason == "since you looked" {
      it.bo.send(Server.presence.enter(metal.id))
      if reason == "since you looked" { go_home(it.bo) }
    } else if reason == "off the list" {
      it.di.send(Server.setup.remove_chore(metal.id, Seen.of(metal.chores[0])))
    } else if reason == "removed" {
      it.di.send(Server.setup.remove_area(Seen.of(metal)))
    } else {
      it.bo.send(Server.presence.check_in())
      wait(24h)
    }

    it.expect_refused(it.manager, call, reason)
  })
}

test "only what a finished report has as undone can be marked" {
  play(() => {
    it = Morning()
    it.manager.send(Server.setup.add_chore(it.shop.wood, Details { title: "Oil the planer" }))
    shown = leftover(it.manager, "Shut windows")
    id = id_of(it.manager, each("Sweep", "Oil the planer"))
    call = Server.leftovers.set_done(id, shown.night_id, shown.area_id, shown.round, true)
    it.expect_refused(it.manager, call, "wasn't left undone")
  })
}

test "marking answers a manager's open question, and keeps them on the board at the day's end" {
  play(() => {
    it = Morning()
    for client in [copy it.manager, copy it.bo] { client.send(Server.presence.check_in()) }
    wait(19h + 30m)
    it.bo.send(Server.questions.ask_everyone())
    mark(it.manager, "Compressor off")
    expect row_of(it.bo, "Manager").question is :answered(_, _)
    wait(45m)
    expect latest(it.manager).still_working == ["Manager", "bo"]
  })
}
