import tasks
import server/scenarios { kill, start, wait }
import ./closing
import ./helpers { board_of, go_home, member, pass, small_workshop, tick, visits_of, who_is_in }
import ./main { play }
import ./nights
import ./presence

with scenarios

// A scene starts just after 9 AM, so its first day ends 19 hours later.

test "whoever forgot to check out is off the board by morning, and a night owl isn't" {
  play(() => {
    (shop, ann, owl) = (small_workshop(), member("ann"), member("owl"))
    owl.send(Server.presence.check_in())
    wait(14h + 50m)
    ann.send(Server.presence.enter(shop.wood))
    wait(20m)
    owl.send(Server.presence.enter(shop.metal))
    expect who_is_in(ann).size == 2
    wait(4h)
    expect who_is_in(ann) == ["owl"] and board_of(ann).areas.map(area => area.users.size) == [0, 1]
    expect visits_of(ann)[0].ending is :forgot
    wait(24h)
    expect who_is_in(ann).is_empty()
  })
}

test "a night owl who has just finished in an area isn't taken to have forgotten" {
  play(() => {
    (shop, owl) = (small_workshop(), member("owl"))
    owl.send(Server.presence.check_in())
    wait(18h)
    owl.send(Server.presence.enter(shop.wood))
    wait(50m)
    _ = owl.send(Server.presence.leave(shop.wood))
    wait(20m)
    expect who_is_in(owl) == ["owl"]
  })
}

test "someone who is closing up as the day ends isn't taken to have forgotten" {
  play(() => {
    (shop, ann) = (small_workshop(), member("ann"))
    ann.send(Server.presence.enter(shop.wood))
    wait(18h + 58m)
    match each(0..3) {
      0 => tick(ann, shop.wood, "Sweep")
      1 => pass(ann, shop.wood, "Sweep")
      else => _ = ann.send(Server.presence.leave(shop.wood))
    }

    wait(3m)
    expect ann.send(Server.closing.leaving()).own.size == 3
    expect go_home(ann)
  })
}

test "someone who is still in keeps the chores of an area that they finished before the day ended" {
  play(() => {
    (shop, ann, bo) = (small_workshop(), member("ann"), member("bo"))
    wait(18h)
    ann.send(Server.presence.enter(shop.metal))
    bo.send(Server.presence.check_in())
    wait(55m)
    expect ann.send(Server.presence.leave(shop.metal))
    wait(10m)
    expect ann.send(Server.closing.leaving()).own.map(list => list.name) == ["Metal shop"]
    expect bo.send(Server.closing.leaving()).spare.map(list => list.name) == ["Wood shop"]
  })
}

test "last night's last one out can't tick anything the next day" {
  play(() => {
    (shop, ann) = (small_workshop(), member("ann"))
    ann.send(Server.presence.enter(shop.wood))
    go_home(ann)
    wait(20h)
    expect tick(ann, shop.wood, "Sweep") fails e and e.message == "Check in first."
  })
}

test "a day that ended while the server was down is ended when it starts" {
  play(() => {
    ann = member("ann")
    ann.send(Server.presence.check_in())
    kill()
    wait(50h)
    start([])
    expect who_is_in(ann).is_empty()
  })
}

test "a night gets one report, even if the server crashes or its disk fails as the day ends" {
  set_time_limit(5m)
  play(() => {
    (shop, ann) = (small_workshop(), member("ann"))
    ann.send(Server.presence.enter(shop.wood))
    wait(19h - 1s)
    simulate(() => wait(2s))
    wait(2m)
    expect shop.manager.send(Server.nights.history()).nights.map(night => night.undone) == [4]
    expect visits_of(ann).map(visit => visit.ending) == [:forgot]
  })
}

test "whoever is first in after an outage doesn't change the missed night's report" (lag_ms: u8) {
  set_time_limit(5m)
  play(() => {
    (shop, ann) = (small_workshop(), member("ann"))
    ann.send(Server.presence.check_in())
    tick(ann, shop.wood, "Sweep")
    go_home(ann)
    kill()
    wait(24h)
    _ = tasks.map_index(2, i => if i == 0 {
      start([])
    } else {
      // Her phone keeps trying while the server starts.
      wait(1ms * lag_ms)
      while ann.post_call(Server.presence.enter(shop.wood)).end is :refused { wait(1ms) }
    })

    wait(2m)
    rows = shop.manager.send(Server.nights.history()).nights
    expect rows.size == 1 and rows[0].undone == 3 and rows[0].last_out == "ann"
    expect who_is_in(ann) == ["ann"]
  })
}
