import tasks
import server/scenarios { anonymous, kill, start, wait }
import ./helpers { board_of, go_home, joined, member, small_workshop, visits_of, who_is_in }
import ./main { play }
import ./setup

with scenarios

test "marking an area checks you in, and checking out frees every area" {
  play(() => {
    (shop, ann) = (small_workshop(), member("ann"))
    ann.send(Server.presence.enter(shop.wood))
    ann.send(Server.presence.enter(shop.metal))
    expect board_of(ann).people[0].areas == ["Wood shop", "Metal shop"]
    expect ann.send(Server.presence.leave(building_id)) fails e and e.message.contains("check out")
    expect go_home(ann)
    expect board_of(ann).areas.all(area => area.users.is_empty() and area.last_out?.name == "ann")
    expect go_home(ann) fails e and e.message == "You're already checked out."
  })
}

test "people stay in the order that they came in" {
  play(() => {
    everyone = ["di", "cy", "bo"].map(name => member(name))
    for person in everyone {
      person.send(Server.presence.check_in())
      wait(1m)
    }

    go_home(everyone[0])
    expect who_is_in(everyone[0]) == ["cy", "bo"]
  })
}

// Each run is long, so `simulate` only tries a few orders. Holding each person back in turn
// gives it more.
test "of four people who check out at once, exactly one is last" {
  set_time_limit(5m)
  (slowest, lag) = (each(0..4), each(0ms, 1ms, 3ms))
  play(() => {
    names = ["ann", "bo", "cy", "di"]
    everyone = names.map(name => member(name))
    for person in everyone { person.send(Server.presence.check_in()) }
    simulate(only: [], () => {
      was_last = tasks.map_index(everyone.size, i => {
        if i == slowest { wait(lag) }
        go_home(everyone[i])
      })

      expect was_last.count(it => it) == 1
      expect board_of(everyone[0]).building.last_out?.name == names[was_last.find(true) else never]
      endings = everyone.map(person => visits_of(person)[0].ending)
      expect endings.map(ending => ending is :last_out) == was_last
    })
  })
}

test "a check-out that's sent again after a restart gets the same answer" {
  play(() => {
    (ann, bo) = (member("ann"), member("bo"))
    ann.send(Server.presence.check_in())
    same_call = ann.with_header("idempotency-key", "home-time")
    expect go_home(same_call)
    bo.send(Server.presence.check_in())
    kill()
    start([])
    expect go_home(same_call) and who_is_in(ann) == ["bo"]
  })
}

test "the last one out is recorded once, even if the server crashes or its disk fails" {
  play(() => {
    ann = member("ann")
    ann.send(Server.presence.check_in())
    same_call = ann.with_header("idempotency-key", "home-time")
    _ = simulate(() => same_call.post_call(Server.presence.check_out()))
    expect go_home(same_call)
    expect visits_of(ann).map(visit => visit.ending) == [:last_out]
  })
}

test "a visitor or a newcomer can't go on the board" {
  play(() => {
    (shop, newcomer) = (small_workshop(), joined("mal"))
    for call in [Server.presence.check_in(), Server.presence.enter(shop.wood)] {
      expect anonymous().send(call) fails e and e.kind is :signed_out
      expect newcomer.send(call) fails e and e.message == "A manager has to let you in first."
    }
  })
}

test "an area can't be removed while it's in use, or entered once it's gone" {
  play(() => {
    (shop, ann) = (small_workshop(), member("ann"))
    removal = Server.setup.remove_area(Seen.of(shop.plans()[0]))
    ann.send(Server.presence.enter(shop.wood))
    expect shop.manager.send(removal) fails e and e.message.contains("Someone is using")
    go_home(ann)
    shop.manager.send(removal)
    expect ann.send(Server.presence.enter(shop.wood)) fails e
      and e.message == "That area has been removed."
    expect who_is_in(ann).is_empty()
  })
}
