import tasks
import server/scenarios { wait }
import ./helpers {
  drop_in, go_home, member, own_chore_titles, pass, small_workshop, spare, tick, ticking, untick,
}
import ./main { play }
import ./presence

with scenarios

test "an area's chores go to whoever uses it last, and can't be closed before that" {
  play(() => {
    (shop, ann, bo, cy) = (small_workshop(), member("ann"), member("bo"), member("cy"))
    ann.send(Server.presence.enter(shop.wood))
    bo.send(Server.presence.enter(shop.wood))
    cy.send(Server.presence.check_in())
    expect own_chore_titles(ann).is_empty() and own_chore_titles(bo).is_empty()
    expect tick(ann, shop.wood, "Sweep") fails e
      and e.message == "Someone else is using “Wood shop”, so it can't be closed yet."
    expect tick(cy, building_id, "Lock up") fails e and e.kind is :forbidden
    expect pass(ann, shop.wood, "Sweep") fails e and e.kind is :forbidden

    go_home(ann)
    expect bo.send(Server.presence.leave(shop.wood))
    expect own_chore_titles(bo) == ["Sweep", "Shut windows"]
      and own_chore_titles(ann).is_empty()
      and own_chore_titles(cy).is_empty()
  })
}

test "others are offered a chore once it's passed on, or its owner has gone" {
  play(() => {
    (shop, ann, bo, cy) = (small_workshop(), member("ann"), member("bo"), member("cy"))
    ann.send(Server.presence.enter(shop.wood))
    expect ann.send(Server.presence.leave(shop.wood))
    bo.send(Server.presence.check_in())
    cy.send(Server.presence.enter(shop.metal))
    expect spare(bo).is_empty()
    expect pass(bo, shop.wood, "Sweep") fails e
      and e.message == "That chore isn't yours to pass on."
    pass(ann, shop.wood, "Shut windows")
    expect spare(bo) == ["Shut windows"]
    go_home(ann)
    expect spare(bo) == ["Sweep", "Shut windows"]
    tick(cy, shop.wood, "Sweep")
    expect spare(bo) == ["Shut windows"]
  })
}

test "the last one out can still tick after checking out, until someone else comes in" {
  play(() => {
    (shop, ann, bo) = (small_workshop(), member("ann"), member("bo"))
    drop_in(ann)
    expect tick(bo, shop.wood, "Sweep") fails e and e.message == "Check in first."
    tick(ann, building_id, "Lock up")
    expect own_chore_titles(ann) == ["Sweep", "Shut windows", "Compressor off", "Lock up"]
    wait(61m)
    expect own_chore_titles(ann) == ["Sweep", "Shut windows", "Compressor off"]

    bo.send(Server.presence.check_in())
    expect own_chore_titles(ann).is_empty() and own_chore_titles(bo).has("Lock up")
    expect tick(ann, shop.wood, "Sweep") fails e and e.message == "Check in first."
  })
}

test "someone who has checked out can undo their own tick, but not another's" {
  play(() => {
    (shop, ann, bo) = (small_workshop(), member("ann"), member("bo"))
    bo.send(Server.presence.check_in())
    ann.send(Server.presence.enter(shop.wood))
    tick(ann, shop.wood, "Sweep")
    go_home(ann)
    tick(bo, shop.wood, "Shut windows")
    expect untick(ann, shop.wood, "Shut windows") fails e
      and e.message == "Check in to undo someone else's tick."
    untick(ann, shop.wood, "Sweep")
    chores = bo.send(Server.closing.checklist(shop.wood)).chores
    expect chores[0].progress is :due
    expect chores[1].progress is :done(stamp) and stamp.name == "bo"
  })
}

test "a tick that arrives after someone has come and gone is refused" {
  play(() => {
    (shop, ann, bo) = (small_workshop(), member("ann"), member("bo"))
    ann.send(Server.presence.check_in())
    late_tick = ticking(ann, shop.metal, "Compressor off")
    bo.send(Server.presence.enter(shop.metal))
    go_home(bo)
    expect ann.send(late_tick) fails e and e.message.contains("since you looked")
  })
}

test "if one person ticks just as another enters, the chore ends up due" {
  set_time_limit(5m)
  (slower, lag) = (each(0..2), each(0ms, 1ms, 2ms, 5ms))
  play(() => {
    (shop, ann, bo) = (small_workshop(), member("ann"), member("bo"))
    ann.send(Server.presence.enter(shop.metal))
    racers = [
      (copy ann, ticking(ann, shop.metal, "Compressor off")),
      (bo, Server.presence.enter(shop.metal)),
    ]
    simulate(only: [], () => {
      _ = tasks.map_index(2, i => {
        if i == slower { wait(lag) }
        racers[i].0.post_call(racers[i].1)
      })

      expect ann.send(Server.closing.checklist(shop.metal)).chores[0].progress is :due
    })
  })
}
