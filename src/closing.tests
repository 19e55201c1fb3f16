import tasks
import test_tabs
import server/scenarios { TestClient, wait }
import ./helpers {
  checking_out_first, drop_in, due, go_home, invited, latest_report, left_undone, member,
  own_chore_titles, pass, small_workshop, spare, tick, tick_everything, ticking, untick,
}
import ./main { play }
import ./people
import ./presence

with scenarios

test "an area's chores go to whoever uses it last, and can't be closed before that" {
  play(() => {
    (shop, ann, bo, cy) = (small_workshop(), member("ann"), member("bo"), member("cy"))
    ann.send(Server.presence.enter(shop.wood))
    bo.send(Server.presence.enter(shop.wood))
    cy.send(Server.presence.check_in())
    expect own_chore_titles(ann).is_empty() and own_chore_titles(bo).is_empty()
    expect tick(ann, shop.wood, "Sweep") fails e
      and e.message == "Someone else is using “Wood shop”, so it can't be closed yet."
    expect tick(cy, building_id, "Lock up") fails e and e.kind is :forbidden
    expect pass(ann, shop.wood, "Sweep") fails e and e.kind is :forbidden

    go_home(ann)
    expect bo.send(Server.presence.leave(shop.wood))
    expect own_chore_titles(bo) == ["Sweep", "Shut windows"]
      and own_chore_titles(ann).is_empty()
      and own_chore_titles(cy).is_empty()
  })
}

test "others are offered a chore once it's passed on, or its owner has gone" {
  play(() => {
    (shop, ann, bo, cy) = (small_workshop(), member("ann"), member("bo"), member("cy"))
    ann.send(Server.presence.enter(shop.wood))
    expect ann.send(Server.presence.leave(shop.wood))
    bo.send(Server.presence.check_in())
    cy.send(Server.presence.enter(shop.metal))
    expect spare(bo).is_empty()
    expect pass(bo, shop.wood, "Sweep") fails e
      and e.message == "That chore isn't yours to pass on."
    pass(ann, shop.wood, "Shut windows")
    expect spare(bo) == ["Shut windows"]
    go_home(ann)
    expect spare(bo) == ["Sweep", "Shut windows"]
    tick(cy, shop.wood, "Sweep")
    expect spare(bo) == ["Shut windows"]
  })
}

test "the last one out can still tick after checking out, until someone else comes in" {
  play(() => {
    (shop, ann, bo) = (small_workshop(), member("ann"), member("bo"))
    drop_in(ann)
    expect tick(bo, shop.wood, "Sweep") fails e and e.message == "Check in first."
    tick(ann, building_id, "Lock up")
    expect own_chore_titles(ann) == ["Sweep", "Shut windows", "Compressor off", "Lock up"]
    wait(61m)
    expect own_chore_titles(ann) == ["Sweep", "Shut windows", "Compressor off"]

    bo.send(Server.presence.check_in())
    expect own_chore_titles(ann).is_empty() and own_chore_titles(bo).has("Lock up")
    expect tick(ann, shop.wood, "Sweep") fails e and e.message == "Check in first."
  })
}

test "someone who has checked out can undo their own tick, but not another's" {
  play(() => {
    (shop, ann, bo) = (small_workshop(), member("ann"), member("bo"))
    bo.send(Server.presence.check_in())
    ann.send(Server.presence.enter(shop.wood))
    tick(ann, shop.wood, "Sweep")
    go_home(ann)
    tick(bo, shop.wood, "Shut windows")
    expect untick(ann, shop.wood, "Shut windows") fails e
      and e.message == "Check in to undo someone else's tick."
    untick(ann, shop.wood, "Sweep")
    chores = bo.send(Server.closing.checklist(shop.wood)).chores
    expect chores[0].progress is :due
    expect chores[1].progress is :done(stamp) and stamp.name == "bo"
  })
}

test "a tick that arrives after someone has come and gone is refused" {
  play(() => {
    (shop, ann, bo) = (small_workshop(), member("ann"), member("bo"))
    ann.send(Server.presence.check_in())
    late_tick = ticking(ann, shop.metal, "Compressor off")
    bo.send(Server.presence.enter(shop.metal))
    go_home(bo)
    expect ann.send(late_tick) fails e and e.message.contains("since you looked")
  })
}

test "if one person ticks just as another enters, the chore ends up due" {
  set_time_limit(5m)
  (slower, lag) = (each(0..2), each(0ms, 1ms, 2ms, 5ms))
  play(() => {
    (shop, ann, bo) = (small_workshop(), member("ann"), member("bo"))
    ann.send(Server.presence.enter(shop.metal))
    racers = [
      (copy ann, ticking(ann, shop.metal, "Compressor off")),
      (bo, Server.presence.enter(shop.metal)),
    ]
    simulate(only: [], () => {
      _ = tasks.map_index(2, i => {
        if i == slower { wait(lag) }
        racers[i].0.post_call(racers[i].1)
      })

      expect ann.send(Server.closing.checklist(shop.metal)).chores[0].progress is :due
    })
  })
}

// ## Old ticks

test "someone who ticks everything and stays on the board is asked again the next evening" {
  play(() => {
    (shop, ann) = (small_workshop(), member("ann"))
    wait(16h)
    ann.send(Server.presence.enter(shop.metal))
    tick_everything(ann, shop)
    wait(17h)
    expect latest_report(shop.manager).is_final and left_undone(shop.manager).is_empty()
    expect due(ann) == ["Compressor off", "Lock up"]
    go_home(ann)
    wait(11h)
    expect left_undone(shop.manager) == ["Compressor off", "Lock up"]
  })
}

fn progress_of(client: TestClient, area_id: Str) -> Progress {
  copy client.send(Server.closing.checklist(area_id)).chores[0].progress
}

test "a tick falls due for its maker after an hour, and they can tick it afresh" with test_tabs {
  play(() => {
    (shop, ann) = (small_workshop(), member("ann"))
    wait(9h)
    ann.send(Server.presence.enter(shop.metal))
    tick(ann, shop.metal, "Compressor off")
    wait(59m)
    tab = ann.open_tab(each("/leaving", "/areas/{shop.metal}"))
    expect tab.is_checked("Compressor off") and tab.is_visible("Done by ann, 6:00 PM")
    wait(1m + 3s)
    expect not tab.is_checked("Compressor off") and not tab.screen().contains("Done by")
    expect tab.is_visible("Can't do: Compressor off")
    wait(5m)
    tab.click("Compressor off")
    wait(5m)
    go_home(ann)
    tab.reload()
    expect tab.is_checked("Compressor off") and tab.is_visible("Done by ann, 7:05 PM")
  })
}

test "an old tick can be passed on, and others still see the one beside it" {
  play(() => {
    (shop, ann) = (small_workshop(), member("ann"))
    ann.send(Server.presence.enter(shop.wood))
    tick_everything(ann, shop)
    wait(1h)
    pass(ann, shop.wood, "Sweep")
    expect progress_of(shop.manager, shop.wood) is :passed_on(_)
    expect left_undone(shop.manager) == ["Sweep"]
  })
}

test "a tick stands if its maker finishes there within the hour, and otherwise falls due" {
  play(() => {
    (shop, ann, is_prompt) = (small_workshop(), member("ann"), each(true, false))
    wait(9h)
    ann.send(Server.presence.enter(shop.metal))
    tick(ann, shop.metal, "Compressor off")
    wait(if is_prompt { 10m } else { 1h })
    expect ann.send(Server.presence.leave(shop.metal)) != is_prompt
    wait(2h + 50m)
    expect (progress_of(shop.manager, shop.metal) is :done(_)) == is_prompt
    if is_prompt {
      expect own_chore_titles(ann) == ["Sweep", "Shut windows", "Lock up"]
    } else {
      expect due(ann) == ["Sweep", "Shut windows", "Compressor off", "Lock up"]
    }
  })
}

test "someone's old ticks stand if they forget to check out, or a manager does it for them" {
  play(() => {
    (shop, (ann, ann_id)) = (small_workshop(), invited("ann"))
    wait(12h)
    ann.send(Server.presence.enter(shop.metal))
    tick_everything(ann, shop)
    wait(2h)
    how = each("forgot", "checked out", "disabled")
    if how == "disabled" { shop.manager.send(Server.people.set_disabled(ann_id, true)) }
    if how == "checked out" { shop.manager.send(checking_out_first(shop.manager)) }
    wait(6h)
    expect latest_report(shop.manager).is_final and left_undone(shop.manager).is_empty()
    expect latest_report(shop.manager).forgotten.has("ann") == (how == "forgot")
  })
}

test "they stand even if the manager is checked in, and has asked and had no answer" {
  play(() => {
    (shop, (ann, ann_id)) = (small_workshop(), invited("ann"))
    ann.send(Server.presence.enter(shop.metal))
    tick(ann, shop.metal, "Compressor off")
    wait(2h)
    shop.manager.send(Server.presence.check_in())
    shop.manager.send(Server.questions.ask(ann_id))
    wait(5m)
    shop.manager.send(checking_out_first(shop.manager))
    expect due(shop.manager) == ["Sweep", "Shut windows", "Lock up"]
  })
}

test "others see an old tick until its maker checks out" {
  play(() => {
    (shop, ann, bo) = (small_workshop(), member("ann"), member("bo"))
    wait(9h)
    bo.send(Server.presence.check_in())
    ann.send(Server.presence.enter(shop.metal))
    tick(ann, shop.metal, "Compressor off")
    wait(90m)
    expect progress_of(bo, shop.metal) is :done(_) and progress_of(ann, shop.metal) is :due
    wait(30m)
    go_home(ann)
    expect due(bo) == ["Sweep", "Shut windows", "Compressor off", "Lock up"]
  })
}
