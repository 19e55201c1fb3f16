import calls { Seen }
import test_tabs { css }
import server/scenarios { kill, start, wait }
import ./chore { Details }
import ./helpers { drop_in, go_home, member, pass, signed_in, small_workshop, tick }
import ./main { play }
import ./presence
import ./setup
import ./state { building_id }

with scenarios

test "the manager reads back three nights" with test_tabs {
  play(() => {
    (shop, ann, bo) = (small_workshop(), member("ann"), member("bo"))

    // On Monday, Ann leaves the windows and the compressor.
    ann.send(Server.presence.enter(shop.wood))
    tick(ann, shop.wood, "Sweep")
    pass(ann, shop.wood, "Shut windows", "The latch is broken")
    go_home(ann)
    tick(ann, building_id, "Lock up")
    wait(24h)

    // On Tuesday, Bo shuts the windows, and never checks out.
    bo.send(Server.presence.enter(shop.metal))
    tick(bo, shop.wood, "Shut windows")
    wait(24h)

    // On Wednesday, Ann does the rest. Nobody comes on Thursday.
    ann.send(Server.presence.check_in())
    tick(ann, shop.metal, "Compressor off")
    tick(ann, building_id, "Lock up")
    go_home(ann)
    wait(48h)

    tab = shop.manager.open_tab("/overnight")
    expect tab.is_visible("All closed up") and tab.is_visible("2 chores done that day")
    expect tab.texts(css("tbody :is(th, td)")).chunks(5).map(row => row.join(" | ")) == [
      "Mar 3, 2027 | ann | 0 | 0 | 0",
      "Mar 2, 2027 | Nobody | 2 | 2 | 0",
      "Mar 1, 2027 | ann | 2 | 1 | 0",
    ]
    expect tab.texts(css(".habits :is(span, small)"))
      == ["Compressor off", "Metal shop · 2 of 3 nights"]
    expect tab.attribute(css("progress"), "value") == "2"

    tab.click("Mar 2, 2027")
    expect tab.texts(css(".undone .chore-title")) == ["Compressor off", "Lock up"]
    expect tab.is_visible("bo never checked out.") and tab.is_visible("Last used by bo")

    tab.click("Mar 1, 2027")
    expect tab.is_visible("2 chores left undone")
      and tab.is_visible("ann was last out, at 9:00 AM.")
    expect tab.texts(css(".undone .chore-title")) == ["Shut windows", "Compressor off"]
    expect tab.is_visible("“The latch is broken” ann")
    expect tab.texts(css(".undone header small")) == ["Last used by ann"]
  })
}

test "a report outlasts the next morning's ticks, a removed area and a restart" {
  play(() => {
    (shop, ann) = (small_workshop(), member("ann"))
    expect shop.manager.send(Server.nights.report(none)) is none
    drop_in(ann)
    expect shop.manager.send(Server.nights.report(none))?.is_final == false
    expect shop.manager.send(Server.nights.report("made-up")) fails e and e.kind is :not_found
    wait(24h)
    as_written = shop.manager.send(Server.nights.report(none))
    expect as_written?.left.size == 3 and as_written?.in_use.size == 0

    ann.send(Server.presence.check_in())
    tick(ann, shop.wood, "Sweep")
    shop.manager.send(Server.setup.remove_area(Seen.of(shop.plans()[1])))
    kill()
    start([])
    expect shop.manager.send(Server.nights.report(none)) == as_written
    expect ann.send(Server.nights.report(none)) fails e and e.kind is :forbidden
  })
}

test "an area that someone is still working in counts as left only once they go" with test_tabs {
  play(() => {
    (shop, owl) = (small_workshop(), member("owl"))
    wait(17h)
    owl.send(Server.presence.enter(shop.wood))
    tick(owl, shop.metal, "Compressor off")
    wait(3h)
    tab = shop.manager.open_tab("/overnight")
    expect tab.is_visible("The night of Monday, March 1, 2027") and tab.is_visible("Still open")
    expect tab.is_visible("Next report: Mar 3, 4:00 AM. See today so far")

    go_home(owl)
    tab.click("See today so far")
    expect tab.is_visible("Tuesday, March 2, 2027, so far")
    expect tab.texts(css(".undone .chore-title")) == ["Sweep", "Shut windows", "Lock up"]
  })
}

test "the manager sees what was left by someone who came late and never checked out"
    with test_tabs {
  play(() => {
    (shop, ann) = (small_workshop(), member("ann"))
    wait(15h + 30m)
    ann.send(Server.presence.enter(shop.metal))
    wait(8h)
    tab = shop.manager.open_tab("/overnight")
    expect tab.texts(css(".chore-title")) == ["Sweep", "Shut windows", "Compressor off", "Lock up"]
    expect tab.texts(css(".in-use header small")) == ["In use by ann", "In use by ann"]
    expect tab.is_visible("2 chores left undone")
    expect tab.texts(css("tbody :is(th, td)")) == ["Mar 1, 2027", "Nobody", "2", "0", "2"]

    wait(24h)
    expect shop.manager.send(Server.nights.history()).habits.map(habit => habit.title)
      == ["Sweep", "Shut windows"]
  })
}

test "“Often left” needs two nights, and has no more than five chores" with test_tabs {
  play(() => {
    (shop, ann) = (small_workshop(), member("ann"))
    shop.manager.send(Server.setup.add_chore(shop.wood, Details { title: "Oil the planer" }))
    shop.manager.send(Server.setup.add_chore(shop.wood, Details { title: "Empty the bin" }))
    monday = shop.manager.open_tab("/overnight")
    expect monday.is_visible("Nobody has been in today.") and monday.count(css(".banner")) == 0
    monday.close()  // An open tab reconnects at each jump of the clock, which looks like a loop.

    drop_in(ann)
    wait(24h)
    tuesday = shop.manager.open_tab("/overnight")
    expect tuesday.is_visible("No chore has been left more than once lately.")
    tuesday.close()

    drop_in(ann)
    wait(24h)
    rows = shop.manager.open_tab("/overnight").texts(css(".habits :is(span, small)")).chunks(2)
    expect rows.map(row => row.join(": ")) == [
      "Sweep: Wood shop · 2 of 2 nights",
      "Shut windows: Wood shop · 2 of 2 nights",
      "Oil the planer: Wood shop · 2 of 2 nights",
      "Empty the bin: Wood shop · 2 of 2 nights",
      "Compressor off: Metal shop · 2 of 2 nights",
    ]
  })
}

test "the chore that's left most comes first, counting only the latest 30 nights" {
  set_time_limit(2m)
  play(() => {
    shop = small_workshop()
    for night in 1..=32 {
      manager = signed_in("manager")  // A session doesn't last that long.
      manager.send(Server.presence.check_in())
      if night == 4 { tick(manager, shop.wood, "Sweep") }
      if night == 10 { tick(manager, shop.wood, "Shut windows") }
      tick(manager, building_id, "Lock up")
      wait(24h)
    }

    habits = signed_in("manager").send(Server.nights.history()).habits
    expect habits.map(habit => "{habit.title}: {habit.nights}")
      == ["Compressor off: 30", "Shut windows: 7"]
  })
}
