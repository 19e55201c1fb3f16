// What each way off the board does to the chores, the areas and the book of visits.
import test_tabs { css }
import server/scenarios { wait }
import ./departures
import ./helpers {
  board_of, checking_out_first, due, Evening, go_home, invited, latest_report, member, row_of,
  signed_in, small_workshop, take_ann_off, tick, who_is_in,
}
import ./main { play }
import ./people
import ./presence
import ./questions

with scenarios

type Going = checks_out | says_gone | is_taken_off | is_disabled

test "how she goes decides whether her old ticks fall due, and whether she was last"
    with test_tabs {
  set_time_limit(2m)
  going = each(Going.all)
  play(() => {
    (shop, (ann, ann_id), bo) = (small_workshop(), invited("ann"), member("bo"))
    for area_id in [copy shop.wood, copy shop.metal] { ann.send(Server.presence.enter(area_id)) }
    bo.send(Server.presence.check_in())
    tick(ann, shop.metal, "Compressor off")
    wait(90m)
    tick(ann, shop.wood, "Sweep")
    wait(25m)
    bo.send(Server.questions.ask(ann_id))
    wait(5m)
    match going {
      :checks_out => _ = go_home(ann)
      :says_gone => ann.send(Server.departures.say_gone())
      :is_taken_off => take_ann_off(bo)
      :is_disabled => shop.manager.send(Server.people.set_disabled(ann_id, true))
    }

    expect bo.open_tab("/leaving").is_visible("You're the last one out")
    if going is :is_disabled {
      expect due(bo) == ["Shut windows", "Lock up"]
      expect shop.manager.open_tab("/visits").is_visible("Checked out by a manager")
    } else {
      expect due(bo) == ["Shut windows", "Compressor off", "Lock up"]
    }

    tile: Text = if going is :checks_out { "Last used by ann, 11:00 AM" } else { "Nobody is here" }
    expect bo.open_tab("/").texts(css(".area p")) == [tile, tile]
    listed = latest_report(shop.manager).departures.map(it => (it.gone.name, it.areas))
    if going is :says_gone | :is_taken_off {
      expect listed == [("ann", ["Wood shop", "Metal shop"])]
    } else {
      expect listed.is_empty()
    }
  })
}

// ## By a manager

test "only a manager checks out someone else, who then isn't recorded as last" {
  play(() => {
    (shop, ann, bo) = (small_workshop(), member("ann"), member("bo"))
    ann.send(Server.presence.enter(shop.wood))
    call = checking_out_first(shop.manager)
    expect bo.send(call) fails e and e.kind is :forbidden
    shop.manager.send(call)
    board = board_of(bo)
    expect board.people.is_empty() and board.areas[0].users.is_empty()
    expect board.building.last_out is none
  })
}

test "a manager can't check themselves out as they would someone else" {
  play(() => {
    manager = signed_in("manager")
    manager.send(Server.presence.check_in())
    expect manager.send(checking_out_first(manager)) fails e
      and e.message == "To check yourself out, choose “I'm leaving”."
    expect who_is_in(manager) == ["Manager"]
  })
}

test "a manager's old screen doesn't check out someone who has come back" {
  play(() => {
    (shop, ann) = (small_workshop(), member("ann"))
    ann.send(Server.presence.check_in())
    call = checking_out_first(shop.manager)
    go_home(ann)
    expect shop.manager.send(call) fails e and e.message == "They've already checked out."
    wait(1m)
    ann.send(Server.presence.check_in())
    expect shop.manager.send(call) fails e
      and e.message == "They've just used the board, so they may still be here."
  })
}

test "only a manager is offered to check someone else out" with test_tabs {
  play(() => {
    (shop, ann) = (small_workshop(), member("ann"))
    ann.send(Server.presence.check_in())
    expect not member("bo").open_tab("/").is_visible("Check out ann")
    office = shop.manager.open_tab("/")
    office.click("Check out ann")
    office.click("They've gone")
    expect who_is_in(ann).is_empty()
  })
}

test "a manager doesn't check out someone who has started work while the request was on its way"
    with test_tabs {
  play(() => {
    (shop, ann) = (small_workshop(), member("ann"))
    ann.send(Server.presence.check_in())
    wait(5h)
    office = shop.manager.open_tab("/")
    office.click("Check out ann")
    office.set_network(:late_request(5s))
    office.click("They've gone")
    ann.send(Server.presence.enter(shop.metal))
    wait(20s)
    expect who_is_in(ann) == ["ann"]
  })
}

test "a manager is asked again if the person starts work while the question is up" with test_tabs {
  play(() => {
    (shop, ann) = (small_workshop(), member("ann"))
    ann.send(Server.presence.check_in())
    office = shop.manager.open_tab("/")
    office.click("Check out ann")
    wait(2m)
    ann.send(Server.presence.enter(shop.metal))
    wait(5s)
    office.click("They've gone")
    expect who_is_in(ann) == ["ann"] and office.screen().contains("they may still be here")
    office.click("Check out ann")
    expect office.screen().contains("They last used the board on Mar 1, 2027, 9:02 AM.")
    office.click("They've gone")
    expect who_is_in(ann).is_empty()
  })
}

test "someone who is disabled comes off the board" {
  play(() => {
    (shop, (ann, ann_id)) = (small_workshop(), invited("ann"))
    ann.send(Server.presence.enter(shop.wood))
    shop.manager.send(Server.people.set_disabled(ann_id, true))
    expect who_is_in(shop.manager).is_empty()
  })
}

test "someone who is disabled and enabled again comes back to no area, question or notice" {
  play(() => {
    it = Evening.with_ann_and_bo()
    it.ask_ann()
    wait(2m)
    for is_disabled in [true, false] {
      it.shop.manager.send(Server.people.set_disabled(it.ann_id, is_disabled))
    }

    expect who_is_in(it.bo) == ["bo"]
    ann = signed_in("ann")
    expect board_of(ann).taken_off is none
    ann.send(Server.presence.check_in())
    row = row_of(it.bo, "ann")
    expect row.areas.is_empty() and row.question is :unasked and row.may_ask
    expect ann.send(Server.questions.mine()) is none and board_of(ann).taken_off is none
    it.ask_ann()
  })
}
