// What each way off the board does to the chores, the areas and the book of visits.
import test_tabs { css }
import server/scenarios { wait }
import ./departures
import ./helpers {
  board_of, checking_out_first, due, Evening, go_home, invited, latest_report, member, row_of,
  signed_in, small_workshop, take_ann_off, tick, who_is_in,
}
import ./main { play }
import ./people
import ./presence
import ./questions

with scenarios

type Going = checks_out | says_gone | is_taken_off | is_disabled

test "how she goes decides whether her old ticks fall due, and whether she was last"
    with test_tabs {
  going = each(Going.all)
  play(() => {
    (shop, (ann, ann_id), bo) = (small_workshop(), invited("ann"), member("bo"))
    for area_id in [copy shop.wood, copy shop.metal] { ann.send(Server.presence.enter(area_id)) }
    bo.send(Server.presence.check_in())
    tick(ann, shop.metal, "Compressor off")
    wait(90m)
    tick(ann, shop.wood, "Sweep")
    wait(25m)
    bo.send(Server.questions.ask(ann_id))
    wait(5m)
    match going {
      :checks_out => _ = go_home(ann)
      :says_gone => ann.send(Server.departures.say_gone())
      :is_taken_off => take_ann_off(bo)
      :is_disabled => shop.manager.send(Server.people.set_disabled(ann_id, true))
    }

    expect bo.open_tab("/leaving").is_visible("You're the last one out")
    if going is :is_disabled {
      expect due(bo) == ["Shut windows", "Lock up"]
      expect shop.manager.open_tab("/visits").is_visible("Checked out by a manager")
    } else {
      expect due(bo) == ["Shut windows", "Compressor off", "Lock up"]
    }

    tile: Text = if going is :checks_out { "Last used by ann, 11:00 AM" } else { "Nobody is here" }
    expect bo.open_tab("/").texts(css(".area p")) == [tile, tile]
    listed = latest_report(shop.manager).departures.map(it => (it.gone.name, it.areas))
    if going is :says_gone | :is_taken_off {
      expect listed == [("ann", ["Wood shop", "Metal shop"])]
    } else {
      expect listed.is_empty()
    }
  })
}

test "someone who is disabled and enabled again comes back to no area, question or notice" {
  play(() => {
    it = Evening.with_ann_and_bo()
    it.ask_ann()
    wait(2m)
    for is_disabled in [true, false] {
      it.shop.manager.send(Server.people.set_disabled(it.ann_id, is_disabled))
    }

    expect who_is_in(it.bo) == ["bo"]
    ann = signed_in("ann")
    expect board_of(ann).taken_off is none
    ann.send(Server.presence.check_in())
    row = row_of(it.bo, "ann")
    expect row.areas.is_empty() and row.question is :unasked and row.may_ask
    expect ann.send(Server.questions.mine()) is none and board_of(ann).taken_off is none
    it.ask_ann()
  })
}

test "a manager can't check themselves out as they would someone else" {
  play(() => {
    manager = signed_in("manager")
    manager.send(Server.presence.check_in())
    expect manager.send(checking_out_first(manager)) fails e
      and e.message == "To check yourself out, choose “I'm leaving”."
    expect who_is_in(manager) == ["Manager"]
  })
}
