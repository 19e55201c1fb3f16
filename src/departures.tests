import calls { ExportCall }
import tasks
import test_tabs { css }
import server/scenarios { TestClient, kill, start, wait }
import ./closing
import ./helpers {
  board_of, due, Evening, go_home, row_of, set_hours, spare, take_ann_off, taking_off, tick,
  tick_everything, visits_of, who_is_in,
}
import ./main { play }
import ./presence
import ./setup
import ./state { building_id }

with scenarios

fn is_last(client: TestClient) -> Bool { client.send(Server.closing.leaving()).is_last }

test "someone who doesn't answer for five minutes can be taken off, which leaves the asker last" {
  play(() => {
    it = Evening.with_ann_and_bo()
    it.bo.send(Server.questions.ask_everyone())
    wait(4m + 59s)
    expect not row_of(it.bo, "ann").may_take_off
    expect take_ann_off(it.bo) fails e and e.message == "Give them five minutes to answer."
    expect tick(it.bo, it.shop.metal, "Compressor off") fails e and e.kind is :forbidden
    wait(1s)
    expect row_of(it.bo, "ann").may_take_off and not row_of(it.ann, "ann").may_take_off
    expect take_ann_off(it.ann) fails e and e.message.contains("yourself")
    expect tick(it.bo, it.shop.metal, "Compressor off") fails e and e.kind is :forbidden
    take_ann_off(it.bo)
    expect is_last(it.bo) and due(it.bo) == ["Sweep", "Shut windows", "Compressor off", "Lock up"]
    expect board_of(it.bo).areas.all(area => area.last_out is none)
    expect visits_of(it.ann).map(row => (row.ending, row.taken_off_by, row.left))
      == [(:taken_off, "bo", none)]
  })
}

test "an answer that gets in first refuses that search for good" {
  play(() => {
    it = Evening.with_ann_and_bo()
    it.ask_ann()
    wait(5m)
    confirming = taking_off(it.bo, "ann")
    wait(1m)
    if each(true, false) {
      it.ann.send(Server.questions.say_still_here())
    } else {
      tick(it.ann, it.shop.metal, "Compressor off")
    }

    expect it.bo.send(confirming) fails e and e.message.contains("They've answered")
    wait(10m)
    it.ask_ann()
    wait(5m)
    expect it.bo.send(confirming) fails e and e.message.contains("Look again")
    take_ann_off(it.bo)
  })
}

test "anyone who is checked in can take someone off, and that answers their own question" {
  play(() => {
    it = Evening.with_ann_and_bo()
    it.cy.send(Server.presence.check_in())
    it.bo.send(Server.questions.ask_everyone())
    wait(4m)
    go_home(it.bo)
    kill()
    start([])
    wait(1m)
    for outsider in [copy it.bo, copy it.shop.manager] {
      expect not row_of(outsider, "ann").may_take_off
      expect take_ann_off(outsider) fails e and e.message == "Check in first."
    }

    take_ann_off(it.cy)
    expect who_is_in(it.bo) == ["cy"] and row_of(it.bo, "cy").question is :answered(_, _)
  })
}

test "what they left is offered to the others" {
  play(() => {
    it = Evening.with_ann_and_bo()
    it.cy.send(Server.presence.check_in())
    it.ann.send(Server.presence.enter(it.shop.wood))
    _ = it.ann.send(Server.presence.leave(it.shop.wood))
    expect spare(it.bo).is_empty()
    it.ann.send(Server.departures.say_gone())
    expect spare(it.bo) == ["Sweep", "Shut windows", "Compressor off"]
    expect board_of(it.bo).areas.map(area => area.last_out?.name) == ["ann", none]
  })
}

test "someone who says that they've gone isn't last, even if that empties the workshop" {
  play(() => {
    it = Evening.with_ann_and_bo()
    it.ask_ann()
    expect not go_home(it.bo)
    tick(it.ann, building_id, "Lock up")
    wait(1h)
    it.ann.send(Server.departures.say_gone())
    shown = board_of(it.ann)
    expect shown.people.is_empty() and shown.taken_off is none and not is_last(it.ann)
    expect shown.building.last_out is none and shown.areas[1].last_out is none
    expect shown.building.chores_left == 1
    expect it.ann.send(Server.departures.say_gone()) fails e and e.message.contains("already off")
    expect visits_of(it.ann).map(row => (row.ending, row.taken_off_by, row.left))
      == [(:said_gone, none, none)]
  })
}

test "silence removes nobody, and a question that has ended allows nothing" {
  play(() => {
    it = Evening.with_ann_and_bo()
    it.ask_ann()
    confirming = taking_off(it.bo, "ann")
    wait(30m)
    expect it.bo.send(confirming) fails e and e.message.contains("no open question")
    it.ask_ann()
    wait(4m)
    expect take_ann_off(it.bo) fails e and e.message.contains("five minutes")
    wait(1m)
    take_ann_off(it.bo)
  })
}

test "someone who was there after all is told, and comes back by an ordinary entry" {
  play(() => {
    it = Evening.with_ann_and_bo()
    it.ask_ann()
    wait(5m)
    take_ann_off(it.bo)
    chores = [(copy it.shop.metal, "Compressor off"), (Text(building_id), "Lock up")]
    for (area_id, title) in chores { tick(it.bo, area_id, title) }
    expect board_of(it.ann).taken_off?.name == "bo" and board_of(it.cy).taken_off is none
    wait(3m)
    it.ann.send(Server.presence.enter(it.shop.metal))
    shown = board_of(it.ann)
    expect shown.taken_off is none and row_of(it.bo, "ann").question is :unasked
    expect shown.areas[1].chores_left == 1 and shown.building.chores_left == 1
    for (area_id, title) in chores {
      expect tick(it.bo, area_id, title) fails e and e.message.contains("Someone else is using")
    }

    expect not is_last(it.bo)
  })
}

// Returns the message of its refusal, or "" if there's none.
fn refusal_of(client: TestClient, call: ExportCall<()>) -> Text {
  client.send(call) catch refusal { return refusal.message }
  ""
}

test "if she answers as two people take her off, just one of the three is accepted" {
  set_time_limit(5m)
  (fastest, lag) = (each(0..3), each(0ms, 3ms))
  play(() => {
    it = Evening.with_ann_and_bo()
    it.cy.send(Server.presence.check_in())
    it.ask_ann()
    wait(6m)
    racers = [
      (copy it.ann, Server.questions.say_still_here()),
      (copy it.bo, taking_off(it.bo, "ann")),
      (copy it.cy, taking_off(it.cy, "ann")),
    ]
    simulate(only: [], () => {
      refusals = tasks.map_index(3, i => {
        if i != fastest { wait(lag) }
        refusal_of(racers[i].0, racers[i].1)
      })

      expect refusals.count(refusal => refusal == "") == 1
      booked = visits_of(it.shop.manager).map(row => row.taken_off_by)
      if refusals[0] == "" {
        expect who_is_in(it.bo) == ["ann", "bo", "cy"] and booked.is_empty()
      } else {
        expect who_is_in(it.bo) == ["bo", "cy"] and refusals[0].contains("check in again")
        expect booked == [if refusals[1] == "" { "bo" } else { "cy" }]
      }
    })
  })
}

// ## The report

test "the report and her visit say who took her off" with test_tabs {
  play(() => {
    it = Evening.with_ann_and_bo()
    it.bo.send(Server.questions.ask_everyone())
    wait(5m)
    take_ann_off(it.bo)
    tick_everything(it.bo, it.shop)
    wait(5m)
    expect go_home(it.bo)

    // The day's list outlasts a change of its hours, a restart and the area's renaming.
    set_hours(it.shop.manager, 3)
    _ = it.shop.manager.send(
      Server.setup.rename_area(it.shop.metal, calls.Edit.of("Metal shop", "Forge"))
    )
    kill()
    start([])
    if each(false, true) { wait(7h) }
    office = it.shop.manager.open_tab("/overnight")
    expect office.is_visible("All closed up") and office.is_visible("bo was last out, at 9:10 PM.")
    expect office.texts(css(".alert")) == ["ann was taken off by bo at 9:05 PM, from Metal shop."]
    expect it.ann.open_tab("/visits").texts(css("tbody :is(th, td)"))
      == ["ann", "Mar 1, 2027, 2:00 PM", "Not known", "Taken off by bo"]
  })
}

test "just that day's report lists someone who said that they'd gone" with test_tabs {
  play(() => {
    it = Evening.with_ann_and_bo()
    it.ask_ann()
    wait(2m)
    expect not go_home(it.bo)
    wait(18m)
    it.ann.send(Server.departures.say_gone())
    wait(12h)
    it.cy.send(Server.presence.check_in())
    it.cy.send(Server.departures.say_gone())
    office = it.shop.manager.open_tab("/overnight")
    expect office.is_visible("4 chores left undone")
      and office.is_visible("Nobody checked out last.")
    expect office.texts(css(".alert"))
      == ["ann said at 9:20 PM that they'd gone home, from Metal shop."]
    office.click("See today so far")
    expect office.texts(css(".alert"))
      == ["cy said at 9:20 AM that they'd gone home, with no area marked."]
    expect it.ann.open_tab("/visits").is_visible("Said they'd gone home")
  })
}

// ## The page

test "having the board open is no answer, and her board then says who took her off" with test_tabs {
  play(() => {
    it = Evening.with_ann_and_bo()
    it.ask_ann()
    (phone, tab) = (it.ann.open_tab("/"), it.bo.open_tab("/"))
    wait(5m + 5s)
    expect tab.texts(css(".question")) == ["Asked, and hasn't answered"]
    tab.click("Take off ann")
    expect tab.screen().contains("Look in Metal shop.") and who_is_in(it.bo) == ["ann", "bo"]
    tab.click("I've looked, take them off")
    wait(3m)
    expect tab.is_visible("You're the only one in") and not phone.is_visible("I'm still here")
    expect phone.texts(css(".alert"))
      == ["bo took you off the board at 9:05 PM. If you're still here, check in again."]
    phone.click("Use Metal shop")
    expect phone.count(css(".alert")) == 0
  })
}

test "an answer while the confirmation is up refuses it" with test_tabs {
  play(() => {
    it = Evening.with_ann_and_bo()
    it.ask_ann()
    wait(5m)
    tab = it.bo.open_tab("/")
    tab.click("Take off ann")
    wait(1m)
    it.ann.send(Server.questions.say_still_here())
    wait(5s)
    tab.click("I've looked, take them off")
    expect tab.screen().contains("They've answered that they're still here.")
    expect who_is_in(it.bo) == ["ann", "bo"]
  })
}

test "if an area is renamed while the confirmation is up, he has to look again" with test_tabs {
  play(() => {
    it = Evening.with_ann_and_bo()
    it.ask_ann()
    wait(5m)
    tab = it.bo.open_tab("/")
    tab.click("Take off ann")
    expect tab.is_visible("Look in Metal shop.")
    renaming = Server.setup.rename_area(it.shop.metal, calls.Edit.of("Metal shop", "Forge"))
    _ = it.shop.manager.send(renaming)
    wait(5s)
    tab.click("I've looked, take them off")
    expect tab.screen().contains("Things have changed since you looked for them. Look again.")
    expect who_is_in(it.bo) == ["ann", "bo"]
    tab.click("Cancel")
    tab.click("Take off ann")
    expect tab.is_visible("Look in Forge.")
    tab.click("I've looked, take them off")
    expect who_is_in(it.bo) == ["bo"]
  })
}

test "if she has marked no area, he's told to look everywhere" with test_tabs {
  play(() => {
    it = Evening()
    for person in [copy it.ann, copy it.bo] { person.send(Server.presence.check_in()) }
    it.ask_ann()
    wait(5m)
    tab = it.bo.open_tab("/")
    tab.click("Take off ann")
    expect tab.is_visible("They've marked no area, so look all round the building.")
  })
}

test "an answer that arrives too late tells her to check in again" with test_tabs {
  play(() => {
    it = Evening.with_ann_and_bo()
    it.ask_ann()
    wait(6m)
    phone = it.ann.open_tab("/visits")
    phone.set_network(:late_request(5s))
    phone.click("I'm still here")
    take_ann_off(it.bo)
    wait(20s)
    expect phone.screen().contains("If you're still here, check in again.")
  })
}

test "anyone on the board can say that they've already gone home, asked or not" with test_tabs {
  play(() => {
    it = Evening.with_ann_and_bo()
    if each(true, false) { it.ask_ann() }
    phone = it.ann.open_tab("/")
    phone.click("I've already gone home")
    phone.click("Yes, I've gone")
    expect who_is_in(it.bo) == ["bo"] and not phone.is_visible("I've already gone home")
  })
}

test "the real last person closes up from the leaving screen, with no reload" with test_tabs {
  play(() => {
    it = Evening.with_ann_and_bo()
    tab = it.bo.open_tab("/leaving")
    expect tab.is_visible("You're free to go") and not tab.screen().contains("Ask a manager")
    tab.click("I think I'm the last")
    wait(4m + 5s)
    expect tab.texts(css(".question")) == ["Asked · 1 min left to wait"]
    expect not tab.is_visible("Take off ann")
    wait(1m)
    if each(true, false) {
      tab.click("Take off ann")
      expect tab.is_visible("Look in Metal shop.")
      tab.click("I've looked, take them off")
    } else {
      it.ann.send(Server.departures.say_gone())
    }

    wait(3s)
    expect tab.is_visible("You're the last one out")
      and not tab.is_visible("Has everyone really gone?")
    titles: List<Text> = ["Sweep", "Shut windows", "Compressor off", "Lock up"]
    expect tab.texts(css(".own .chore-title")) == titles
    for title in titles { tab.click(title) }
    tab.click("Check out")
    expect tab.is_visible("All closed up")
  })
}

test "the leaving screen says that he may be the last until she answers" with test_tabs {
  has_chores = each(false, true)
  play(() => {
    it = Evening()
    wait(4h)
    it.ann.send(Server.presence.check_in())
    it.bo.send(Server.presence.check_in())
    if has_chores { it.bo.send(Server.presence.enter(it.shop.wood)) }
    wait(3h)
    tab = it.bo.open_tab("/leaving")
    tab.click("I think I'm the last")
    expect tab.texts(css("h1")) == ["You may be the last"]
    wait(2m)
    it.ann.send(Server.questions.say_still_here())
    wait(3s)
    expect tab.texts(css("h1")) == [if has_chores { "Before you go" } else { "You're free to go" }]
  })
}

test "checking out warns only while everyone else has an open question" with test_tabs {
  play(() => {
    it = Evening.with_ann_and_bo()
    it.ask_ann()
    wait(2m)
    meanwhile = each("nothing", "cy comes in", "ann answers", "it ends")
    if meanwhile == "cy comes in" { it.cy.send(Server.presence.check_in()) }
    if meanwhile == "ann answers" { it.ann.send(Server.questions.say_still_here()) }
    if meanwhile == "it ends" { wait(28m) }
    tab = it.bo.open_tab("/leaving")
    expect tab.is_visible("You may be the last") == (meanwhile == "nothing")
    tab.click("Check out")
    if meanwhile == "nothing" {
      expect tab.is_visible("Nobody may be left to lock up") and who_is_in(it.bo).has("bo")
      tab.click("Check out anyway")
    }

    expect tab.is_visible("You're checked out") and not is_last(it.bo)
  })
}
