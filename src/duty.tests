// What each person is shown as they leave, read back from the page.
import test_tabs { BrowserTab, css }
import server/scenarios { becomes_true, wait }
import ./helpers { board_of, go_home, member, small_workshop, tick }
import ./main { play }
import ./presence
import ./setup

with scenarios

fn own_chores_on_screen(tab: BrowserTab) -> List<Text> { tab.texts(css(".own .chore-title")) }

test "chores are spread over an evening, and the last one out sees only what remains"
    with test_tabs {
  play(() => {
    _ = small_workshop()
    (ann, bo) = (member("ann").open_tab("/"), member("bo").open_tab("/"))
    ann.click("Use Wood shop")
    bo.click("Use Metal shop")
    expect becomes_true(1s, () => ann.is_visible("2 chores on your list"))

    ann.click("I'm leaving")
    expect own_chores_on_screen(ann) == ["Sweep", "Shut windows"]
    ann.click("Sweep")
    expect ann.is_visible("The areas that you were last to use have 1 chore left. bo is still in.")
    expect ann.is_visible("1 left")
    ann.click("Pass on: Shut windows")
    ann.type("What should they know? (optional)", "Varnish is drying")
    ann.click("Pass it on")
    ann.click("Check out")
    expect ann.is_visible("You're checked out")
    ann.click("Back to the board")
    expect not ann.screen().contains("on your list")
    expect becomes_true(1s, () => bo.is_visible("3 chores on your list"))
    expect bo.texts(css(".area footer a")) == ["1 chore left", "Chores"]

    bo.click("I'm leaving")
    expect bo.is_visible("Everyone else has gone, which leaves 3 chores.")
    expect own_chores_on_screen(bo) == ["Shut windows", "Compressor off", "Lock up"]
    expect bo.is_visible("Passed on by ann, 9:00 AM") and bo.is_visible("“Varnish is drying” ann")
    for title in own_chores_on_screen(bo) { bo.click(title) }
    bo.click("Check out")
    expect bo.is_visible("All closed up")
    bo.click("Back to the board")
    expect bo.texts(css(".area .bulb")) == ["Closed", "Closed"]
    expect bo.is_visible("bo was last out (9:00 AM).") and bo.count(css(".pane.light-closed")) == 3
  })
}

test "of two who check out at once, one is told that they were last, and is shown the chores"
    with test_tabs {
  play(() => {
    (shop, ann, bo) = (small_workshop(), member("ann"), member("bo"))
    ann.send(Server.presence.enter(shop.wood))
    bo.send(Server.presence.enter(shop.wood))
    tick(bo, shop.metal, "Compressor off")
    (slow, quick) = (ann.open_tab("/leaving"), bo.open_tab("/leaving"))
    expect slow.is_visible("You're free to go") and quick.is_visible("You're free to go")

    slow.set_network(each(:late_request(2s), :lost_request(1)))
    slow.click("Check out")
    quick.click("Check out")
    wait(45s)
    last_name = board_of(ann).building.last_out?.name
    (last, other) = if last_name == "ann" { (slow, quick) } else { (quick, slow) }
    expect last.is_visible("You were the last one out")
    expect own_chores_on_screen(last).filter(title => not last.is_checked(title))
      == ["Sweep", "Shut windows", "Lock up"]
    expect other.is_visible("You're checked out") and own_chores_on_screen(other).is_empty()
  })
}

test "the last one out is asked before leaving chores, and a lost reply doesn't hide them"
    with test_tabs {
  play(() => {
    (_, ann) = (small_workshop(), member("ann"))
    ann.send(Server.presence.check_in())
    tab = ann.open_tab("/leaving")
    tab.click("Check out")
    expect tab.is_visible("Leave 4 chores undone?")
    tab.set_network(:lost_reply(1))
    tab.click("Check out anyway")
    wait(45s)
    expect tab.is_visible("You were the last one out") and own_chores_on_screen(tab).size == 4
    expect not tab.screen().contains("already checked out")
  })
}

test "a tick goes back, with the reason, if someone has just walked in" with test_tabs {
  play(() => {
    (shop, ann, bo) = (small_workshop(), member("ann"), member("bo"))
    ann.send(Server.presence.enter(shop.metal))
    tab = ann.open_tab("/areas/{shop.metal}")
    tab.set_network(:late_request(2s))
    tab.click("Compressor off")
    expect tab.is_checked("Compressor off")
    bo.send(Server.presence.enter(shop.metal))
    expect becomes_true(10s, () => tab.screen().contains("Someone else is using “Metal shop”"))
    wait(10s)
    expect not tab.is_checked("Compressor off") and tab.is_disabled("Compressor off")
  })
}

test "finishing in an area shows its chores, and a tick can be undone" with test_tabs {
  play(() => {
    (shop, ann, bo) = (small_workshop(), member("ann"), member("bo"))
    bo.send(Server.presence.enter(shop.metal))
    tab = ann.open_tab("/")
    tab.click("Use Wood shop")
    tab.click("Finish in Wood shop")
    expect tab.is_visible("It's yours to close, now or when you leave.")
    tab.click("Sweep")
    expect board_of(ann).areas[0].chores_left == 1
    tab.click("Sweep")
    expect board_of(ann).areas[0].chores_left == 2

    shop.manager.send(Server.presence.check_in())
    go_home(bo)
    tab.visit("/leaving")
    expect tab.texts(css(".spare .chore-title")) == ["Compressor off"]
  })
}

test "another's tick is only offered for undoing to someone who is in" with test_tabs {
  play(() => {
    (shop, ann, bo) = (small_workshop(), member("ann"), member("bo"))
    bo.send(Server.presence.check_in())
    ann.send(Server.presence.enter(shop.wood))
    tick(ann, shop.wood, "Sweep")
    go_home(ann)
    tab = ann.open_tab("/areas/{shop.wood}")
    expect tab.is_enabled("Shut windows")
    tick(bo, shop.wood, "Shut windows")
    expect becomes_true(1s, () => tab.is_checked("Shut windows"))
    expect tab.is_disabled("Shut windows") and tab.is_enabled("Sweep")

    ann.send(Server.presence.check_in())
    wait(2s)
    tab.click("Shut windows")
    expect board_of(bo).areas[0].chores_left == 1
  })
}

test "an area's screen says whether it can be closed, and by whom" with test_tabs {
  play(() => {
    (shop, ann, bo, cy) = (small_workshop(), member("ann"), member("bo"), member("cy"))
    tab = cy.open_tab("/areas/{shop.metal}")
    expect tab.is_visible("Check in to tick these.")
    cy.send(Server.presence.check_in())
    for user in [copy ann, copy bo] { user.send(Server.presence.enter(shop.metal)) }
    wait(2s)
    expect tab.is_visible("ann and bo are using it, so it can't be closed yet.")
    go_home(ann)
    _ = bo.send(Server.presence.leave(shop.metal))
    wait(2s)
    expect tab.is_visible("Nobody is using it, so you can help to close it.")
    tab.click("Compressor off")
    expect tab.is_visible("Everything is done, until someone uses it again.")
    tab.visit("/areas/{shop.manager.send(Server.setup.add_area("Kiln"))}")
    expect tab.is_visible("It has no closing chores.")
  })
}

test "a chore that's passed on offers a note, until there's nobody to pass it to" with test_tabs {
  play(() => {
    (shop, ann, bo) = (small_workshop(), member("ann"), member("bo"))
    ann.send(Server.presence.enter(shop.wood))
    bo.send(Server.presence.check_in())
    tab = ann.open_tab("/leaving")
    tab.click("Pass on: Sweep")
    tab.type("What should they know? (optional)", "No broom")
    tab.click("Pass it on")
    expect tab.texts(css(".own .checklist button")) == ["Add a note", "Pass on"]
    tab.click("Add a note: Sweep")
    expect tab.value("What should they know? (optional)") == ""
    tab.click("Pass it on")
    expect tab.texts(css(".note")) == ["“No broom” ann"] and not tab.is_visible("Pass it on")
    go_home(bo)
    wait(2s)
    expect tab.texts(css(".own .checklist button")) == List.filled(4, Text("Can't do"))
  })
}
