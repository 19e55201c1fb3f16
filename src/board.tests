import test_tabs { css, open_tab }
import server/scenarios { wait }
import ./helpers { member, sign_in_by_form, small_workshop }
import ./main { play }
import ./presence

with scenarios

test "a new workshop's board is empty, and a sign-out clears every tab" with test_tabs {
  play(() => {
    tab = open_tab("/")
    sign_in_by_form(tab, "manager", "a-password")
    expect tab.is_visible("No areas have been set up yet.")
    open_tab("/account").click("Sign out")
    expect tab.is_visible("Sign in") and not tab.is_visible("No areas have been set up yet.")
  })
}

test "the board follows who is in, and what they're using" with test_tabs {
  play(() => {
    (shop, bo, cy) = (small_workshop(), member("bo"), member("cy"))
    tab = member("ann").open_tab("/")
    expect tab.is_visible("The workshop is empty")
    expect tab.is_visible("You aren't checked in. 4 chores left undone.")
    tab.click("Check in")
    expect tab.is_visible("You're the only one in")

    wait(10m)
    cy.send(Server.presence.enter(shop.metal))
    expect cy.send(Server.presence.leave(shop.metal))
    wait(5m)
    bo.send(Server.presence.enter(shop.wood))
    wait(1s)
    tab.click("Use Wood shop")
    expect tab.is_visible("3 people are in")
    expect tab.texts(css(".people-in div > span")) == ["ann (you)", "cy", "bo"]
    expect tab.texts(css(".people-in small"))
      == ["Since 9:00 AM · Wood shop", "Since 9:10 AM", "Since 9:15 AM · Wood shop"]
    expect tab.texts(css(".area p")) == ["bo and ann", "Last used by cy, 9:10 AM"]
    expect tab.texts(css(".area .bulb")) == ["In use", "Not closed"]

    // In the drawing, the wood shop's window and the door are lit.
    expect tab.count(css(".pane.light-in_use")) == 2
      and tab.count(css(".pane.light-left_open")) == 1
    tab.click("Finish in Wood shop")
    expect tab.texts(css(".area p"))[0] == "bo"
  })
}

test "only a manager is sent when someone last used the board" with test_tabs {
  play(() => {
    (shop, ann, bo) = (small_workshop(), member("ann"), member("bo"))
    wait(9h)
    ann.send(Server.presence.enter(shop.metal))
    wait(20m)
    ann.send(Server.presence.enter(shop.wood))
    office = shop.manager.open_tab("/")
    office.click("Check out ann")
    expect office.screen().contains("They last used the board on Mar 1, 2027, 6:20 PM.")
    sent = bo.post_call(Server.board.show())
    expect sent.contains("T18:00:") and not sent.contains("T18:20:")
  })
}

test "an address that doesn't exist leads back to the board" with test_tabs {
  play(() => {
    expect open_tab("/nowhere").is_visible("Sign in")
    tab = member("ann").open_tab(each("/nowhere", "/areas/gone", "/setup"))
    tab.click("Go to the board")
    expect tab.is_visible("The workshop is empty")
  })
}
