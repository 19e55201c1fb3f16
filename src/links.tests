import test_tabs { BrowserTab, css, open_tab, role }
import server/scenarios { wait }
import ./helpers { joined, member, signed_in, small_workshop }
import ./main { play }
import ./presence

with scenarios, test_tabs

fn expect_board_opens(tab: BrowserTab, address: Str) {
  tab.visit(address)
  tab.click("Board")
  expect tab.address() == "/" and tab.is_visible("The workshop is empty")
  expect tab.texts(css("nav [aria-current=page]")) == ["Board"]
}

test "“Board” opens the board from every other screen" {
  play(() => {
    shop = small_workshop()
    (anns, office) = (member("ann").open_tab("/"), shop.manager.open_tab("/"))
    for address in ["/visits", "/areas/{shop.metal}", "/leaving"] {
      expect_board_opens(anns, address)
    }

    for address in ["/overnight", "/setup", "/people"] { expect_board_opens(office, address) }
  })
}

// Every link in the app, with some text that's only on the screen that it promises.
const promises: List<(Text, Text)> = [
  ("Last One Out", "Who's in"),
  ("Board", "Who's in"),
  ("Back to the board", "Who's in"),
  ("Go to the board", "Who's in"),
  ("Visits", "Arrived"),
  ("Overnight", "The night of Tuesday, March 2, 2027"),
  ("Mar 1, 2027", "The night of Monday, March 1, 2027"),
  ("Mar 2, 2027", "The night of Tuesday, March 2, 2027"),
  ("See today so far", "Wednesday, March 3, 2027, so far"),
  ("Setup", "The end of the day"),
  ("Set up the workshop", "The end of the day"),
  ("People", "Invite someone"),
  ("Your account", "Name on the board"),
  ("I'm leaving", "Has everyone really gone?"),
  ("1 chore on your list", "Has everyone really gone?"),
  ("Chores in Wood shop", "Shut windows"),
  ("Chores in Metal shop", "Compressor off"),
  ("Chores for the whole building", "Lock up"),
  ("Forgot your password?", "Send a link"),
  ("Get a new link", "Send a link"),
  ("Back", "Create an account"),
]

// Presses each link on these screens, and on every screen that those lead to. Returns their labels.
fn follow_links(tab: BrowserTab, starts: [Text], is_kept: fn(Str) -> Bool) -> Set<Text> {
  var to_visit: List<Text> = starts, found = Set.of(starts), pressed = Set<Text>()
  while to_visit.pop() is some(address) {
    tab.visit(address)
    shown = promises.filter(((label, _)) => tab.count(role(:link, label)) > 0)
    expect shown.size == tab.count(css("a"))  // Each has an address, and is listed above.
    for (label, promised) in shown {
      if tab.address() != address { tab.back() }
      expect tab.address() == address
      tab.click(role(:link, label))
      expect is_kept(promised)
      pressed.add(label)
      if found.add(tab.address()) { to_visit.push(tab.address()) }
    }
  }

  pressed
}

test "every link that a member or a manager is shown leads where it says" {
  set_time_limit(10m)
  is_manager = each(false, true)
  play(() => {
    (shop, ann, bo) = (small_workshop(), member("ann"), member("bo"))
    for _ in 0..2 {
      bo.send(Server.presence.check_in())
      ann.send(Server.presence.check_in())
      wait(24h)
    }

    reader = if is_manager { copy shop.manager } else { ann }
    bo.send(Server.presence.check_in())
    reader.send(Server.presence.enter(shop.metal))
    tab = reader.open_tab("/")
    pressed = follow_links(tab, ["/", "/nowhere"], promised => tab.is_visible(promised))
    expect pressed.size == if is_manager { 17 } else { 11 }
  })
}

test "so does each link in a new workshop, and for a visitor" {
  set_time_limit(5m)
  play(() => {
    visitors = open_tab("/")
    expect follow_links(visitors, ["/", "/reset"], promised => visitors.is_visible(promised)).size
      == 3
    office = signed_in("manager").open_tab("/")
    office.click("Set up the workshop")
    expect office.is_visible("Load a sample workshop")
  })
}

test "someone who is waiting is told so, wherever they aren't let in yet" {
  set_time_limit(5m)
  play(() => {
    tab = joined("ann").open_tab("/")
    pressed = follow_links(tab, ["/"], promised => {
      tab.is_visible(if promised == "Name on the board" { promised } else { "You're on the list" })
    })

    expect pressed.size == 4
  })
}
