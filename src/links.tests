import test_tabs { BrowserTab, css }
import server/scenarios
import ./main { play }
import ./people { member }
import ./setup { small_workshop }

with scenarios, test_tabs

fn expect_board_opens(tab: BrowserTab, address: Str) {
  tab.visit(address)
  tab.click("Board")
  expect tab.address() == "/" and tab.is_visible("The workshop is empty")
  expect tab.texts(css("nav [aria-current=page]")) == ["Board"]
}

test "“Board” opens the board from every other screen" {
  play(() => {
    shop = small_workshop()
    (anns, office) = (member("ann").open_tab("/"), shop.manager.open_tab("/"))
    for address in ["/visits", "/areas/{shop.metal}", "/leaving"] {
      expect_board_opens(anns, address)
    }

    for address in ["/overnight", "/setup", "/people"] { expect_board_opens(office, address) }
  })
}
