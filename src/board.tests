import test_tabs { open_tab }
import server/scenarios
import ./account { sign_in_by_form }
import ./main { play }

test "a new workshop's board is empty, and a sign-out clears every tab" with scenarios, test_tabs {
  play(() => {
    tab = open_tab("/")
    sign_in_by_form(tab, "manager", "a-password")
    expect tab.is_visible("No areas have been set up yet.")
    open_tab("/").click("Sign out")
    expect tab.is_visible("Sign in") and not tab.is_visible("No areas have been set up yet.")
  })
}
