// Scenes run the real main on a simulated network, disk and clock.
import test_tabs { css, open_tab }
import server/scenarios { becomes_true, wait }
import ./helpers { join_by_form, joined, sign_in_by_form }  // `joined` is for stet eval.

// Starts the server and runs a scene.
pub fn play(scene: fn()) {
  settings: [Str] = [
    "ADMIN_EMAIL=manager@example.com",
    "ADMIN_PASSWORD=a-password",
    "SMTP={scenarios.mail_relay_address("smtp")}",
    "MAIL_FROM=app@example.com",
    "SITE_URL=https://app.example",
  ]

  scenarios.run(main, settings: settings, scene)
}

test "the evening in README.md goes as it says" with scenarios, test_tabs {
  set_time_limit(2m)
  play(() => {
    office = open_tab("/")
    sign_in_by_form(office, "manager", "a-password")
    for label in ["Setup", "Load a sample workshop"] { office.click(label) }
    expect office.count(css(".chore-title")) == 19
    anns = open_tab("/", browser: "private")
    join_by_form(anns, "ann")
    for label in ["People", "Let in ann@example.com", "Board", "Use Metal shop"] {
      office.click(label)
    }

    expect becomes_true(15s, () => anns.is_visible("Use Wood shop"))
    anns.click("Use Wood shop")
    office.click("I'm leaving")
    expect office.count(css(".own .chore-title")) == 3
    for label in ["Close the welding gas", "Switch off the compressor", "Check out"] {
      office.click(label)
    }

    anns.click("I'm leaving")
    expect anns.is_visible("You're the last one out") and anns.count(css(".own .chore-title")) == 17
    for label in ["Check out", "Check out anyway"] { anns.click(label) }
    anns.close()
    office.click("Overnight")
    expect office.is_visible("17 chores left undone") and office.screen().contains("so far")
    wait(20h)
    office.reload()
    expect office.texts(css(".reported button")) == List.filled(17, Text("Mark as done"))
  })
}
