import test_tabs
import time
import server/scenarios { kill, start, wait }
import ./closing
import ./helpers {
  board_of, drop_in, go_home, latest_report, member, set_hours, sign_in_by_form, signed_in,
  small_workshop, tick, visits_of, who_is_in, Workshop,
}
import ./main { play }
import ./nights
import ./presence

with scenarios

test "a manager moves the end of a day that's under way" with test_tabs {
  play(() => {
    Workshop { manager, wood, .. } = small_workshop()
    manager.send(Server.presence.check_in())
    tick(manager, wood, "Sweep")
    tab = manager.open_tab("/setup")
    tab.type("The day ends at", "2 AM")
    tab.type("Time zone", "new york")
    tab.click("America/New York")
    tab.click("Save the time")
    expect manager.send(Server.nights.history()).next_report == time.parse("2027-03-02T07:00:00Z")
    expect latest_report(manager).done.size == 1
  })
}

test "the button that saves the time is level with its fields, even after a refusal"
    with test_tabs {
  play(() => {
    tab = small_workshop().manager.open_tab("/setup")
    if each(false, true) {
      tab.type("Time zone", "")
      tab.press("tab")
      tab.click("Save the time")
      expect tab.is_visible("Choose a time zone from the list.")
    }

    button = tab.bounding_box("Save the time")
    fields = tab.bounding_boxes(test_tabs.css(".card .hours :is(select, input)"))
    expect fields.map(it => (it.y, it.height)) == List.filled(2, (button.y, button.height))
  })
}

test "moving the end of the day to an hour that has passed doesn't lose the night's report" {
  play(() => {
    manager = small_workshop().manager
    manager.send(Server.presence.check_in())
    wait(18h)  // It's now 3 AM on Tuesday.
    set_hours(manager, 2)
    wait(6h)
    rows = manager.send(Server.nights.history()).nights
    expect rows.map(night => "{night.date}: {night.undone}, and {night.undone_in_use} in use")
      == ["2027-03-01: 3, and 1 in use"]
  })
}

test "moving the end of the day later doesn't report last night a second time" {
  play(() => {
    manager = small_workshop().manager
    drop_in(manager)
    wait(22h)  // It's now 7 AM on Tuesday.
    last_night = manager.send(Server.nights.report(none))
    set_hours(manager, 8)
    manager.send(Server.presence.check_in())
    wait(2h)
    expect manager.send(Server.nights.history()).habits.is_empty()
    expect manager.send(Server.nights.report(none)) == last_night
  })
}

test "however the hour is moved during a night, that night has just one report" (
  choices: [EndHour; 20],
) {
  set_time_limit(5m)
  play(() => {
    manager = signed_in("manager")
    wait(14h + 30m)  // It's now 11:30 PM on Monday.
    manager.send(Server.presence.check_in())
    for end_hour in choices {
      wait(30m)
      set_hours(manager, end_hour)
      wait(2s)
      manager.send(Server.presence.check_in())
    }

    wait(12h)
    days = manager.send(Server.nights.history()).nights.map(night => night.date.day)
    expect days.count(day => day == 1) == 1
  })
}

test "setting the zone on the morning after doesn't lose the night's report" {
  play(() => {
    manager = small_workshop().manager
    wait(19h + 30m)  // It's Tuesday in UTC, but 8:30 PM on Monday in Los Angeles.
    drop_in(manager)
    wait(12h)
    set_hours(manager, 4, "America/Los_Angeles")
    wait(1m)
    rows = manager.send(Server.nights.history()).nights
    expect rows.map(night => "{night.date}: {night.undone}") == ["2027-03-01: 4"]
  })
}

test "setting the zone in the afternoon leaves someone at their machine until the next night"
    with test_tabs {
  play(() => {
    (shop, ann, bo, cy) = (small_workshop(), member("ann"), member("bo"), member("cy"))
    wait(19h + 30m)  // It's 8:30 PM on Monday in Los Angeles.
    drop_in(bo)
    wait(13h)
    ann.send(Server.presence.enter(shop.metal))
    wait(5h)
    set_hours(shop.manager, 4, "America/Los_Angeles")
    wait(2s)
    monday = latest_report(shop.manager)
    expect "{monday.date}" == "2027-03-01" and monday.is_final
    expect monday.still_working == ["ann"] and monday.forgotten.is_empty()
    expect board_of(cy).areas[1].users == ["ann"]
    expect visits_of(ann).is_empty()

    cy.send(Server.presence.check_in())
    expect not cy.send(Server.closing.leaving()).is_last
    expect not cy.open_tab("/leaving").screen().contains("Compressor off")
    expect not go_home(cy)
    wait(13h + 20m)
    expect who_is_in(cy) == ["ann"]
    wait(20m)  // It's 4:10 AM on Wednesday.
    tuesday = latest_report(shop.manager)
    expect "{tuesday.date}" == "2027-03-02" and tuesday.forgotten == ["ann"]
    expect who_is_in(cy).is_empty()
  })
}

test "an hour that has passed ends the day, but not the visit of someone at their machine" {
  play(() => {
    (shop, ann) = (small_workshop(), member("ann"))
    set_hours(shop.manager, 8)
    wait(16h)  // It's 1 AM on Tuesday.
    ann.send(Server.presence.enter(shop.metal))
    wait(5h)
    set_hours(shop.manager, 2)
    wait(each(0s, 2s))
    kill()
    start([])
    wait(2s)
    monday = latest_report(shop.manager)
    expect "{monday.date}" == "2027-03-01" and monday.is_final and monday.still_working == ["ann"]
    expect board_of(ann).areas[1].users == ["ann"]

    wait(1h)
    expect go_home(ann)
    [visit] = visits_of(ann) else panic("she made one visit")
    expect "{visit.arrived}".starts_with("2027-03-02T01:00") and visit.ending is :last_out
    expect visit.left is some(left) and "{left}".starts_with("2027-03-02T07:00")
  })
}

test "a manager who isn't in UTC is offered their own zone" with test_tabs {
  play(() => {
    manager = signed_in("manager")
    tab = test_tabs.open_blank_tab()
    tab.set_time_zone("Europe/Berlin")
    tab.visit("/setup")
    sign_in_by_form(tab, "manager", "a-password")
    tab.click("Use Europe/Berlin")
    expect manager.send(Server.hours.show()) == Hours { zone_name: "Europe/Berlin", end_hour: 4 }
    expect tab.value("Time zone") == "Europe/Berlin"
  })
}

test "a zone that doesn't exist is refused" {
  play(() => {
    manager = signed_in("manager")
    saved = manager.send(Server.hours.show())
    typed = Hours { ..saved, zone_name: each(none, some("Mars/Olympus")) }
    expect manager.send(Server.hours.change(Edit.of(saved, typed))) fails e
      and e.message == "Choose a time zone from the list."
  })
}
