// When a tick that was made at least an hour ago falls due, and when it stands.
import test_tabs
import server/scenarios { TestClient, wait }
import ./closing { Progress }
import ./departures
import ./helpers {
  checking_out_first, due, Evening, go_home, invited, latest_report, left_undone, member,
  own_chore_titles, pass, small_workshop, take_ann_off, tick, tick_everything,
}
import ./main { play }
import ./people
import ./presence
import ./questions

with scenarios

test "someone who ticks everything and stays on the board is asked again the next evening" {
  play(() => {
    (shop, ann) = (small_workshop(), member("ann"))
    wait(16h)
    ann.send(Server.presence.enter(shop.metal))
    tick_everything(ann, shop)
    wait(17h)
    expect latest_report(shop.manager).is_final and left_undone(shop.manager).is_empty()
    expect due(ann) == ["Compressor off", "Lock up"]
    go_home(ann)
    wait(11h)
    expect left_undone(shop.manager) == ["Compressor off", "Lock up"]
  })
}

fn progress_of(client: TestClient, area_id: Str) -> Progress {
  copy client.send(Server.closing.checklist(area_id)).chores[0].progress
}

test "a tick falls due for its maker after an hour, and they can tick it afresh" with test_tabs {
  play(() => {
    (shop, ann) = (small_workshop(), member("ann"))
    wait(9h)
    ann.send(Server.presence.enter(shop.metal))
    tick(ann, shop.metal, "Compressor off")
    wait(59m)
    tab = ann.open_tab(each("/leaving", "/areas/{shop.metal}"))
    expect tab.is_checked("Compressor off") and tab.is_visible("Done by ann, 6:00 PM")
    wait(1m + 3s)
    expect not tab.is_checked("Compressor off") and not tab.screen().contains("Done by")
    expect tab.is_visible("Can't do: Compressor off")
    wait(5m)
    tab.click("Compressor off")
    wait(5m)
    go_home(ann)
    tab.reload()
    expect tab.is_checked("Compressor off") and tab.is_visible("Done by ann, 7:05 PM")
  })
}

test "an old tick can be passed on, and others still see the one beside it" {
  play(() => {
    (shop, ann) = (small_workshop(), member("ann"))
    ann.send(Server.presence.enter(shop.wood))
    tick_everything(ann, shop)
    wait(1h)
    pass(ann, shop.wood, "Sweep")
    expect progress_of(shop.manager, shop.wood) is :passed_on(_)
    expect left_undone(shop.manager) == ["Sweep"]
  })
}

test "a tick stands if its maker finishes there within the hour, and otherwise falls due" {
  play(() => {
    (shop, ann, is_prompt) = (small_workshop(), member("ann"), each(true, false))
    wait(9h)
    ann.send(Server.presence.enter(shop.metal))
    tick(ann, shop.metal, "Compressor off")
    wait(if is_prompt { 10m } else { 1h })
    expect ann.send(Server.presence.leave(shop.metal)) != is_prompt
    wait(2h + 50m)
    expect (progress_of(shop.manager, shop.metal) is :done(_)) == is_prompt
    if is_prompt {
      expect own_chore_titles(ann) == ["Sweep", "Shut windows", "Lock up"]
    } else {
      expect due(ann) == ["Sweep", "Shut windows", "Compressor off", "Lock up"]
    }
  })
}

test "someone's old ticks stand if they forget to check out, or a manager does it for them" {
  play(() => {
    (shop, (ann, ann_id)) = (small_workshop(), invited("ann"))
    wait(12h)
    ann.send(Server.presence.enter(shop.metal))
    tick_everything(ann, shop)
    wait(2h)
    how = each("forgot", "checked out", "disabled")
    if how == "disabled" { shop.manager.send(Server.people.set_disabled(ann_id, true)) }
    if how == "checked out" { shop.manager.send(checking_out_first(shop.manager)) }
    wait(6h)
    expect latest_report(shop.manager).is_final and left_undone(shop.manager).is_empty()
    expect latest_report(shop.manager).forgotten.has("ann") == (how == "forgot")
  })
}

test "old ticks stand even if that manager is checked in, and has asked and had no answer" {
  play(() => {
    (shop, (ann, ann_id)) = (small_workshop(), invited("ann"))
    ann.send(Server.presence.enter(shop.metal))
    tick(ann, shop.metal, "Compressor off")
    wait(2h)
    shop.manager.send(Server.presence.check_in())
    shop.manager.send(Server.questions.ask(ann_id))
    wait(5m)
    shop.manager.send(checking_out_first(shop.manager))
    expect due(shop.manager) == ["Sweep", "Shut windows", "Lock up"]
  })
}

test "others see an old tick until its maker checks out" {
  play(() => {
    (shop, ann, bo) = (small_workshop(), member("ann"), member("bo"))
    wait(9h)
    bo.send(Server.presence.check_in())
    ann.send(Server.presence.enter(shop.metal))
    tick(ann, shop.metal, "Compressor off")
    wait(90m)
    expect progress_of(bo, shop.metal) is :done(_) and progress_of(ann, shop.metal) is :due
    wait(30m)
    go_home(ann)
    expect due(bo) == ["Sweep", "Shut windows", "Compressor off", "Lock up"]
  })
}

test "someone who went home loses only their old ticks, in the areas that they were still using" {
  play(() => {
    (it, closed_metal_shop) = (Evening(), each(false, true))
    it.bo.send(Server.presence.check_in())
    wait(4h)
    it.ann.send(Server.presence.enter(it.shop.wood))
    wait(10m)
    tick(it.ann, it.shop.wood, "Sweep")
    if closed_metal_shop { tick(it.ann, it.shop.metal, "Compressor off") }
    wait(2h + 20m)
    tick(it.ann, it.shop.wood, "Shut windows")
    wait(30m)
    is_asked = each(true, false)
    if is_asked { it.ask_ann() }
    wait(5m)
    if is_asked { take_ann_off(it.bo) } else { it.ann.send(Server.departures.say_gone()) }
    left: List<Text> = if closed_metal_shop {
      ["Sweep", "Lock up"]
    } else {
      ["Sweep", "Compressor off", "Lock up"]
    }

    expect due(it.bo) == left
  })
}
