import test_tabs { css }
import server/scenarios { TestClient, kill, start, wait }
import ./helpers { board_of, checking_out_first, Evening, go_home, pass, row_of, tick, who_is_in }
import ./main { play }
import ./presence

with scenarios

fn asker_of(client: TestClient) -> Text? { client.send(Server.questions.mine())?.name }

test "a question isn't restarted, and outlasts a restart and the asker's leaving" {
  play(() => {
    it = Evening.with_ann_and_bo()
    it.cy.send(Server.presence.check_in())
    expect row_of(it.bo, "ann").may_ask and not row_of(it.bo, "bo").may_ask
    it.ask_ann()
    expect row_of(it.cy, "ann").question is :asked(_, 5) and not row_of(it.cy, "ann").may_ask
    wait(3m)
    it.cy.send(Server.questions.ask(it.ann_id))
    go_home(it.bo)
    kill()
    start([])
    expect row_of(it.cy, "ann").question is :asked(_, 2)
    expect asker_of(it.ann) == "bo" and asker_of(it.cy) is none
  })
}

test "only someone who is checked in asks, and only of another who is on the board" {
  play(() => {
    it = Evening.with_ann_and_bo()
    for outsider in [copy it.cy, copy it.shop.manager] {
      expect not row_of(outsider, "ann").may_ask
      for call in [Server.questions.ask(it.ann_id), Server.questions.ask_everyone()] {
        expect outsider.send(call) fails e and e.message == "Check in first."
      }
    }

    expect it.bo.send(Server.questions.ask(it.bo_id)) fails e and e.message.contains("yourself")
    expect it.bo.send(Server.questions.ask(it.cy_id)) fails e and e.message.contains("no longer")
    expect it.cy.send(Server.questions.say_still_here()) fails e
      and e.message.contains("check in again")
  })
}

test "any use of the board is an answer, which brings ten minutes of peace" {
  play(() => {
    it = Evening.with_ann_and_bo()
    it.ask_ann()
    wait(6m)
    match each(0..8) {
      0 => it.ann.send(Server.questions.say_still_here())
      1 => tick(it.ann, it.shop.metal, "Compressor off")
      2 => pass(it.ann, it.shop.metal, "Compressor off")
      3 => it.ann.send(Server.presence.enter(it.shop.wood))
      4 => _ = it.ann.send(Server.presence.leave(it.shop.metal))
      5 => it.ann.send(Server.presence.check_in())
      6 => it.ann.send(Server.questions.ask(it.bo_id))
      else => it.ann.send(Server.questions.ask_everyone())
    }

    expect asker_of(it.ann) is none
    :answered(first_use, 10) = row_of(it.bo, "ann").question else panic("she has answered")
    wait(9m)

    // A later use doesn't move the answer, or Bo would learn its time.
    it.ann.send(Server.questions.say_still_here())
    expect row_of(it.bo, "ann").question == :answered(first_use, 1)
    expect it.ask_ann() fails e and e.message.contains("less than ten minutes ago")
    wait(1m)
    it.ask_ann()
    expect asker_of(it.ann) == "bo"
  })
}

test "an answer changes no area or chore, and counts for nothing once the question has ended" {
  play(() => {
    (it, is_late) = (Evening.with_ann_and_bo(), each(false, true))
    tick(it.ann, it.shop.metal, "Compressor off")
    it.ask_ann()
    wait(29m)
    expect asker_of(it.ann) == "bo"
    if is_late { wait(1m) }
    before = board_of(it.bo)
    it.ann.send(Server.questions.say_still_here())
    expect board_of(it.bo).areas == before.areas and board_of(it.bo).building == before.building
    expect (board_of(it.bo) == before) == is_late and row_of(it.bo, "ann").may_ask == is_late
  })
}

test "asking everyone leaves out those who have been asked or have just answered" {
  play(() => {
    it = Evening.with_ann_and_bo()
    for other in [copy it.cy, copy it.shop.manager] { other.send(Server.presence.check_in()) }
    it.cy.send(Server.questions.ask(it.ann_id))
    it.bo.send(Server.questions.ask(it.cy_id))
    it.cy.send(Server.questions.say_still_here())
    it.bo.send(Server.questions.ask_everyone())
    expect asker_of(it.ann) == "cy" and asker_of(it.shop.manager) == "bo"
    expect asker_of(it.cy) is none and asker_of(it.bo) is none
  })
}

test "a question ends however its person leaves, and doesn't come back with them" {
  play(() => {
    it = Evening.with_ann_and_bo()
    wait(6h + 50m)
    it.ask_ann()
    match each("checks out", "is checked out", "forgets") {
      "checks out" => _ = go_home(it.ann)
      "is checked out" => it.shop.manager.send(checking_out_first(it.shop.manager))
      else => wait(11m)
    }

    // Asking kept Bo on the board past 4 AM, and being asked didn't keep Ann.
    expect who_is_in(it.bo) == ["bo"] and asker_of(it.ann) is none
    it.ann.send(Server.presence.check_in())
    expect row_of(it.bo, "ann").question is :unasked and row_of(it.bo, "ann").may_ask
  })
}

test "an answer's ten minutes run on into the next visit, and it then leaves the board" {
  play(() => {
    it = Evening.with_ann_and_bo()
    it.ask_ann()
    it.ann.send(Server.questions.say_still_here())
    wait(1m)
    go_home(it.ann)
    it.ann.send(Server.presence.check_in())
    expect row_of(it.bo, "ann").question is :answered(_, 9)
    expect it.ask_ann() fails e and e.message.contains("less than ten minutes ago")
    wait(9m)
    expect row_of(it.bo, "ann").question is :unasked
  })
}

// ## The page

test "on a phone, the question stays in view and its answers fit a thumb" with test_tabs {
  play(() => {
    it = Evening.with_ann_and_bo()
    it.ask_ann()
    phone = it.ann.open_tab("/")
    phone.resize(360, 640)
    phone.hover("Still here? Ask bo")  // That scrolls to the end of the board.
    expect phone.bounding_box(css(".banner")).y < 0.0
    for label in ["I'm still here", "I've already gone home", "Still here? Ask bo"] {
      box = phone.bounding_box(label)
      expect box.height >= 40.0 and box.x + box.width <= 360.0
      expect 0.0 <= box.y and box.y + box.height <= 640.0
    }
  })
}

test "she sees who is asking on every screen, and answers with one tap" with test_tabs {
  play(() => {
    it = Evening.with_ann_and_bo()
    phone =
      it.ann.open_tab(each("/", "/leaving", "/visits", "/account", "/areas/building", "/nowhere"))
    tab = it.bo.open_tab("/")
    expect not phone.is_visible("I'm still here") and not tab.is_visible("Still here? Ask bo")
    tab.click("Still here? Ask ann")
    wait(3s)
    expect phone.is_visible("Still here? bo is asking.") and not tab.is_visible("I'm still here")
    expect tab.texts(css(".question")) == ["Asked · 5 min left to wait"]
    expect not tab.is_visible("Still here? Ask ann") and not tab.is_visible("Take off ann")
    wait(1m)
    expect tab.texts(css(".question")) == ["Asked · 4 min left to wait"]
    phone.click("I'm still here")
    wait(3s)
    expect not phone.is_visible("I'm still here")
    expect tab.texts(css(".question")) == ["Still here at 9:01 PM · can be asked again in 10 min"]
    wait(10m)
    expect tab.texts(css(".question")) == ["Still here at 9:01 PM"]
    expect tab.is_visible("Still here? Ask ann")
  })
}
