import test_tabs { css }
import server/scenarios
import ./helpers { invited, signed_in, small_workshop }
import ./main { play }

with scenarios

fn titles(plan: AreaPlan) -> List<Text> { plan.chores.map(chore => Text(chore.details.title)) }

test "the sample is only loaded into an empty workshop" {
  play(() => {
    manager = signed_in("manager")
    manager.send(Server.setup.load_sample())
    expect manager.send(Server.setup.load_sample()) fails e and e.message.contains("no areas")
    expect manager.send(Server.setup.areas()).map(plan => plan.chores.size) == [4, 3, 2, 2, 2, 2, 4]
  })
}

test "the whole building can't be renamed or removed" {
  play(() => {
    shop = small_workshop()
    renaming = Server.setup.rename_area(building_id, Edit.of("Whole building", "Shed"))
    expect shop.manager.send(renaming) fails e and e.message.contains("can't be renamed")
    expect shop.manager.send(Server.setup.remove_area(Seen.of(shop.plans()[2]))) fails e
      and e.message.contains("can't be removed")
  })
}

test "an area isn't removed from a screen that hasn't shown its newest chore" {
  play(() => {
    shop = small_workshop()
    seen = Seen.of(shop.plans()[0])
    shop.manager.send(Server.setup.add_chore(shop.wood, Details { title: "Oil the planer" }))
    expect shop.manager.send(Server.setup.remove_area(seen)) fails e
      and e.code == "changed_elsewhere"
  })
}

test "a chore moves ahead of another, or to the end" {
  play(() => {
    shop = small_workshop()
    ids = shop.plans()[0].chores.map(chore => chore.id)
    shop.manager.send(Server.setup.move_chore(shop.wood, ids[1], ids[0]))
    expect titles(shop.plans()[0]) == ["Shut windows", "Sweep"]
    shop.manager.send(Server.setup.move_chore(shop.wood, ids[1], none))
    expect titles(shop.plans()[0]) == ["Sweep", "Shut windows"]
  })
}

test "a member can't change the setup" {
  play(() => {
    (shop, (ann, _)) = (small_workshop(), invited("ann"))
    wood = copy shop.plans()[0]
    for call in [
      Server.setup.remove_area(Seen.of(wood)),
      Server.setup.remove_chore(wood.id, Seen.of(wood.chores[0])),
      Server.setup.add_chore(wood.id, Details { title: "Make Ann tea" }),
    ] {
      expect ann.send(call) fails e and e.kind is :forbidden
    }
  })
}

// ## Through the page

test "a manager adds an area and a chore, edits both, and removes them" with test_tabs {
  play(() => {
    tab = signed_in("manager").open_tab("/setup")
    tab.type("New area", "Forge")
    tab.click("Add area")
    expect not tab.is_visible("Load a sample workshop")
    tab.click("Add a chore to Forge")
    tab.type("What to do", " ")
    tab.click("Save")
    expect tab.is_visible("Say what to do, in up to 80 characters.")
    tab.type("What to do", "Rake the fire")
    tab.click("Save")
    expect tab.texts(css(".chore-title")) == ["Rake the fire"] and not tab.is_visible("Safety")

    tab.click("Edit Rake the fire")
    tab.type("What to do", "Put the fire out")
    tab.click("It matters for safety")
    tab.click("Save")
    expect tab.texts(css(".chore-title")) == ["Put the fire out"] and tab.is_visible("Safety")
    tab.click("Rename Forge")
    tab.type("Name", "Smithy")
    tab.click("Save")
    expect tab.texts(css(".plans h2")) == ["Smithy", "Whole building"]

    for button in ["Remove Put the fire out", "Remove", "Remove Smithy", "Remove"] {
      tab.click(button)
    }

    expect tab.texts(css(".plans h2")) == ["Whole building"]
  })
}

test "a manager drags a chore up its list" with test_tabs {
  play(() => {
    shop = small_workshop()
    tab = shop.manager.open_tab("/setup")
    tab.press_in("Move Shut windows", "space")
    tab.press("up")
    tab.press("space")
    expect titles(shop.plans()[0]) == ["Shut windows", "Sweep"]
  })
}
