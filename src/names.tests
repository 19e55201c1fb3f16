// Tries every way to give someone a name or to let them in, and judges each by the managers' list.
import calls { CallError, Edit }
import tasks
import test_tabs
import server/scenarios { TestClient, start, wait }
import ./account { change_name, joined, signed_in }
import ./main { play }
import ./people { member, Person }
import ./setup { small_workshop }

with scenarios

// Those with the same `reads_as` are one name.
table Spelling | text: Str          | reads_as: Str {
  bo           | "bo"               | "bo"
  padded       | " bO "             | "bo"
  split        | "B\u{a0}o\u{200b}" | "bo"
  initial      | "Bo K"             | "bok"
  run_together | "BOK"              | "bok"
  accented     | "Zoë"              | "zoë"
  combining    | "ZOE\u{308}"       | "zoë"
  manager      | "Manager"          | "manager"
}

fn reading(name: Str) -> Text {
  Spelling.all.first_where(it => it.text == name)?.reads_as else name
}

// Ann and Bo have been let in, Cy and Di are waiting, and Ed has no account until he's invited.
type Who = ann | bo | cy | di | ed
type Decision = let_in | make_member | make_manager | disable | enable | withdraw

// Someone is given a name, by their own hand or Ed's invitation, and a manager then acts on them.
data Round { who: Who, spelling: Spelling, decision: Decision }

// The ids of each two people who aren't waiting, and have one name.
fn clashes(everyone: [Person]) -> List<(Text, Text)> {
  admitted = everyone.filter(it => it.role is not :waiting)
  admitted.flat_map(one => {
    twins = admitted.filter(it => it.id != one.id and reading(it.name) == reading(one.name))
    twins.map(it => (copy one.id, copy it.id))
  })
}

// `wanted` is how `send` would leave someone. It has to do that, unless it would make a new clash.
fn expect_unless_clash(manager: TestClient, wanted: Person, send: fn() fails CallError) {
  before = manager.send(Server.people.list())
  proposed = before.filter(it => it.email != wanted.email) + [wanted]
  if clashes(proposed).any(pair => not clashes(before).has(pair)) {
    expect send() fails e and e.kind is :invalid and e.message.contains("Someone else")
    expect manager.send(Server.people.list()) == before
  } else {
    send()
    expect summary(manager.send(Server.people.list())) == summary(proposed)
  }
}

fn summary(everyone: [Person]) -> List<Text> {
  everyone.map(it => "{it.email}, {it.name}, {it.role.name}, {it.is_disabled}").sorted()
}

fn listed(manager: TestClient, who: Who) -> Person? {
  manager.send(Server.people.list()).first_where(it => it.email == "{who.name}@example.com")
}

const invited_ed = Person {
  id: "new",
  name: "",
  email: "ed@example.com",
  role: :member,
  is_invited: true,
  is_disabled: false,
  is_me: false,
}

fn give_name(manager: TestClient, who: Who, name: Str) {
  person = listed(manager, who) else invited_ed
  if person.is_disabled { return }  // They can't sign in, or be invited again.
  if who is :ed {
    invitation = Server.people.invite(name, person.email, :member)
    wanted = Person { ..person, name, role: :member }
    expect_unless_clash(manager, wanted, () => manager.send(invitation))
  } else {
    client = signed_in(who.name)
    expect_unless_clash(manager, Person { ..person, name }, () => change_name(client, name))
  }
}

fn decide(manager: TestClient, who: Who, decision: Decision) {
  person = listed(manager, who) else return
  (call, wanted) = match decision {
    :let_in => {
      if person.role is not :waiting or person.is_disabled { return }
      (Server.people.let_in(person.id), Person { ..person, role: :member })
    }
    :make_member => (Server.people.set_role(person.id, :member), Person { ..person, role: :member })
    :make_manager =>
      (Server.people.set_role(person.id, :manager), Person { ..person, role: :manager })
    :disable | :enable => {
      is_disabled = decision is :disable
      (Server.people.set_disabled(person.id, is_disabled), Person { ..person, is_disabled })
    }
    :withdraw => {
      if person.is_invited { manager.send(Server.people.withdraw(person.id)) }
      return
    }
  }

  expect_unless_clash(manager, wanted, () => manager.send(call))
}

test "a change is refused exactly when it would newly give two people one name" (
  rounds: [Round; 16],
) {
  set_time_limit(5m)
  play(() => {
    // This adds a second "Manager", which is a clash that has to be left alone.
    start(["ADMIN_EMAIL=ann@example.com"])
    (manager, _, _, _) = (signed_in("manager"), member("bo"), joined("cy"), joined("di"))
    expect listed(manager, :ann)?.name == "Manager"
    for round in rounds {
      give_name(manager, round.who, round.spelling.text)
      decide(manager, round.who, round.decision)
    }
  })
}

test "if several people go for one name at once, exactly one gets it" {
  set_time_limit(5m)
  (slowest, lag) = (each(0..4), each(0ms, 1ms, 3ms))
  play(() => {
    (manager, ann, cy) = (signed_in("manager"), member("ann"), joined("cy"))
    newcomer = listed(manager, :cy) else panic("they've joined")
    simulate(only: [], () => {
      _ = tasks.map_index(4, i => {
        if i == slowest { wait(lag) }
        match i {
          0 => manager.post_call(Server.people.let_in(newcomer.id))
          1 => cy.post_call(Server.account.rename(Edit.of("cy", "Bo K")))
          2 => ann.post_call(Server.account.rename(Edit.of("ann", "Bo K")))
          else => manager.post_call(Server.people.invite("Bo K", "ed@example.com", :member))
        }
      })

      everyone = manager.send(Server.people.list())
      expect everyone.count(it => it.name == "Bo K" and it.role is not :waiting) == 1
    })
  })
}

test "each refusal of a name says what to do, even if its holder is disabled" with test_tabs {
  play(() => {
    (manager, ann, (_, bo_id)) = (signed_in("manager"), member("ann"), people.invited("bo"))
    manager.send(Server.people.set_disabled(bo_id, true))
    own = ann.open_tab("/account")
    own.type("Name on the board", "B O")
    own.click("Change name")
    expect own.is_visible("Someone else has that name. Add a surname or an initial.")

    change_name(joined("cy"), "Bo")
    office = manager.open_tab("/people")
    button = each("Let in cy@example.com", "Make member", "Make manager")
    if button.starts_with("Make") { office.click("Change cy@example.com") }
    office.click(button)
    expect office.screen().contains("already called “Bo”. Ask this person to change their name")
    office.click("Invite someone")
    office.type("Their name", "BO")
    office.type("Their email", "di@example.com")
    office.click("Invite")
    expect office.is_visible("Someone else has that name. Add a surname or an initial.")
  })
}

// ## Characters that can't be seen

const false_bos: List<Text> = [
  "Bo\u{fffc}",
  "Bo\u{2800}",
  "Bo\u{0}",
  "Bo\u{7f}",
  "Bo\u{fff9}",
  "\u{202e}oB",
  "\u{2800}",
]

test "nobody is renamed, invited or let in as “Bo” with a hidden character, or as a blank" {
  set_time_limit(2m)
  play(() => {
    (manager, ann, _, cy) = (signed_in("manager"), member("Ann"), member("Bo"), joined("cy"))
    newcomer = listed(manager, :cy) else panic("they've joined")
    for name in false_bos {
      expect change_name(ann, name) fails e and e.kind is :invalid
      expect manager.send(Server.people.invite(name, "di@example.com", :member)) fails e
        and e.kind is :invalid
      change_name(cy, name)
      expect manager.send(Server.people.let_in(newcomer.id)) fails e and e.kind is :invalid
    }

    admitted = manager.send(Server.people.list()).filter(it => it.role is not :waiting)
    expect admitted.map(it => it.name) == ["Manager", "Ann", "Bo"]
    for name in ["Zoë", "李明", "محمد", "O'Neil-K"] { change_name(ann, name) }
  })
}

test "no area is added or renamed as another with other spacing, or a hidden character" {
  play(() => {
    shop = small_workshop()
    for name in [
      "Wood  shop",
      "Wood\u{a0}shop",
      "Wood\nshop",
      "Wood shop\u{200b}",
      "Woodshop",
      "whole  BUILDING",
    ] {
      expect shop.manager.send(Server.setup.add_area(name)) fails e
        and e.message.contains("already an area")
      renaming = Server.setup.rename_area(shop.metal, Edit.of("Metal shop", name))
      expect shop.manager.send(renaming) fails e and e.message.contains("already an area")
    }

    _ = shop.manager.send(Server.setup.add_area("Wood shop 2"))
    _ = shop.manager.send(Server.setup.rename_area(shop.wood, Edit.of("Wood shop", "Woodshop")))
    expect shop.plans().map(it => it.name)
      == ["Woodshop", "Metal shop", "Wood shop 2", "Whole building"]
  })
}
