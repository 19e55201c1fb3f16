// Tries every way to name a person or an area, and judges each by what a manager is then sent.
import calls { CallError, Edit }
import tasks
import test_tabs
import unicode
import server/members
import server/saved_state
import server/scenarios { TestClient, anonymous, checkpoint, start, wait }
import ./area
import ./helpers {
  account_id_of, board_of, change_name, go_home, invited, joined, mailed_code, member, signed_in,
  small_workshop, Workshop,
}
import ./main { play }
import ./people { Person }
import ./presence
import ./setup
import ./state { database }

with scenarios

// ## Names that clash

test "nobody who has been let in or invited can get another's name" {
  play(() => {
    (manager, ann, _) = (signed_in("manager"), member("Ann"), member("Bo"))
    expect change_name(ann, " bO ") fails e and e.kind is :invalid
    expect manager.send(Server.people.invite("BO", "di@example.com", :member)) fails e
      and e.kind is :invalid
    change_name(ann, "ANN")

    since = checkpoint()
    _ = anonymous().post_call(Server.account.join("Bo", "cy@example.com", "a-password", none))
    anonymous()
      .send(Server.account.join("Bo", "cy@example.com", "a-password", mailed_code("cy", since)))
    letting_in = Server.people.let_in(account_id_of(manager, "cy"))
    expect manager.send(letting_in) fails e and e.kind is :invalid
    change_name(signed_in("cy"), "Bo K")
    manager.send(letting_in)
    expect manager.send(Server.people.list()).map(it => "{it.name}: {it.role.name}")
      == ["Manager: manager", "ANN: member", "Bo: member", "Bo K: member"]
  })
}

test "two areas can't have the same name, however it's typed" {
  play(() => {
    shop = small_workshop()
    expect shop.manager.send(Server.setup.add_area(" wood SHOP")) fails e
      and e.message == "There's already an area called “Wood shop”."
    expect shop.manager.send(
      Server.setup.rename_area(shop.metal, Edit.of("Metal shop", "Wood shop"))
    ) fails _
    _ = shop.manager.send(Server.setup.rename_area(shop.wood, Edit.of("Wood shop", "Wood Shop")))
  })
}

test "no area is added or renamed as another with other spacing, or a hidden character" {
  play(() => {
    shop = small_workshop()
    for name in [
      "Wood  shop",
      "Wood\u{a0}shop",
      "Wood\nshop",
      "Wood shop\u{200b}",
      "Woodshop",
      "whole  BUILDING",
    ] {
      expect shop.manager.send(Server.setup.add_area(name)) fails e
        and e.message.contains("already an area")
      renaming = Server.setup.rename_area(shop.metal, Edit.of("Metal shop", name))
      expect shop.manager.send(renaming) fails e and e.message.contains("already an area")
    }

    _ = shop.manager.send(Server.setup.add_area("Wood shop 2"))
    _ = shop.manager.send(Server.setup.rename_area(shop.wood, Edit.of("Wood shop", "Woodshop")))
    expect shop.plans().map(it => it.name)
      == ["Woodshop", "Metal shop", "Wood shop 2", "Whole building"]
  })
}

// Those with the same `reads_as` are one name.
table Spelling | text: Str          | reads_as: Str {
  bo           | "bo"               | "bo"
  padded       | " bO "             | "bo"
  split        | "B\u{a0}o\u{200b}" | "bo"
  initial      | "Bo K"             | "bok"
  run_together | "BOK"              | "bok"
  accented     | "Zoë"              | "zoë"
  combining    | "ZOE\u{308}"       | "zoë"
  manager      | "Manager"          | "manager"
}

fn reading(name: Str) -> Text {
  Spelling.all.first_where(it => it.text == name)?.reads_as else name
}

// Ann and Bo have been let in, Cy and Di are waiting, and Ed has no account until he's invited.
type Who = ann | bo | cy | di | ed
type Decision = let_in | make_member | make_manager | disable | enable | withdraw

// Someone is given a name, by their own hand or Ed's invitation, and a manager then acts on them.
data Round { who: Who, spelling: Spelling, decision: Decision }

// The ids of each two people who aren't waiting, and have one name.
fn clashes(everyone: [Person]) -> List<(Text, Text)> {
  admitted = everyone.filter(it => it.role is not :waiting)
  admitted.flat_map(one => {
    twins = admitted.filter(it => it.id != one.id and reading(it.name) == reading(one.name))
    twins.map(it => (copy one.id, copy it.id))
  })
}

// `wanted` is how `send` would leave someone. It has to do that, unless it would make a new clash.
fn expect_unless_clash(manager: TestClient, wanted: Person, send: fn() fails CallError) {
  before = manager.send(Server.people.list())
  proposed = before.filter(it => it.email != wanted.email) + [wanted]
  if clashes(proposed).any(pair => not clashes(before).has(pair)) {
    expect send() fails e and e.kind is :invalid and e.message.contains("Someone else")
    expect manager.send(Server.people.list()) == before
  } else {
    send()
    expect summary(manager.send(Server.people.list())) == summary(proposed)
  }
}

fn summary(everyone: [Person]) -> List<Text> {
  everyone.map(it => "{it.email}, {it.name}, {it.role.name}, {it.is_disabled}").sorted()
}

fn listed(manager: TestClient, who: Who) -> Person? {
  manager.send(Server.people.list()).first_where(it => it.email == "{who.name}@example.com")
}

const invited_ed = Person {
  id: "new",
  name: "",
  email: "ed@example.com",
  role: :member,
  is_invited: true,
  is_disabled: false,
  is_me: false,
}

fn give_name(manager: TestClient, who: Who, name: Str) {
  person = listed(manager, who) else invited_ed
  if person.is_disabled { return }  // They can't sign in, or be invited again.
  if who is :ed {
    invitation = Server.people.invite(name, person.email, :member)
    wanted = Person { ..person, name, role: :member }
    expect_unless_clash(manager, wanted, () => manager.send(invitation))
  } else {
    client = signed_in(who.name)
    expect_unless_clash(manager, Person { ..person, name }, () => change_name(client, name))
  }
}

fn decide(manager: TestClient, who: Who, decision: Decision) {
  person = listed(manager, who) else return
  (call, wanted) = match decision {
    :let_in => {
      if person.role is not :waiting or person.is_disabled { return }
      (Server.people.let_in(person.id), Person { ..person, role: :member })
    }
    :make_member => (Server.people.set_role(person.id, :member), Person { ..person, role: :member })
    :make_manager =>
      (Server.people.set_role(person.id, :manager), Person { ..person, role: :manager })
    :disable | :enable => {
      is_disabled = decision is :disable
      (Server.people.set_disabled(person.id, is_disabled), Person { ..person, is_disabled })
    }
    :withdraw => {
      if person.is_invited { manager.send(Server.people.withdraw(person.id)) }
      return
    }
  }

  expect_unless_clash(manager, wanted, () => manager.send(call))
}

test "a change is refused exactly when it would newly give two people one name" (
  rounds: [Round; 16],
) {
  set_time_limit(5m)
  play(() => {
    // This adds a second "Manager", which is a clash that has to be left alone.
    start(["ADMIN_EMAIL=ann@example.com"])
    (manager, _, _, _) = (signed_in("manager"), member("bo"), joined("cy"), joined("di"))
    expect listed(manager, :ann)?.name == "Manager"
    for round in rounds {
      give_name(manager, round.who, round.spelling.text)
      decide(manager, round.who, round.decision)
    }
  })
}

test "if several people go for one name at once, exactly one gets it" {
  set_time_limit(5m)
  (slowest, lag) = (each(0..4), each(0ms, 1ms, 3ms))
  play(() => {
    (manager, ann, cy) = (signed_in("manager"), member("ann"), joined("cy"))
    newcomer = listed(manager, :cy) else panic("they've joined")
    simulate(only: [], () => {
      _ = tasks.map_index(4, i => {
        if i == slowest { wait(lag) }
        match i {
          0 => manager.post_call(Server.people.let_in(newcomer.id))
          1 => cy.post_call(Server.account.rename(Edit.of("cy", "Bo K")))
          2 => ann.post_call(Server.account.rename(Edit.of("ann", "Bo K")))
          else => manager.post_call(Server.people.invite("Bo K", "ed@example.com", :member))
        }
      })

      everyone = manager.send(Server.people.list())
      expect everyone.count(it => it.name == "Bo K" and it.role is not :waiting) == 1
    })
  })
}

test "each refusal of a name says what to do, even if its holder is disabled" with test_tabs {
  play(() => {
    (manager, ann, (_, bo_id)) = (signed_in("manager"), member("ann"), invited("bo"))
    manager.send(Server.people.set_disabled(bo_id, true))
    anns = ann.open_tab("/account")
    anns.type("Name on the board", "B O")
    anns.click("Change name")
    expect anns.is_visible("Someone else has that name. Add a surname or an initial.")

    change_name(joined("cy"), "Bo")
    office = manager.open_tab("/people")
    button = each("Let in cy@example.com", "Make member", "Make manager")
    if button.starts_with("Make") { office.click("Change cy@example.com") }
    office.click(button)
    expect office.screen().contains("already called “Bo”. Ask this person to change their name")
    office.click("Invite someone")
    office.type("Their name", "BO")
    office.type("Their email", "di@example.com")
    office.click("Invite")
    expect office.is_visible("Someone else has that name. Add a surname or an initial.")
  })
}

// ## Characters that can't be seen

const false_bos: List<Text> = [
  "Bo\u{fffc}",
  "Bo\u{2800}",
  "Bo\u{0}",
  "Bo\u{7f}",
  "Bo\u{fff9}",
  "\u{202e}oB",
  "\u{2800}",
]

test "nobody is renamed, invited or let in as “Bo” with a hidden character, or as a blank" {
  set_time_limit(2m)
  play(() => {
    (manager, ann, _, cy) = (signed_in("manager"), member("Ann"), member("Bo"), joined("cy"))
    newcomer = listed(manager, :cy) else panic("they've joined")
    for name in false_bos {
      expect change_name(ann, name) fails e and e.kind is :invalid
      expect manager.send(Server.people.invite(name, "di@example.com", :member)) fails e
        and e.kind is :invalid
      change_name(cy, name)
      expect manager.send(Server.people.let_in(newcomer.id)) fails e and e.kind is :invalid
    }

    admitted = manager.send(Server.people.list()).filter(it => it.role is not :waiting)
    expect admitted.map(it => it.name) == ["Manager", "Ann", "Bo"]
    for name in ["Zoë", "李明", "محمد", "O'Neil-K"] { change_name(ann, name) }
  })
}

// Every way for a name to get on the board.
type Way = rename | invite | let_in | give_role | add_area | rename_area

data Office { shop: Workshop, ann: TestClient }

// Returns whether the name was accepted. If not, no member and no area has changed.
fn Office.try_name(self, way: Way, name: Str, newcomer: Str = "cy") -> Bool {
  manager = @shop.manager
  email: Text = "{newcomer}@example.com"
  if way is :let_in | :give_role {
    is_there = manager.send(Server.people.list()).any(it => it.email == email)
    change_name(if is_there { signed_in(newcomer) } else { joined(newcomer) }, name)
  }

  (everyone, plans) = (manager.send(Server.people.list()), @shop.plans())
  id = everyone.first_where(it => it.email == email)?.id else ""
  match way {
    :rename => change_name(@ann, name)
    :invite => manager.send(Server.people.invite(name, "invited.{email}", :member))
    :let_in => manager.send(Server.people.let_in(id))
    :give_role => manager.send(Server.people.set_role(id, :manager))
    :add_area => _ = manager.send(Server.setup.add_area(name))
    :rename_area =>
      _ = manager.send(Server.setup.rename_area(@shop.metal, Edit.of(plans[1].name, name)))
  } catch refusal {
    expect refusal.kind is :invalid
    expect manager.send(Server.people.list()) == everyone and @shop.plans() == plans
    return false
  }

  true
}

// What a browser may draw as nothing, or as a gap. Unicode has no property for the placeholders.
table Unseen   | property: Str? {
  space        | "White_Space"
  control      | "Cc"
  format       | "Cf"
  ignorable    | "Default_Ignorable_Code_Point"
  direction    | "Bidi_Control"
  noncharacter | "Noncharacter_Code_Point"
  placeholder  | none
}

fn Unseen.chars(self) -> List<Char> {
  property = @property
    else return ['\u{2800}', '\u{fffc}', '\u{3164}', '\u{13441}', '\u{16fe4}', '\u{1d159}']
  ranges = unicode.property_ranges(property) else panic("Unicode has it")
  var found = List<Char>()
  for range in ranges.chunks(2) {
    for code in range[0]..=range[1] {
      found.push(Char.of(u32(code)) else panic("it's no surrogate"))
    }
  }

  found
}

data Filler { kind: Unseen, pick: u16 }

fn Filler.text(self) -> Text {
  chars = @kind.chars()
  "{chars[Int(@pick) % chars.size]}"
}

data Disguise { gaps: [Filler?; 3], is_upper: Bool }

test "no way of giving a name gets past a twin, or a blank, with what can't be seen" (
  disguises: [Disguise; 6],
  blank: Filler,
) {
  set_time_limit(5m)
  play(() => {
    office = Office { shop: small_workshop(), ann: member("ann") }
    expect office.try_name(:invite, "Bo K", "bo") and office.try_name(:add_area, "Bo K")
    for way in Way.all {
      disguise = disguises[Int(way)]
      gaps = disguise.gaps.map(gap => gap?.text() else "")
      twin = "{gaps[0]}Bo{gaps[1]}K{gaps[2]}"
      expect not office.try_name(way, if disguise.is_upper { twin.upper_ascii() } else { twin })
      expect not office.try_name(way, "\u{ad}{blank.text()}")
    }
  })
}

test "no way of giving a name gets past a twin by writing it backwards" {
  set_time_limit(5m)
  (held, backwards) = each(
    ("Bo", "\u{202e}oB\u{202c}"),
    ("Bo", "\u{2067}\u{2066}o\u{2069}\u{2066}B\u{2069}\u{2069}"),
    ("\u{5d3}\u{5df}", "\u{202d}\u{5df}\u{5d3}"),
    ("\u{5d3}\u{5df}", "\u{5df}\u{200e}\u{5d3}"),
    ("\u{5d3}\u{5df}", "\u{5df}\u{1160}\u{5d3}"),
    ("\u{5d3}\u{5df}", "\u{5df}\u{1f}\u{5d3}"),
    ("Bay 12", "Bay \u{200f}2\u{200f}1"),
    ("1 2", "\u{200f}2 1"),
  )
  play(() => {
    office = Office { shop: small_workshop(), ann: member("ann") }
    expect office.try_name(:invite, held, "bo") and office.try_name(:add_area, held)
    for way in Way.all { expect not office.try_name(way, backwards) }
  })
}

// Several scripts need joiners or selectors, and a phone may put direction marks round a name.
const real_names: List<Text> = [
  "Zoë",
  "Zoe",
  "李明",
  "محمد",
  "O'Neil-K",
  "علی\u{200c}رضا",
  "ශ්\u{200d}රියා",
  "葛\u{e0100}城",
  "ᠨᠠᠷ\u{180e}ᠠ",
  "\u{200f}שרה\u{200f}",
  "민준",
  "Bo",
  "B\u{43e}",  // This only looks like the one above.
]

test "every way of giving a name accepts a real one, in any script" {
  set_time_limit(5m)
  way = each(Way.all)
  play(() => {
    office = Office { shop: small_workshop(), ann: member("ann") }
    for i, name in real_names { expect office.try_name(way, name, "person{i}") }
  })
}

test "each character that can't be seen is refused or ignored, wherever it is in a name" {
  set_time_limit(2m)
  for c in each(Unseen.all).chars() {
    for twin in ["{c}Bo", "B{c}o", "Bo{c}"] {
      expect refusal_beside(["Bo"], twin) is not none and refusal_beside([twin], "Bo") is not none
    }

    expect refusal_beside([], "{c}") is not none
  }
}

test "whatever sets the direction of text is refused inside a name" {
  for c in Unseen.direction.chars() { expect refusal_beside([], "B{c}o") == :hidden_character }
}

test "the page says why a name that can't be seen, or not all of it, is refused" with test_tabs {
  (name, own_reason, managers_reason) = each(
    (
      "\u{202e}oB",
      "That name has a hidden character. Clear it, and type it afresh.",
      "Their name has a hidden character. Ask this person",
    ),
    ("\u{ad}", "Enter a name that can be seen.", "Their name can't be seen. Ask this person"),
  )
  play(() => {
    anns = member("ann").open_tab("/account")
    anns.type("Name on the board", name)
    anns.click("Change name")
    expect anns.is_visible(own_reason)

    change_name(joined("cy"), name)
    office = signed_in("manager").open_tab("/people")
    office.click("Let in cy@example.com")
    expect office.screen().contains(managers_reason)
    office.click("Setup")
    office.type("New area", name)
    office.click("Add area")
    expect office.is_visible(own_reason)
  })
}

// ## Names that are already saved

// Saves names that an earlier release accepted, and then starts the server.
fn main_on_old_names() -> u8 {
  save_old_names() catch _ { return 1 }
  main.main()
}

fn save_old_names() {
  rank = roles.Role.manager.rank()
  with saved_state.Store = database.open(state.store_options) {
    members.add_admin_from_env_with("BO_EMAIL", "ADMIN_PASSWORD", database, rank, (draft, bo) => {
      draft.state.names.insert(bo.id, "Bo")
    })

    members.add_admin_from_env_with("CY_EMAIL", "ADMIN_PASSWORD", database, rank, (draft, cy) => {
      draft.state.names.insert(cy.id, "Bo\u{2800}")
      draft.state.areas.insert("first", area.Area { name: "Wood shop" })
      draft.state.areas.insert("second", area.Area { name: "Wood  shop" })
    })
  }
}

test "names that are already saved stay until they're changed, and a new one has to be free" {
  settings: [Str] = [
    "ADMIN_EMAIL=manager@example.com",
    "ADMIN_PASSWORD=a-password",
    "BO_EMAIL=bo@example.com",
    "CY_EMAIL=cy@example.com",
  ]

  scenarios.run(main_on_old_names, settings: settings, () => {
    (manager, old_bo) = (signed_in("manager"), signed_in("cy"))
    saved = listed(manager, :cy) else panic("they were saved")
    expect saved.name == "Bo\u{2800}"
    manager.send(Server.people.set_role(saved.id, :member))
    old_bo.send(Server.presence.enter("second"))
    expect board_of(old_bo).areas.map(it => it.name) == ["Wood shop", "Wood  shop"]
    expect go_home(old_bo)
    for name in ["Bo", "BO\u{2800}"] {
      expect change_name(old_bo, name) fails e and e.kind is :invalid
    }

    change_name(old_bo, "Bo\u{2800}")
    change_name(old_bo, "Bob")

    for name in ["Wood shop", "WOOD  shop", "Wood  shop", "Timber store"] {
      renaming = Server.setup.rename_area("second", Edit.of("Wood  shop", name))
      if name == "Wood  shop" or name == "Timber store" {
        expect manager.send(renaming) == name
      } else {
        expect manager.send(renaming) fails e and e.message.contains("already an area")
      }
    }
  })
}
