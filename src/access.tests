import calls { Seen }
import server/access_test { Customer }
import server/scenarios { Reply, TestClient, anonymous, wait }
import server/two_worlds
import ./board { Search, Stay }
import ./chore
import ./closing
import ./departures
import ./helpers {
  board_of, Evening, go_home, invited, joined, pass, signed_in, small_workshop, taking_off,
}
import ./leftovers
import ./main { play }
import ./people
import ./presence
import ./questions
import ./setup

// This fails if a user can see or change what's another's, or use what's only for managers. It
// finds each export by itself.
test "each route keeps users apart" with scenarios {
  set_time_limit(5m)
  access_test.run(play, set_up_users, [
    :shared("/_calls/account/join"),
    :shared("/_calls/reset/*"),
    :shared("/_calls/board/*"),
    :shared("/_calls/closing/*"),
    :shared("/_calls/departures/take_off"),  // Any member may, once a question has gone unanswered.
    :shared("/_calls/questions/*"),  // Any member may ask any other, who is told their name.
    :shared_input("/_calls/presence/*", "area_id"),  // Any member may use any area.
  ])
}

// The test above lets a `:shared` route send anything. This one plays a scene twice, changing only
// a secret, and fails if any route then sends an outsider something different.
test "only a manager can tell what a member's email address is" with scenarios {
  set_time_limit(5m)
  two_worlds.run(play, worlds => {
    (manager, (bo, _)) = (signed_in("manager"), invited("bo"))
    _ = worlds.secretly_either(
      owner: manager,
      outsiders: [bo, anonymous()],
      () => manager.post_call(Server.people.invite("Ann", "ann@example.com", :member)),
      () => manager.post_call(Server.people.invite("Ann", "amy@example.com", :member)),
    )

    try_awkward_calls(bo)
  })
}

// The board shows who is in, and who was last out, so this asks on the day after.
test "a member can't tell who came in yesterday" with scenarios {
  set_time_limit(5m)
  two_worlds.run(play, worlds => {
    (shop, ann, bo, cy) =
      (small_workshop(), helpers.member("ann"), helpers.member("bo"), helpers.member("cy"))
    _ = worlds.secretly_either(
      owner: shop.manager,
      outsiders: [bo],
      () => come_and_go(ann, shop.wood),
      () => come_and_go(cy, shop.wood),
    )

    wait(24h)
    expect bo.send(Server.setup.load_sample()) fails e and e.kind is :forbidden
    try_awkward_calls(bo)
  })
}

fn come_and_go(client: TestClient, area_id: Str) -> Reply {
  client.send(Server.presence.enter(area_id))
  client.post_call(Server.presence.check_out())
}

// An area keeps its users' times of entry too, which the proofs in privacy.stet don't vary.
test "a member can't tell who used the board last, or when" with scenarios {
  set_time_limit(5m)
  two_worlds.run(play, worlds => {
    (shop, ann, bo, cy) =
      (small_workshop(), helpers.member("ann"), helpers.member("bo"), helpers.member("cy"))
    try_awkward_calls(bo)
    ann.send(Server.presence.check_in())
    cy.send(Server.presence.check_in())
    entries = [(ann, copy shop.wood), (cy, copy shop.metal)]
    _ = worlds.secretly_either(
      owner: shop.manager,
      outsiders: [bo],
      () => enter_in_turn(entries),
      () => enter_in_turn([entries[1], entries[0]]),
    )

    expect bo.send(Server.setup.load_sample()) fails e and e.kind is :forbidden
  })
}

fn enter_in_turn(entries: [(TestClient, Text); 2]) -> Reply {
  entries[0].0.send(Server.presence.enter(entries[0].1))
  wait(20m)
  entries[1].0.post_call(Server.presence.enter(entries[1].1))
}

test "only the person concerned can tell who asked them, or who took them off" with scenarios {
  set_time_limit(5m)
  takes_off = each(false, true)
  two_worlds.run(play, worlds => {
    (it, di) = (Evening(), helpers.member("di"))
    for person in [copy it.ann, copy it.bo, copy it.cy, copy di] {
      person.send(Server.presence.check_in())
    }

    _ = worlds.secretly_either(
      owner: it.ann,
      outsiders: [di],
      () => look_for_ann(it, it.bo, takes_off),
      () => look_for_ann(it, it.cy, takes_off),
    )

    go_home(di)
    try_calls_from_outside(di, it.ann_id)
    di.send(Server.presence.check_in())
    try_calls_for_managers(di, it.ann_id)
  })
}

fn look_for_ann(it: Evening, looker: TestClient, takes_off: Bool) -> Reply {
  asked = looker.post_call(Server.questions.ask(it.ann_id))
  wait(5m)
  if takes_off { looker.post_call(taking_off(looker, "ann")) } else { asked }
}

// two_worlds can't make these up. The check-outs need someone to be in.
fn try_awkward_calls(outsider: TestClient) {
  outsider.send(Server.presence.check_in())
  my_id = copy board_of(outsider).people[0].person_id
  try_calls_for_managers(outsider, my_id)
  expect go_home(outsider)
  try_calls_from_outside(outsider, my_id)
  outsider.send(Server.presence.check_in())
}

fn try_calls_from_outside(outsider: TestClient, person_id: Str) {
  search = Search { person_id, asked_at: Moment.epoch(), areas: [] }
  for call in [Server.questions.ask(person_id), Server.departures.take_off(Seen.of(search))] {
    expect outsider.send(call) fails e and e.kind is :forbidden
  }
}

fn try_calls_for_managers(outsider: TestClient, person_id: Str) {
  plan = setup.AreaPlan {
    id: state.building_id,
    name: "Whole building",
    is_building: true,
    chores: [],
  }

  expect outsider.send(Server.setup.remove_area(Seen.of(plan))) fails e and e.kind is :forbidden
  since = board_of(outsider).people[0].since
  seen = Seen.of(Stay { person_id, since, last_active: since })
  expect outsider.send(Server.presence.check_out_other(seen)) fails e and e.kind is :forbidden
  marking = Server.leftovers.set_done("chore", "night", state.building_id, 0, true)
  expect outsider.send(marking) fails e and e.kind is :forbidden
}

test "someone who hasn't been let in can't tell whether anyone is there" with scenarios {
  set_time_limit(5m)
  two_worlds.run(play, worlds => {
    (shop, (ann, ann_id), newcomer) = (small_workshop(), invited("ann"), joined("mal"))
    _ = worlds.secretly(owner: ann, outsiders: [newcomer, anonymous()], () => {
      ann.send(Server.presence.check_in())
      pass(ann, shop.wood, "Shut windows", "The latch is broken")
      ann.post_call(Server.presence.enter(shop.metal))
    })

    expect newcomer.send(Server.presence.check_out()) fails e and e.kind is :forbidden
    try_calls_from_outside(newcomer, ann_id)
  })
}

// This lists what a newcomer may use, so that a route that's added later is refused too.
const only_for_members = """
  /_calls/* except /_calls/account/* /_calls/reset/* /_calls/session /_calls/sign_out
  """

// This is called for each of two users, on one server. If the test can't make an export work, it
// prints a line to add here, and a release waits for that.
fn set_up_users(name: Str) -> Customer {
  ((member, _), (leaver, leaver_id)) = (invited(name), invited("left-{name}", :manager))
  (signed_out, newcomer, manager) =
    (joined("old-{name}"), joined("new-{name}"), signed_in("manager"))
  expect signed_out.post("/_calls/sign_out", "").status() == 204
  bench = manager.send(Server.setup.add_area("{name}'s bench"))
  manager.send(Server.setup.add_chore(bench, chore.Details { title: "Sweep" }))
  manager.send(Server.setup.add_chore(bench, chore.Details { title: "Unplug the iron" }))
  chores = member.send(Server.closing.checklist(bench)).chores
  manager.send(Server.setup.move_chore(bench, chores[1].id, chores[0].id))
  member.send(Server.presence.enter(bench))
  Customer {
    people: [member],
    staff: [copy manager],  // They may see every member's data.
    staff_only: [
      "/_calls/hours/*", "/_calls/nights/*", "/_calls/people/*", "/_calls/setup/*",
      "/_calls/leftovers/*", "/_calls/presence/check_out_other",
    ],
    refused: [(signed_out, "/_calls/account/profile"), (newcomer, only_for_members)],
    leavers: [(leaver, manager.new_call(Server.people.set_disabled(leaver_id, true)))],
  }
}
