// What the scenes share. A helper that only one file of tests needs stays in that file.
//
// `Server.FILE.NAME(…)` makes the call that the page would. A client's `send` sends it and returns
// the result, or fails as it would on the page. `post_call` returns the whole reply. A scene starts
// on Monday, just after 9 AM.
import calls { Edit, ExportCall, Seen }
import test_tabs { BrowserTab }
import server/scenarios {
  Checkpoint, Reply, TestClient, anonymous, as_user, becomes_true, checkpoint, last_as_reply, wait,
}
import ../share/joining { anyone_may_join }
import ./account { UserName }
import ./board { AreaCard, Board, PersonIn }
import ./chore { Details, Remark }
import ./closing { Checklist }
import ./departures
import ./hours { Hours }
import ./nights { Report, ReportedArea }
import ./people { GivenRole }
import ./presence
import ./questions
import ./reset
import ./schedule { EndHour }
import ./setup { AreaPlan }
import ./state { building_id }
import ./visits { VisitRow }

// ## People

// The settings in `play` add a manager, who is `signed_in("manager")`.
pub fn signed_in(name: Str) -> TestClient {
  signing_in = Server.account.sign_in("{name}@example.com", "a-password")
  as_user(name).with_login(anonymous().post_call(signing_in))
}

// Returns someone whom the first manager has invited, and their account's id.
pub fn invited(name: Str, role: GivenRole = :member) -> (TestClient, Text) {
  (manager, since) = (signed_in("manager"), checkpoint())
  manager.send(Server.people.invite(name, "{name.lower_ascii()}@example.com", role))
  anonymous().send(Server.reset.set_password(mailed_code(name, since), "a-password"))
  (signed_in(name), account_id_of(manager, name))
}

pub fn member(name: Str) -> TestClient { invited(name).0 }

pub fn account_id_of(manager: TestClient, name: Str) -> Text {
  everyone = manager.send(Server.people.list())
  copy (everyone.first_where(it => it.email == "{name.lower_ascii()}@example.com")
    else panic("not listed")).id
}

// Returns someone who has created an account, and is waiting to be let in.
pub fn joined(name: Str) -> TestClient {
  if not anyone_may_join { return invited(name).0 }
  since = checkpoint()
  _ = post_join(name, none)
  as_user(name).with_login(post_join(name, mailed_code(name, since)))
}

pub fn post_join(name: Str, code: Text?) -> Reply {
  anonymous().post_call(Server.account.join(name, "{name}@example.com", "a-password", code))
}

// Returns the code in the newest mail to them, which starts with that or with a link that ends in
// it.
pub fn mailed_code(name: Str, since: Checkpoint) -> Text {
  to_them: Text = "MAIL {name.lower_ascii()}@example.com"
  expect becomes_true(20s, () => not since.outgoing_calls(to_them).is_empty())
  line = copy last_as_reply(since.outgoing_calls(to_them)).body.lines()[0]
  Text(line.cut('#').1 else line)
}

pub fn change_name(client: TestClient, name: UserName) {
  _ = client.send(Server.account.rename(Edit.of(client.send(Server.account.profile()).name, name)))
}

pub fn join_by_form(tab: BrowserTab, name: Str) {
  if not anyone_may_join {
    _ = invited(name)
    return sign_in_by_form(tab, name, "a-password")
  }

  tab.click("Create an account")
  tab.type("Email", "{name}@example.com")
  tab.type("Name", name)
  tab.type("Password", "a-password")
  since = checkpoint()
  tab.click("Join")
  tab.type("Code", mailed_code(name, since))
  tab.click("Join")
}

pub fn sign_in_by_form(tab: BrowserTab, name: Str, password: Str) {
  tab.type("Email", "{name}@example.com")
  tab.type("Password", password)
  tab.click("Sign in")
}

// ## Where a scene starts

// The manager, and the ids of the two areas in the scenes' small workshop.
pub data Workshop { manager: TestClient, wood: Text, metal: Text }

pub fn small_workshop() -> Workshop {
  manager = signed_in("manager")
  wood = manager.send(Server.setup.add_area("Wood shop"))
  metal = manager.send(Server.setup.add_area("Metal shop"))
  manager.send(Server.setup.add_chore(wood, Details { title: "Sweep" }))
  manager.send(Server.setup.add_chore(wood, Details { title: "Shut windows" }))
  manager.send(Server.setup.add_chore(metal, Details { title: "Compressor off", is_safety: true }))
  manager.send(Server.setup.add_chore(building_id, Details { title: "Lock up", is_safety: true }))
  Workshop { manager, wood, metal }
}

pub fn Workshop.plans(self) -> List<AreaPlan> { @manager.send(Server.setup.areas()) }

// The small workshop and three members, at 2 PM on Monday.
pub data Evening {
  shop: Workshop,
  ann: TestClient,
  bo: TestClient,
  cy: TestClient,
  ann_id: Text,
  bo_id: Text,
  cy_id: Text,
}

pub fn Evening.new() -> Evening {
  shop = small_workshop()
  ((ann, ann_id), (bo, bo_id), (cy, cy_id)) = (invited("ann"), invited("bo"), invited("cy"))
  wait(5h)
  Evening { shop, ann, bo, cy, ann_id, bo_id, cy_id }
}

// Ann enters the metal shop at 2 PM, and Bo checks in at 6. It's then 9 PM.
pub fn Evening.with_ann_and_bo() -> Evening {
  evening = Evening()
  evening.ann.send(Server.presence.enter(evening.shop.metal))
  wait(4h)
  evening.bo.send(Server.presence.check_in())
  wait(3h)
  evening
}

pub fn Evening.ask_ann(self) { @bo.send(Server.questions.ask(@ann_id)) }

// ## The board

pub fn board_of(client: TestClient) -> Board { client.send(Server.board.show()) }

pub fn who_is_in(client: TestClient) -> List<Text> { board_of(client).people.map(it => it.name) }

pub fn row_of(viewer: TestClient, name: Str) -> PersonIn {
  copy board_of(viewer).people.first_where(it => it.name == name) else panic("not on the board")
}

// Each area's, and then the building's.
pub fn cards_of(client: TestClient) -> List<AreaCard> {
  shown = board_of(client)
  shown.areas + [shown.building]
}

pub fn visits_of(client: TestClient) -> List<VisitRow> { client.send(Server.visits.latest()).rows }

// Returns whether they were the last one out.
pub fn go_home(client: TestClient) -> ignorable Bool { client.send(Server.presence.check_out()) }

pub fn drop_in(client: TestClient) {
  client.send(Server.presence.check_in())
  go_home(client)
}

// The call that checks out the first person on the manager's board.
pub fn checking_out_first(manager: TestClient) -> calls.ExportCall<()> {
  stay = copy board_of(manager).people[0].stay else panic("a manager is sent it")
  Server.presence.check_out_other(Seen.of(stay))
}

// The call that takes someone off, from the board as it is now.
pub fn taking_off(viewer: TestClient, name: Str) -> ExportCall<()> {
  :asked(search, _) = row_of(viewer, name).question else panic("they have no open question")
  Server.departures.take_off(Seen.of(search))
}

pub fn take_ann_off(taker: TestClient) { taker.send(taking_off(taker, "ann")) }

// ## Chores

// Returns a chore's id and its area's round, as this person's screen would have them now.
fn as_seen(client: TestClient, area_id: Str, title: Str) -> (Text, Int) {
  list = client.send(Server.closing.checklist(area_id))
  chore = list.chores.first_where(it => it.details.title == title) else panic("not listed")
  (chore.id, list.round)
}

pub fn ticking(client: TestClient, area_id: Str, title: Str) -> ExportCall<()> {
  (id, round) = as_seen(client, area_id, title)
  Server.closing.set_done(id, area_id, round, true)
}

pub fn tick(client: TestClient, area_id: Str, title: Str) {
  client.send(ticking(client, area_id, title))
}

pub fn tick_everything(client: TestClient, shop: Workshop) {
  for plan in shop.plans() {
    for chore in plan.chores { tick(client, plan.id, chore.details.title) }
  }
}

pub fn untick(client: TestClient, area_id: Str, title: Str) {
  (id, round) = as_seen(client, area_id, title)
  client.send(Server.closing.set_done(id, area_id, round, false))
}

pub fn pass(client: TestClient, area_id: Str, title: Str, note: Remark = "") {
  (id, round) = as_seen(client, area_id, title)
  client.send(Server.closing.pass_on(id, area_id, round, note))
}

fn titles_on(lists: [Checklist]) -> List<Text> {
  lists.flat_map(list => list.chores.map(chore => Text(chore.details.title)))
}

// The chores that their leaving screen gives as theirs, even if those are done or passed on.
pub fn own_chore_titles(client: TestClient) -> List<Text> {
  titles_on(client.send(Server.closing.leaving()).own)
}

// Those of their own that are still due.
pub fn due(client: TestClient) -> List<Text> {
  listed = client.send(Server.closing.leaving()).own.flat_map(list => list.chores)
  listed.filter(chore => chore.progress is :due).map(chore => Text(chore.details.title))
}

// The chores that it offers under "Have a minute?".
pub fn spare(client: TestClient) -> List<Text> {
  titles_on(client.send(Server.closing.leaving()).spare)
}

// ## Days and reports

pub fn set_hours(manager: TestClient, end_hour: EndHour, zone_name: Text = "UTC") {
  saved = manager.send(Server.hours.show())
  _ = manager.send(Server.hours.change(Edit.of(saved, Hours { zone_name, end_hour })))
}

pub fn latest_report(manager: TestClient) -> Report {
  manager.send(Server.nights.report(none)) else panic("someone was in")
}

fn titles_in(areas: [ReportedArea]) -> List<Text> {
  areas.flat_map(area => area.chores.map(chore => Text(chore.details.title)))
}

// These two go by the latest report.
pub fn left_undone(manager: TestClient) -> List<Text> {
  report = latest_report(manager)
  titles_in(report.left + report.in_use)
}

pub fn done_that_day(manager: TestClient) -> List<Text> { titles_in(latest_report(manager).done) }
