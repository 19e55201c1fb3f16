// Three people do things in any order, and the server is compared with a plain model after each
// step. The model shares no code with it.
import server/scenarios { TestClient }
import ./closing { pass, tick }
import ./main { play }
import ./people { member }
import ./presence { go_home }
import ./setup { small_workshop, Workshop }

type Who = ann | bo | cy
type Place = wood | metal | building

table Job    | place: Place | title: Str {
  sweep      | :wood        | "Sweep"
  windows    | :wood        | "Shut windows"
  compressor | :metal       | "Compressor off"
  lock       | :building    | "Lock up"
}

type Step = enter(Place) | leave(Place) | tick(Job) | pass(Job)

type Model {
  using: Set<(Who, Place)> = Set(),
  latest_to_leave: Map<Place, Who> = Map(),
  done: Set<Job> = Set(),
}

fn Model.is_free_for(self, who: Who, place: Place) -> Bool {
  Who.all.all(other => other == who or not @using.has((other, place)))
}

fn Model.is_last_in(self, who: Who, place: Place) -> Bool {
  @is_free_for(who, place) and (@using.has((who, place)) or @latest_to_leave.get(place) == who)
}

fn Model.owns(self, who: Who, job: Job) -> Bool {
  @is_last_in(who, job.place) or @is_last_in(who, :building)
}

// Returns whether the step is allowed.
fn Model.take_step(edit self, who: Who, step: Step) -> Bool {
  is_in = @using.has((who, :building))
  match step {
    :enter(chosen) => for place in [Place.building, chosen] {
      if @using.has((who, place)) { continue }
      @using.add((who, place))
      @done.retain(job => job.place != place)
    }
    :leave(chosen) => {
      if chosen is :building and not is_in { return false }
      for place in Place.all.filter(it => it == chosen or chosen is :building) {
        if @using.swap_remove((who, place)) { @latest_to_leave[place] = who }
      }
    }
    :tick(job) => {
      if not (@owns(who, job) or (is_in and @is_free_for(who, job.place))) { return false }
      @done.add(job)
    }
    :pass(job) => return @owns(who, job) and not @done.has(job)
  }

  true
}

fn id_of(shop: Workshop, place: Place) -> Text {
  match place {
    :wood => shop.wood
    :metal => shop.metal
    :building => state.building_id
  }
}

fn send_step(shop: Workshop, client: TestClient, step: Step) {
  match step {
    :enter(:building) => client.send(Server.presence.check_in())
    :enter(place) => client.send(Server.presence.enter(id_of(shop, place)))
    :leave(:building) => _ = go_home(client)
    :leave(place) => _ = client.send(Server.presence.leave(id_of(shop, place)))
    :tick(job) => tick(client, id_of(shop, job.place), job.title)
    :pass(job) => pass(client, id_of(shop, job.place), job.title)
  }
}

fn is_accepted(shop: Workshop, client: TestClient, step: Step) -> Bool {
  send_step(shop, client, step) catch refusal {
    expect refusal.kind is :forbidden | :invalid
    return false
  }

  true
}

test "after any steps, everyone is asked to do just what the model says" (steps: [(Who, Step); 25])
    with scenarios {
  set_time_limit(5m)
  play(() => {
    (shop, clients) = (small_workshop(), Who.all.map(who => member(who.name)))
    var model = Model {}
    for (actor, step) in steps {
      expect is_accepted(shop, clients[Int(actor)], step) == model.take_step(actor, step)
      for who in Who.all {
        shown = clients[Int(who)].send(Server.closing.leaving())
        undone = shown.own.flat_map(list => list.chores).filter(it => it.progress is not :done(_))
        owed = Job.all.filter(job => model.owns(who, job) and not model.done.has(job))
        expect undone.map(it => Text(it.details.title)) == owed.map(job => Text(job.title))
        expect shown.is_last == model.is_last_in(who, :building)
      }
    }
  })
}
