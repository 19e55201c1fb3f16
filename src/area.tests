import ./chore { Details }

pub fn signed_by(person: Str) -> Mark { Mark { by: person, at: Moment.epoch() } }

// An area that these people are using, whose chores have the ids "saw" and "window".
pub fn used_by(people: [Str]) -> Area {
  chores = [
    Chore { id: "saw", details: Details { title: "Unplug the saw" } },
    Chore { id: "window", details: Details { title: "Shut the window" } },
  ]

  var area = Area { name: "Wood shop", chores }
  for person in people { area.enter(signed_by(person)) }
  area
}

fn statuses(area: Area) -> List<chore.Status> { area.chores.map(it => it.status) }

test "a tick finishes just its own chore, until someone enters" {
  var area = used_by(["ann"])
  area.tick("window", area.round, signed_by("ann"))
  area.enter(signed_by("ann"))
  area.leave(signed_by("ann"), :walked_out)
  expect statuses(area) == [:due, :done(signed_by("ann"))]
  area.enter(signed_by(each("ann", "bo")))
  expect statuses(area) == [:due, :due] and area.last_out is none
}

test "a second tick doesn't take the credit, and a chore that's done can't be passed on" {
  var area = used_by([])
  area.tick("saw", 0, signed_by("ann"))
  area.tick("saw", 0, signed_by("bo"))
  expect area.pass_on("saw", 0, signed_by("bo"), "") fails e
    and e.message.contains("just been done")
  expect statuses(area) == [:done(signed_by("ann")), :due]
  area.untick("saw", 0, "bo")
  expect statuses(area) == [:due, :due]
}

test "a tick from before someone came and went is refused" {
  var area = used_by([])
  seen_round = area.round
  area.enter(signed_by("bo"))
  area.leave(signed_by("bo"), :walked_out)
  expect area.tick("saw", seen_round, signed_by("ann")) fails e
    and e.message.contains("Check it again")
}

test "notes stay with a chore until it has been done, one for each person" {
  var area = used_by([])
  area.pass_on("window", 0, signed_by("ann"), "Glue is drying")
  area.pass_on("window", 0, signed_by("bo"), "Can't reach")
  area.pass_on("window", 0, signed_by("ann"), "It's jammed")
  area.pass_on("window", 0, signed_by("bo"), " ")
  area.enter(signed_by("cy"))
  expect area.chores[1].notes.map(note => Text(note.text)) == ["Can't reach", "It's jammed"]
  area.tick("window", area.round, signed_by("cy"))
  area.enter(signed_by("di"))
  expect area.chores[1].notes.is_empty()
}

test "someone who was never in, or whom a manager checks out, isn't the last one out" {
  var area = used_by(["ann"])
  area.leave(signed_by("ann"), :by_manager)
  area.leave(signed_by("bo"), :walked_out)
  expect area.users.is_empty() and area.last_out is none
}
