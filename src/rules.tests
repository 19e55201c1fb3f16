// These tests break each rule on purpose. The mutations never do, so nothing else would notice if a
// rule were weakened or removed.
import ./area { signed_by, used_by }
import ./chore
import ./days

// When the sample's day ends.
const closing_time = Moment.epoch() + 4h

// Ann, Bo, a night owl and a late sweeper are checked in. Bo was last out of the metal shop, and
// the owl of the kiln. Ann is in the wood shop, where she has ticked the first chore and left a
// note on the second. In the empty yard, she has ticked the first, and Cy, who has gone, the
// second.
fn sample_state() -> State {
  var sample = State { building: used_by(["ann", "bo", "owl", "sweeper"]) }, wood = used_by(["ann"])
  wood.tick("saw", wood.round, signed_by("ann"))
  wood.chores[1].notes.push(note_by("ann"))
  sample.areas.insert("wood", wood)
  sample.areas.insert("metal", used_by(["bo"]).left_by(signed_by("bo"), :walked_out))
  sample.areas.insert("kiln", used_by(["owl"]).left_by(signed_by("owl"), :walked_out))
  var yard = used_by([])
  yard.tick("saw", yard.round, signed_by("ann"))
  yard.tick("window", yard.round, signed_by("cy"))
  sample.areas.insert("yard", yard)
  for person in ["ann", "bo", "cy"] {
    sample.last_entered.put(person, Moment.epoch())
    sample.last_active.put(person, Moment.epoch())
  }

  sample.last_active.put("sweeper", closing_time - 1h + 1ms)
  sample.last_entered.put("owl", closing_time - 4h + 1ms)
  visit = Visit { arrived: Moment.epoch(), left: none, ending: :by_manager }
  sample.visits.insert("1", Private("ann", visit))
  day = sample.schedule.day_at(Moment.epoch())
  sample.open_days.insert(today, day)
  night = Night { date: day.date, last_out: none, forgotten: [], still_working: [], areas: [] }
  sample.nights.insert("1", Private(records.managers, night))
  sample
}

fn note_by(person: Str) -> chore.Note {
  chore.Note { mark: signed_by(person), text: "It's jammed" }
}

// Returns the name of the rule that stops `caller` from making this edit, or "" if none does.
fn broken_rule(
  caller: Str,
  role: Role = :member,
  now: Moment = Moment.epoch(),
  make_edit: fn(edit State),
) -> Text {
  broken_from(sample_state(), caller, role, now, make_edit)
}

fn broken_from(
  before: State,
  caller: Str,
  role: Role,
  now: Moment,
  make_edit: fn(edit State),
) -> Text {
  var after = copy before, tx = saved_state.fake_tx(caller, now, role.rank())
  make_edit(edit after)
  saved_state.run_rules(before, after, edit tx)
  if tx.broken_rule is some(rule) { "{rule.text()}" } else { "" }
}

fn broken_in_wood(caller: Str, role: Role = :member, make_edit: fn(edit Area)) -> Text {
  broken_rule(caller, role, current => { _ = current.areas.update("wood", make_edit) })
}

test "only a manager can set someone else's name" {
  expect broken_rule("ann", current => current.names.put("ann", "Ann")) == ""
  expect broken_rule("bo", :manager, current => current.names.put("ann", "Ann")) == ""
  expect broken_rule("bo", current => current.names.put("ann", "Ann")).contains("else's name")
}

test "entering an area makes its finished chores due again" {
  expect broken_in_wood("bo", wood => wood.enter(signed_by("bo"))) == ""
  expect broken_in_wood("bo", wood => { wood.users["bo"] = Moment.epoch() }).contains("due again")
}

test "not even a manager can close an area that someone else is using, or tick for another" {
  role = each(Role.member, Role.manager)
  (anns, bos) = (chore.Status.done(signed_by("ann")), chore.Status.done(signed_by("bo")))
  expect broken_in_wood("ann", role, wood => { wood.chores[1].status = anns }) == ""
  expect broken_in_wood(each("ann", "bo"), role, wood => { wood.chores[1].status = bos })
    .contains("nobody ticks")
}

test "each entry starts a new round, and nothing else does" {
  expect broken_in_wood("ann", wood => { wood.round += 1 }).contains("new round")
  keeps_round = broken_in_wood("bo", wood => {
    wood.enter(signed_by("bo"))
    wood.round -= 1
  })

  expect keeps_round.contains("new round")
}

// Ann walks out of the wood shop this long after her tick, and leaves the chores as they are.
fn broken_by_leaving_tick(age: Duration) -> Text {
  now = Moment.epoch() + age
  broken_rule("ann", now: now, current => {
    current.last_active.put("ann", now)
    _ = current.areas.update("wood", wood => {
      wood.leave(signed_by("ann"), :by_manager)
      wood.last_out = chore.Mark { by: "ann", at: now }
    })
  })
}

test "nobody leaves an area with an hour-old tick of theirs standing in it" {
  expect broken_by_leaving_tick(1h - 1ms) == ""
  expect broken_by_leaving_tick(1h).contains("hour-old tick")
}

test "a chore isn't passed on around someone else, or in their name" {
  role = each(Role.member, Role.manager)
  expect broken_in_wood("ann", role, wood => wood.chores[1].pass_on(signed_by("ann"), "Sorry"))
    == ""
  expect broken_in_wood(
    each("ann", "bo"),
    role,
    wood => wood.chores[1].pass_on(signed_by("bo"), ""),
  ).contains("passes on")
}

test "a chore isn't unticked or given a note around someone else" {
  role = each(Role.member, Role.manager)
  expect broken_in_wood("ann", role, wood => { wood.chores[0].status = :due }) == ""
  expect broken_in_wood("bo", role, wood => { wood.chores[0].status = :due }).contains("unticks")
  expect broken_in_wood("bo", role, wood => wood.chores[1].notes.push(note_by("bo")))
    .contains("unticks")
}

fn broken_by_unticking_in_yard(caller: Str, role: Role, position: Size) -> Text {
  broken_rule(caller, role, current => {
    _ = current.areas.update("yard", yard => { yard.chores[position].status = :due })
  })
}

test "someone who is checked out never undoes another's tick" {
  role = each(Role.member, Role.manager)
  expect broken_by_unticking_in_yard("bo", role, 0) == ""
  expect broken_by_unticking_in_yard("cy", role, 1) == ""
  expect broken_by_unticking_in_yard("cy", role, 0).contains("checked out")
}

test "nobody writes or removes another's note" {
  expect broken_in_wood("ann", wood => wood.chores[1].notes.clear()) == ""
  expect broken_in_wood("ann", wood => wood.chores[1].notes.push(note_by("bo")))
    .contains("another's note")
  wipes_on_entering = broken_in_wood("bo", wood => {
    wood.enter(signed_by("bo"))
    wood.chores[1].notes.clear()
  })

  expect wipes_on_entering.contains("another's note")
}

test "only a member works on chores" {
  expect broken_in_wood("ann", :waiting, wood => { wood.chores[0].status = :due })
    .contains("only a member works")
}

test "whoever leaves an area empty is recorded as last, and nobody else is" {
  expect broken_in_wood("ann", wood => wood.leave(signed_by("ann"), :walked_out)) == ""
  expect broken_in_wood("ann", wood => wood.leave(signed_by("ann"), :by_manager))
    .contains("whoever leaves")
  expect broken_in_wood("bo", :manager, wood => wood.leave(signed_by("ann"), :walked_out))
    .contains("nobody else")
  pushes_ahead = broken_rule("bo", :manager, current => {
    for other in ["ann", "owl", "sweeper"] { current.building.leave(signed_by(other), :by_manager) }
    current.building.leave(signed_by("bo"), :walked_out)
  })

  expect pushes_ahead.contains("nobody else")
}

// Bo books this visit, after checking out or without doing so. Others are still in.
fn broken_by_booking(owner: Str, ending: Ending, does_leave: Bool = true) -> Text {
  broken_rule("bo", current => {
    if does_leave { current.building.leave(signed_by("bo"), :walked_out) }
    current.visits.insert("2", Private(owner, Visit {
      arrived: Moment.epoch(),
      left: none,
      ending,
    }))
  })
}

test "the book of visits agrees with the board" {
  expect broken_by_booking("bo", :checked_out) == ""
  expect broken_by_booking("bo", :last_out).contains("is booked")
  expect broken_by_booking("bo", :checked_out, does_leave: false).contains("is booked")
  expect broken_by_booking("cy", :checked_out).contains("is booked")
}

fn book_check_out(edit current: State, id: Str, owner: Str) {
  visit = Visit { arrived: Moment.epoch(), left: Moment.epoch(), ending: :checked_out }
  current.visits.insert(id, Private(owner, visit))
}

test "each visit is booked once" {
  times = each(0..3)
  broken = broken_rule("bo", current => {
    current.building.leave(signed_by("bo"), :walked_out)
    for i in 0..times { book_check_out(edit current, "new {i}", "bo") }
  })

  expect if times == 1 { broken == "" } else { broken.contains("booked once") }
}

test "only a member goes on the board, and only by their own hand" {
  expect broken_in_wood("ann", :manager, wood => wood.enter(signed_by("bo"))).contains("own hand")
  expect broken_in_wood("bo", :waiting, wood => wood.enter(signed_by("bo"))).contains("own hand")
}

test "a member can't take someone else off the board" {
  expect broken_in_wood("bo", :manager, wood => wood.leave(signed_by("ann"), :by_manager)) == ""
  expect broken_in_wood(each("bo", ""), wood => wood.leave(signed_by("ann"), :by_manager))
    .contains("off the board")
}

// Ends the day as it should be, apart from this further edit.
fn broken_by_ending(make_edit: fn(edit State)) -> Text {
  broken_rule("", :waiting, closing_time, current => {
    var tx = saved_state.fake_tx("", closing_time)
    days.end(edit current, edit tx, today)
    make_edit(edit current)
  })
}

test "a day that's over doesn't let just any change take someone off the board" {
  takes_ann_off = broken_rule(each("bo", ""), now: closing_time, current => {
    _ = current.areas.update("wood", wood => wood.leave(signed_by("ann"), :by_manager))
  })

  expect takes_ann_off.contains("off the board")
}

test "the end of the day can't take off someone who is still working" {
  expect broken_by_ending(_ => {}) == ""
  expect broken_by_ending(
    current => current.building.leave(signed_by(each("owl", "sweeper")), :by_manager)
  ).contains("off the board")
}

fn broken_by_ending_at_once(is_cut_short: Bool) -> Text {
  broken_rule("bo", :manager, closing_time - 1h, current => {
    _ = current.open_days.update(today, day => {
      (day.ends, day.is_cut_short) = (closing_time - 1h, is_cut_short)
    })
  })
}

test "a day is saved as cut short exactly when new hours end it at once" {
  expect broken_by_ending_at_once(is_cut_short: true) == ""
  expect broken_by_ending_at_once(is_cut_short: false).contains("new hours")
  expect broken_rule("bo", :manager, current => {
    _ = current.open_days.update(today, day => { day.is_cut_short = true })
  }).contains("new hours")
}

test "a day that's cut short takes nobody out of an area, however idle they are" {
  var before = sample_state()
  _ = before.open_days.update(today, day => { day.is_cut_short = true })
  takes_ann_out = each(false, true)
  broken = broken_from(before, "", :waiting, closing_time, current => {
    var tx = saved_state.fake_tx("", closing_time)
    days.end(edit current, edit tx, today)
    if takes_ann_out {
      _ = current.areas.update("wood", wood => wood.leave(signed_by("ann"), :by_manager))
    }
  })

  expect if takes_ann_out { broken.contains("new hours") } else { broken == "" }
}

test "the end of the day can't take an area from someone who is still in" {
  takes_kiln = broken_by_ending(current => {
    _ = current.areas.update("kiln", kiln => { kiln.last_out = none })
  })

  expect takes_kiln.contains("stays recorded")
}

test "a day that ends gets exactly one report, and there are no others" {
  extra = sample_state().nights.get("1") else panic("it's in the sample")
  expect broken_by_ending(current => current.nights.insert("2", extra)).contains("one report")
  expect broken_rule("bo", :manager, current => current.nights.insert("2", extra))
    .contains("one report")
  expect broken_rule("bo", :manager, closing_time, current => current.open_days.remove(today))
    .contains("one report")
  expect broken_rule("bo", :manager, closing_time, put_off_the_end).contains("one report")
}

fn put_off_the_end(edit current: State) {
  _ = current.open_days.update(today, day => { day.ends += 1h })
}

test "a day stays open until it's reported" {
  expect broken_rule("bo", :manager, put_off_the_end) == ""
  expect broken_rule("bo", put_off_the_end).contains("stays open")
  expect broken_rule("bo", :manager, current => current.open_days.remove(today))
    .contains("stays open")
  expect broken_by_ending(current => current.open_days.remove(today)).contains("a day is open")
}

test "the time of each person's latest entry is kept" {
  expect broken_rule("bo", :manager, current => current.last_entered.remove("owl"))
    .contains("latest entry")
  expect broken_rule("di", current => current.building.enter(signed_by("di")))
    .contains("latest entry")
}

test "the time of each person's latest act is kept" {
  expect broken_rule("bo", :manager, current => current.last_active.remove("sweeper"))
    .contains("latest act")
  acts_unnoticed = broken_rule("ann", now: Moment.epoch() + 1m, current => {
    _ = current.areas.update("wood", wood => {
      if each(true, false) {
        wood.leave(signed_by("ann"), :walked_out)
      } else {
        wood.chores[0].status = :due
      }
    })
  })

  expect acts_unnoticed.contains("latest act")
}

test "the last one out stays recorded until someone enters" {
  erases = broken_rule("bo", :manager, each(Moment.epoch(), closing_time), current => {
    _ = current.areas.update("metal", metal => { metal.last_out = none })
  })

  expect erases.contains("stays recorded")
  expect broken_rule("ann", current => {
    _ = current.areas.update("metal", metal => metal.enter(signed_by("ann")))
  }) == ""
}

fn asked_by(asker: Str, now: Moment) -> Question { Question { asked: Mark { by: asker, at: now } } }

// Bo asked Ann at the start. Returns the rule that stops this edit, this long afterwards.
fn broken_after_asking(
  caller: Str,
  age: Duration,
  answered: Moment? = none,
  make_edit: fn(edit State, Moment),
) -> Text {
  var before = sample_state()
  before.questions.put("ann", Question { asked: signed_by("bo"), answered })
  now = Moment.epoch() + age
  broken_from(before, caller, :member, now, current => make_edit(edit current, now))
}

fn broken_by_asking(asker: Str, person: Str, age: Duration, answered: Moment? = none) -> Text {
  broken_after_asking(asker, age, answered, (current, now) => {
    current.questions.put(person, asked_by(asker, now))
  })
}

test "a question is only asked when it may be" {
  expect broken_by_asking("bo", "owl", 1m) == ""
  expect broken_by_asking("bo", each("bo", "cy"), 1m).contains("only asked")
  expect broken_by_asking("cy", "owl", 1m).contains("only asked")
  expect broken_by_asking("owl", "ann", 30m) == ""
  expect broken_by_asking("owl", "ann", 30m - 1ms).contains("only asked")
  expect broken_by_asking("owl", "ann", 10m, Moment.epoch()) == ""
  expect broken_by_asking("owl", "ann", 10m - 1ms, Moment.epoch()).contains("only asked")
}

test "a question isn't backdated, dropped, or asked or answered in another's name" {
  for forged in [asked_by("bo", Moment.epoch()), asked_by("ann", Moment.epoch() + 5m)] {
    expect broken_after_asking("bo", 5m, (current, _) => current.questions.put("owl", forged))
      .contains("only asked")
  }

  expect broken_after_asking("bo", 1m, (current, _) => current.questions.remove("ann"))
    .contains("only asked")
  expect broken_after_asking("ann", 1m, answer_for_ann) == ""
  expect broken_after_asking("bo", 1m, answer_for_ann).contains("only answered")
  expect broken_after_asking("ann", 1m, Moment.epoch(), answer_for_ann).contains("only answered")
}

fn answer_for_ann(edit current: State, now: Moment) {
  current.questions.put("ann", Question { asked: signed_by("bo"), answered: now })
}

test "whoever uses the board is left with no open question" {
  expect broken_after_asking("ann", 1m, (current, now) => current.last_active.put("ann", now))
    .contains("no open question")
  expect broken_by_asking("ann", "bo", 1m).contains("no open question")
}

// This makes no check of the question.
fn take_ann_off_by_hand(edit current: State, taker: Mark) {
  gone = Mark { by: "ann", at: taker.at }
  current.building.leave(gone, :went_home)
  _ = current.areas.update("wood", wood => wood.leave(gone, :went_home))
  visit = Visit { arrived: Moment.epoch(), left: none, ending: :taken_off, taken_off_by: taker.by }
  current.visits.insert("2", Private("ann", visit))
  current.departures.insert("2", Departure { gone, taken_off_by: taker.by, areas: ["Wood shop"] })
  current.taken_off.put("ann", taker)
  current.last_active.put(taker.by, taker.at)
}

fn broken_by_taking_off(taker: Str, age: Duration, answered: Moment? = none) -> Text {
  broken_after_asking(taker, age, answered, (current, now) => {
    take_ann_off_by_hand(edit current, Mark { by: taker, at: now })
  })
}

test "a member only takes someone off while checked in, on a question that's gone unanswered" {
  expect broken_by_taking_off(each("bo", "owl"), each(5m, 30m - 1ms)) == ""
  expect broken_by_taking_off("bo", each(5m - 1ms, 30m)).contains("off the board")
  expect broken_by_taking_off("cy", 5m).contains("off the board")
  expect broken_by_taking_off("bo", 5m, Moment.epoch()).contains("off the board")
}

// Bo rightly takes Ann off when her tick is this old, and then makes this further edit.
fn broken_after_taking_off(age: Duration = 1h, make_edit: fn(edit State)) -> Text {
  var before = sample_state()
  taker = Mark { by: "bo", at: Moment.epoch() + age }
  before.questions.put("ann", asked_by("bo", taker.at - 5m))
  broken_from(before, "bo", :member, taker.at, current => {
    take_ann_off_by_hand(edit current, taker)
    make_edit(edit current)
  })
}

test "taking someone off makes their old ticks due, and does nothing else to their chores" {
  expect broken_after_taking_off(_ => {}) == ""
  leaves_tick = broken_after_taking_off(current => {
    _ = current.areas.update("wood", wood => { wood.chores[0].status = :done(signed_by("ann")) })
  })

  expect leaves_tick.contains("hour-old tick")
  undoes_fresh_tick = broken_after_asking("bo", 5m, (current, now) => {
    take_ann_off_by_hand(edit current, Mark { by: "bo", at: now })
    _ = current.areas.update("wood", wood => { wood.chores[0].status = :due })
  })

  expect undoes_fresh_tick.contains("unticks")
}

// Bo, a manager who is checked in, checks Ann out when her tick is an hour old, and she may have
// an unanswered question too. He unticks the first chore of this area, if one is named.
fn broken_by_checking_ann_out(ending: Ending, unticked_in: Str) -> Text {
  var before = sample_state()
  now = Moment.epoch() + 1h
  if each(true, false) { before.questions.put("ann", asked_by("bo", now - 5m)) }
  broken_from(before, "bo", :manager, now, current => {
    current.building.leave(signed_by("ann"), :by_manager)
    _ = current.areas.update("wood", wood => wood.leave(signed_by("ann"), :by_manager))
    _ = current.areas.update(unticked_in, area => { area.chores[0].status = :due })
    visit = Visit { arrived: Moment.epoch(), left: none, ending }
    current.visits.insert("2", Private("ann", visit))
    current.last_active.put("bo", now)
  })
}

test "a manager's check-out of someone leaves their ticks standing" {
  expect broken_by_checking_ann_out(:by_manager, unticked_in: "") == ""
  expect broken_by_checking_ann_out(:by_manager, unticked_in: "yard").contains("changes no chore")
}

test "another's old ticks only fall due when they're taken off on a question" {
  ending = each(Ending.by_manager, Ending.forgot, Ending.checked_out)
  expect broken_by_checking_ann_out(ending, unticked_in: "wood").contains("unticks")
}

test "someone who is taken off is told who did it, and so is the book" {
  expect broken_after_taking_off(current => current.taken_off.remove("ann"))
    .contains("off the board")
  expect broken_after_taking_off(current => current.taken_off.put("cy", signed_by("bo")))
    .contains("is told")
  visit = Visit { arrived: Moment.epoch(), left: none, ending: :taken_off, taken_off_by: "bo" }
  for forged in [
    Visit { ..visit, taken_off_by: "owl" },
    Visit { ..visit, left: Moment.epoch() },
    Visit { ..visit, ending: :said_gone, taken_off_by: none },
  ] {
    expect broken_after_taking_off(5m, current => current.visits.put("2", Private("ann", forged)))
      .contains("how it ended")
  }
}

test "whoever is taken off stays listed for the day's report" {
  expect broken_after_taking_off(current => current.departures.clear()).contains("stays listed")
  var before = sample_state()
  before.departures.insert("2", Departure { gone: signed_by("cy"), taken_off_by: none, areas: [] })
  expect broken_from(before, "bo", :manager, Moment.epoch(), current => current.departures.clear())
    .contains("stays listed")
}

test "someone who says that they've gone isn't recorded as last" {
  is_recorded = each(true, false)
  broken = broken_rule("ann", current => {
    current.building.leave(signed_by("ann"), :by_manager)
    _ = current.areas.update("wood", wood => if is_recorded {
      wood.leave(signed_by("ann"), :walked_out)
    } else {
      wood.leave(signed_by("ann"), :by_manager)
    })

    visit = Visit { arrived: Moment.epoch(), left: none, ending: :said_gone }
    current.visits.insert("2", Private("ann", visit))
    current.departures.insert("2", Departure {
      gone: signed_by("ann"),
      taken_off_by: none,
      areas: [],
    })
  })

  expect if is_recorded { broken.contains("they'd gone") } else { broken == "" }
}

test "only a manager sets up the workshop" {
  expect broken_in_wood("bo", :manager, wood => wood.chores.reverse()) == ""
  expect broken_in_wood("ann", wood => wood.chores.clear()).contains("sets up")
  expect broken_in_wood("ann", wood => { wood.name = "Ann's" }).contains("sets up")
  expect broken_in_wood("ann", wood => { wood.chores[1].details.title = "Relax" })
    .contains("sets up")
  expect broken_rule("ann", current => { current.schedule.end_hour = 0 }).contains("sets up")
  expect broken_rule("ann", current => current.areas.put("new", nowhere)).contains("sets up")
}

test "an area isn't removed while it's in use" {
  expect broken_rule("bo", :manager, current => current.areas.remove("wood")).contains("in use")
}

test "nobody is in an area without being checked in" {
  expect broken_in_wood("cy", wood => wood.enter(signed_by("cy"))).contains("checked in")
  leaves_only_building = broken_rule("ann", current => {
    current.building.leave(signed_by("ann"), :walked_out)
    book_check_out(edit current, "2", "ann")
  })

  expect leaves_only_building.contains("checked in")
}

// No change can get here without breaking another rule first, but a start may find it saved.
test "no tick stands in an area that another is using" {
  var saved = sample_state(), tx = saved_state.fake_tx("", Moment.epoch())
  _ = saved.areas.update("wood", wood => { wood.users["bo"] = Moment.epoch() })
  saved_state.run_rules(saved, saved, edit tx)
  expect tx.broken_rule is some(rule) and "{rule.text()}".contains("no tick stands")
}

test "the past is never changed" {
  expect broken_rule("ann", :manager, current => current.visits.remove("1")).contains("the past")
  expect broken_rule("ann", :manager, current => current.nights.remove("1")).contains("the past")
}
