// The rules that every change to the saved data has to follow. The details are in area_rules.stet,
// day_rules.stet and question_rules.stet, and rules.tests breaks each rule on purpose.
//
// Each is checked as the server runs, and the `proved require` below it makes `stet prove` show
// that no mutation or job can break it. Throughout, `now` is the time of the change.
part of state

pub State is saved_state.Stored {
  keeps_members = true
  keeps_jobs = true
  staff_role = Role.manager.rank()  // The lowest rank for an export that takes `Staff`.

  // This runs after every change, whichever mutation, job or sign-up made it. If a rule is broken,
  // nothing is saved.
  fn rules(before: State, after: State, edit tx: Tx) {
    // A new field won't compile until it's listed here, as a reminder to give it rules.
    State {
      names: _,
      building: _,
      areas: _,
      last_entered: _,
      last_active: _,
      questions: _,
      taken_off: _,
      departures: _,
      visits: _,
      nights: _,
      last_reported: _,
      schedule: _,
      open_days: _,
    } = after

    ends_day = day_rules.ends_day(before, after, tx.now)
    check_names(before, after, edit tx)
    check_chores(before, after, edit tx)
    check_coming_and_going(before, after, edit tx)
    check_removals(before, after, edit tx, ends_day)
    check_questions(before, after, edit tx)
    check_setup(before, after, edit tx)
    check_visits(before, after, edit tx, ends_day)
    check_days(before, after, edit tx, ends_day)

    // Each change keeps the State valid by itself, without the guards in `invariants`.
    if not tx.skips_proof {
      proved require if before.is_valid() { after.is_valid() }
      proved require if before.has_valid_ticks() { after.has_valid_ticks() }
    }
  }

  // A release also runs this on the rows that it starts with, which is where that proof begins.
  fn invariants(_before: State, after: State, edit checks: saved_state.Checks) {
    checks.guard_rule("nobody is in an area without being checked in", after.are_users_checked_in())
    checks.guard_rule("a day is open whenever someone is in", after.has_day_if_in_use())
    checks.guard_rule(
      "no tick stands in an area that another is using",
      after.has_ticks_only_if_free(),
    )
  }
}

// ## The rules, by subject

fn check_names(before: State, after: State, edit tx: Tx) {
  only_own_name = after.names.all_changes(before.names, (id, _, _) => id == tx.user_id)
  kept_names = tx.keeps_rule(
    "only a manager can set someone else's name",
    only_own_name or roles.is_manager(tx.role),
  )
  proved require kept_names
}

fn check_chores(before: State, after: State, edit tx: Tx) {
  (caller, is_member) = (copy tx.user_id, roles.is_member(tx.role))

  kept_due_again = tx.keeps_rule(
    "entering an area makes its finished chores due again",
    in_every_area(before, after, caller, area_rules.entering_makes_chores_due),
  )
  proved require kept_due_again

  kept_rounds = tx.keeps_rule(
    "each entry starts a new round, and nothing else does",
    in_every_kept_area(before, after, caller, area_rules.each_entry_starts_a_round),
  )
  proved require kept_rounds

  kept_no_old_tick = tx.keeps_rule(
    "nobody leaves an area with an hour-old tick of theirs standing in it",
    leaves_no_old_tick(before, after, caller, tx.now)
      and in_every_new_visit(before, after, (owner, visit) => {
        visit.ending is not :taken_off or leaves_no_old_tick(before, after, owner, tx.now)
      }),
  )
  proved require kept_no_old_tick

  kept_closing = tx.keeps_rule(
    "nobody ticks or passes on a chore in an area that someone else is using, or in another's name",
    in_every_area(before, after, caller, area_rules.is_only_closed_when_free),
  )
  proved require kept_closing

  takes_off = books_visit(before, after, :taken_off)
  is_left_alone = in_every_area(
    before,
    after,
    caller,
    (was, area, _) => area_rules.is_left_alone_while_in_use(was, area, caller)
      or (takes_off and area_rules.only_old_ticks_lapse(was, area, tx.now)),
  )

  // `keeps_rule` would ask for a proof from any saved data at all. This only holds of data that has
  // valid ticks, so it's a `guard_rule` with a proof that says so.
  tx.guard_rule(
    "nobody unticks a chore or changes its notes in an area that someone else is using",
    is_left_alone,
  )
  if not tx.skips_proof {
    proved require if before.has_valid_ticks() { is_left_alone }
  }

  kept_ticks_standing = tx.keeps_rule(
    "a manager's check-out of someone changes no chore",
    not books_visit(before, after, :by_manager)
      or in_every_area(before, after, caller, area_rules.has_same_chores),
  )
  proved require kept_ticks_standing

  kept_notes = tx.keeps_rule(
    "nobody writes or removes another's note",
    in_every_area(before, after, caller, area_rules.keeps_others_notes),
  )
  proved require kept_notes

  kept_members_only = tx.keeps_rule(
    "only a member works on chores",
    is_member or in_every_area(before, after, caller, area_rules.nobody_works_on_chores),
  )
  proved require kept_members_only

  kept_others_ticks = tx.keeps_rule(
    "someone who is checked out never undoes another's tick",
    before.building.users.has(caller)
      or in_every_area(before, after, caller, area_rules.keeps_others_ticks),
  )
  proved require kept_others_ticks
}

fn check_coming_and_going(before: State, after: State, edit tx: Tx) {
  (caller, is_member) = (copy tx.user_id, roles.is_member(tx.role))

  says_gone = books_visit(before, after, :said_gone)
  kept_recorded = tx.keeps_rule(
    "whoever leaves an area empty is recorded as last, but not if they say that they'd gone",
    if says_gone {
      in_every_area(before, after, caller, (was, area, _) => area.last_out == was.last_out)
    } else {
      in_every_area(before, after, caller, area_rules.last_out_is_recorded)
    },
  )
  proved require kept_recorded

  kept_alone = tx.keeps_rule(
    "nobody else is recorded as last",
    in_every_area(before, after, caller, area_rules.last_out_was_alone),
  )
  proved require kept_alone

  kept_entering = tx.keeps_rule(
    "only a member goes on the board, and only by their own hand",
    in_every_area(before, after, caller, area_rules.only_caller_enters)
      and (is_member or in_every_area(before, after, caller, area_rules.nobody_enters)),
  )
  proved require kept_entering

  kept_entry_time = tx.keeps_rule(
    "the time of each person's latest entry is kept",
    after.last_entered.all_changes(
      before.last_entered,
      (id, _, time) => id == caller and time == tx.now,
    )
      and (after.last_entered.get(caller) == tx.now
        or in_every_area(before, after, caller, area_rules.nobody_enters)),
  )
  proved require kept_entry_time

  kept_active_time = tx.keeps_rule(
    "the time of each person's latest act is kept",
    after.last_active.all_changes(
      before.last_active,
      (id, _, time) => id == caller and time == tx.now,
    )
      and (after.last_active.get(caller) == tx.now
        or not after.building.users.has(caller)
        or in_every_area(before, after, caller, area_rules.caller_does_nothing)),
  )
  proved require kept_active_time
}

// What may take someone else off the board, or end their record as the last one out.
fn check_removals(before: State, after: State, edit tx: Tx, ends_day: Bool) {
  (caller, is_member) = (copy tx.user_id, roles.is_member(tx.role))
  signed = Mark { by: caller, at: tx.now }

  only_idle_leave = in_every_area(
    before,
    after,
    caller,
    (was, area, _) => day_rules.only_idle_leave(before, was, area, tx.now),
  )
  only_silent_leave = in_every_area(
    before,
    after,
    caller,
    (was, area, _) => question_rules.only_silent_leave(before, after, was, area, signed),
  )
  kept_leaving = tx.keeps_rule(
    "nobody is taken off the board but by a manager, the day's end or on an unanswered question",
    roles.is_manager(tx.role)
      or (ends_day and only_idle_leave)
      or (is_member and only_silent_leave)
      or in_every_area(before, after, caller, area_rules.only_caller_leaves),
  )
  proved require kept_leaving

  kept_cut_short = tx.keeps_rule(
    "a day that ends at once because of new hours takes nobody off the board",
    day_rules.says_if_cut_short(before, after, tx.now)
      and (not (ends_day and day_rules.is_cut_short(before))
        or in_every_area(before, after, caller, area_rules.nobody_leaves)),
  )
  proved require kept_cut_short

  keeps_owners = in_every_kept_area(
    before,
    after,
    caller,
    (was, area, _) => day_rules.keeps_owner_who_is_in(after.building, was, area),
  )
  kept_last_out = tx.keeps_rule(
    "the last one out stays recorded until someone enters, or a day ends after they've gone",
    (ends_day and keeps_owners)
      or in_every_kept_area(before, after, caller, area_rules.last_out_stays),
  )
  proved require kept_last_out
}

fn check_questions(before: State, after: State, edit tx: Tx) {
  (caller, is_member) = (copy tx.user_id, roles.is_member(tx.role))
  signed = Mark { by: caller, at: tx.now }

  kept_questions = tx.keeps_rule(
    "a question is only asked when it may be, and only answered by its own person",
    after.questions.all_changes(
      before.questions,
      (id, _, question) => is_member
        and question_rules.is_fair_change(before, id, question, signed),
    ),
  )
  proved require kept_questions

  does_nothing = after.last_active.get(caller) == before.last_active.get(caller)
    and after.questions.all_changes(before.questions, (_, _, _) => false)
    and after.taken_off.all_changes(before.taken_off, (_, _, _) => false)
    and in_every_area(before, after, caller, area_rules.caller_does_nothing)
  kept_answering = tx.keeps_rule(
    "whoever uses the board is left with no open question",
    does_nothing or not question_rules.has_open_question(after, caller, tx.now),
  )
  proved require kept_answering

  kept_notice = tx.keeps_rule(
    "someone who is taken off is told who did it, until they next check in",
    after.taken_off.all_changes(before.taken_off, (id, _, taker) => if taker is none {
      after.building.users.has(id)
    } else {
      taker == signed and before.building.users.has(id) and not after.building.users.has(id)
    }),
  )
  proved require kept_notice
}

fn check_setup(before: State, after: State, edit tx: Tx) {
  caller = copy tx.user_id

  same_areas = after.areas.all_changes(
    before.areas,
    (_, old_row, new_row) => old_row is not none and new_row is not none,
  )
  kept_setup = tx.keeps_rule(
    "only a manager sets up the workshop",
    roles.is_manager(tx.role)
      or (same_areas
        and after.schedule == before.schedule
        and in_every_area(before, after, caller, area_rules.has_same_setup)),
  )
  proved require kept_setup

  kept_in_use = tx.keeps_rule(
    "an area isn't removed while it's in use",
    after.areas.all_changes(
      before.areas,
      (_, old_row, new_row) => new_row is not none or (old_row else nowhere).users.is_empty(),
    ),
  )
  proved require kept_in_use
}

fn check_visits(before: State, after: State, edit tx: Tx, ends_day: Bool) {
  signed = Mark { by: tx.user_id, at: tx.now }

  kept_past = tx.keeps_rule(
    "the past is never changed",
    after.visits.all_old_rows(before.visits, _ => false)
      and after.nights.all_old_rows(before.nights, _ => false),
  )
  proved require kept_past

  kept_visits = tx.keeps_rule(
    "a visit is booked as it ends, and only says “last out” of whoever is recorded as last",
    after.visits.all_changes(
      before.visits,
      (_, _, new_row) => new_row is some(stored)
        and matches_board(stored, before.building, after.building),
    ),
  )
  proved require kept_visits

  booked = after.visits.size() - before.visits.size()
  gone = max(0, before.building.users.size - after.building.users.size)
  is_booked_once = booked == gone and area_rules.is_one_way(before.building, after.building)

  // At the end of a day, when several may go at once, this is checked but not proved. So it's a
  // `guard_rule`, with a proof for every other change.
  tx.guard_rule("each visit is booked once", is_booked_once)
  if not tx.skips_proof {
    proved require ends_day or (is_booked_once and gone <= 1)
  }

  kept_endings = tx.keeps_rule(
    "a visit only says “taken off” or “gone home” if that's how it ended",
    in_every_new_visit(
      before,
      after,
      (owner, visit) => question_rules.is_true_ending(before, owner, visit, signed),
    ),
  )
  proved require kept_endings

  kept_departures = tx.keeps_rule(
    "whoever is taken off or says that they've gone stays listed for the day's report",
    after.visits.all_changes(
      before.visits,
      (id, _, new_row) => new_row is some(stored)
        and is_listed(stored, after.departures.get(id), tx.now),
    ) and (ends_day or after.departures.all_old_rows(before.departures, _ => false)),
  )
  proved require kept_departures
}

fn check_days(before: State, after: State, edit tx: Tx, ends_day: Bool) {
  kept_one_report = tx.keeps_rule(
    "a day that ends gets exactly one report, and there are no others",
    after.nights.size() - before.nights.size() == if ends_day { 1 } else { 0 },
  )
  proved require kept_one_report

  kept_day = tx.keeps_rule(
    "a day stays open until it's reported",
    ends_day or day_rules.keeps_day_open(before, after, tx.now, roles.is_manager(tx.role)),
  )
  proved require kept_day
}

// ## What every saved State has to satisfy

// Nobody is in an area without being checked in, or checked in on a day that won't be reported.
pub spec fn State.is_valid(self) -> Bool {
  @has_day_if_in_use() and every id: Text {
    every person: Text {
      if @is_using(id, person) { @building.users.has(person) }
    }
  }
}

// No tick stands in an area that another is using, so one never lapses around someone else.
pub spec fn State.has_valid_ticks(self) -> Bool {
  area_rules.has_ticks_only_if_free(@building) and every id: Text {
    if @areas.row(id) is some(area) { area_rules.has_ticks_only_if_free(area) }
  }
}

pub spec fn State.is_using(self, id: Str, person: Str) -> Bool {
  @areas.row(id) is some(area) and area.users.has(person)
}

fn State.has_day_if_in_use(self) -> Bool { @building.users.is_empty() or @open_days.has(today) }

fn State.are_users_checked_in(self) -> Bool {
  claim if result and @has_day_if_in_use() { @is_valid() }

  @areas.all().to_list().all(((_, area)) => area.users.all((id, _) => @building.users.has(id)))
}

fn State.has_ticks_only_if_free(self) -> Bool {
  claim if result { @has_valid_ticks() }

  @all_areas().all(((_, area)) => area_rules.has_ticks_only_if_free(area))
}

pub proof fn new_state_is_valid() { claim State {}.is_valid() and State {}.has_valid_ticks() }

// ## The terms that the rules use

// Whether a new visit agrees with what happened to the building. Only rules and claims may ask.
pub fn matches_board(stored: Private<Visit>, before: Area, after: Area) -> Bool {
  visit = stored.read(private_rows.read_as(stored.owner)) else return false
  before.users.has(stored.owner)
    and not after.users.has(stored.owner)
    and (visit.ending is :last_out) == (after.last_out?.by == stored.owner)
}

// Whether a new visit has the departure that its ending calls for.
fn is_listed(stored: Private<Visit>, departure: Departure?, now: Moment) -> Bool {
  visit = stored.read(private_rows.read_as(stored.owner)) else return false
  if visit.ending is not :said_gone | :taken_off { return true }
  departure is some(listed)
    and listed.gone == Mark { by: stored.owner, at: now }
    and listed.taken_off_by == visit.taken_off_by
}

// Whether `rule` allows each visit that this change books, given whose it is.
fn in_every_new_visit(before: State, after: State, rule: fn(Str, Visit) -> Bool) -> Bool {
  after.visits.all_changes(before.visits, (_, _, new_row) => {
    stored = new_row else return true
    visit = stored.read(private_rows.read_as(stored.owner)) else return true
    rule(stored.owner, visit)
  })
}

fn books_visit(before: State, after: State, ending: Ending) -> Bool {
  not in_every_new_visit(before, after, (_, visit) => visit.ending != ending)
}

fn leaves_no_old_tick(before: State, after: State, person: Str, now: Moment) -> Bool {
  in_every_area(
    before,
    after,
    person,
    (was, area, _) => area_rules.leaves_no_old_tick(was, area, person, now),
  )
}

// This stands in for an area before it's added, and after it's removed.
const nowhere = Area { name: "Nowhere" }

// Whether `rule` allows what happened to the building, and to each area that has changed.
fn in_every_area(
  before: State,
  after: State,
  caller: Str,
  rule: fn(Area, Area, Str) -> Bool,
) -> Bool {
  rule(before.building, after.building, caller)
    and after.areas.all_changes(
      before.areas,
      (_, old_row, new_row) => rule(old_row else nowhere, new_row else nowhere, caller),
    )
}

// The same, leaving out an area that's added or removed.
fn in_every_kept_area(
  before: State,
  after: State,
  caller: Str,
  rule: fn(Area, Area, Str) -> Bool,
) -> Bool {
  rule(before.building, after.building, caller)
    and after.areas.all_changes(before.areas, (_, old_row, new_row) => match (old_row, new_row) {
      (some(was), some(area)) => rule(was, area, caller)
      else => true
    })
}
