// A part of the workshop, with the people who are using it and its closing chores. They're one
// value because the brief's rules tie them together.
import calls
import ./chore { Chore, Mark, Remark }

pub type AreaName = Text
  where not it.is_blank() and it.char_count() <= 40, "Enter a name of up to 40 characters."

pub data Area {
  name: AreaName,
  chores: List<Chore> = [],
  users: Map<Text, Moment> = Map(),  // When each of them came in, by account id.
  last_out: Mark? = none,

  // This goes up whenever someone enters, which tells a tick from an earlier round apart.
  round: Int = 0,
} where users.is_empty() or last_out is none

pub fn Area.is_used_by_other_than(self, person: Str) -> Bool {
  claim result == (any id, _ in @users { id != person })

  @users.any((id, _) => id != person)
}

// Someone who works on for this long may well have switched things back on.
const tick_lasts = 1h

fn Area.has_lapsed(self, chore: Chore, person: Str, now: Moment) -> Bool {
  @users.has(person)
    and chore.status is :done(mark)
    and mark.by == person
    and mark.at + tick_lasts <= now
}

// Their own hour-old ticks are due to someone who is still using it. Everyone else goes on seeing
// those ticks until they leave, since they may have closed up and gone home.
pub fn Area.as_seen_by(self, person: Str, now: Moment) -> Area {
  claim identical(result, Area { ..self, chores: result.chores })
  claim result.chores.size == @chores.size
  claim every i, chore in @chores {
    is_old = chore.status is :done(mark) and mark.by == person and mark.at + 1h <= now
    result.chores[i]
      == if is_old and @users.has(person) { Chore { ..chore, status: :due } } else { chore }
  }

  chores = @chores.map(chore => if @has_lapsed(chore, person, now) {
    Chore { ..chore, status: :due }
  } else {
    chore
  })

  Area { ..self, chores }
}

fn Area.is_done_for(self, chore: Chore, mark: Mark) -> Bool {
  chore.is_done() and not @has_lapsed(chore, mark.by, mark.at)
}

// Entering twice is the same as entering once, so a second tap undoes no ticks.
pub fn Area.enter(edit self, mark: Mark) {
  claim @users.has(mark.by)
  claim if not (old @users).has(mark.by) {
    every chore in @chores { chore.status is :due }
  }

  if @users.has(mark.by) { return }
  @last_out = none
  @users[mark.by] = mark.at
  @round = @round +% 1
  @chores = @chores.map(chore => chore.due_again())
}

// The ways in which one person leaves, and the only two things that differ between them. Unless
// they walked out, nobody knows when they went, so they aren't recorded as last.
pub table Exit | makes_old_ticks_due: Bool | may_be_last: Bool {
  walked_out   | true                      | true   // They finish there, or check out.
  went_home    | true                      | false  // They say so, or are taken off on a question.
  by_manager   | false                     | false  // A manager checks them out, or disables them.
}

pub fn Area.leave(edit self, gone: Mark, exit: Exit) {
  spec was_alone = every id: Text { (old @users).has(id) == (id == gone.by) }
  claim every id: Text { @users.has(id) == ((old @users).has(id) and id != gone.by) }
  claim if was_alone and exit is :walked_out {
    @last_out == gone
  } else {
    @last_out == old @last_out
  }

  claim if exit is :by_manager {
    @chores == old @chores
  } else {
    @chores == (old self).as_seen_by(gone.by, gone.at).chores
  }

  if not @users.has(gone.by) { return }
  if exit.makes_old_ticks_due { @chores = @as_seen_by(gone.by, gone.at).chores }
  @users.swap_remove(gone.by)
  if exit.may_be_last and @users.is_empty() { @last_out = gone }
}

pub fn Area.left_by(self, gone: Mark, exit: Exit) -> Area {
  var after = copy self
  after.leave(gone, exit)
  after
}

// Yesterday's last one out no longer answers for it, unless they're staying on in the building.
pub fn Area.next_morning(take self, building: Area, forgotten: [Text]) -> Area {
  claim every id: Text {
    result.users.has(id) == (@users.has(id) and not forgotten.has(id))
  }

  is_staying =
    @last_out is some(mark) and building.users.has(mark.by) and not forgotten.has(mark.by)
  Area {
    ..self,
    users: @users.filter((id, _) => not forgotten.has(id)),
    last_out: if is_staying { @last_out } else { none },
  }
}

// Whichever of the last two people leaves second is the last one out, and the other never is.
pub proof fn one_of_two_is_last(area: Area, first: Mark, second: Mark) {
  require first.by != second.by
  require every id: Text { area.users.has(id) == (id == first.by or id == second.by) }
  claim area.left_by(first, :walked_out).last_out is none
  claim area.left_by(first, :walked_out).left_by(second, :walked_out).last_out == second

  prove area.users.has(second.by)
}

pub fn Area.position_of(self, chore_id: Str) -> Size {
  claim if succeeds { result < @chores.size and @chores[result].id == chore_id }

  @chores.find_where(chore => chore.id == chore_id)
    else fail calls.not_found("That chore has been taken off the list.")
}

// `round` is the one that the person's screen showed. If it's done already, whoever did it keeps
// the credit.
pub fn Area.tick(edit self, chore_id: Str, round: Int, mark: Mark) {
  // This says exactly when a tick is accepted, since refusing them all would break no other rule.
  claim succeeds
    == (round == old @round
      and (every id, _ in old @users { id == mark.by })
      and (any chore in old @chores { chore.id == chore_id }))
  claim if succeeds {
    any chore in @chores { chore.id == chore_id and chore.status is :done(_) }
  }

  claim @chores.size == (old @chores).size
  claim every i in 0..@chores.size {
    @chores[i] == (old @chores)[i]
      or (@chores[i].id == chore_id
        and @chores[i] == Chore { ..(old @chores)[i], status: :done(mark) })
  }

  @check_can_close(mark.by, round)
  position = @position_of(chore_id)
  if not @is_done_for(@chores[position], mark) { @chores[position].status = :done(mark) }
}

pub fn Area.untick(edit self, chore_id: Str, round: Int, person: Str) {
  claim @chores.size == (old @chores).size
  claim every i in 0..@chores.size {
    @chores[i] == (old @chores)[i]
      or (@chores[i].id == chore_id and @chores[i] == Chore { ..(old @chores)[i], status: :due })
  }

  @check_can_close(person, round)
  position = @position_of(chore_id)
  if @chores[position].is_done() { @chores[position].status = :due }
}

pub fn Area.pass_on(edit self, chore_id: Str, round: Int, mark: Mark, note: Remark) {
  @check_can_close(mark.by, round)
  position = @position_of(chore_id)
  if @is_done_for(@chores[position], mark) { fail calls.invalid("That chore has just been done.") }
  @chores[position].pass_on(mark, note)
}

fn Area.check_can_close(self, person: Str, round: Int) {
  if @is_used_by_other_than(person) {
    fail calls.forbidden("Someone else is using “{@name}”, so it can't be closed yet.")
  }

  if round != @round {
    fail calls.invalid("Someone has been in “{@name}” since you looked. Check it again.")
  }
}
