// "Still here?", as one person on the board asks it of another.
import ./chore { Mark }

pub data Question { asked: Mark, answered: Moment? = none }

const question_lasts = 30m
const time_to_answer = 5m

// So that someone who is working isn't pestered.
const peace_after_answer = 10m

// It also ends if its person leaves the board, which `questions.open_for` allows for.
pub fn Question.is_open(self, now: Moment) -> Bool {
  @answered is none and now < @asked.at + question_lasts
}

// An open question then lets its person be taken off, and an answered one lets them be asked again.
pub fn Question.wait_ends(self) -> Moment {
  if @answered is some(at) { at + peace_after_answer } else { @asked.at + time_to_answer }
}

// Rounded up, so it's only 0 once the wait is over.
pub fn Question.minutes_to_wait(self, now: Moment) -> Int {
  max(0, (@wait_ends() - now).micros().ceil_div(60_000_000))
}
