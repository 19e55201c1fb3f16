// Phrases that several screens use.
import locale

// Markup can't read the clock, so this does, for a board that's left open overnight.
var now = Clock.now()

task keep_time {
  loop {
    await sleep(1m)
    @now = Clock.now()
  }
}

// As in "3:04 PM", with the day in front unless that's today.
pub view When(at: Moment) {
  if locale.local_date(at) != locale.local_date(@now) {
    "{locale.moment_date(at, style: :month_and_day)}, "
  }
  {locale.moment_time(at)}
}

pub fn chores(count: Int) -> Text { count.with_noun("chore", "chores") }

// As in "Ann is" or "Ann and Bo are".
pub fn who_is(names: [Text]) -> Text {
  "{locale.list(names)} {if names.size == 1 { "is" } else { "are" }}"
}
