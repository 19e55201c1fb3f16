// The mail that tells someone that they've been asked, or taken off the board. It's queued in the
// change that causes it, so that change doesn't depend on its being sent.
import error
import json { Json }
import smtp
import tzdata
import server/backend { Tx }
import server/jobs
import server/mail
import ./account { name_of }
import ./account_mail
import ./chore { Mark }
import ./mail_settings { Mailer }
import ./questions
import ./state { database, State }

pub type News = asked | taken_off

data Letter { person: Text, news: News, by: Text, at: Moment }

Letter is Json { is_saved = true }

data Letters {}

Letters is jobs.Queue {
  name = "question_mail"
  Value = Letter
}

pub fn tell(edit tx: Tx, person: Str, news: News, mark: Mark) {
  Letters {}.add(edit tx, person, Letter { person, news, by: mark.by, at: mark.at })
}

// Sends them until the server stops. With no settings it drops them, or they'd pile up and all
// arrive on the day that mail is set up.
pub fn send_letters() {
  (mailer, site_url) = account_mail.read_settings() catch _ {
    return Letters {}.run_calls(database, :one_peer, _ => {})
  }

  Letters {}.run_calls(database, :one_peer, job => send(mailer, site_url, job))
}

// If this fails, it's called again later.
fn send(mailer: Mailer, site_url: Href, job: jobs.Job<Letter>) {
  (subject, text) = wording(database.state(), job.value, Clock.now()) else return
  reader = database.members().get(job.value.person) else return
  address = smtp.Address.parse_international(reader.name)
    else fail jobs.give_up(error.other("a member's address can't be mailed"))
  link: Href = "{site_url}/"
  message = smtp.Mail {
    sender: smtp.Mailbox { name: "", address: mailer.sender },
    to: [smtp.Mailbox { name: "", address }],
    subject,
    text: "{text}\n\n{link}\n",
  }

  with mail.Transport = mailer.relay {
    jobs.require_sent(mail.try_send(job.idempotency_key, message))
  }
}

// Returns its subject and its text, or none if it's about a question that has ended.
fn wording(db: State, letter: Letter, now: Moment) -> (Text, Text)? {
  name = name_of(db, letter.by)
  match letter.news {
    :asked => {
      if questions.open_for(db, letter.person, now)?.asked.at != letter.at { return none }
      warning =
        "After five minutes with no answer, someone who has looked for you can take you off it."
      (
        "Still here?",
        "{name} is asking whether you're still at the workshop. Please answer on the board. {warning}",
      )
    }
    :taken_off => {
      when = local_time(db.schedule.zone_name, letter.at)
      advice = "If you're still there, check in again, since others may be switching things off."
      (
        "You've been taken off the board",
        "{name} took you off the workshop's board at {when}. {advice}",
      )
    }
  }
}

// As in "9:05 PM on 2027-03-01 (UTC)".
fn local_time(zone_name: Str, at: Moment) -> Text {
  local = (tzdata.load(zone_name) else panic("a zone is checked before it's saved")).to_local(at)
  (hour, minute) = (Int(local.time.hour), Int(local.time.minute))
  half = if hour < 12 { "AM" } else { "PM" }
  "{(hour + 11) % 12 + 1}:{minute.zero_pad(2)} {half} on {local.date} ({zone_name})"
}
