import server/scenarios { Checkpoint, checkpoint, kill, set_peer, start, wait }
import ./departures
import ./helpers { change_name, Evening, take_ann_off, who_is_in }
import ./main { play }
import ./presence

with scenarios

fn mail_to(name: Str, since: Checkpoint) -> List<Text> {
  wait(2s)
  since.outgoing_calls("MAIL {name}@example.com").map(call => copy call.body)
}

expect local_time("UTC", Moment.epoch() + 5m) == "12:05 AM on 1970-01-01 (UTC)"
expect local_time("UTC", Moment.epoch() + 12h) == "12:00 PM on 1970-01-01 (UTC)"
expect local_time("America/New_York", Moment.epoch()) == "7:00 PM on 1969-12-31 (America/New_York)"

test "she gets one mail however often she's asked, and another when she's taken off" {
  play(() => {
    (it, since) = (Evening.with_ann_and_bo(), checkpoint())
    it.cy.send(Server.presence.check_in())
    it.ask_ann()
    wait(3m)
    it.cy.send(Server.questions.ask(it.ann_id))
    it.bo.send(Server.questions.ask_everyone())
    expect mail_to("cy", since).size == 1
    kill()
    start([])
    wait(2m)
    [asking] = mail_to("ann", since) else panic("she gets one mail")
    expect asking.starts_with("bo is asking") and asking.lines().has("https://app.example/")
    take_ann_off(it.cy)
    [_, telling] = mail_to("ann", since) else panic("she gets a second")
    expect telling.starts_with(
      "cy took you off the workshop's board at 9:05 PM on 2027-03-01 (UTC)."
    )
    it.cy.send(Server.departures.say_gone())
    expect mail_to("cy", since).size == 1 and mail_to("bo", since).is_empty()
  })
}

test "a new question, once the first has ended, brings a second mail" {
  play(() => {
    (it, since) = (Evening.with_ann_and_bo(), checkpoint())
    it.ask_ann()
    wait(30m)
    it.ask_ann()
    expect mail_to("ann", since).size == 2
  })
}

test "it all works while mail is down, and only what's still true is sent afterwards" {
  play(() => {
    it = Evening.with_ann_and_bo()
    set_peer("smtp", :down)
    it.ask_ann()
    wait(5m)
    take_ann_off(it.bo)
    expect who_is_in(it.bo) == ["bo"]
    since = checkpoint()
    set_peer("smtp", :ok)
    wait(20m)
    [late] = mail_to("ann", since) else panic("she gets one mail")
    expect late.starts_with("bo took you off")
  })
}

test "it all works with no mail set up, and nothing is saved up for when it is" {
  play(() => {
    (it, since) = (Evening.with_ann_and_bo(), checkpoint())
    start(["MAIL_FROM=nobody"])
    it.ask_ann()
    wait(5m)
    take_ann_off(it.bo)
    wait(1m)
    start(["MAIL_FROM=app@example.com"])
    expect who_is_in(it.bo) == ["bo"] and mail_to("ann", since).is_empty()
  })
}

test "the asker's name can't keep the mail from being sent" {
  play(() => {
    (it, since) = (Evening.with_ann_and_bo(), checkpoint())
    change_name(it.bo, each("Bö", "Bo\r\n.\r\nBcc: x", "Bo\r", "Bo\u{0}"))
    it.ask_ann()
    expect mail_to("ann", since).size == 1
  })
}
