// Reading what the relay has accepted.
import server/scenarios { Checkpoint, last_as_reply, wait }
import ../../share/run { long_day }
import ../runs
import ./outback { Outback }
import ./samples { tanami_run }

pub fn mails_to(name: Str, since: Checkpoint) -> List<Text> {
  since.outgoing_calls("MAIL {name}@example.com").map(mail => last_as_reply([mail]).body)
}

// The first line of the latest mail to this person, or "" if they've had none.
pub fn news_for(name: Str, since: Checkpoint) -> Text {
  wait(30s)
  mails = since.outgoing_calls("MAIL {name}@example.com")
  if mails.is_empty() { "" } else { last_as_reply(mails).body.lines()[0] }
}

// What a mail should say of the run as it now stands, or "" if it's as it was posted.
pub fn latest_news(out: Outback) -> Text {
  run = out.keeper.send(Server.runs.sheet(out.run)).run
  day = long_day(run.details.day)
  if run.stage is :called_off(reason) { return "Tanami run won't go on {day}. {reason}" }
  if run.details == tanami_run() { "" } else { "Tanami run now goes on {day}." }
}

pub fn expect_no_mail(since: Checkpoint) {
  wait(30s)
  expect since.outgoing_calls("MAIL").is_empty()
}
