// Tells the people who are counting on a run that it's been moved or called off.
import error
import json { Json }
import smtp
import server/backend { Staff, Tx, User }
import server/jobs
import server/mail
import ../share/run { long_day }
import ./mail_settings { Mailer }
import ./state { database, Run, State }

// The run is read when the mail is sent, so a mail that's held up never brings old news.
data Notice { user_id: Text, run_id: Text }

Notice is Json { is_saved = true }

data Notices {}

Notices is jobs.Queue {
  name = "run_notices"
  Value = Notice
}

// Queues a mail to everyone whose station has space on the run.
pub fn tell_stations(db: State, edit tx: Tx, staff: Staff, run_id: Str) {
  for station_id, _ in db.reservations_on(User.of_staff(staff), run_id) {
    for user_id in db.homes.all_with_key(it => it.station, station_id).keys() {
      Notices {}.add(edit tx, run_id, Notice { user_id, run_id })
    }
  }
}

// Runs until the server stops. account_mail logs what's wrong with the settings.
pub fn send_notices() {
  (mailer, site_url) = (mail_settings.mailer(), mail_settings.site_url()) catch _ { return }
  Notices {}.run_calls(database, :one_peer, job => send(mailer, site_url, job.value))
}

// If this fails, it's called again later.
fn send(mailer: Mailer, site_url: Href, notice: Notice) {
  run = database.state().runs.get(notice.run_id) else return
  member = database.members().get(notice.user_id) else return
  if member.disabled { return }

  address =
    smtp.Address.parse_international(member.name) else fail jobs.give_up(error.other("bad address"))
  (subject, news) = wording(run)
  link: Href = "{site_url}/runs/{notice.run_id}"
  message = smtp.Mail {
    sender: smtp.Mailbox { name: "", address: mailer.sender },
    to: [smtp.Mailbox { name: "", address }],
    subject,
    text: "{news}\n\nYour station has reserved space on it: {link}\n",
  }

  with mail.Transport = mailer.relay { jobs.require_sent(mail.try_send("", message)) }
}

fn wording(run: Run) -> (Text, Text) {
  (name, day) = (run.details.name, long_day(run.details.day))
  if run.status is :called_off(reason) {
    ("A truck run has been called off", "{name} won't go on {day}. {reason}")
  } else {
    ("A truck run has a new day", "{name} now goes on {day}.")
  }
}
