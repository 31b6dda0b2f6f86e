// Sends the mails about runs that telling.stet has queued, and records which ones have gone.
import error
import json { Json }
import smtp
import server/backend { Tx }
import server/jobs
import server/mail
import server/members
import ./mail_settings { Mailer }
import ./people { is_active }
import ./state { database, Reservation, Run, State }
import ./wording { Letter, News, Replacement }

// The run is read when the mail is sent, and each person's mails are sent one at a time. So the
// last one that they get has the latest news, however long any was held up.
// `got_on` is the id of the station whose order got on, or none if the news is the whole run's.
data Notice { user_id: Text, run_id: Text, got_on: Text? = none }

Notice is Json { is_saved = true }

data Notices {}

Notices is jobs.Queue {
  name = "run_notices"
  Value = Notice
}

pub fn add_notice(edit tx: Tx, user_id: Str, run_id: Str, got_on: Text?) {
  Notices {}.add(edit tx, user_id, Notice { user_id, run_id, got_on })
}

// Runs until the server stops. account_mail logs what's wrong with the settings.
pub fn send_notices() {
  (mailer, site_url) = (mail_settings.mailer(), mail_settings.site_url()) catch _ { return }
  in_turn = jobs.Options { max_concurrent_per_owner: 1, give_up: :after(72h) }
  Notices {}.run(
    database,
    :one_peer,
    job => send(mailer, site_url, job.value),
    record,
    options: in_turn,
  )
}

type Delivery = dropped | accepted(news_number: Int, ticket: Int)

// If this fails, it's called again later.
fn send(mailer: Mailer, site_url: Href, notice: Notice) -> Delivery {
  // An invitation may have gone to a mistyped address, so only accepting it shows who's there.
  claim before mail.send(_, _, _) {
    any members.Members.get(_, id) returned some(person) {
      id == notice.user_id and not person.invited and not person.disabled
    }
  }

  // The numbers are those of the very run and reservation that the mail describes, however long the
  // relay takes.
  claim if succeeds and result is :accepted(number, ticket) {
    (mail.send returned :accepted(_)) and any told: Due {
      (letter_for(due: told) called)
        and told.run.news_number == number
        and told.reservation.ticket == ticket
    }
  }

  db = database.state()
  due = still_due(db, notice) else return :dropped
  deliver(mailer, due.address, letter_for(db, site_url, notice, due))
  :accepted(due.run.news_number, due.reservation.ticket)
}

// Whom a mail is for, and what it's about, as it comes to be sent.
data Due { address: Text, run: Run, reservation: Reservation }

// Returns none if the mail is to be dropped, since it's no longer this person's news.
fn still_due(db: State, notice: Notice) -> Due? {
  run = try db.runs.get(notice.run_id)
  member = try database.members().get(notice.user_id)
  reservation = try db.counted_on_by(member.id, notice.run_id)
  has_left_station = notice.got_on is not none and db.homes.get(member.id) != notice.got_on
  if not is_active(member) or has_left_station { return none }
  Due { address: member.name, run, reservation }
}

// Whichever news it was queued for, a mail has the latest.
fn letter_for(db: State, site_url: Href, notice: Notice, due: Due) -> Letter {
  own = due.reservation.order.load
  news: News = match due.run.status {
    :called_off(reason) => match going_instead(db, notice.run_id, notice.user_id) {
      some(replacement) => :replaced(reason, replacement)
      none => :called_off(reason)
    }
    :open | :closed => if notice.got_on is none { :new_day(own) } else { :got_on(own) }
  }

  wording.letter(site_url, notice.run_id, due.run.details, news)
}

// The run that's going in this one's place, which may be its replacement's replacement. A mail
// that's held up can arrive after the one about that, and mustn't read as if nothing is coming.
fn going_instead(db: State, run_id: Str, user_id: Str) -> Replacement? {
  var id = Text(run_id)
  loop {
    id = try db.replacement_of(id)
    run = db.runs.get(id) else never
    if run.status is not :called_off(_) {
      return Replacement {
        id,
        details: run.details,
        own: db.counted_on_by(user_id, id)?.order.load,
      }
    }
  }
}

// Fails unless the relay accepts the mail. Only an address that can't even be read ends the tries.
fn deliver(mailer: Mailer, to: Str, letter: Letter) {
  address = smtp.Address.parse_international(to) else fail jobs.give_up(error.other("bad address"))
  message = smtp.Mail {
    sender: smtp.Mailbox { name: "", address: mailer.sender },
    to: [smtp.Mailbox { name: "", address }],
    subject: letter.subject,
    text: letter.text,
  }

  require_accepted(mail.send(mailer.relay, message, mail.Options {}))
}

// Every failure is tried again, since a wrong setting can read just like a bad address.
// `jobs.require_sent` would give up on that at once.
fn require_accepted(take sent: mail.SendResult) {
  had_address =
    sent is :retry(receipt) and receipt.stage is :recipients | :data | :body | :end_of_data
  match mail.verdict(sent) {
    :done(_) => {}
    // This may be for one person alone, and `e` itself would pause the whole queue.
    :busy(e) if had_address => fail error.other("{e}")
    :give_up(e, _) | :retry(e) | :busy(e) | :outcome_unknown(e) => fail e
  }
}

// The run and the person may both have changed while the relay had the mail, so this looks again.
fn record(edit db: State, edit tx: Tx, notice: Notice, delivery: Delivery) {
  // A station leaves the list just for a mail with the latest news, to one of its own people who
  // has accepted or joined.
  claim every run_id: Text {
    every station_id: Text {
      spec is_told = run_id == notice.run_id
        and (old db).homes.row(notice.user_id) == station_id
        and (old db).runs.row(run_id) is some(run)
        and (old db).booked(run_id, station_id) is some(held)
        and delivery is :accepted(number, mailed_ticket)
        and number == run.news_number
        and (held.ticket == 0 or held.ticket == mailed_ticket)
        and tx.members.get(notice.user_id) is some(person)
        and not person.invited
        and not person.disabled
      db.is_not_emailed(run_id, station_id)
        == ((old db).is_not_emailed(run_id, station_id) and not is_told)
    }
  }

  :accepted(news_number, ticket) = delivery else return
  if db.runs.get(notice.run_id)?.news_number != news_number { return }
  member = tx.members.get(notice.user_id) else return
  if not is_active(member) { return }

  // A station that has got on has news of its own.
  reservation = db.counted_on_by(notice.user_id, notice.run_id) else return
  if reservation.ticket != 0 and reservation.ticket != ticket { return }
  if db.homes.get(notice.user_id) is some(home) { db.mark_emailed(notice.run_id, home) }
}
