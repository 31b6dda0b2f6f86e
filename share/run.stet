// What the keeper says about a run, and how far along it is.
import time
import zone
import ./truck { Truck }

pub type RunName = Text
  where not it.is_blank() and it.char_count() <= 60, "Name the run, in up to 60 characters."

pub type Note = Text where it.char_count() <= 300, "Keep the note to 300 characters."

pub data RunDetails { name: RunName, day: time.Date, truck: Truck, note: Note = "" }

pub fn long_day(day: time.Date) -> Text { zone.format("%A %-d %B %Y", day.start_of_day()) }

// Why a run was called off.
pub type Reason = Text
  where not it.is_blank() and it.char_count() <= 300, "Say why, in up to 300 characters."

// A run has lapsed if its day has passed and the keeper never closed it.
pub type Stage = open | lapsed | closed | called_off(reason: Text)

// Why reservations can't change at this stage, or none if they can.
pub table Stage.refusal(self) -> Str? {
  :open          => none
  :lapsed        => "This run's day has passed, so its reservations can't change."
  :closed        => "The keeper has closed this run, so its reservations can't change."
  :called_off(_) => "This run has been called off, so its reservations can't change."
}
