// What the keeper says about a run.
import time
import ./truck { Truck }

pub type RunName = Text
  where not it.is_blank() and it.char_count() <= 60, "Name the run, in up to 60 characters."

pub type Note = Text where it.char_count() <= 300, "Keep the note to 300 characters."

pub data RunDetails { name: RunName, day: time.Date, truck: Truck, note: Note = "" }
