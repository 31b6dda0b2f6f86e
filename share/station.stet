// What the keeper says about a cattle station.

pub type StationName = Text
  where not it.is_blank() and it.char_count() <= 60, "Name the station, in up to 60 characters."

// What's chalked on a station's crates. It has to fit on one in the diagram.
pub type Mark = Text
  where not it.is_blank() and it.char_count() <= 3, "Enter a mark of up to three characters."

pub type Kilometres = Int where 0 <= it <= 9_999, "Enter from 0 to 9,999 km."
pub type Contact = Text where it.char_count() <= 60, "Keep that to 60 characters."

pub data StationDetails { name: StationName, mark: Mark, km: Kilometres, contact: Contact = "" }
