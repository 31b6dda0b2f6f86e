# Notes

## Open questions
The brief doesn't settle these. Each says what the app does for now.

- **Can one kind of goods fill the whole truck?** The wall stands "between any two rows", which could mean that each kind always keeps a row. We take it that the wall can be stowed against the front or the doors, so yes. The wall takes up no row.
- **Does the truck call at the stations?** We take it that it does, along one road, so the farthest station's crates are loaded first. If everyone collects from the roadhouse, that order does no harm.
- **Is a reservation a person's or a station's?** It's the station's, so that two people from one homestead don't both book the same groceries.
- **Can a run be reopened?** No. The brief says that nobody can change a reservation after closing, and we hold the keeper to that too.
- **Where is the roadhouse?** Days are counted in Australian Central Standard Time (UTC+9:30).
- **Should strangers be able to join?** Anyone with an email address can, and then sees every run's day, note and total load. A total can also give a share away: if just two stations use the truck, each can work out the other's. share/joining.stet can make joining by invitation only.
- **Can a run that has gone be changed?** Yes. The app can't tell a run that went from one that was flooded in, so a closed run from last month can still be moved or called off, and its stations are mailed. A past run that was never closed takes changes again once it's given a new day.
- **Should the keeper be told when mail doesn't go?** They aren't. A mail is dropped after three days of failing, and none goes while the mail settings are wrong, though the call-off dialog says that the stations get one. Only the server's log shows it.
- **Should a closed run keep its stations' names and marks?** It shows the present ones. So if a mark is changed after the crates are chalked, a new printout won't match them.
- **Should names that look alike be refused?** They aren't. A member can take a keeper's name, and their reservation then says that it was saved by that name. "Mulga Downs" with two spaces counts as another station.

## Rules that always hold

### The load
- Chilled and dry crates never share a row, so a partly filled row counts as a whole one.
- A run never has more reserved than its truck can carry, even if the keeper changes the truck.
- A reservation fits entirely or is refused. A refused change leaves the old reservation as it was.
- A run's load is exactly the sum of its reservations.
- A station has at most one reservation on a run, and that's for at least one crate.
- What a refusal offers instead would fit, and one more crate of that kind wouldn't. It only offers a choice of kinds if both wouldn't fit.
- In the diagram, each station's crates of a kind are together, in loading order.

### Closing
- Once a run is closed or called off, nobody can add, change or give up a reservation on it, and that includes the keeper.
- The same goes for a run whose day has passed, unless the keeper moves it to a new day.
- A closed run's loading order has each station that has reserved on it, once, and no other.
- A closed run is never reopened or deleted, and keeps its truck and its loading order.
- A run that's called off never changes again.

### Who may see and do what
- A visitor sees only the forms for signing in and joining.
- Anyone who has joined sees the runs, their total loads and the room that's left. They can't reserve until a keeper has linked them to a station.
- A station's people see and change that station's reservations. They're never shown which other stations have reserved, or any other station's share or note.
- Only a keeper posts, changes, closes, calls off or deletes a run, keeps the list of stations, and links people to them.
- A keeper sees every reservation, and can reserve for a station that phones or radios in.
- An admin is a keeper who also gives out roles. Only keepers see email addresses.

## Other rules that you'd notice
- Chilled goods ride at the front. The wall goes right behind the last chilled row, the dry rows follow, and any spare rows are by the doors.
- A run takes reservations to the end of its own day. It can't be posted for, or moved to, a day that has passed.
- A closed run can still be renamed, moved to another day, given a new note or called off, since roads flood.
- A run that's called off stays in the book with its reason and its reservations. A run can only be deleted if it has no reservations, and hasn't been closed or called off.
- When a run is moved to another day or called off, even a closed one, everyone whose station has space on it gets an email, unless their account is disabled or they no longer have space by the time it's sent. The last one that they get has the run's latest news.
- Closing is refused if the run or a reservation has changed since the keeper looked. Calling off is refused if the run has been edited since then. They can look, and press again.
- A truck has 1 to 40 rows of 1 to 60 crates, which is as much as the diagram can draw.
- No two stations have the same name or crate mark, whatever their capitals.
- A station can be removed only if it has no people and no reservations.
- Anyone can change their own name. A reservation shows who last saved it.
- A person belongs to one station at most. If they leave it, their reservations stay with the station.
- Inviting someone again before they've accepted replaces their name, role and station with what the new invitation says, even if that's no station.
