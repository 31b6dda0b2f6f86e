# Notes

## Open questions
- **Should a station be listed if its reservation crosses with a move?** One that reserves after the move is taken to have seen the new day, so it's neither mailed nor listed. It may not have, if its screen was out of date or its request was already on the way. Such a reservation could be refused once, as a closing is.

## Rules that always hold

### The load
- Chilled and dry crates never share a row, so a partly filled row counts as a whole one.
- A run never has more reserved than its truck can carry, even if the keeper changes the truck.
- A reservation fits entirely or is refused. A refused change leaves the old reservation as it was.
- A run's load is exactly the sum of its reservations.
- A reservation is the station's, and not a person's. A station has at most one on a run, and that's for at least one crate.
- What a refusal offers instead would fit, and one more crate of that kind wouldn't. It only offers a choice of kinds if both wouldn't fit.
- In the diagram, each station's crates of a kind are together, in loading order.

### Closing
- Once a run is closed or called off, nobody can add, change or give up a reservation on it, and that includes the keeper.
- The same goes for a run whose day has passed, unless the keeper moves it to a new day.
- A closed run's loading order has each station that has reserved on it, once, and no other.
- A closed run is never reopened or deleted, and keeps its truck and its loading order.
- A closed run's names, marks and distances never change. Every screen and printout of it has them as the keeper saw them at closing, even if it's later moved or called off.
- A run that's called off never changes again.

### Telling the stations
- A station that had space when its run was moved or called off, and still has that space, has either been mailed the latest news or is listed as not emailed.
- Only keepers see that list, or anything that tells who's on it.

### Who may see and do what
- A visitor sees only the forms for signing in and joining.
- Anyone may join, and then sees the runs, their notes, their total loads and the room that's left, as on the roadhouse's noticeboard. They can't reserve until a keeper has linked them to a station.
- A station's people see and change that station's reservations. They're never shown which other stations have reserved, or any other station's share or note.
- Only a keeper posts, changes, closes, calls off or deletes a run, keeps the list of stations, and links people to them.
- A keeper sees every reservation, and can reserve for a station that phones or radios in.
- An admin is a keeper who also gives out roles. Only keepers see email addresses.

## Other rules that you'd notice
- Chilled goods ride at the front. The wall goes right behind the last chilled row, the dry rows follow, and any spare rows are by the doors.
- One kind of goods may fill the whole truck, with the wall stowed against the front or the doors. The wall takes up no row.
- The farthest station's crates are loaded first.
- Days are counted in Australian Central Standard Time (UTC+9:30).
- A run takes reservations to the end of its own day. It can't be posted for, or moved to, a day that has passed.
- A closed run can still be renamed, moved to another day, given a new note or called off, since roads flood.
- Contact details are always the present ones. So are the names, marks and distances on a run that was never closed, or was closed before the app kept them, and the name of a station that has nothing on the run.
- A run whose day has passed can still be moved or called off, since roads stay flooded for weeks. One that was never closed takes changes again once it has a new day.
- A run that's called off stays in the book with its reason and its reservations. A run can only be deleted if it has no reservations, and hasn't been closed or called off.
- When a run is moved to another day or called off, even a closed one, everyone whose station has space on it gets an email, unless their account is disabled or they no longer have space by the time it's sent. The last one that they get has the run's latest news.
- A keeper's screen of a run has a warning headed "Not emailed", with the stations to ring, in loading order and with their present contacts. An empty list shows nothing, and the list is never printed.
- Each move or call-off starts that list afresh, with every station that has space at that moment. One that reserves later isn't listed, and nor is anyone for a move or a call-off that was made before the app kept the list.
- A station leaves the list when it gives up its space, or when the relay accepts a mail with the latest news for someone who then belongs to it and isn't disabled. Changing its reservation or gaining a person doesn't take it off.
- A mail waits while the mail settings are wrong, and is dropped after three days of failing.
- Closing is refused if the run, a reservation or one of its stations has changed since the keeper looked. Calling off is refused if the run has been edited since then. They can look, and press again.
- A truck has 1 to 40 rows of 1 to 60 crates, which is as much as the diagram can draw.
- No two stations have the same name or crate mark, whatever their capitals.
- Names that only look alike aren't refused. "Mulga Downs" with two spaces is another station, and a member can take a keeper's name.
- A station can be removed only if it has no people and no reservations.
- Anyone can change their own name. A reservation shows who last saved it.
- A person belongs to one station at most. If they leave it, their reservations stay with the station.
- Inviting someone again before they've accepted replaces their name, role and station with what the new invitation says, even if that's no station.
