# Notes

## Open questions
None.

## Rules that always hold

### The load
- Chilled and dry crates never share a row, so a partly filled row counts as a whole one.
- A run's load is exactly the sum of its reservations, and never more than its truck can carry, even if the keeper changes the truck.
- A reservation is the station's, and not a person's. A station has at most one on a run, and that's for at least one crate.
- A reservation fits entirely or is refused. A refused change leaves the old reservation as it was.
- What a refusal offers instead would fit, and one more crate of that kind wouldn't. It only offers a choice of kinds if both wouldn't fit. If cutting either kind alone would do, even to none, it gives both choices.
- In the diagram, each station's crates of a kind are together, in loading order.

### Who may see and do what
- A visitor sees only the forms for signing in and joining. Anyone who has joined sees the runs, their notes, their total loads and the room that's left, but can't reserve until a keeper has linked them to a station.
- Only keepers and a station's own people can see or change its reservation and its waiting order. Its people are never shown who else has reserved or is waiting, another station's share or note, or their own place in the list, though the totals may show that some order got on.
- Only a keeper posts, changes, closes, calls off, replaces or deletes a run, keeps the list of stations, and links people to them. An admin is a keeper who also gives out roles.
- Only keepers see email addresses, the "Not emailed" list, or anything that tells who's on it.

### Closing
- Nobody, not even a keeper, can add, change or remove a reservation or a waiting order once its run is closed or called off. The same goes while the run's day is in the past, but one that was never closed resumes when it's given a new day.
- A run is never posted for, or moved to, a day that has passed.
- A closed run's loading order has each station that has reserved on it, once, and no other.
- A closed run is never reopened or deleted, and keeps its truck and its loading order. Every screen and printout of it has the names, marks and distances that the keeper saw at closing, even if it's later moved or called off.
- A run that's called off never changes again.

### The waiting list
- A waiting order is the whole reservation that a station wants, with its note and at least one crate. A station has at most one on a run. It takes up no room, and may exceed the whole truck.
- While a run takes reservations, no order that would fit is left waiting. Whenever a change makes room, the first that fits entirely replaces its station's reservation, and leaves the list. That repeats from the top until none fits, all in the same change. An order that doesn't fit holds up neither those behind it nor new reservations.
- Unless its own people or a keeper change it, a station's reservation only ever changes to exactly what it was waiting for.
- Nobody changes or removes a waiting order that they haven't seen. "Wait for room", a change and "Withdraw" are refused if it has got on, or someone else has changed it, since the person looked. "Give up this space" and "Take off" are refused unless the station has the very order, if any, that it had when the question opened, and one that's been saved again counts as another. The person can look, and press again.

### Replacing
- Only a run that's called off gets a replacement, even if its day has passed, and it never has two.
- A replacement is posted with all of the old run's reservations and waiting orders, or not at all. Each keeps its crates, its note, and who saved it and when, and the waiting orders keep their order.

### Telling the stations
- A station has *news* when its waiting order gets on, or when a run that it has space on is moved to another day, called off or posted as a replacement. That goes for a closed run too, and for a replacement on the old run's day. A station that's only waiting, or that reserves afterward, has none.
- Each piece of news brings a mail for each of the station's people. It's dropped if, when it comes to be sent, they haven't accepted their invitation, are disabled, or don't belong to a station with space on the run, which for getting on has to be the one that got on.
- News lists the station under that run's "Not emailed". It leaves only when it gives up its space, or when the relay accepts a mail about that run, worded since its latest news, for someone who then belongs to it, has accepted or joined, and isn't disabled.
- A mail gives the run and the station's space as they are when it's sent. So none credits a station with space that it doesn't have, and a person's last one about a run has its latest news.

## Other rules that you'd notice

### The truck
- Chilled goods ride at the front. The wall goes right behind the last chilled row, the dry rows follow, and any spare rows are by the doors. The farthest station's crates are loaded first.
- One kind of goods may fill the whole truck, with the wall stowed against the front or the doors. The wall takes up no row.

### Runs
- A run takes reservations to the end of its own day, in Australian Central Standard Time (UTC+9:30).
- A run that's closed, or whose day has passed, can still be renamed, moved, given a new note or called off, since roads stay flooded for weeks.
- A run that's called off stays in the book with its reason and its reservations. A run can only be deleted if it has no reservations and no waiting orders, even ones that missed out, and hasn't been closed or called off.
- The closing dialog says how many stations are waiting. Closing is refused if the run, a reservation, the waiting list or one of their stations has changed since the keeper looked. Calling off is refused if the run has been edited since then. They can look, and press again.
- A run shows a station's present name, mark and distance unless closing saved them, which it does for those that have reserved or are waiting. Contact details are always the present ones.

### Waiting
- "Wait for room" is offered whenever what's in a reservation's form won't fit. It replaces any order that the station was already waiting for.
- An order that fits when "Wait for room" is pressed, or is changed so that it fits, is simply reserved. The station then has no waiting order, and no news.
- A station keeps its reservation while it waits, and saving one leaves it waiting, unless that lets on an order which makes room for its own. Giving up its space withdraws its waiting order too.
- A waiting order that's changed keeps its place, unless either count goes up, which sends it to the back.
- Getting on replaces even a reservation that was saved later. Orders get on one at a time, so two that only fit together go on waiting.
- A reservation shows who last saved it, and when. For an order that got on, that's whoever last saved it while it waited.
- Once a run stops taking reservations, its waiting orders are shown as having missed out. While it has a replacement, even one that's been called off too, every screen says instead that they were carried over.
- Keepers see the list in order, with crates, notes and contacts, and the fewest rows of the truck's width that would carry the load if every order got on. It's never printed. A station's people see their own order on the run's screen and in their lists of runs.

### Replacements
- "Post a replacement" opens the form for posting a run, with the old run's name, truck and note, and no day. The keeper can change any of it.
- A replacement is an ordinary open run, with a "Not emailed" list of its own.
- A called-off run shows everyone "Replaced by", with its replacement's present name and day, even if that's been called off too. If the replacement is deleted, another can be posted, which again starts from the old run's orders.

### Mail
- A mail about a run that's still going gives its day and that station's crates. A station that had space, and gets on because the run has a new day or a replacement has more room, gets a mail for each.
- A mail about a call-off may be held up until after the mail about the replacement. So if a run is going in its place by then, the mail also gives that run's name and day, links to it, and says what the station has on it: its crates, or no space. It only counts for the called-off run's "Not emailed".
- A mail about a run waits while the mail settings are wrong.
- "Not emailed" has the stations in loading order, with their present contacts. An empty list shows nothing, and the list is never printed.

### Stations and people
- No two stations have the same name or crate mark, whatever their capitals.
- A station can be removed only if it has no people, no reservations and no waiting orders, even ones that missed out.
- A person belongs to one station at most. If they leave it, their reservations stay with the station.
- Anyone can change their own name.
- Inviting someone again before they've accepted replaces their name, role and station with what the new invitation says, even if that's no station.

### Screens
- Whatever people type wraps inside its box, on every screen. In a window that's narrower than about 1,000 pixels, the top bar has the person's initials without their name.
