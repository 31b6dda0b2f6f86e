# Notes

## Open questions
None.

## Rules that always hold

### The load
- Chilled and dry crates never share a row, so a partly filled row counts as a whole one.
- A run never has more reserved than its truck can carry, even if the keeper changes the truck.
- A reservation fits entirely or is refused. A refused change leaves the old reservation as it was.
- A run's load is exactly the sum of its reservations.
- A reservation is the station's, and not a person's. A station has at most one on a run, and that's for at least one crate.
- What a refusal offers instead would fit, and one more crate of that kind wouldn't. It only offers a choice of kinds if both wouldn't fit. If cutting either kind alone would do, even to none, it gives both choices.
- In the diagram, each station's crates of a kind are together, in loading order.

### The waiting list
- While a run takes reservations, no order that would fit is left waiting.
- Unless its own people or a keeper change it, a station's reservation only ever changes to exactly what it was waiting for.
- A waiting order is the whole reservation that a station wants, with its note and at least one crate. A station has at most one on a run. It takes up no room, and may exceed the whole truck.
- Whenever a change makes room, the first waiting order that fits entirely replaces its station's reservation, and leaves the list. That repeats from the top until none fits, all in the same change.
- An order that doesn't fit holds up neither those behind it nor new reservations.
- Nobody removes a waiting order that they haven't seen.
- The list freezes whenever reservations do. A run that was never closed resumes its list when it's given a new day.

### Closing
- Once a run is closed or called off, nobody can add, change or give up a reservation on it, and that includes the keeper.
- The same goes for a run whose day has passed, unless the keeper moves it to a new day.
- A closed run's loading order has each station that has reserved on it, once, and no other.
- A closed run is never reopened or deleted, and keeps its truck and its loading order.
- A closed run's names, marks and distances never change. Every screen and printout of it has them as the keeper saw them at closing, even if it's later moved or called off.
- A run that's called off never changes again.

### Replacing
- Only a run that's called off gets a replacement, even if its day has passed, and it never has two.
- A replacement is posted with all of the old run's reservations and waiting orders, or not at all. Each keeps its crates, its note, and who saved it and when, and the waiting orders keep their order.

### Telling the stations
- A station that got on from the waiting list, or had space when its run was moved, called off or posted as a replacement, and still has that space, has either been mailed the latest news or is listed as not emailed.
- Someone who hasn't accepted their invitation gets no mail about runs. A station that keeps its space leaves that list only for a mail to someone who has accepted or joined.
- When it's sent, no mail credits a station with space that it doesn't have.
- Only keepers see that list, or anything that tells who's on it.

### Who may see and do what
- A visitor sees only the forms for signing in and joining.
- Anyone may join, and then sees the runs, their notes, their total loads and the room that's left, as on the roadhouse's noticeboard. They can't reserve until a keeper has linked them to a station.
- A station's people see and change that station's reservations. They're never shown which other stations have reserved, or any other station's share or note.
- Only keepers and a station's own people can see, change or withdraw its waiting order. Its people aren't shown its place, or whether anyone else is waiting, though the totals may show that some order got on.
- Only a keeper posts, changes, closes, calls off, replaces or deletes a run, keeps the list of stations, and links people to them.
- A keeper sees every reservation, and can reserve for a station that phones or radios in.
- An admin is a keeper who also gives out roles. Only keepers see email addresses.

## Other rules that you'd notice
- Chilled goods ride at the front. The wall goes right behind the last chilled row, the dry rows follow, and any spare rows are by the doors.
- One kind of goods may fill the whole truck, with the wall stowed against the front or the doors. The wall takes up no row.
- The farthest station's crates are loaded first.
- Days are counted in Australian Central Standard Time (UTC+9:30).
- A run takes reservations to the end of its own day. It can't be posted for, or moved to, a day that has passed.
- A closed run can still be renamed, moved to another day, given a new note or called off, since roads flood.
- Contact details are always the present ones. So are the names, marks and distances on a run that was never closed, or was closed before the app kept them, and the name of a station that has neither a reservation nor a waiting order on the run.
- A run whose day has passed can still be moved or called off, since roads stay flooded for weeks. One that was never closed takes changes again once it has a new day. It can't be moved back to the day that passed.
- A run that's called off stays in the book with its reason and its reservations. A run can only be deleted if it has no reservations and no waiting orders, even ones that missed out, and hasn't been closed or called off.
- "Post a replacement" opens the form for posting a run, with the old run's name, truck and note, and no day. The keeper can change any of it, but a truck that's too small for the old run's reservations is refused.
- A replacement is an ordinary open run, with the stations' present names, marks and distances. Any waiting order that fits its truck gets on as it's posted.
- A replacement's stations are mailed and listed as if it had just been moved to its day, even if that's the old run's day. The old run keeps its own "Not emailed" list.
- A called-off run shows everyone "Replaced by", with its replacement's present name and day, even if that's been called off too. If the replacement is deleted, another can be posted, which again starts from the old run's orders.
- "Wait for room" is offered whenever what's in a reservation's form won't fit. It replaces any order that the station was already waiting for.
- An order that fits when "Wait for room" is pressed, or is changed so that it fits, is simply reserved. The station then has no waiting order, and is neither mailed nor listed.
- A station keeps its reservation while it waits, and saving one leaves it waiting, unless that lets on an order which makes room for its own. Giving up its space withdraws its waiting order too.
- A waiting order that's changed keeps its place, unless either count goes up, which sends it to the back.
- Changing or withdrawing a waiting order is refused if it has got on, or someone else has changed it, since the person looked.
- "Give up this space" and "Take off" are refused if the station's waiting order isn't the one that it had, if any, when the question opened. One that's been saved again counts as another, even with the same crates. The person can look, and press again.
- Getting on replaces even a reservation that was saved later. Orders get on one at a time, so two that only fit together go on waiting.
- An order that gets on shows as saved by whoever last saved it while it waited, and at that time.
- Those on a frozen list are shown as having missed out, whether the run is closed, called off or past its day. While it has a replacement, even one that's been called off too, every screen says instead that they were carried over.
- Keepers see the list on the run's screen, in order, with crates, notes and contacts, and the fewest rows of the truck's width that would carry the load if every order got on. It's never printed. A station's people see their own order there and in their lists of runs.
- Getting on is news for that station alone. Its people are mailed, unless they've left it by the time the mail is sent, and it's listed as not emailed. Waiting alone brings no mail, even if the run is moved or called off.
- Every mail about a run that's still going gives its day and that station's crates, as they are when it's sent. A station that had space, and gets on because the run has a new day or a replacement has more room, gets a mail for each.
- When a run is moved to another day or called off, even a closed one, everyone whose station has space on it gets an email, unless, when it comes to be sent, they haven't accepted their invitation, their account is disabled or they no longer have space. The last one that they get has the run's latest news.
- A mail about a call-off may be held up until after the mail about the replacement. So if a run is going in its place by then, the mail also gives that run's name and day, links to it, and says what the station has on it: its crates, or no space. It still only counts for the called-off run's "Not emailed".
- A keeper's screen of a run has a warning headed "Not emailed", with the stations to ring, in loading order and with their present contacts. An empty list shows nothing, and the list is never printed.
- Each move or call-off starts that list afresh, with every station that has space at that moment. One that reserves later isn't listed, and nor is anyone for a move or a call-off that was made before the app kept the list.
- A reservation that crosses with a move isn't refused or listed, since the screen then shows the new day.
- A station leaves the list when it gives up its space, or when the relay accepts a mail with all the latest news for someone who then belongs to it, has accepted or joined, and isn't disabled. If it has got on, that mail must have been worded for it since. Changing its reservation, gaining a person or having an invitation accepted doesn't take it off.
- A mail about a run waits while the mail settings are wrong. Whatever the relay's refusal, it's tried again until it has failed for three days, and holds up nobody else's.
- A code to join, an invitation or a link to reset a password is dropped at once if the relay says that the address is bad. It can be asked for again.
- The closing dialog says how many stations are waiting. Closing is refused if the run, a reservation, the waiting list or one of their stations has changed since the keeper looked. Calling off is refused if the run has been edited since then. They can look, and press again.
- Whatever people type wraps inside its box, on every screen. In a window that's narrower than about 1,000 pixels, the top bar has the person's initials without their name.
- A truck has 1 to 40 rows of 1 to 60 crates, which is as much as the diagram can draw.
- No two stations have the same name or crate mark, whatever their capitals.
- Names that only look alike aren't refused. "Mulga Downs" with two spaces is another station, and a member can take a keeper's name.
- A station can be removed only if it has no people, no reservations and no waiting orders, even ones that missed out.
- Anyone can change their own name. A reservation shows who last saved it.
- A person belongs to one station at most. If they leave it, their reservations stay with the station.
- Inviting someone again before they've accepted replaces their name, role and station with what the new invitation says, even if that's no station.
