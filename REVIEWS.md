# Reviews

## 8 January 2027, at 6754d5c

### What was tried
- **The built server,** with a stand-in mail relay: a visitor and a member calling what isn't theirs, a demoted and a disabled keeper, twelve replacements at once, a kill and a restart, odd names, marks and reasons, nine ways for the relay to refuse, and a missing MAIL_FROM.
- **Chromium,** against that server: a run from posting to its replacement, a day in 9999, a phone, printouts of one page and of several, and the largest truck with 4,000 orders.
- **Scenes:** other people's changes arriving while a form or a question is open, Back and Cancel on the replacement's form, a lapsed run with a bigger truck and a new day, and long relay outages.

Nothing was wrong in the wall's arithmetic, the order of the waiting list, or who may see and do what.

### Bugs, worst first
The first three start from the Tanami run of 4 March, with 5 rows of 4. Mulga Downs (with Ann) has 5 chilled crates on it, and Brolga Creek has 9 dry.

**1. Giving up space withdraws a waiting order that the person hasn't seen.**
- Input: Ann presses "Give up this space". While its question is open, the keeper has Mulga Downs wait for 12 dry, with the note "Stock feed". Ten seconds later, Ann presses "Give it up".
- Right answer: she's stopped and told that something has changed, as she is with "Withdraw". NOTES.md says that withdrawing a waiting order is refused if someone else has changed it since the person looked.
- What it did: it succeeded, and the waiting order was gone, with its note and its place. The question had said only "That's 5 chilled. Another station can take it straight away." Nobody was told. The same happens if the keeper changes an order that was already waiting, and if Ann starts waiting while the keeper's "Take off" question is open.

**2. A late call-off mail tells a station that it has space on a replacement that it has left.**
- Input: with the relay down, the keeper calls the run off and posts a replacement for 11 March. Ann gives up Mulga Downs' space on the replacement. The relay comes back.
- Right answer: nothing tells Ann that her station has space on 11 March, since it has none.
- What it did: her only mail was the one below, whose "it" reads as the run of 11 March. The link is to the called-off run. Anyone else at Mulga Downs would expect crates that aren't coming.

  > Tanami run won't go on Thursday 4 March 2027. Rain.
  >
  > Tanami run goes in its place on Thursday 11 March 2027.
  >
  > Your station has reserved space on it: …

**3. One kind of wrong mail setting drops each mail at its first try.**
- Input: the relay wants a login that isn't set, and says so by answering each recipient with `550 relay not permitted`. The keeper calls the run off. Some seconds later, the relay is put right and the server is restarted.
- Right answer: the mails then go. NOTES.md says that a mail waits while the mail settings are wrong, and is dropped after three days.
- What it did: it logged "gave up … after 1 tries" for each, and never sent them. The stations did stay under "Not emailed". Mails that were refused with `530`, `554` or a `5.7.1` code did wait, and then went.

**4. The keeper's table of reservations stops at 1,000, and doesn't say so.** No roadhouse is likely to get there, but README.md allows for 3,800 orders.
- Input: a truck of 40 rows of 60, on which 1,001 stations each reserve one crate.
- Right answer: every reservation can be seen, as NOTES.md says.
- What it did: the diagram had 1,001 crates, and the table 1,000 rows, with no next page. The nearest station was missing.

### For the owner to decide
These were all seen, and all follow README.md or NOTES.md as they're written.
- **An invitation that was never accepted counts as a person to mail.** Invite a mistyped address to a station, and move its run. That address is mailed the station's crates, and the station leaves "Not emailed", so nobody rings it. Should only those who have accepted count?
- **Getting on wipes out a reservation that was saved later.** Dingo Well waits for 4 dry, and then reserves 2 chilled with the note "Insulin". When room comes up, it has just the 4 dry. Its screen warns of that beforehand, but the mail doesn't say that anything came off. Should it?
- **A second replacement brings back what was given up on the first.** Ann gives up her space on a replacement, and the keeper deletes that and posts another. Mulga Downs has its 5 chilled again. Is that wanted?
- **A member can take a keeper's name.** A second account was renamed "Admin", which is then all that "saved by" has to show. Should two people be allowed the same name?
- **A run with 4,000 orders that have full notes can't be closed.** The keeper is told only "the request is too large".

## 8 January 2027, a second review, at 156aea7
The code is the same as in the review above, so its bugs and questions still stand. This one looked elsewhere.

### What was tried
- **Upgrades:** data and held-up mail from two earlier releases, a page left open across an upgrade, and going back to an older release.
- **Running it:** a data file that's cut short or missing, two servers on one folder, no mail settings, and an invitation-only release. Backups weren't tried, since this copy of Stet can't build `out/backup`.
- **Accounts and mail:** odd addresses, an invited person who joins or is disabled, two admins demoting each other at once, an ADMIN_EMAIL that's already in use, and good addresses among full and unknown mailboxes.
- **Chromium:** the People and Stations screens with search and the keyboard, dark mode, a phone, a shared browser and a double click.
- **Scenes:** slow, lost and offline saves, closing during one, midnight, a reload or an ended session with a dialog open, a person who's relinked mid-question, and odd numbers.

None of that lost data, gave a wrong figure or showed anyone what isn't theirs.

### Bugs
There's one, and it's only in how the page looks.

**1. A web address in a reason or a run's note runs out of its box.**
- Input: call a run off with the reason `Road shut, see https://roadreport.example.gov.au/road-map/obstructions/tanami_highway_closed_at_yuendumu_2027`, and open "Runs".
- Right answer: it wraps inside its card, since a reason may be any 300 characters.
- What it did: in a window 1,200 pixels wide, the ends of both its lines were hidden behind the next run's card. On a phone 360 wide, the page grew to 495. The run's own screen overflows on a phone too, for a reason or a note.

### For the owner to decide
These were all seen, and all follow README.md or NOTES.md as they're written. Each is on the Tanami run of 4 March, with 5 rows of 4.
- **"Not emailed" can't show that there's more to tell.** Brolga Creek has no people, has 9 dry and waits for 13. The run is moved, so it's listed, and ringing it can't take it off. Later its 13 get on, and the warning stays exactly as it was, so the keeper has no prompt to ring again. Should the warning say what the news is, or let a keeper tick a station off?
- **A station isn't told when the keeper takes it off a run.** After "Take off" for Mulga Downs, Ann got no mail, and nobody was listed to ring. Her screen says only "Mulga Downs has nothing on this run". If the keeper picks the wrong row, she finds out when her crates don't come. Should it count as news?
- **Two orders that only fit together both go on waiting.** Mulga Downs has 8 chilled, and waits for 6 chilled and 2 dry. Brolga Creek has 12 dry, and waits for 2 chilled and 10 dry. The keeper reads "5 rows would carry everything", on a truck of 5 rows, and neither gets on. Should they get on together, or should the screen say why they can't?
- **A run that has already gone can be moved, and never moved back.** A week after a closed run's day, the keeper gives it the day 18 March, as one might in mistake for posting the next run. Ann is mailed that she has 5 chilled crates on it, and it leaves "Past runs". Putting back 4 March is refused, since that day has passed. Should the form warn of that first?
