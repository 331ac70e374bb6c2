# Notes

## Rules that must always hold
1. Two crews are never sent for the same waste on the same street, and it's never collected twice, whatever the radio loses, delays or repeats.
2. Every street is collected, assigned, awaiting confirmation or unserved, and only one of those.
3. The dispatcher's list doesn't lie. A street that it calls collected was collected. One that it calls unserved wasn't, and is on nobody's route. One that it calls assigned is with that truck, unless the truck has broken down.
4. No crew takes the wrong kind of waste, carries more than its truck holds, or gets back to the depot loaded or later than rule 12 allows, counting its trips to the dump.
5. No crew is held to a stale bid. It takes a street only if that still fits, adds no more time than it bid, and adds no overtime if it bid none.
6. If the radio works, a street isn't left for tomorrow while a crew could fit it in. This doesn't cover a street that stops fitting while the auction runs. Rule 5 comes first, also on a slow radio, where a crew that's driving away may decline a street until it no longer fits.
7. A revised route keeps the legs that are done or under way, and keeps the crew's other streets in their order.
8. A truck has one unanswered award at most.
9. After a breakdown, no crew that has yet to bid on a freed street is passed over for it until it has had the dispatcher's full patience.
10. A truck that never answers holds up the sales that follow a breakdown for `patience_seconds` at most, however often it reports meanwhile.
11. An error that names a street or the dumps as cut off is true of the map. A drive of over 48 hours counts as no way at all.
12. No crew parks after its shift unless it has taken an urgent street, and none parks after its `overtime_until`.
13. While every crew answers in time, no ordinary street is sold ahead of an urgent one of its waste that's on sale and fits a crew.
14. No crew is sent into overtime for a street while another has a fresh bid to do it without.
15. A backup is awarded only streets that it has bid on.
16. On a working radio, waiting for a backup never stalls the auction.
17. A backup never beats a lower fresh bid on a bid from before it was given up on, or for a street that it has declined three times. Otherwise it keeps its place, subject to rule 14.
18. A working crew is reported as "shift over" just when the street last went on sale after its shift had ended, and the dispatcher has heard no refusal from it. An urgent street goes by the crew's `overtime_until`, if it has one.
19. A refusal reads "cut off" just when the crew can't get from its depot to the street or can't get back, as rule 11 judges it, and the street isn't too heavy for it.

## Other rules
- Weights and times are always the expected ones.
- A crew finishes the leg that it's on, including the drive to it, before it changes course. One that's driving home reaches the depot first.
- A crew bids before its shift begins, and after it has parked. It goes out again if there's time.
- A street that's part done at a breakdown is auctioned whole. One that's finished in that very second counts as collected.
- A breakdown before a shift frees the whole route. So one at 1 a.m. on a night shift has to be written `25:00`.
- A broken truck is never repaired, its load stays on board, and its radio still works. The dispatcher learns of the breakdown only by that radio.
- The urgent mark stays with a stop, whoever takes it, and never reorders a route.
- A crew takes an urgent street only if it then parks by its `overtime_until`, or by its shift's end if it has none. It takes an ordinary street only if it then parks by its shift's end, so one that's going into overtime takes no more of those.
- A crew's overtime is how long after its shift's end the last leg of its printed route ends. So a parked crew's wait to go out again counts, and a broken truck's unfinished leg doesn't.
- A winner that bid some overtime takes the street even if it would now add more. One that bid none and would now add some declines, and may bid again.
- No ordinary street is sold while an urgent one of its waste is on sale with a fresh bid, or while the dispatcher is waiting, within its patience, for a bid on such a street or for the answer to its award.
- A bid that leaves a truck owing another renews only that hold for urgent streets, which for rule 13 lasts until the truck has been silent for `patience_seconds`. It doesn't renew the truck's other waits, including the wait for it as a backup.
- An urgent street that every crew has refused holds up nothing, and a street that's already sold isn't taken back for one.
- Backups aside, the bid that adds the least overtime wins first, and then the cheapest, though another split might collect more. That order also decides whose stale bid is waited for.
- An expired bid whose overtime was growing from one bid to the next, as a parked crew's does, counts as having grown by a second each second. Otherwise parked crews could wait for each other until the street no longer fits, against rule 6.
- Only the streets that the last winner's bid would have won, or that it's the backup for, wait for its new bid. So the street next to the one that it won can go to a dearer crew.
- A street's backup is that of the truck that lists it in the scenario, whoever has held it since. Backups don't chain. Trucks may share a backup, or back each other.
- A backup that bids on such a street wins it at its own bid, whatever the others bid, except by rule 17. But a backup that needs overtime loses to a crew that needs none, by rule 14. If every bid adds overtime, the backup wins even with the most.
- Streets sell in the usual order, each counted at the bid that would win it.
- A street waits for its backup's bid, within the usual patience, also after each of the backup's awards and when its bid has expired. For rule 16, a bid with no overtime doesn't wait for a backup's bid that had some and has merely expired.
- A backup's win waits for a crew that has yet to bid, within the usual patience, by rule 9. It waits for another crew's stale bid only if that had no overtime and the backup's has some.
- A street is auctioned as if it had no backup if the backup has refused it, has broken down or is no longer asked about it, or has used up the dispatcher's patience and has made no fresh bid on it since.
- A backup is given up on when the wait for it runs out, even if it made a bid meanwhile that left it owing another. If such a bid comes after that, it keeps its place until the backup has owed an answer for `patience_seconds` more.
- Only a bid in answer to a later call gives a backup its place back, and not a late copy of its last one. If its patience is restored first, lower bids wait for it again, and its earlier bid still can't beat them.
- A decline isn't a refusal, so a backup that declines an award and bids again wins again. Once it has declined three awards of one street, however it won them, that street is auctioned for the rest of the day as if it had no backup. Repeats of one decline count once.
- A street isn't resold while its award is unanswered, even overnight. It's left for tomorrow if the award never arrived.
- Equal bids go to the truck that's listed first, and then to the street that's listed first in the routes.
- A truck that has refused a street isn't asked about it again, and after its shift it's asked only about urgent streets, until its `overtime_until`.
- The dispatcher waits `retry_seconds` only to repeat itself. A truck that has answered its latest call is called again as soon as there's a reason.
- Once a truck has been silent for `patience_seconds`, the auction doesn't wait for it again until its patience is restored, so a dead radio is waited for once for each breakdown. Only these restore it:
  - A bid that leaves it owing no other, or an answer to an award.
  - The first news of a breakdown that frees a street that the truck may bid on. The wait counts from then, and other streets of that waste may wait too.
  - A report that arrives while the truck owes no answer. One that arrives while it owes an answer neither lengthens the wait nor starts it again.
- Rule 10 covers a street that's sold again after a decline, unless the silent truck reported while it owed no answer, even in the few seconds of an award. So a truck that can send but not hear may be waited for again at each such decline.
- A report that lists an awarded street as collected settles the award, but counts as a report and not as an answer. It restores patience only if the truck owes no bid.
- A shorter silence isn't held against a truck, unless it has answered nothing since the breakdown. Then its waits add up.
- A street goes on sale when the dispatcher first hears of the breakdown or the decline that frees it. A crew whose shift ends in that very second is still on duty.
- The day closes an hour after the latest shift or `overtime_until`.
- An outage loses a message that's either sent or due during it.
- A scenario is refused if it has an unknown field or name, repeats a name, lists a street twice for one waste, has a truck whose waste no dump takes or whose overtime ends before its shift does, or has a bid life shorter than the radio's slowest round trip.
- A scenario is refused if a truck's backup is unknown, is the truck itself or carries another waste.
- A scenario is refused for the first listed truck whose own route doesn't fit its shift without overtime, urgent or not. The error names the first street on that route that it can't reach from its depot or come back from. Failing that, it names the dumps, if the truck has something to unload and that's so of every dump for its waste. Otherwise it blames the shift.
