# Notes

## Rules that must always hold
1. Two crews are never sent for the same waste on the same street, and it's never collected twice, whatever the radio loses, delays or repeats.
2. Every street is collected, assigned, awaiting confirmation or unserved, and only one of those.
3. The dispatcher's list doesn't lie. A street that it calls collected was collected. One that it calls unserved wasn't, and is on nobody's route. One that it calls assigned is with that truck, unless the truck has broken down.
4. No crew takes the wrong kind of waste, carries more than its truck holds, or gets back to the depot loaded or later than rule 12 allows, counting its trips to the dump.
5. No crew is held to a stale bid. It takes a street only if that still fits, adds no more time than it bid, and adds no overtime if it bid none.
6. If the radio works, a street isn't left for tomorrow while a crew could fit it in. This doesn't cover a street that stops fitting while the auction runs. Rule 5 comes first, also on a slow radio, where a crew that's driving away may decline a street until it no longer fits.
7. A revised route keeps the legs that are done or under way, and keeps the crew's other streets in their order.
8. A truck has one unanswered award at most.
9. After a breakdown, no crew that has yet to bid on a freed street is passed over for it until it has had the dispatcher's full patience.
10. A truck that never answers holds up the sales that follow a breakdown for `patience_seconds` at most, however often it reports meanwhile.
11. An error that names a street or the dumps as cut off is true of the map. A drive of over 48 hours counts as no way at all.
12. No crew parks after its shift unless it has taken an urgent street, and none parks after its `overtime_until`.
13. While every crew answers in time, no ordinary street is sold ahead of an urgent one of its waste that's on sale and fits a crew.
14. No crew is sent into overtime for a street while another has a fresh bid to do it without.
15. A backup is awarded only streets that it has bid on.
16. On a working radio, waiting for a backup never stalls the auction.
17. A backup never beats a lower fresh bid on a bid from before it was given up on, or for a street that it has declined three times. Otherwise it keeps its place, subject to rule 14.
18. A working crew is reported as "shift over" just when the street last went on sale after its shift had ended, and the dispatcher has heard no refusal from it. An urgent street goes by the crew's `overtime_until`, if it has one.
19. A refusal reads "cut off" just when the crew can't get from its depot to the street or can't get back, as rule 11 judges it, and the street isn't too heavy for it.

## Other rules
### Crews and routes
- Weights and times are always the expected ones.
- A crew finishes the leg that it's on, including the drive to it, before it changes course. One that's driving home reaches the depot first. The directions and dump trips after that are planned afresh.
- A crew bids before its shift begins, and after it has parked. It goes out again if there's time.
- A street that's part done at a breakdown is auctioned whole, and one that's finished in that very second counts as collected. A breakdown before a shift frees the whole route.
- A broken truck is never repaired, its load stays on board, and its radio still works. The dispatcher learns of the breakdown only by that radio.
- A crew takes an ordinary street only if it then parks by its shift's end. The urgent mark stays with a stop, whoever takes it, and never reorders a route.
- The report's urgent streets and overtime go by the printed routes, and a broken truck's ends with its last finished leg. Overtime is how long after the shift the last leg ends, so a parked crew's wait to go out again counts.

### Calls and sales
- A street goes on sale when the dispatcher first hears of the breakdown or the decline that frees it. A crew whose shift ends in that very second is still on duty.
- Every working crew of a street's waste is called, even a silent one, until it refuses the street. A decline isn't a refusal, so that crew may bid again. After its shift a crew is asked only about urgent streets, until its `overtime_until`.
- The dispatcher waits `retry_seconds` only to repeat itself. A truck that has answered its latest call is called again as soon as there's a reason.
- Streets sell in the order of the bids that would win them. Equal bids go to the truck that's listed first, and then to the street that's listed first in the routes.

### Waiting
- Within the dispatcher's patience, a street waits for a crew that has yet to bid on it, or whose stale bid would have won it. So the street next to the one that a crew has just won can go to a dearer crew.
- An expired bid whose overtime was growing from one bid to the next, as a parked crew's does, counts as having grown by a second each second. Otherwise parked crews could wait for each other, against rule 6.
- No ordinary street is sold while an urgent one of its waste is on sale with a fresh bid, or while a crew owes a bid on one or the answer to its award. For rule 13, that wait lasts until the crew has been silent for `patience_seconds`. A street that's already sold isn't taken back for an urgent one.
- A bid that leaves a truck owing another renews only that wait for urgent streets, and no other.
- Once patience with a truck has run out, the auction doesn't wait for it again until one of these restores it, so a dead radio is waited for once for each breakdown:
  - A bid that leaves it owing no other, or an answer to an award.
  - The first news of a breakdown that frees a street that the truck may bid on. The wait counts from then, and other streets of that waste may wait too.
  - A report that arrives while the truck owes no answer. One that arrives while it owes an answer neither lengthens the wait nor starts it again. One that lists an awarded street as collected settles the award, but restores patience only if the truck owes no bid.
- Rule 10 covers a street that's sold again after a decline, unless the silent truck reported while it owed no answer, even in the few seconds of an award. So a truck that can send but not hear may be waited for again at each such decline.
- A shorter silence isn't held against a truck, unless it has answered nothing since the breakdown. Then its waits add up.

### Backups
- A street's backup is that of the truck that lists it in the scenario, whoever has held it since, so backups don't chain. Trucks may share a backup, or back each other.
- A backup that has its place by rule 17 wins at its own bid, even after a decline, and even with the most overtime if every bid adds some.
- Within the usual patience, a street waits for its backup's bid, also after each of the backup's awards and when its bid has expired. For rule 16, a bid with no overtime doesn't wait for a backup's bid that had some and has merely expired. The backup's own win waits for another crew's stale bid only if that had no overtime and the backup's has some.
- A street is auctioned as if it had no backup once that has refused it, has broken down, is no longer asked about it or has declined three awards of it that day, however it won them. Repeats of one decline count once. After three, the backup may still bid on that street, and keeps its place for the others.
- A backup is given up on if it still owes an answer when the wait for it runs out, even if it bid meanwhile. Only a bid in answer to a later call gives it its place back, and not a late copy of its last one. If that bid leaves it owing another, it keeps its place until it has owed an answer for `patience_seconds` more. If its patience is restored before it bids, lower bids wait for it again, and its earlier bid still can't beat them.

### The day and its scenario
- The day closes an hour after the latest shift or `overtime_until`.
- An outage loses a message that's either sent or due during it.
- A scenario is refused if it has an unknown field or name, repeats a name or lists a street twice for one waste. It's also refused if no dump takes a truck's waste, its overtime ends before its shift does, or its backup is itself or carries another waste.
- A scenario is refused for the first listed truck whose own route doesn't fit its shift without overtime, urgent or not. The error names the first street on that route that it can't reach from its depot or come back from. Failing that, it names the dumps, if the truck has something to unload and that's so of every dump for its waste. Otherwise it blames the shift.
