# Reviews

## 2027-01-08, at 3f1618d (backup crews)
**No bug found.** Some cases that NOTES.md allows, or doesn't cover, could hurt a user, and are listed below.

### What I tried
- About 12,000 drawn days that mix backups, urgent streets, overtime, up to three breakdowns, outages, ties, streets with no weight or length, and short and long timers. I replayed their routes, and checked their traces for crews or backups that were passed over.
- About 20,000 runs with tight shifts and overtime, half of them with a dead radio, for stalls and for ordinary streets sold ahead of urgent ones.
- Names in other scripts, the limits of numbers, times and options, bad backups, a repeated key, a file that's empty, cut short, doubled or linked, the report as input, and a full disk.
- Large inputs, run side by side. The 9,660-street city took 7 to 35 seconds with tight shifts and 1 to 25 breakdowns. It took 170 with 25 breakdowns, every stop urgent and one shared backup, and 89 with one breakdown, 1-second retries and 10-second bids. A map of 19,881 junctions and 230 trucks took 47.

### For the owner to decide
The worst is first. All but the second start from `test/days/backup_wins.json`. NOTES.md has two more open questions.

1. **Should a backup that's been silent past patience still win on an earlier bid?** The ticket says both that its bid wins, and that a silent backup's street is auctioned as today. NOTES.md lets the bid win.
   - Input: set `patience_seconds` to 120, and give Cy an outage from 06:06 to 12:00. Add two trucks like Bo. Di has only Brook Way (100 kg, 600 seconds), and breaks down at 06:06. Ed has no route, and an outage from 06:00 to 12:00.
   - Seen: Cy is last heard at 06:05:04. The dispatcher gives up on it and sells Brook Way, but a second later, at 06:08:04, sends it the award for Mill Lane. That never arrives, so **Mill Lane is left for tomorrow**. Without `backup`, Bo collects everything. That win also earns Cy no new wait: Clinic Rd goes to Bo 4 seconds later.
2. **Should a backup that keeps declining lose its place?** Rule 16 promises no stall, but a decline isn't counted against a backup.
   - Input: a road of 90 two-way blocks of 10 seconds, with a dump (300 seconds) at each end. Cy's depot is at the far end, and it works every block (20 kg, 10 seconds) from the near end. Ada and an idle Bo have their depot at the near end. Ada, backed by Cy, has one 60-second side street there (100 kg, 900 seconds), and breaks down at 06:15. Shifts are 06:00 to 07:30, but Bo's ends at 06:45. The radio has `seed` 3, `loss_percent` 0 and `max_delay_seconds` 30.
   - Seen: the street is awarded and declined 23 times, until it fits nobody and **is left for tomorrow, on a radio that lost nothing**. Without `backup`, Bo collects it at 06:37:13. It was left on 1 seed of 20, and on none without `backup`. On the default radio, a like road had two declines at most.
3. **Should an urgent street wait for a backup whose shift hasn't begun?** No bid says when a street would be collected.
   - Input: make Clinic Rd urgent, and Cy's shift 23:50 to 30:00.
   - Seen: Cy wins it at 06:05, and **collects it after midnight**, at 24:21. Without `backup`, Bo collects it at 07:00.
4. **Should a crew decline when its overtime has grown far past its bid?**
   - Input: remove `backup`, make Clinic Rd urgent, and give Cy an outage from 06:00 to 12:00. Give Bo no route, a shift until 06:30, overtime until 10:00 and an outage from 06:06 to 08:00.
   - Seen: Bo wins with 4m03s of overtime, takes the award at 08:00, and **ends with 119m04s**.
5. **Should a street that a crew can't reach be reported as "no time"?** The errors for a truck's own route tell the two apart.
   - Input: remove Cy and `backup`. Give Bo no route, a shift until 47:59, and a depot on a new street that joins no other.
   - Seen: both of Ada's streets are left with `no time: Bo`, though no longer shift would help.
6. **Should a breakdown long before a night shift be refused?**
   - Input: remove Ada's breakdown. Give Cy a shift from 22:00 to 30:00, and a breakdown at `01:00`, meaning `25:00`.
   - Seen: with no warning, Cy breaks down the night before, and Bo collects its street that morning. Only NOTES.md explains this.
