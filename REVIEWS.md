# Reviews

## 2027-01-08, at 3f1618d (backup crews)
**No bug found.** Some cases that NOTES.md allows, or doesn't cover, could hurt a user, and are listed below.

### What I tried
- About 12,000 drawn days that mix backups, urgent streets, overtime, up to three breakdowns, outages, ties, streets with no weight or length, and short and long timers. I replayed their routes, and checked their traces for crews or backups that were passed over.
- About 20,000 runs with tight shifts and overtime, half of them with a dead radio, for stalls and for ordinary streets sold ahead of urgent ones.
- Names in other scripts, the limits of numbers, times and options, bad backups, a repeated key, a file that's empty, cut short, doubled or linked, the report as input, and a full disk.
- Large inputs, run side by side. The 9,660-street city took 7 to 35 seconds with tight shifts and 1 to 25 breakdowns. It took 170 with 25 breakdowns, every stop urgent and one shared backup, and 89 with one breakdown, 1-second retries and 10-second bids. A map of 19,881 junctions and 230 trucks took 47.

### For the owner to decide
The worst is first. All but the second start from `test/days/backup_wins.json`. NOTES.md has two more open questions.

1. **Should a backup that's been silent past patience still win on an earlier bid?** The ticket says both that its bid wins, and that a silent backup's street is auctioned as today. NOTES.md lets the bid win.
   - Input: set `patience_seconds` to 120, and give Cy an outage from 06:06 to 12:00. Add two trucks like Bo. Di has only Brook Way (100 kg, 600 seconds), and breaks down at 06:06. Ed has no route, and an outage from 06:00 to 12:00.
   - Seen: Cy is last heard at 06:05:04. The dispatcher gives up on it and sells Brook Way, but a second later, at 06:08:04, sends it the award for Mill Lane. That never arrives, so **Mill Lane is left for tomorrow**. Without `backup`, Bo collects everything. That win also earns Cy no new wait: Clinic Rd goes to Bo 4 seconds later.
2. **Should a backup that keeps declining lose its place?** Rule 16 promises no stall, but a decline isn't counted against a backup.
   - Input: a road of 90 two-way blocks of 10 seconds, with a dump (300 seconds) at each end. Cy's depot is at the far end, and it works every block (20 kg, 10 seconds) from the near end. Ada and an idle Bo have their depot at the near end. Ada, backed by Cy, has one 60-second side street there (100 kg, 900 seconds), and breaks down at 06:15. Shifts are 06:00 to 07:30, but Bo's ends at 06:45. The radio has `seed` 3, `loss_percent` 0 and `max_delay_seconds` 30.
   - Seen: the street is awarded and declined 23 times, until it fits nobody and **is left for tomorrow, on a radio that lost nothing**. Without `backup`, Bo collects it at 06:37:13. It was left on 1 seed of 20, and on none without `backup`. On the default radio, a like road had two declines at most.
3. **Should an urgent street wait for a backup whose shift hasn't begun?** No bid says when a street would be collected.
   - Input: make Clinic Rd urgent, and Cy's shift 23:50 to 30:00.
   - Seen: Cy wins it at 06:05, and **collects it after midnight**, at 24:21. Without `backup`, Bo collects it at 07:00.
4. **Should a crew decline when its overtime has grown far past its bid?**
   - Input: remove `backup`, make Clinic Rd urgent, and give Cy an outage from 06:00 to 12:00. Give Bo no route, a shift until 06:30, overtime until 10:00 and an outage from 06:06 to 08:00.
   - Seen: Bo wins with 4m03s of overtime, takes the award at 08:00, and **ends with 119m04s**.
5. **Should a street that a crew can't reach be reported as "no time"?** The errors for a truck's own route tell the two apart.
   - Input: remove Cy and `backup`. Give Bo no route, a shift until 47:59, and a depot on a new street that joins no other.
   - Seen: both of Ada's streets are left with `no time: Bo`, though no longer shift would help.
6. **Should a breakdown long before a night shift be refused?**
   - Input: remove Ada's breakdown. Give Cy a shift from 22:00 to 30:00, and a breakdown at `01:00`, meaning `25:00`.
   - Seen: with no warning, Cy breaks down the night before, and Bo collects its street that morning. Only NOTES.md explains this.

## 2027-01-08, at fd8219c (a second look)
**One bug, of speed. No wrong answer or panic was found.**

### What I tried
- 18,000 drawn days with up to three wastes, three to six dumps, loops, parallel streets, trucks that hold nothing, up to 95% loss and delays of up to 200 seconds. Each was also stopped at three times by `--until`. I checked with a search of my own that what's left of each route is the quickest for its order, and that each "no time" and "too heavy" is true. I checked the counts, the list, "What the dispatcher hasn't heard" and the last section against the routes.
- The same days, moved from 00:00 to end at 47:59, print the same but for the times. The 12,000 with no backup print just what a3dcfe2 does, trace included, and the 6,000 with no urgency or overtime either print what 80ce111 does.
- 3,000 days with up to 40 trucks and bids that barely outlive a round trip, for stalls. The longest pauses, for their timers, were 10 to 15 minutes, with 30% loss, 60-second retries and 10 minutes' patience.
- A byte order mark, CRLF, UTF-16, joiners and direction marks in names, names that look like the report, nulls, fractions, deep nesting and an empty scenario.
- Other kinds of size, run side by side. The 9,660-street city took 28 seconds with 24 dumps, 2 with 500 trucks, and 13 at most on a bad radio. Four routes of 703 stops took 30, and of 990 stops took 94.

### Bug
1. **One district's day takes 3 minutes and 10 GB if the fleet supplies its whole city's map.**
   - Input: four trucks and 760 stops, in a corner of a map of 50,176 junctions. This prints it, from `test/`:

         import grid, json, random
         day = grid.scenario(20, 4, 1)
         own = {street["name"] for street in day["streets"]}
         city = grid.grid_streets(224, random.Random(1))
         day["streets"] += [{**s, "drive_seconds": 60} for s in city if s["name"] not in own]
         print(json.dumps(day))

   - Right: the report, in seconds. SPEC.md has the fleet supply its street graph, and sets no limit on it. The added streets have no stop, depot or dump, and the report is the same without them, byte for byte.
   - Seen: **186 seconds and 10.3 GB,** run alone, against 0.9 seconds without those streets. `examples/village.json`, with its five stops, took 111 seconds and 6.6 GB when joined to 40,000 junctions. README.md warns of the memory, but not of the time.

### For the owner to decide
The worst is first. The first review's six questions are still open.

1. **Should a crew go to the dump while it's still bidding on a long route?** It wins one street for each two round trips on the radio, and heads for the dump whenever it runs out. Rule 6 allows the result.
   - Input: `python3 test/grid.py 10 1 1`, with the shift ending at 12:00. Add a like truck, Spare, with no route and no breakdown.
   - Seen: with `--loss 0`, Spare collects all 163 streets in two loads, and parks at 10:38. On the default radio, it first spends 10 minutes unloading 80 kg from its 8,000 kg truck. With `--loss 70`, it **goes to the dump 20 times, and 89 streets are left for tomorrow**. With `--loss 60`, 3 to 23 are left, on seeds 1 to 10.
2. **Should a `retry_seconds` that's no shorter than `patience_seconds` be refused?** Then one lost message uses up all of a crew's patience.
   - Input: `test/days/backup_wins.json`, with `radio` removed and `retry_seconds` set to 60.
   - Seen: with no warning, **the backup loses a street to Bo on 78 of seeds 1 to 100**. With the default retry, it does on 3.
3. **Should a crew that's going into overtime refuse an ordinary street that it could have taken two minutes earlier?** The ticket on overtime says so.
   - Input: `test/days/backup_wins.json`, with no `backup`. Make Clinic Rd urgent, and move Mill Lane to be Cy's only stop. Give Bo a shift until 06:50 and overtime until 09:00. Cy breaks down at 06:06.
   - Seen: Bo drives along Mill Lane to reach Clinic Rd, and parks at 06:58, but **Mill Lane is left for tomorrow**. If Cy breaks down at 06:04, Bo collects both, and parks at 07:07.
4. **Should a crew whose shift had ended be reported as "no current bid"?** That's also what a dead radio gets.
   - Input: `examples/village.json`, with Ada's shift from 08:00 to 11:00, and its breakdown at 08:15.
   - Seen: both streets are left with `no current bid: Bo`, though Bo's shift ended at 07:45, and so it was never asked.
5. **Should junction names that differ only by a space at the end be refused?** Any new spelling makes a new junction.
   - Input: `examples/village.json`, with Brook Way made two-way, and going to `"Mill "`.
   - Seen: with no warning, Brook Way becomes a dead end, and Bo's route is 7 minutes longer than with `"Mill"`.
