# Notes

## Rules that must always hold
1. A dry spell over the whole hillside never opens a case, whichever days the tanks are read on, and even when the history begins with it. Once later readings show a dry start, it sets nothing that's expected of any net.
2. An overflowing tank only tells us the least that its net caught, so it never counts against that net, and is never taken for all that it caught. Among the neighbors that judge a net, those that overflowed may show more fog than the rest, but never hide a shortfall that the rest make certain.
3. A faulty period never lowers what we expect of a net, and nothing is learned from a certain shortfall. A usual yield that was learned in real fog never falls, short of `relearn`, and one freak wet period erases no case.
4. Weeks in which a neighbor stays under 85% of its usual, even with no case, never raise what's expected of a sound net. README.md says what can hide such a spell.
5. One bad reading never opens a case, and a shortfall that persists in fog does.
6. A repair is only called a success when readings taken after it show at least 85% of the learned usual yield, whichever days between readings the fog came on. The same standard closes a case.
7. Nets that go up later change no earlier verdict, however many they are and wherever they stand.
8. Each recorded liter enters the totals once, even if a sheet is added twice or water is left in the tank, and no estimate enters them. A net's months add up to exactly its total, and don't depend on the order in which sheets were added. Neither form of `totals` saves anything.
9. If no day brings more than its wet-day catch, a tank that's emptied by each due day never overflows, unless one day could fill it, counting what was left in it.
10. A command that is refused or interrupted never leaves the history half changed.
11. A sheet of nets changes only what it has columns for.

## Other rules
### Nets and readings
- Names are compared without regard to case, and a net and a pipe can't share one. A net is on at most one pipe.
- One bad row refuses the whole command. So does an unknown column, a reading above the tank's capacity, a tank of over 100,000 liters, or a date before 1970 or after tomorrow in UTC.
- A corrected reading replaces all of the old one, so `left` and `overflow` have to be given again. It keeps the capacity that its tank had when it was first added.
- A tank's first reading counts toward the totals, but isn't judged, since nobody knows when its period began.
- A level below what was last left in the tank adds no liters, and gives only a minimum. It opens no case, but the round names the net.
- Cases go by the present positions and pipes, so a late reading or a changed layout can revise them. Reports are as of the hillside's latest reading, even a retired net's, and not today.
- A retired net keeps its totals and cases, but is left off the round and the plan.

### Too little fog
- A period is too dry to judge if the neighbors predict under a third of the net's ordinary catch, or under a liter a day. It neither adds to a run of short readings nor ends one. A net that isn't learned yet has too little fog if most of the nearest five that are learned do.
- A net's ordinary catch is the average of its sound, foggy periods. After the first, none counts for more than three times the average so far.

### Dry starts
- Lasting fog is a daily catch that a net reaches at three or more readings that cover at least twelve days, within four weeks, not counting periods of under a liter a day.
- A net finds a day dry if it caught under a quarter of the best lasting fog that it had later, and before any `relearn`. A reading that gives only a minimum can count against a dry day, but not toward it.
- A net's dry start runs from when it's put up or relearned, for as long as most nets find the days dry, and on through days that no net can tell about. Its periods show as "still learning" unless they're too dry to judge, and a repair in it can't be judged. Afterwards, the ordinary catch starts from the net's first lasting fog.
- Readings from before a net was retired or relearned can count toward a dry day, but only count against it if the net was by then read in the later fog. That's the earliest lasting fog that shows another net's day to have been dry, and reaches a quarter of that net's best. Any such net will do, unless its readings end over four weeks before another's. A net was read in that fog if it had three readings over twelve days after the fog's first period, and was still read once the fog had lasted. One reading is enough if it shows for certain that the net didn't rise over fourfold in one of the periods that made the fog last.
- A new case waits until new fog is four weeks old, if two of its readings had more fog than any before, and over four times the average so far. Further records renew the wait, up to 28 days from the reading at which the case would otherwise have opened. It then opens at the first certainly short reading, so never in clear weather. The round lists the net as short meanwhile. If its run of short readings ends, the next run has a wait of its own.

### Learning
- Nothing is learned from a time when either net can't judge others, from a reading that `show` gives as short with no `?`, or from the run that led up to one. Other short readings, and the days since a net's latest reading, wait until later readings clear them. No lesson is taken back, even if it came before a shortfall that later becomes certain.
- A net learns nothing from a low neighbor. That's one that averaged under 85% over the four graded weeks up to one of its readings in the lesson's time, counting from no earlier than its recovery or `relearn`. It's also one that was under 85% in that time as a whole, or in its last period, though the second to fourth lessons are then kept, and count for no more than the highest before. Once there's a usual ratio, it's also one that showed "only a minimum is known" or "no neighbor to compare with" in that time.
- A net doesn't start learning from a new neighbor while its others put it under 85%, for certain or over four weeks. A reading that stands out as high goes into one of its first lessons at most.

### Cases
- A net isn't used to judge others while it has an open case, or a run of short readings that's certain by itself. Its readings from a case or any certain shortfall aren't used later to confirm another's recovery.
- If all the neighbors that judge a net overflowed, it's only short if it's short of the median of what their tanks held. Otherwise the round says that it has no neighbor to compare with.
- To open a case, a shortfall has to be certain over two separate spans, or else over one, and have lasted four weeks. That's an exception to rule 5: a tenfold reading can, rarely, give a neighbor a case, which closes by itself.
- A usual reading that certainly isn't short ends a run of short readings, and `show` gives it no `?`. So does a usual yield over a week or more since the last short reading. That's less than it takes to close a case, which needs no repair.
- Nets on one pipe dropped together if each began to fall short before the other's case opened, and two are enough to suspect the pipe. A drop that fits two cases joins them, so a case can list a net twice. When only one of its nets is still short, the round suspects that net's mesh.

### Repairs
- A repair is judged by the periods that start on or after its date, and end by the net's next repair. The net is off the round until its latest repair is judged.
- Once three readings over two weeks put a repair under 85%, it has failed, and is only restored if all of its readings together reach 85%. A later tear or `relearn` doesn't undo "partly restored". Two usual readings still close its case.
- Recording a repair again changes only its note, and only if one is given.

### The round
- A net's percentage is over the graded periods since its fault began, or since its failed repair. Its daily loss is over the fewest latest of those that cover 28 days, or all if they cover less. Their percentage is added, as in ", and lately at 0%", if it's ten points or more from the other, with both rounded down.
- A net that would be "Still learning" is listed as "Catching too little to learn" once all of its latest periods, over 28 days or more, caught under a third of its ordinary catch. The date is when that run began. A period that gives only a minimum ends the run, and so does `relearn`. A net with no ordinary catch has none.
- A net is listed as "Can't be judged since the repair", with the date of its own or its pipe's latest repair, if that repair's result is waiting or unknown and one of two things holds. Either it has an open case and would be "Still learning", or it would have "No neighbor to compare with" and its graded periods since the repair, of which there's at least one, caught at least 150% of their Expected in all.
- The line of overflows gives each net's Lasts, or its name alone if it has no row in the plan.
- With no readings, `round`, `totals --by-month` and `plan` with any date say just that.

### The plan
- It goes by a net's periods, foggy or not, that end at most 365 days before its latest reading, and start on or after its latest `relearn` date. An overflow that shows no new water and has no Expected is left out of the wet-day catch, so it isn't the latest period either. A net with no other period has no row, and is listed under "Too few readings to plan".
- Each remaining period counts for what it caught, or half as much again if it overflowed, or for its unrounded Expected if that's higher. That's divided by its days, and rounded up to a whole liter. The wet-day catch is the third highest, or the latest if that's higher. With one or two periods, it's the highest.
- Lasts is the most whole days, from 1 to 14, for which the present tank stays below its capacity at the wet-day catch, if it starts empty. Under 7 is "Too small to last a week", and needs over seven times the wet-day catch. Empty by is worked out likewise from the net's latest reading and what was left, so it can be in the past. The earliest comes first, and ties go in the order of `totals`.
- Overflows counts all of the plan's periods that ended with a full tank, but not a fallen level alone. Spilled L is what they fell short of their Expected, where they did, summed and rounded half up. It leaves out any that share time with one of the net's cases, from the net's own Since until the date in its State, but not one that only touches either end.
- DATE may be in the future. The first extra visit is on the earliest Empty by, but no sooner than the day after the hillside's latest reading. A visit empties every tank that's due before DATE, and each is due again after its Lasts. The next is on the earliest due day, if that's before DATE.

### The totals by month
- A period runs from the day after one reading through the day of the next, and a tank's first reading goes to the month of its date. A period within one month gives it all of the new water. Otherwise each month's part goes by its days, rounded half up to a whole liter. If those parts don't add up, the latest months make up the difference, but none goes beyond the whole liters on either side of its exact share. So 101 L over two equal halves gives 51 and 50, and 100.25 L gives 50 and 50.25.
- A net, even a retired one, has a row for each month that holds its first reading or one of its periods' days, even with 0 liters. A reading that gave only a minimum puts "or more" on all of its period's months, and on their Totals. The earliest month comes first, with its nets in the order of `totals` and then its Total. A month with no nets is left out.
