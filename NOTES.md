# Notes

## Rules that must always hold
1. A dry spell over the whole hillside never opens a case, whichever days the tanks are read on, and even when the history begins with it. Once later readings show a dry start, it sets nothing that's expected of any net.
2. An overflowing tank only tells us the least that its net caught, so it never counts against that net, and is never taken for all that it caught. Among the neighbors that judge a net, those that overflowed may show more fog than the rest, but never hide a shortfall that the rest make certain.
3. A faulty period never lowers what we expect of a net. A usual yield that was learned in real fog never falls, short of `relearn`, and one freak wet period erases no case.
4. Each recorded liter enters the totals once, even if a sheet is added twice or water is left in the tank. No estimate enters them. A net's months add up to exactly its total.
5. One bad reading never opens a case, and a shortfall that persists in fog does.
6. A repair is only called a success when readings taken after it show at least 85% of the learned usual yield, whichever days between readings the fog came on. The same standard closes a case.
7. A command that is refused or interrupted never leaves the history half changed.
8. A sheet of nets changes only what it has columns for.
9. Nothing is learned from a certain shortfall.
10. If no day brings more than its wet-day catch, a tank that's emptied by each due day never overflows, unless one day could fill it, counting what was left in it.
11. Neither form of `totals` saves anything, and the monthly figures don't depend on the order in which sheets were added.
12. Nets that go up later change no earlier verdict, however many they are and wherever they stand.
13. Weeks in which a neighbor stays under 85% of its usual, even with no case, never raise what's expected of a sound net. README.md says what can hide such a spell.

## Other rules
- A net is on at most one shared pipe, and two nets that drop together are enough to suspect it.
- A tank's first reading counts toward the totals, but isn't judged, since nobody knows when its period began.
- A tank that's filled to its capacity counts as overflowing, even if nobody marked it. A reading keeps the capacity that its tank had when it was first added.
- A level below what was last left in the tank adds no liters, and gives only a minimum. It opens no case, but the round names the net.
- One bad row refuses the whole command. So does an unknown column, a reading above the tank's capacity, a tank of over 100,000 liters, or a date before 1970 or after tomorrow in UTC.
- Names are compared without regard to case, and a net and a pipe can't share one.
- A period is too dry to judge if the neighbors predict under a third of the net's ordinary catch, or under a liter a day. It neither adds to a run of short readings nor ends one.
- A net's ordinary catch is the average of its sound, foggy periods. After the first, none counts for more than three times the average so far.
- A net that isn't learned yet has too little fog if most of the nearest five that are learned do.
- A net that would be "Still learning" is listed as "Catching too little to learn" once all of its latest periods, over 28 days or more, caught under a third of its ordinary catch. The date is when that run began. A period that gives only a minimum ends the run, and so does `relearn`. A net with no ordinary catch has none.
- Other periods of a dry start show as "still learning", and a repair in it can't be judged. Afterwards, a net's ordinary catch starts from its first lasting fog.
- A reading that gives only a minimum can count against a dry start, but not toward it. A dry start goes on through days that no net can tell about.
- Fog after a `relearn` says nothing about that net's earlier readings. Those readings, and a retired net's, can count toward a dry start. They only count against it if the net was read in the later fog, before it was retired or relearned.
- The later fog is the earliest lasting fog that shows another net's day to have been dry, and reaches a quarter of that net's best. Any such net will do, unless its readings end over four weeks before another's. A net was read in that fog if it had three readings over twelve days after the fog's first period, and was still read once the fog had lasted. One reading is enough if it shows for certain that the net didn't rise over fourfold in one of the periods that made the fog last.
- To open a case, a shortfall has to be certain over two separate spans, or else over one, and have lasted four weeks. That's an exception to rule 5: with one or two neighbors and mismatched days, about one tenfold reading in 100 gives a neighbor a case, which closes by itself.
- A usual reading that certainly isn't short ends a run of short readings, and `show` gives it no `?`. So does a usual yield over a week or more since the last short reading. That's less than it takes to close a case.
- A net isn't used to judge others while it has an open case, or a run of short readings that's certain by itself. Its readings from a case or any certain shortfall aren't used later to confirm another's recovery.
- Nothing is learned from a time when a net can't judge others, from a reading that `show` gives as short with no `?`, or from the run that led up to one. Other short readings, and the days since its latest reading, wait until later readings clear them.
- A net learns nothing from a neighbor that averaged under 85% over the four graded weeks up to one of its readings in that time. Those weeks begin no earlier than the neighbor's recovery or `relearn`.
- Nor does it learn from a time in which the neighbor was under 85% in all, or in its last period, except that its second to fourth lessons are kept, and count for no more than the highest before. Once it has a usual ratio, it also skips any time in which the neighbor showed "only a minimum is known" or "no neighbor to compare with".
- No lessons are taken back, even if they came before a shortfall that later becomes certain. So a net that's read daily, and stops for four days midway between its only neighbor's readings every twelve, can give that neighbor a false case.
- A net doesn't start learning from a new neighbor while its others put it under 85%, for certain or over four weeks. A reading that stands out as high goes into one of its first lessons at most.
- A case that's waiting for new fog doesn't open in clear weather, even after the 28 days. The round lists the net as short meanwhile. If its run of short readings ends, the next one has a wait of its own.
- Nets on one pipe dropped together if each began to fall short before the other's case opened. They always share a case, so a drop that fits two cases joins them, and a case can list a net twice. When only one of them is still short, the round suspects its mesh.
- A repair is judged by the periods that start on or after its date, and end by the net's next repair. Until then the net is off the round. A case closes when the yield returns, with or without a repair.
- Once three readings over two weeks put a repair under 85%, it's only restored if all of its readings together reach 85%. A later tear or `relearn` doesn't undo "partly restored". Two usual readings still close its case.
- For "Can't be judged since the repair", a repair of the net's pipe counts as its own. The judged periods are those graded short, a little low or usual that start on or after the repair's date, and there has to be at least one.
- The round's percentage is over the judged periods since the fault began, or since its failed repair. Its daily loss is over the fewest latest of those that cover 28 days, or all if they cover less. Their percentage is added, as "lately", if it's ten points or more from the other, with both rounded down.
- A corrected reading replaces all of the old one, so `left` and `overflow` have to be given again.
- Recording a repair again changes only its note, and only if one is given.
- Cases are worked out afresh at each run, from the present positions and pipes, so a late reading or a changed layout can revise them. Reports are as of the latest reading, not today.
- A retired net keeps its totals and cases, but is left off the round and the plan. Its readings still count for the hillside's latest.
- The plan goes by a net's periods, foggy or not, that end at most 365 days before its latest reading, and start on or after its latest `relearn` date. An overflow that shows no new water and has no Expected is left out of the wet-day catch, so it isn't the latest period either, but it counts under Overflows. A net with no other period has no row, and is listed under "Too few readings to plan".
- Each remaining period counts for what it caught, or half as much again if it overflowed, or for its unrounded Expected if that's higher. That's divided by its days, and rounded up to a whole liter. The wet-day catch is the third highest, or the latest if that's higher. With one or two periods, it's the highest.
- Lasts is the most whole days, from 1 to 14, for which the present tank stays below its capacity at the wet-day catch, if it starts empty. Empty by is worked out likewise from the net's latest reading and what was left, so it can be in the past. The earliest comes first, and ties go in the order of `totals`.
- Overflows counts the plan's periods that ended with the tank marked as overflowing, or full for the size that it had then. A fallen level alone isn't one.
- Spilled L is what those overflows fell short of their Expected, where they did, summed and rounded half up. It leaves out any that share time with one of the net's cases, from the net's own Since until the date in its State. One that only touches either end is counted.
- A tank that lasts under 7 days is "Too small to last a week", and needs over seven times its wet-day catch.
- The DATE of `plan` has to be 1 to 28 days after the hillside's latest reading, and may be in the future. With no readings, any date gets the round's answer.
- The first extra visit is on the earliest Empty by, but no sooner than the day after the hillside's latest reading. A visit empties every tank that's due before DATE, and each is due again after its Lasts. The next is on the earliest due day, if that's before DATE.
- The round's line of overflows gives each net's Lasts, or its name alone if it has no row in the plan.
- In `totals --by-month`, a period's days run from the day after the earlier reading through the day of the later one. If they're in one month, it gets all of the new water. Otherwise each month's part goes by its days, rounded half up to a whole liter. A tank's first reading goes to the month of its date.
- If those rounded parts don't add up to the period's water, its latest months make up the difference, but none goes beyond the whole liters on either side of its exact share. So 101 L over two equal halves gives 51 and 50, and 100.25 L gives 50 and 50.25.
- A net, even a retired one, has a row for each month that holds its first reading or one of its periods' days, even with 0 liters. The earliest month comes first, with its nets in the order of `totals` and then its Total. A month with no nets is left out. With no readings, `totals --by-month` gives the round's answer.
- A monthly row, or a Total, ends in "or more" if any reading that went into it gave only a minimum. That marks every month of the reading's period, even one whose part is 0. As in `totals`, whether a tank was full goes by the size that it had when the reading was added.
