# Fog Net Yield Watch

`fogwatch` learns how each fog net usually performs beside its neighbors, and keeps a repair list that separates torn mesh from clear weather. To build it, run `stet build -o tmp/fogwatch`, and put that on your PATH.

    fogwatch nets example/nets.csv
    fogwatch add example/before.csv

```
Added 168 readings.

Inspection round, from readings up to 2026-08-30
1. Check pipe bajo, and then its nets: about 166 L lost per foggy day
   Bajo1 is at 24% of usual since 2026-08-05
   Bajo2 is at 26% of usual since 2026-08-05
   Bajo3 is at 25% of usual since 2026-08-05
2. Check the mesh and gutter of Cruz: about 80 L lost per foggy day
   Cruz is at 35% of usual since 2026-07-30
```

The daily loss, which ranks the cases, is that of the latest four weeks that could be judged. If a net's yield in those weeks is ten points or more from its average, its line ends like ", and lately at 0%".

Record what was repaired, and go on adding readings. Here the pipe's nets are restored, and Cruz isn't:

    fogwatch repair bajo 2026-08-30 --note "cleared algae"
    fogwatch repair Cruz 2026-08-30
    fogwatch add example/after.csv
    fogwatch repairs

| Other commands | |
|-|-|
| `round [--stops N]` | Prints the round again: the five costliest cases, in walking order |
| `cases` | Lists every case, open and closed |
| `show NET` | Gives the verdict on each reading. One with a `?` may only come from mismatched reading days |
| `totals [--by-month]` | Adds up the liters of each net, in all or for each month |
| `add --replace FILE` | Corrects readings that were added before |
| `relearn NET DATE` | Closes a net's case and learns it afresh, after it's been rebuilt or moved |
| `forget reading\|repair\|relearn NAME DATE` | Removes a mistake |

The history of one hillside is kept in fogwatch.json, or in the file that `--history` names. The exit code is 1 for refused data, 2 for a bad command line or a file error, and 3 for lost output.

## Water by month
`totals --by-month` gives each net's liters for each month, retired nets included, and saves nothing. For the example, it ends:

```
2026-09  Bajo3      1370
2026-09  Cruz        750
2026-09  Escuela     873
2026-09  Total     10444
```

A row ends in "or more" if any reading that went into it gave only a minimum. A tank's first reading goes to the month of its date.

- **The split between months goes by days, since nobody knows when the fog came.** A period runs from the day after one reading through the day of the next. If it spans months, each gets a part in proportion to its days, rounded half up to a whole liter. Read the tanks on a month's last day, and nothing has to be split.
- **The months always add up to `totals`.** Where rounding would make up water or lose some, the period's latest months make up the difference, each staying within a liter of its exact share. So 101 L over two equal halves gives 51 and 50, and 100.25 L gives 50 and 50.25.

## When to empty the tanks
`plan [DATE]` says how often to empty each tank, and saves nothing. DATE is when all tanks will next be read together, 1 to 28 days after the latest reading. Give it to get the extra visits that are needed before then.

    fogwatch plan 2026-09-25

```
Emptying plan, from readings up to 2026-09-18
Net      Tank  Wet day  Lasts  Empty by    Overflows  Spilled L
Alto2     750      225      3  2026-09-21          3        168
Alto3     750      225      3  2026-09-21          3          0
Cruz      750      188      3  2026-09-21          4        416
Alto1     750      141      5  2026-09-23          1          0
Bajo3     750      100      7  2026-09-25          0          0
Bajo1     750       92      8  2026-09-26          0          0
Bajo2     750       76      9  2026-09-27          0          0
Escuela   750       64     11  2026-09-29          0          0
Too small to last a week: Alto2 needs over 1575 L, Alto3 needs over 1575 L, Cruz needs over 1316 L, Alto1 needs over 987 L
Empty on 2026-09-21: Alto2, Alto3, Cruz, Alto1
Empty on 2026-09-24: Alto2, Alto3, Cruz
Read all tanks on 2026-09-25
```

Wet day is the liters that a net catches on a wet day: the third highest daily catch among its last year's periods, or the latest if that's higher. Lasts is how many days an empty tank can take of that, from 1 to 14. The round gives it too, for a tank that has just overflowed. Spilled L estimates what that year's overflows lost, leaving out any during one of the net's cases. NOTES.md has the exact rules.

- **The plan is for wet weather, even in a dry season.** It's no forecast, so in clear weather its visits will find little water. Days that are wetter than the wet-day catch can still overflow a tank.
- **Spilled L runs low when neighbors overflow too,** since what's expected of a net comes from what their tanks held. An overflow with no Expected in `show` adds nothing to it.
- **A tank that was left nearly full can be planned too seldom.** It shows little new water when it overflows, and the plan goes by that little, unless the net has an Expected or wetter periods. An overflow that shows none at all, and has no Expected, is left out of Wet day, and a net with no other period has no row.

## The sheets
Both are CSV, with commas, or with semicolons and decimal commas. Columns called `note` and `volunteer` are ignored.
- **Nets:** `net`, its position `x` and `y` in meters, and `tank`, the liters that its own tank holds. Optionally `pipe`, and `retired` (yes or no). Load a sheet again to add or update nets. A column that's left out keeps what's known, and a blank cell clears it.
- **Readings:** `date` (2026-08-30), `net`, and the `liters` found in the tank. Optionally `left`, the liters that stayed in it (otherwise it was emptied), and `overflow` (yes or no). Sheets may overlap, and come in any order.

## How it decides
A net's usual ratio to each neighbor is learned from foggy periods in which both look sound, and not while the neighbor is under 85% of its usual, even if it has no case. Each reading is then set beside the median of what up to five near neighbors predict, from other pipes where possible. Under 70% is short, and 85% or more is usual. Nets that go up later change no verdict on the time before their first readings.

Nobody knows on which days between two readings the fog came, so those percentages are estimates. A case opens after three short readings over at least a week, and only if the net is also short against the water that its neighbors *certainly* caught in that time. It closes, and a repair is called restored, after two usual readings, and only if the net caught at least 85% of its usual share of all that its neighbors *can* have caught in that time.

**Reading the tanks on the same days makes it much quicker.** These are medians from simulated seasons:

| Tanks are read | Days to learn a net | Days to find that it has lost half its yield | Days to confirm a repair to 100% | or to 90% |
|-|-|-|-|-|
| together, every third day | 12 | 9 | 6 | 6 |
| each after 2 to 6 days, by chance | 30 | 25 | 18 | 30 |
| weekly, each on its own day | 70 | 27 | 37 | 79 |

Overflows slow all of this down, and learning most of all. Among the neighbors that judge a net, those that overflowed may show more fog than the rest, but never hide a shortfall that the rest make certain. If they all overflowed, the net is only short if it's short of the median of what their tanks held. Otherwise the round says that it has no neighbor to compare with.

**A repair can't always be told.** It takes a stretch of fog, of up to about 180 days, in which at least one neighbor never overflows, and which is long enough to outweigh the mismatched days at its ends. In steady fog, with no reading day in common, that's six readings for a full repair, and more for one near 85%. Water that the net's own tank spills doesn't count. Until there's such a stretch, the case stays open and the repair is waiting, or goes back on the round if the estimate is under 85%. To settle it, read the net and its neighbors together three times, before the tanks fill.

**Some repairs can't be settled by readings alone.** A net that was poor from the start makes its neighbors look torn once it's mended. And one that's mended just as all its neighbors are relearned has no usual yield to get back to. The cases stay, and the round ends with the net and the date of its latest repair:

    Can't be judged since the repair. If the net and its neighbors are sound, relearn: B 2026-06-30

Check them, and then run `relearn B 2026-06-30`. A net goes on that line if its repair's result is waiting or unknown, and either it has an open case and would be "Still learning", or it would have "No neighbor to compare with" and its judged periods since the repair caught at least 150% of their Expected in all.

**A dry start teaches nothing.** A history begins dry for as long as most nets catch under a quarter, per day, of the best *lasting* fog that they have later. Lasting fog is a daily catch that a net reaches at three or more readings that cover at least twelve days, within four weeks, not counting periods of under a liter a day. So one freak wet period isn't enough. Nets are learned from the day that the dry start ends, and so is one that's put up or relearned in a later dry spell.

While that's undecided, a new case waits until the new fog is four weeks old. That happens if two of its readings had more fog than any before, and over four times the average so far. Further records renew the wait, but only up to 28 days from the reading at which the case would otherwise have opened. It opens at the first certainly short reading once the wait is over.

The rule knows only proportions, and that's its limit:
- Until lasting fog has come, a trickle of over a liter a day passes for fog, and can open a case. The fog then withdraws it. Nets that are put up or relearned later are spared this, while older ones are being read beside them.
- In rising fog, a real case can be four weeks late. And if the fog rises too slowly to show a dry start in that time, a sound net that had more than its share of the trickle gets a case, which can cost a needless visit. The case is withdrawn if the dry start shows later.
- A start that reaches a quarter of the later fog counts as fog. If it gives a net a false case, `relearn` the net.
- If lasting fog ever brings more than four times the catch of the first period and of all lasting fog since, that whole time can count as dry. Its cases go, and a net that's still torn is taken to be a small one.
- A net that was read in the later fog keeps its say against a dry start, even if it's retired or relearned afterwards. One that missed that fog has none, so the nets that are left decide, and if most of them later catch over four times as much, earlier cases can go. It has also missed it if a fog over four times thicker again comes after it has gone. With tanks read together, one reading in the fog is enough, but on mismatched days it can take five weeks.

Comparison has other limits:
- If most of a net's neighbors fail along with it, as when the whole site is on one pipe, that looks like clear weather. So does a pipe that breaks before its nets have learned from any others. If the neighbors fail later, a faulty net looks recovered, and its repair restored.
- If all the nets that one learned from are retired or relearned, its case can't close. Two that were both short when their last neighbor went stay unjudged. `relearn` them once they're sound.
- A neighbor's low spell only raises what's expected of a sound net if it doesn't show as one. Erratic readings or mismatched days can hide it, since a usual yield is learned a little under an erratic net's average. So can neighbors that drop along with it, and a neighbor at 85% or more isn't low at all. A net that's first learned during the spell is the most exposed. After ten simulated months of a pipe at 80%, with readings off by up to 10%, a sound net showed about 99% of usual, or 90% if it went up in that time. At worst it's about as low as its neighbors were. `relearn` it once they're sound.
- With only one or two neighbors, one that has just failed makes a net look better than it is, until its own shortfall is certain. One that starts to catch far more can give it a false case, unless that one is relearned.
- If a history's first period has over three times the usual fog, what follows looks like a dry season, and no net is learned or judged. After 28 days the round lists them as "Catching too little to learn", each with a date. If the fog and the net are as usual, `relearn` it from that date. In a real dry season, wait. A first period with an extra zero does the same to one net, until it's corrected.
- A net that's torn from the start is taken to be a small one. Relearn it once it's mended, since `repair` doesn't, and on a small site its neighbors would get cases. The round may not say so if the repair fell between two of its readings, or if it was called restored first, as is common on mismatched days.
- A usual yield that's learned from mismatched reading days can be off by about a tenth, and repairs are held to the one that was learned. Of simulated repairs to 78%, up to two in 100 passed for that reason.
- A net whose catch strays by up to 20% a day can pass by luck in its first readings after a repair. With tanks read together, one repair to 75% in nine did, and one to 80% in three.
- A tank that always overflows is never learned.
- Very erratic nets can get a false case. With tanks read together, simulated nets had none when their daily catch strayed by up to 20%, and one in nine years each at 40%.

## What's proved, and what's tested
A *fault* here is a shortfall that the program has found in one net, and a case is made of one or more faults. A period is *graded* if `show` calls it short, a little low or usual. `stet prove --list-claims` lists the claims.

These gaps apply throughout:
- **Each command works everything out afresh, and the proofs don't compare one run with the next.** New readings, or retiring or relearning nets that missed the later fog, can make early fog count as a dry start. That can erase a case, and lower what's expected of a net that's still torn.
- **A tear that the program hasn't found isn't a fault.** It can miss one that comes before the net is learned, or that most of its neighbors share. That net is then learned from, and used to judge others, as if it were sound.
- **A tank counts as full if it's marked so, or by the size on record when the reading was added.** So add a tank's old readings before you load its new size. Otherwise an overflow can pass for the whole catch, lose its "or more" and open a case.
- Reading the sheets, saving and loading the history, `forget` and printing the reports are only tested.
- The proofs cover runs that don't crash. Numbers that grow too large, and events that are taken out of date order, are checked for as the program runs.

| Proved | Only tested |
|-|-|
| **Each liter counts once.** A tank has at most one reading a day. Adding readings puts each in its net's tank, adds no others, and loses only those that `--replace` corrects. Adding them again changes nothing, and a sheet of nets changes no reading. A tank's total is exactly the water that its readings show was taken out, went missing or is still there. Each reading but the first is judged once, by those same liters. | The Total row. |
| **A net's months add up to exactly its total.** Each part of a period is less than a liter from its exact share by days, is never negative, and is rounded half up whenever those roundings add up. Neither form of `totals` saves anything. | Counting a period's days in each month, and putting each part in the right row. "Or more", the Total rows and the order of rows. That sheets of readings can come in any order. |
| **A sheet of nets keeps what it has no column for:** each known net's pipe, whether it's retired, its repairs and its relearning. | Leaving alone the nets that it doesn't name. |
| **No weather opens a fault on a sound hillside.** If all nets catch fog in fixed proportions and the readings are right, none gets a fault, whatever the fog, the reading days and the tank sizes. | Hillsides where some nets are torn, or catch unevenly, as in a trickle. |
| **Too little fog can't open a fault.** A period isn't graded if the neighbors predict under a liter a day. A shortfall is only certain if they predict at least a third of the net's ordinary catch. No one period after the first can make an ordinary day's catch count as too little fog. | The rest of working out the ordinary catch. |
| **An overflow never counts against a net.** A period that ends with a full tank or a fallen level is never short or low, teaches no ratio, and never lowers what counts as fog. | That it can't make a dry start. |
| **A neighbor's overflow hides no certain shortfall.** Of the neighbors that judge a stretch of time, if those that didn't overflow make the net short, or certainly short, so do all of them together. | Choosing those neighbors, and that the fault then opens no later than without the full tanks. |
| **A fault never lowers a usual ratio.** As a run goes through the history, a net's usual ratio to a neighbor never falls, unless one of them is relearned. It's learned only from foggy time that both were read for, after their dry starts. Nothing is learned from either net's faults, its certainly short readings, or the run of short readings that led up to one. Other readings that looked short can be learned from. | Working out Expected from those ratios. A new neighbor can lower Expected, and it's only tested that none does while the net is under 85%. That a neighbor's spell under 85% doesn't raise it. That nets which go up later change no earlier verdict. That relearning takes effect on the right day. |
| **A dry start takes lasting fog.** A day only counts toward one if at least one net caught under a quarter of what it later reached at three readings that cover twelve days. | Working out those daily catches, the four-week window, and that dry starts are found. That a freak period erases no case. That most nets have to agree, and that one which is retired or relearned keeps its say if it was read in the later fog. |
| **One short reading never opens a fault.** Each fault has three short readings over at least a week, and a certain shortfall in that time. | That one wrong number rarely opens a fault. It can, by making several periods look short. |
| **A shortfall that persists opens a fault.** It's enough that all graded periods have been short for three readings and four weeks, and that the latest makes the shortfall certain. One week will do if two are certain by themselves. The fault can be up to 28 days late, and then comes at the next such reading, but only if two periods of the last four weeks had more fog than any before. | That a real tear's periods are found short and certain. That a fault waits when it should. |
| **Restored means 85%.** It takes two usual readings after the repair, and a stretch before the net's next repair in which its usual yield is certain. If the readings are right, the net then really caught 85% of its learned share of what at least one neighbor caught. That neighbor had no fault, but may have had a tear that wasn't found. Closing a fault takes the same, unless the net is relearned. | That the learned share is near the true one, and that the nearest neighbors' median decides. That a good repair is confirmed, and a late lucky stretch isn't enough. The other results of a repair. |
| **Each fault is in exactly one case.** Faults on one pipe that dropped together share a case. A case suspects a pipe exactly when it has several faults. They're then all on that pipe, and each dropped together with another. | That each open case gets onto the round, with what figures and in what order. |
| **A net that can't be graded gets a notice,** if neither of its last two readings could be. | Which notice it gets, and that the round lists it unless the net is retired. |
| **A tank that's emptied by each due day doesn't overflow,** if no day brings more than its wet-day catch, unless one day could fill it from the level that it was left at. The extra visits leave no tank past its due day, except that an overdue one waits until the day after the latest reading. | Which nets get a row, the rows' order, and that no visit is needless. |
| **The plan counts an overflow for at least half as much again as it showed,** and no period for less than its catch or its Expected. Of the periods that it goes by, the wet-day catch is no lower than the latest, and at most two are above it. `plan` saves nothing, so none of its estimates enters the totals. | Choosing the periods, telling which overflowed, and leaving out an overflow with no new water and no Expected. Passing their figures on to the table, that the wet-day catch isn't too high, and Spilled L. |
| **A command saves at most once,** by one atomic update, and writes no other file. | Refusals, crashes, disk failures and concurrent runs, on a simulated machine. |

Where reading days differ, a period can look short and yet complete a stretch in which the net certainly had its usual yield. Such a period doesn't count toward a shortfall that persists, and it can close a fault.
