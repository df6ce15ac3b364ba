# Fog Net Yield Watch

A fog net is a sheet of mesh that stands on a hillside and catches drops from passing fog. The water runs along a gutter, and sometimes through a pipe that several nets share, into the net's own tank. Volunteers visit every few days, and write down how much is in each tank.

A low reading can mean torn mesh, a blocked pipe or just clear weather. `fogwatch` tells them apart by comparing each net with its neighbors, which had the same fog. It says which nets and pipes to inspect, and later whether each repair worked.

## From two sheets to a judged repair
Build the program with `stet build -o tmp/fogwatch`, and put that file on your PATH. The commands below run as shown from the project's top folder. They keep the hillside's history in fogwatch.json, so remove that file to start again.

**1. List the nets.** This sheet gives each `net` a name, a position `x` and `y` in meters, and the liters that its `tank` holds. It may also have a `pipe` column, and a `retired` one that says yes or no.

```console
$ head -n 3 example/nets.csv
net,x,y,tank,pipe
Alto1,0,80,750,alto
Alto2,25,85,750,alto
$ fogwatch nets example/nets.csv
Watching 8 nets.
```

**2. Add the readings.** Each row has a `date`, a `net` and the `liters` found in its tank. The tank is taken to have been emptied, unless a `left` column gives the liters that stayed in it. An `overflow` column may say yes or no, and a tank that's filled to its capacity counts as overflowing anyway.

```console
$ head -n 3 example/before.csv
date,net,liters,overflow
2026-06-01,Alto1,37,
2026-06-01,Alto2,47,
$ fogwatch add example/before.csv
Added 168 readings.

Inspection round, from readings up to 2026-08-30
1. Check pipe bajo, and then its nets: about 166 L lost per foggy day
   Bajo1 is at 24% of usual since 2026-08-05
   Bajo2 is at 26% of usual since 2026-08-05
   Bajo3 is at 25% of usual since 2026-08-05
2. Check the mesh and gutter of Cruz: about 80 L lost per foggy day
   Cruz is at 35% of usual since 2026-07-30
```

Each stop on the round is a *case*, which is a lasting shortfall with one suspected cause. The round has the five cases that have lately lost the most water, in walking order.

**3. Record what you repaired,** whether it was a pipe or a net.

```console
$ fogwatch repair bajo 2026-08-30 --note "cleared algae"
Recorded. After more readings, `fogwatch repairs` will say whether it worked.
$ fogwatch repair Cruz 2026-08-30
Recorded. After more readings, `fogwatch repairs` will say whether it worked.
```

**4. Add later readings, and see whether it worked.** Here the pipe's nets are restored, and Cruz needs another visit.

```console
$ fogwatch add example/after.csv
Added 38 readings.

Inspection round, from readings up to 2026-09-18
1. Check the mesh and gutter of Cruz: about 78 L lost per foggy day
   Cruz is still at 34% of usual after the repair of 2026-08-30
$ fogwatch repairs
Date        Repaired  Net    Result                         Note
2026-08-30  bajo      Bajo1  restored, at 95% of usual      cleared algae
2026-08-30  bajo      Bajo2  restored, at 126% of usual     cleared algae
2026-08-30  bajo      Bajo3  restored, at 96% of usual      cleared algae
2026-08-30  Cruz      Cruz   not restored, at 34% of usual
```

Both sheets are CSV, with commas, or with semicolons and decimal commas. Columns called `note` and `volunteer` are ignored. Sheets of readings may overlap, and come in any order. Load a sheet of nets again to add or update nets. A column that you leave out keeps what's known, and a blank cell clears it.

## The other commands
| Command | What it does |
|-|-|
| `round [--stops N]` | It prints the round again. |
| `cases` | It lists every case, open or closed. |
| `show NET` | It gives the verdict on each of a net's readings. |
| `totals [--by-month]` | It adds up each net's liters, in all or for each month. A row ends in "or more" if a reading gave only a minimum. |
| `plan [DATE]` | It says when to empty each tank, so that it doesn't overflow. |
| `add --replace FILE` | It corrects readings that were added before. |
| `relearn NET DATE` | It closes a net's case and learns the net afresh from that date. Use it when a net is rebuilt or moved. |
| `forget reading\|repair\|relearn NAME DATE` | It removes a mistake. |

Give `--history FILE` to keep a hillside in another file. The exit code is 1 for refused data, 2 for a bad command line or a file error, and 3 for lost output.

The DATE of `plan` is when all tanks will next be read together, 1 to 28 days after the latest reading. Give it to get the extra visits that are needed before then.

```console
$ fogwatch plan 2026-09-25
Emptying plan, from readings up to 2026-09-18
Net      Tank  Wet day  Lasts  Empty by    Overflows  Spilled L
Alto2     750      225      3  2026-09-21          3        168
Alto3     750      225      3  2026-09-21          3          0
Cruz      750      188      3  2026-09-21          4        416
Alto1     750      141      5  2026-09-23          1          0
Bajo3     750      100      7  2026-09-25          0          0
Bajo1     750       92      8  2026-09-26          0          0
Bajo2     750       76      9  2026-09-27          0          0
Escuela   750       64     11  2026-09-29          0          0
Too small to last a week: Alto2 needs over 1575 L, Alto3 needs over 1575 L, Cruz needs over 1316 L, Alto1 needs over 987 L
Empty on 2026-09-21: Alto2, Alto3, Cruz, Alto1
Empty on 2026-09-24: Alto2, Alto3, Cruz
Read all tanks on 2026-09-25
```

Wet day is the liters that a net catches on one of its last year's wettest days, and Lasts is how many such days an empty tank can take. Spilled L estimates what that year's overflows lost.

## How it decides
A *period* is the time between two of a net's readings. The program first learns each net's *usual ratio* to each neighbor, from foggy periods in which both look sound. Until it has one, the net is **Still learning**, and isn't judged.

After that, each neighbor's catch predicts what the net should have caught. The median of up to five near neighbors, from other pipes where possible, is the period's **Expected** in `show`. The period is then *graded*: under 70% of Expected is "short", 85% or more is "usual", and the rest is "a little low". It isn't graded if there was too little fog, if no neighbor can be compared with, or if an overflow leaves the answer open. The round ends by naming the nets that it can't vouch for, and why.

Nobody knows on which days of a period the fog came, so a verdict with a `?` may only come from mismatched reading days. A shortfall is *certain* if it holds whichever days those were. A case opens after three short readings over at least a week, if the shortfall is also certain. It closes, and a repair is called restored, after two usual readings, if 85% is also certain.

A history may have a *dry start*, in which most nets catch under a quarter of the lasting fog that they have later. Nothing is learned from it. When fog is only just arriving, a new case can wait up to four weeks, in case the time before it was such a start.

NOTES.md has the exact rules.

## Limits, and what to do about them
### Reading the tanks
- **Mismatched reading days slow everything down,** so read the tanks on the same days. A usual yield that's learned from mismatched days can also be off by about a tenth, which let up to two in 100 simulated repairs to 78% pass. These are medians from simulated seasons:

  | Tanks are read | Days to learn a net | Days to find that it has lost half its yield | Days to confirm a repair to 100% | or to 90% |
  |-|-|-|-|-|
  | together, every third day | 12 | 9 | 6 | 6 |
  | each after 2 to 6 days, by chance | 30 | 25 | 18 | 30 |
  | weekly, each on its own day | 70 | 27 | 37 | 79 |

- **Overflows slow it down too,** and a tank that always overflows is never learned. Empty the tanks as `plan` says, or fit larger ones.
- **A reading is judged by the tank size on record when it's added.** Add a tank's old readings before you load its new size, or an overflow can pass for the whole catch, lose its "or more" and open a case.
- **Ditto marks (`"`) in two rows running swallow a reading,** with no error. Write each cell out, and check the count that `add` prints.
- **`1.200` is read as 1.2 L,** and so is `1,200` in a sheet with semicolons. Write `1200`, and correct a slip with `add --replace`.

### Tears that can be missed
- **A net that tears before it's learned is taken to be a small one.** Inspect new nets by eye. Once such a net is mended, `relearn` it, since `repair` doesn't, and on a small site its neighbors would get cases.
- **If most of a net's neighbors fail along with it, that looks like clear weather.** It can happen when the whole site is on one pipe, or a pipe breaks before its nets have learned from any others. If the neighbors fail later, a torn net looks recovered. Keep some nets off the main pipe, and look for yourself if tanks are low in good fog.
- **A net is judged by one net off its pipe in preference to four on it,** so a worn one can hide a tear. Mend that one if `show` calls it "a little low", and compare the pipe's nets in `totals --by-month`.
- **A net that gives nothing at two readings in three gets no case,** since each usual reading ends the shortfall. Look at `show` for a net that keeps being listed as "Short, but not yet for long enough".
- **Pipe work that's recorded as a `repair` every two weeks keeps a dead net that's read weekly off the round,** because each repair is still waiting for readings. Don't record routine work, and look at `cases`, which has it open.
- **A pipe isn't suspected if one of its two nets already had a case.** If the round names the mesh of both, check their pipe too.
- **If the first period has over three times the usual fog,** what follows looks like a dry season, and no net is learned. After 28 days the round lists the nets as "Catching too little to learn", each with a date. If the fog and the net are as usual, `relearn` it from that date, but in a real dry season, wait. An extra zero in a first period does the same to one net, until you correct it.
- **Fog that lasts at over four times all before it can make that whole time count as a dry start.** Its cases go, and a net that's still torn is taken to be a small one. Retiring or relearning nets before that fog makes it likelier, since the rest then decide. Note the open cases when the fog thickens, and mend those nets anyway.

### Sound nets that can get a case
- **A trickle can pass for fog,** if it's over a liter a day and no lasting fog has come yet. A net that had more than its share of it can get a case, above all if the fog rises slowly. Wait for thicker fog, which withdraws the case. If the start reached a quarter of that fog, the case stays, so `relearn` the net.
- **With only one or two neighbors, each has a large say.** One that has just failed makes a net look better for a while, and one that starts to catch far more can give it a case, so `relearn` a net that you enlarge. On mismatched days, so can a neighbor that stops for a few days, or about one tenfold reading in 100. Correct the reading, and read the tanks together.
- **A neighbor's low spell can raise what's expected of a sound net, if it doesn't show as one.** Erratic readings, mismatched days or neighbors that drop together can hide it, and 85% or more isn't low at all. After ten simulated months of a pipe at 80%, with readings off by up to 10%, a sound net showed about 99% of usual, or 90% if it went up in that time. At worst it looks about as low as its neighbors were. `relearn` it once they're sound.
- **A very erratic net can get a false case.** With tanks read together, simulated nets had none when their daily catch strayed by up to 20%, and one in nine years each at 40%. If you find nothing wrong, go on reading it, and usual readings will close the case.

### Repairs that are hard to judge
- **A repair can wait a long time.** It takes a stretch of fog, of up to about 180 days, in which some neighbor never overflows, and water that the net's own tank spills doesn't count. With no reading day in common, a full repair needs six readings in steady fog. To settle it, read the net and its neighbors together three times, before the tanks fill.
- **An erratic net can pass by luck.** With daily catches that stray by up to 20%, and tanks read together, one repair to 75% in nine did, and one to 80% in three. Look at `show` again a few weeks later.
- **Some repairs can't be settled by readings alone.** That's so for a net that was poor from the start, and for one that's mended just as all its neighbors are relearned. The round then ends with "Can't be judged since the repair", the net and a date. Check the net and its neighbors, and `relearn` it from that date. The round may not say this if the repair fell between two of the net's readings, or if it was called restored first, as is common on mismatched days. The same `relearn` still cures it.
- **A case can't close if all the nets that it was learned from are retired or relearned.** Two nets that were both short when their last neighbor went stay unjudged too. `relearn` them once they're sound.

### The plan and the totals
- **The plan is no forecast.** It's for wet weather, so in a dry season its visits find little water, and a wetter day can still overflow a tank. Go by the weather too.
- **A tank that was left nearly full can be planned too seldom,** since it shows little new water when it overflows. Empty each tank when you read it.
- **Spilled L runs low when neighbors overflow too,** or the net has no Expected. Take it as a low estimate.
- **A period that spans months is split by its days,** since nobody knows when the fog came. Read the tanks on a month's last day, and nothing has to be split.

## What's proved, and what's only tested
A *fault* is a shortfall that the program has found in one net, and a case has one or more. A tear that it hasn't found isn't a fault. The proofs are about one run that doesn't crash. Each run works everything out afresh, so new readings, retiring or relearning can still erase a case. `stet prove --list-claims` gives the exact claims.

- **Each liter counts once.** Adding a sheet again changes nothing. A tank's total is exactly the water that its readings show, and its months add up to that. The Total rows, "or more" and which month gets which days are only tested.
- **A sheet of nets changes no reading, and keeps what it has no column for.** Leaving alone the nets that it doesn't name is only tested.
- **No weather opens a fault on a sound hillside,** where all nets catch fog in fixed proportions and the readings are right. That holds for any reading days and tank sizes. Hillsides where some nets are torn, or catch unevenly, are only tested.
- **Too little fog can't open a fault.** The neighbors have to predict at least a liter a day, and a third of the net's ordinary catch in fog. Working out that catch is only tested.
- **A period that ends with a full tank is never short or low, and teaches no ratio.** A neighbor's overflow hides no shortfall that the other judging neighbors make certain. Choosing those neighbors is only tested, and so is that an overflow makes no dry start.
- **A usual ratio never falls during a run,** unless one of its nets is relearned. Nothing is learned from a dry start, a fault or a certain shortfall. Working out Expected from the ratios is only tested, and a new neighbor can lower it. It's also only tested that a low neighbor doesn't raise it, and that later nets change no earlier verdict.
- **A dry start takes lasting fog.** Some net has to have caught under a quarter of what it later reached at three readings over twelve days. Working out those catches, that most nets have to agree, and that dry starts are found are only tested.
- **One short reading never opens a fault.** It takes three over at least a week, and a certain shortfall. One wrong number can make several periods look short, and it's only tested that this rarely opens one.
- **A shortfall that persists opens a fault.** It's enough that all graded periods have been short for three readings and four weeks, and that the latest makes it certain. A period that completes a stretch of certainly usual yield doesn't count as short. In record fog, the fault can wait 28 days, and then comes at the next such reading. That a real tear is found short and certain is only tested.
- **Restored means 85%.** If the readings are right, the net really caught 85% of its learned share of what at least one neighbor caught, over a stretch after the repair. That neighbor had no fault. Closing a fault takes the same, unless the net is relearned. That the learned share is near the true one, and that a good repair is confirmed, are only tested.
- **Each fault is in exactly one case,** and faults on one pipe that dropped together share it. That each open case gets onto the round, with the right figures and in the right order, is only tested.
- **A net gets a notice if neither of its last two readings could be graded.** Which notice it gets, and that the round lists it, are only tested.
- **A tank that's emptied by each due day doesn't overflow,** if no day brings more than its Wet day, unless one day could fill it from the level that it was left at. The extra visits leave no tank past its due day, unless it's due before anyone can come. Choosing the periods that Wet day goes by is only tested, and so is Spilled L.
- **A command saves at most once,** by one atomic update, and writes no other file. `plan` and `totals` save nothing. Refusals, crashes, disk failures and concurrent runs are only tested, on a simulated machine.

Reading the sheets, saving and loading the history, `forget` and printing the reports are only tested.
