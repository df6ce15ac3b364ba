# Reviews

## 2027-01-08, at eedcdb1

### What I tried
These found nothing wrong:
- 3,000 untidy histories, with gaps, overflows, water left, fallen levels, repairs and relearning. No report crashed, and shuffled, overlapping sheets of readings changed nothing. `totals --by-month`, and the plan's rows, Wet day and Overflows, matched separate models, to within a liter where rounding differs.
- 3,000 simulated hillsides over 900 days, with dry seasons, late nets and three reading habits. There was no false case, missed tear or wrong verdict on a repair.
- About 30 odd sheets, a history that's cut short, empty or behind a link, and 80 `add` commands at once.
- 100 nets over ten years. `add` took 1.3 s, and `repairs` 10 s with 2,440 pipe repairs.

I also tried the limits that README.md and NOTES.md name. Unless it says otherwise, each example below has nets 10 m apart in a row, with 2,000 L tanks and no pipes. All are read and emptied every third day from 2026-05-01, and show 300 L.

### Bug: retiring or relearning nets can erase cases, and make a torn net "usual"
**An open case.** There are five nets, A to E, read through 07-30. C tears, and shows 120 L from 06-03. The fog thickens, so that from 07-03 A and B show 1,230 L, D and E 1,170 L, and C 468 L. The round rightly says "C is at 39% of usual since 2026-05-31". Now run `relearn D 2026-07-30` and `relearn E 2026-07-30`.
- **Right answer:** C stays on the round. No reading has changed, and A and B still show that it's short. SPEC.md says that persistent shortfalls open a case, and that faulty periods never lower what's expected.
- **What it did:** the round says "Nothing to inspect", with no notice. C's last period in `show C` goes from Expected 1200, 39%, short to Expected 468, 100%, usual. Retiring D and E in place of relearning them also empties the round, and `cases`.

**A closed case, in fog that never changes.** There are four nets, A to D, read through 08-29. D shows 60 L through 07-30, and 300 L after that. B shows 120 L from 06-03 through 06-30, and has `repair B 2026-06-30`. `cases` lists B as recovered, and `repairs` as restored. Now retire A, B and C, or else relearn all four from 08-29.
- **Right answer:** both lists keep B's line. NOTES.md says "A retired net keeps its totals and cases".
- **What it did:** "No case has been opened", and the repair becomes "unknown: usual yield not learned yet".

NOTES.md does say that such nets "can count toward a dry start but not against it". But neither it nor README.md's limits said that this can take away cases, and the program gives no warning.

### For the owner to decide
Each of these is deliberate or a named limit, but could hurt a user. The worst comes first.

1. **Should a case vanish when the fog rises fourfold?** A, B and C show 150 L through 07-30, and then 630 L through 08-29. B has 40% of that from 06-03. It's on the round on 08-08. By 08-29 its case is gone and the round is silent, though it's still torn.
2. **Should a net look restored because its neighbors failed?** A shows 150 L from 06-03. B and C share a pipe, and show 150 L from 07-03 through 07-30. A repair of A on 06-30 that changed nothing is "restored, at 100% of usual", and the pipe gets no case. A site that's all on one pipe can lose 60% in silence too.
3. **Should a tank's size have a date?** A's tank holds 500 L. From 06-03 through 06-15 it's full, though not marked so, while B and C show 800 L. Add those readings and then enlarge A's tank to 2,000 L, and June is "2500 or more", with no case. Load the two sheets the other way round, and June is "2500", and sound A gets a case at 62%. Putting the size back and running `add --replace` doesn't undo it. The ticket says that the monthly figures don't depend on the order of sheets, and SPEC.md that an overflow gives only a minimum.
4. **Should a net that's poor from its first days be named?** With A, B and C, if A shows 120 L from its third reading on, the round never mentions it. Nor does it with five nets that are read weekly on different days, when one loses 60% two weeks in. A net that has never caught anything is still just "Still learning" after four months. And if A shows 120 L through 06-30 and is then mended but not relearned, sound B and C get cases at 40%.
5. **Should a net that can't be judged ever get a case?** If the first period has 1,000 L in all three tanks, and B catches nothing from 06-03, B has no case by 08-29. It's listed with A and C as "Catching too little to learn". A dead net whose tank is left holding 100 L, and loses a liter between readings, has no case either, just "Less water than was left".
6. **Should the plan trust a tank that was left nearly full?** A lone 500 L tank is left at 495 L, and is full three days later. The round says "Overflowed, so empty more often: A every 14 days", and the plan has no extra visit.
7. **Should a note be allowed to span lines?** In a hand-typed sheet, a ditto mark (`"`) under `volunteer` in two rows running makes one quoted cell of all that's between them. That's valid CSV, but the second reading is lost with no error: three rows gave "Added 2 readings".
8. **Which rounding is wanted for the months?** 101 L from 05-29 to 06-02 gives 51 and 50, where the ticket's rule gives 51 and 51. This is the open question in NOTES.md.

## 2027-01-08, second review, at c635147

### What I tried
I looked where the first review didn't: sites that grow, neighbors that disagree, mild shortfalls and repeated repairs. That turned up the three bugs below.

These found nothing wrong:
- About 35 more odd sheets, with repeated columns, short rows, other encodings and line ends, quotes in notes, and names that look alike. Each was read rightly or refused, but for question 6.
- A history whose readings were put out of order by hand, which is refused. A history keeps its permissions, and control characters in a repair's note don't reach the terminal.
- Five years of 100 to 500 nets, all on one pipe, all dry, all overflowing, or on mismatched days. The slowest `add` took 13 s, for 200 nets that always overflow. Nets that differ 100,000-fold crashed nothing.

Unless it says otherwise, each example has nets 10 m apart in a row, with 2,000 L tanks and no pipes. All are read and emptied every third day from 2026-05-01, and show 300 L.

### Bug 1: putting up eight new nets erases an old net's case, and its torn yield becomes "usual"
A, B and C are at x = 0, 100 and 200, and are read through 07-30. A shows 120 L from 06-03, and the round rightly says "A is at 40% of usual since 2026-05-31". Now load eight new nets, N1 to N8, at x = 10 to 80, and add a first reading of 0 L for each on 07-30.
- **Right answer:** A stays on the round at 40%. No reading of A, B or C has changed, and the new nets say nothing about the time before they went up. SPEC.md says that faulty periods never lower what's expected, and README.md that no new neighbor lowers Expected while a net is under 85%.
- **What it did:** with seven of the readings, A is still on the round. With the eighth, it's "Nothing to inspect" and "No case has been opened", and A and B are "Still learning". Read all eleven through 09-28, with A still at 120 L, and `show A` gives Expected 120, 100%, usual. The round is then silent.

The same happens in example/. After before.csv, eight new nets that are put up within 25 m of Cruz take its case off the round, and Bajo3 off the pipe's.

### Bug 2: neighbors' overflows hide a torn net for months, though two others show the tear exactly
There are six nets, A to F, read through 10-28. D, E and F have 400 L tanks. The fog thickens from 06-03, so that A, B and C show 800 L, and D, E and F are full every time. A tears, and shows 320 L from 07-03.
- **Right answer:** A is on the round at 40%, as it is if D, E and F are left out. Its two nearest neighbors are read on its days and never overflow. Rule 5 of NOTES.md says that a shortfall that persists in fog opens a case, and rule 2 that an overflow is never taken for all that a net caught.
- **What it did:** "Nothing to inspect" and "No case has been opened", after four months in which `show A` gives 40 periods running as Expected 800, 40%, "short?". The round doesn't name A in any notice. If the readings of A, B and C are added first, the case is there, and adding those of D, E and F erases it.

README.md says that overflows slow things down, and that a `?` comes from mismatched reading days. Here the days all match, and four months brought no case.

### Bug 3: after one pipe has run a little low, a full repair on the other is "partly restored"
There are eight nets, read through 12-27: alto1 to alto4 on pipe alto, and then bajo1 to bajo4 on pipe bajo. The bajo nets show 225 L from 06-03 through 08-29, and have `repair bajo 2026-08-29`. Later alto1 tears, and shows 120 L from 10-01 through 10-28. It has `repair alto1 2026-10-28`, and from then on all eight show 300 L again, as they did in May.
- **Right answer:** alto1 is "restored, at 100% of usual", as it is without bajo's low spell, and the round is empty. No alto net has ever caught over 300 L, and the program itself calls bajo restored at 100%.
- **What it did:** "partly restored, at 75% of usual". Two months later the round still sends someone to alto1, for "about 33 L lost per foggy day". Sound alto2 shows Expected 400, 75%, a little low.

It takes fairly steady nets. With each reading off by up to 5%, the repair was misjudged in 40 runs of 40, and with up to 10%, in 3. README.md names a limit like this only for a net with one or two neighbors.

### For the owner to decide
Each of these follows a rule in NOTES.md or README.md, but could hurt a user. The worst comes first.

1. **Should a net that fails two readings in three get a case?** With A, B and C, A shows 0, 0 and 300 L in turn from 06-03 through 08-29, as with a pipe that keeps blocking. It loses two thirds of its water, but has no case, since each usual reading ends the run.
2. **Should routine work on a pipe keep a dead net off the round?** Five nets are read weekly and show 700 L, and A and B share a pipe. A shows 0 L from 07-03. Record a repair of the pipe every 14 days from 07-10. On 11-27 the round says "Nothing to inspect", and lists A, like sound B, as "Repaired, and waiting for readings".
3. **Should one net on no pipe outweigh four on the same pipe?** A to E share a pipe, and F has none. F shows 225 L from 06-03, and A shows 165 L from 06-09. A is at 55% of B to E, but it's judged by F alone, as "73%, a little low". On 08-29 there's no case and no notice.
4. **Should a broken pipe be suspected if one of its nets already had a case?** Of five nets, A and B share a pipe. A shows 180 L from 06-03, and both show 0 L from 07-03. The round says to check the mesh of each, and never names the pipe.
5. **Should a case go away when neglected neighbors are read at last?** Of six nets, D, E and F aren't read after 05-31, and A shows 0 L from 06-09. On 07-30 A is on the round. Add full tanks for D, E and F on that day, and it's "Nothing to inspect", with no notice about A. The case is back after the next readings.
6. **Should a number with three decimals be refused, even if it ends in 0?** `1.200` in a sheet with commas, or `1,200` in one with semicolons, is added as 1.2 L with no warning, though it more likely means 1,200 L. `1.234` is refused.
