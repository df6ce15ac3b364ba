# Reviews

## 2027-01-08, at eedcdb1

### What I tried
These found nothing wrong:
- 3,000 untidy histories, with gaps, overflows, water left, fallen levels, repairs and relearning. No report crashed, and shuffled, overlapping sheets of readings changed nothing. `totals --by-month`, and the plan's rows, Wet day and Overflows, matched separate models, to within a liter where rounding differs.
- 3,000 simulated hillsides over 900 days, with dry seasons, late nets and three reading habits. There was no false case, missed tear or wrong verdict on a repair.
- About 30 odd sheets, a history that's cut short, empty or behind a link, and 80 `add` commands at once.
- 100 nets over ten years. `add` took 1.3 s, and `repairs` 10 s with 2,440 pipe repairs.

I also tried the limits that README.md and NOTES.md name. Unless it says otherwise, each example below has nets 10 m apart in a row, with 2,000 L tanks and no pipes. All are read and emptied every third day from 2026-05-01, and show 300 L.

### Bug: retiring or relearning nets can erase cases, and make a torn net "usual"
**An open case.** There are five nets, A to E, read through 07-30. C tears, and shows 120 L from 06-03. The fog thickens, so that from 07-03 A and B show 1,230 L, D and E 1,170 L, and C 468 L. The round rightly says "C is at 39% of usual since 2026-05-31". Now run `relearn D 2026-07-30` and `relearn E 2026-07-30`.
- **Right answer:** C stays on the round. No reading has changed, and A and B still show that it's short. SPEC.md says that persistent shortfalls open a case, and that faulty periods never lower what's expected.
- **What it did:** the round says "Nothing to inspect", with no notice. C's last period in `show C` goes from Expected 1200, 39%, short to Expected 468, 100%, usual. Retiring D and E in place of relearning them also empties the round, and `cases`.

**A closed case, in fog that never changes.** There are four nets, A to D, read through 08-29. D shows 60 L through 07-30, and 300 L after that. B shows 120 L from 06-03 through 06-30, and has `repair B 2026-06-30`. `cases` lists B as recovered, and `repairs` as restored. Now retire A, B and C, or else relearn all four from 08-29.
- **Right answer:** both lists keep B's line. NOTES.md says "A retired net keeps its totals and cases".
- **What it did:** "No case has been opened", and the repair becomes "unknown: usual yield not learned yet".

NOTES.md does say that such nets "can count toward a dry start but not against it". But neither it nor README.md's limits said that this can take away cases, and the program gives no warning.

### For the owner to decide
Each of these is deliberate or a named limit, but could hurt a user. The worst comes first.

1. **Should a case vanish when the fog rises fourfold?** A, B and C show 150 L through 07-30, and then 630 L through 08-29. B has 40% of that from 06-03. It's on the round on 08-08. By 08-29 its case is gone and the round is silent, though it's still torn.
2. **Should a net look restored because its neighbors failed?** A shows 150 L from 06-03. B and C share a pipe, and show 150 L from 07-03 through 07-30. A repair of A on 06-30 that changed nothing is "restored, at 100% of usual", and the pipe gets no case. A site that's all on one pipe can lose 60% in silence too.
3. **Should a tank's size have a date?** A's tank holds 500 L. From 06-03 through 06-15 it's full, though not marked so, while B and C show 800 L. Add those readings and then enlarge A's tank to 2,000 L, and June is "2500 or more", with no case. Load the two sheets the other way round, and June is "2500", and sound A gets a case at 62%. Putting the size back and running `add --replace` doesn't undo it. The ticket says that the monthly figures don't depend on the order of sheets, and SPEC.md that an overflow gives only a minimum.
4. **Should a net that's poor from its first days be named?** With A, B and C, if A shows 120 L from its third reading on, the round never mentions it. Nor does it with five nets that are read weekly on different days, when one loses 60% two weeks in. A net that has never caught anything is still just "Still learning" after four months. And if A shows 120 L through 06-30 and is then mended but not relearned, sound B and C get cases at 40%.
5. **Should a net that can't be judged ever get a case?** If the first period has 1,000 L in all three tanks, and B catches nothing from 06-03, B has no case by 08-29. It's listed with A and C as "Catching too little to learn". A dead net whose tank is left holding 100 L, and loses a liter between readings, has no case either, just "Less water than was left".
6. **Should the plan trust a tank that was left nearly full?** A lone 500 L tank is left at 495 L, and is full three days later. The round says "Overflowed, so empty more often: A every 14 days", and the plan has no extra visit.
7. **Should a note be allowed to span lines?** In a hand-typed sheet, a ditto mark (`"`) under `volunteer` in two rows running makes one quoted cell of all that's between them. That's valid CSV, but the second reading is lost with no error: three rows gave "Added 2 readings".
8. **Which rounding is wanted for the months?** 101 L from 05-29 to 06-02 gives 51 and 50, where the ticket's rule gives 51 and 51. This is the open question in NOTES.md.
