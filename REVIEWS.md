# Reviews

## 2027-01-07, of 4515dfc
**No bug found.**

### What I tried
- A caller that imports the package, against a model in Python written from the rules. They agreed on all of 1.1 million calls, in the times, skipped days, changes, failures and the days that the lookup was asked about. The calls were with and without rounding, with lookups that fail, and with lengths and limits from 0 to the largest Int:
  - in standard time, including the first and last dates;
  - around the clock changes of all 598 named zones, up to 2058, with the model given `tzdata`'s offsets;
  - in 15,000 made-up zones, with changes that are seconds apart, or of several days.
- The largest inputs. A carry through every date up to 9999 takes 0.3 s. A zone with 400,000 changes takes 0.6 s, and the time grows in step with their number.
- Lookups that change a shared calendar, directly, in an `atomic` block, in a task or in a cleanup, or that remove or rename a file. None compiles.
- A user's own claims on calls that don't round, before and after rounding was added. The same ones prove, in about 45 s where it was 13 s to 23 s.

### For the owner to decide
All but the last are as README.md or NOTES.md says, and could still hurt a clerk. Weekends are closed, and the limit is 7 unless it's given.

1. **Rounding can add two days or more.** 72 hours from Tuesday 2027-01-12 23:30 are due on Friday at 23:30, or with rounding on Monday 2027-01-18 at 00:00. An office that means Friday 24:00 files 48 hours late. Without rounding, the same goes for 96 hours from 2027-01-12 00:00. Should a deadline at midnight belong to the day that it ends?
2. **Rounding can refuse a deadline though a day within the limit is open.** With Tuesday 2027-01-19 closed too and a limit of 2, 72 hours from 2027-01-13 23:30 are due on Monday 2027-01-18 at 23:30. With rounding, the call fails with "no day is open within the carry limit, from 2027-01-19 to 2027-01-19". That doesn't tell the clerk about Monday, or that the weekend used up the limit.
3. **Rounding can go a date past the limit.** With a limit of 0, 72 hours from 2027-01-11 23:30 end on Thursday, and round to Friday 00:00. Should that step count?
4. **A user's claims don't prove with rounding on the office's clock.** Take README.md's `notice_due`, and have it call `wall_clock_deadline` with any zone. Both claims prove. Add `round_up: true`, and neither does, even with `--thorough`. They do prove for `deadline` with rounding. README.md only promises this for `deadline`.

### Slips that the checks would miss
The program is right in both. I made each slip in a copy.
- If `showing` defaulted to `:first`, a start that the clock shows twice would be guessed, against rule 10 in NOTES.md. Every claim in proved.stet still proves, and every test and script passes, since those that try such a start pass `showing` on explicitly.
- If rounding on the office's clock refused every carry, whatever the limit, every claim in proved.stet would still prove. Six tests catch that.
