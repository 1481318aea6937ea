# Reviews

## 2027-01-07, of 4515dfc
**No bug found.**

### What I tried
- A caller that imports the package, against a model in Python written from the rules. They agreed on all of 1.1 million calls, in the times, skipped days, changes, failures and the days that the lookup was asked about. The calls were with and without rounding, with lookups that fail, and with lengths and limits from 0 to the largest Int:
  - in standard time, including the first and last dates;
  - around the clock changes of all 598 named zones, up to 2058, with the model given `tzdata`'s offsets;
  - in 15,000 made-up zones, with changes that are seconds apart, or of several days.
- The largest inputs. A carry through every date up to 9999 takes 0.3 s. A zone with 400,000 changes takes 0.6 s, and the time grows in step with their number.
- Lookups that change a shared calendar, directly, in an `atomic` block, in a task or in a cleanup, or that remove or rename a file. None compiles.
- A user's own claims on calls that don't round, before and after rounding was added. The same ones prove, in about 45 s where it was 13 s to 23 s.

### For the owner to decide
All but the last are as README.md or NOTES.md says, and could still hurt a clerk. Weekends are closed, and the limit is 7 unless it's given.

1. **Rounding can add two days or more.** 72 hours from Tuesday 2027-01-12 23:30 are due on Friday at 23:30, or with rounding on Monday 2027-01-18 at 00:00. An office that means Friday 24:00 files 48 hours late. Without rounding, the same goes for 96 hours from 2027-01-12 00:00. Should a deadline at midnight belong to the day that it ends?
2. **Rounding can refuse a deadline though a day within the limit is open.** With Tuesday 2027-01-19 closed too and a limit of 2, 72 hours from 2027-01-13 23:30 are due on Monday 2027-01-18 at 23:30. With rounding, the call fails with "no day is open within the carry limit, from 2027-01-19 to 2027-01-19". That doesn't tell the clerk about Monday, or that the weekend used up the limit.
3. **Rounding can go a date past the limit.** With a limit of 0, 72 hours from 2027-01-11 23:30 end on Thursday, and round to Friday 00:00. Should that step count?
4. **A user's claims don't prove with rounding on the office's clock.** Take README.md's `notice_due`, and have it call `wall_clock_deadline` with any zone. Both claims prove. Add `round_up: true`, and neither does, even with `--thorough`. They do prove for `deadline` with rounding. README.md only promises this for `deadline`.

### Slips that the checks would miss
The program is right in both. I made each slip in a copy.
- If `showing` defaulted to `:first`, a start that the clock shows twice would be guessed, against rule 10 in NOTES.md. Every claim in proved.stet still proves, and every test and script passes, since those that try such a start pass `showing` on explicitly.
- If rounding on the office's clock refused every carry, whatever the limit, every claim in proved.stet would still prove. Six tests catch that.

## 2027-01-07, of c0a5c52
**One bug found, in web pages that import the package.** I found no wrong date or time for a lookup that only reads.

### Bug: in a web page, computing a deadline can alter the calendar
Make a page with `stet new DIR web`, add the package, and call this from a button. `served` is 2027-01-11 10:00.

```stet
var closed: List<Date> = [Date { year: 2027, month: 1, day: 14 }]
var due = ""

fn work_out() {
  found = deadline(served, 72, 7, date => {
    was_closed = @closed.has(date)
    @closed.retain(other => other != date)
    was_closed
  }) catch _ { return }
  @due = "{found.due}"
}
```

- **The right answer** is that this doesn't compile, or leaves `closed` as it was. SPEC.md and rule 6 in NOTES.md say that computing a deadline never alters the calendar, and README.md says that this "holds for every lookup, yours too".
- **What it did.** It compiles with no warning. The first click gives 2027-01-15 10:00 and leaves `closed` empty. The second gives 2027-01-14 10:00, the day that the office is closed. `wall_clock_deadline` does the same in UTC.
- **A calendar on a server can be altered too.** In a page, a lookup that runs `await web.send("/closed/{date}", web.Request { method: "DELETE" })` compiles, though README.md says that a lookup "can't send an HTTP request, even a GET". A fake server lost its closure of 2027-01-14, and two clicks gave the same two deadlines.

A page with either kind of lookup passes `stet release`. I saw this in page tests, in the simulated browser, as there was no Chromium to try. It takes a lookup that writes, and one that writes to a `storage.slot` is refused.

### What else I tried
- An importing caller against a new model in Python, which takes its offsets from the C library and not from Stet's. They agreed on all of 358,000 calls, with and without rounding, near clock changes and the ends of years:
  - in all 598 named zones, in 14 years from 2027 to 9999;
  - in the same zones read from a system's TZif files, in 10 years from 1883 to 9999;
  - in 405 zones made from POSIX rules, with changes at midnight, at odd times and backward in summer.
- The named zones again, with the caller built as JavaScript and as WebAssembly. Both gave the same answers.
- 10,000 years of New York's changes in one period, which takes 0.03 s. The largest length and limit fail as they should, in all three builds.
- A zone whose changes are out of order, with two in one second, in a program that says `must not panic`. It releases, and its answer is right.
- Native lookups that write to or shorten an open file, create, copy or append to one, run a program, or change a `shared_state`. None compiles.

### For the owner to decide
The four questions above are still open.

5. **A lookup can't read a file by `io.reader`,** though README.md says that it may read your files. The compiler's error is about `Stdin.open_file`. `io.read`, `io.read_text` and `io.open` are all allowed, so it's only a nuisance. Should README.md mention it?
