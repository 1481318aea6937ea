# Notes

## Rules that must always hold
They hold in standard time and on my office's clock. There, a day is a date on that clock, however long it is. Rules 1 and 2 give the deadline before any rounding.

1. Every hour counts, nights and weekends too. The plain sum is exactly my hours after the start, and neither a clock change nor rounding alters it. If it's on an open day, it's my deadline.
2. If the plain sum is on a closed day, my deadline is the same clock time on the first open day after that. If my clock shows that time twice, it's the first. If my clock skips it, it's the moment of the jump, or the last millisecond before a jump that lands on a later date. If my clock skips that whole date, the call fails.
3. My deadline is never on a closed day, and never earlier than the plain sum. Rounding never makes it earlier.
4. I'm shown every day that was skipped, and my calendar said that each of them was closed.
5. A deadline never passes over more closed days than my limit. If no open day comes within it, the call fails. The carries before and after rounding share the limit, and rounding's step over midnight uses none of it. So with a limit of 0, Thursday 23:30 rounds to Friday 00:00 if both days are open.
6. Computing a deadline never alters my calendar. In a web page, a lookup that would alter it is only sure to be refused if I ask from a `live` value, as README.md shows. If I ask in any other way there, it's up to me that my lookup only reads. In any program, it's also up to me that code outside Stet only reads if its operation says so. README.md has to tell me both plainly.
7. 00:00 belongs to the day that it begins, whether the hours end there or rounding reaches it. It's never 24:00 of the day before.
8. If my lookup fails, I get its failure unchanged.
9. My start is never guessed. If my clock skips it, or shows it twice and I haven't said which I mean, the call fails before my lookup is asked anything.
10. I'm shown every change of my clock's offset after the start, up to and including the deadline's moment, in order.
11. In a zone whose clock never changes, both ways of asking give the same dates, times and failures.
12. Rounding is off unless I ask for it. With it, my deadline is the first whole hour of my office's clock from the unrounded deadline on, unless that's on a closed day. Then it carries to the first whole hour of the next open day, so with weekends closed, Friday 23:30 becomes Monday 00:00.
13. A call that fails without rounding fails in the same way with it.

## Other rules
These only arise when a deadline is rounded across a rare change of the clock.
- If the clock goes back over midnight, the next whole hour can be on an earlier date. That's the deadline if the date is open. Otherwise rounding goes on from the first whole hour that's back on the unrounded deadline's date or a later one, and the earlier date isn't added to the skipped days or counted against the limit.
- Rounding passes over a date on which the clock shows no whole hour, and doesn't fail. That date is only listed and counted if a carry reached it and it's closed.

These only arise with clock changes that a caller supplies.
- If the clock goes back by more than a day, a carried time's first showing can be before the plain sum. Rule 3 wins, so the deadline is the first showing after the plain sum, or the jump if there's none.
- If the clock shows a start three times or more, "second" means the second, and the later ones can't be chosen.
- A time that the clock jumps over, and then goes back and shows, isn't skipped.
- If a carried time is lost in a jump over its whole date, the call fails even if another change lets the clock show part of that date.
- The call fails if the plain sum, or either side of a change that it has to list, is outside the dates 0000-01-01 to 9999-12-31.
