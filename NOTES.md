# Notes

## Open questions about the spec
- **Which day does a period that ends at midnight end on?** 24 hours from Friday 00:00 end at Saturday 00:00. The last hour runs on Friday, which is open, so the spec wants the plain sum. But that is on Saturday, and the spec also says that a deadline is never on a closed day. We go by the date that the deadline shows: Saturday 00:00 carries to Monday 00:00, and Monday 00:00 stays, though its last hour ran on Sunday. The alternative is to read 00:00 as 24:00 of the day before. The first would then be due on Friday at 24:00, 48 hours earlier than we say, so a clerk in such an office who relied on us would be late. The second would carry to Monday at 24:00, a day later than we say.
- **Should a lookup's failure be marked as the lookup's?** The spec doesn't mention a lookup that fails. We pass its failure on unchanged, so that callers catch their own type. But if the lookup calls `deadline` and that's refused, a clerk can be told that no day is open when their own day is. Wrapping the failure in a case of its own would tell the two apart, and every caller would have to unwrap it.

## Rules that must always hold
1. Every hour counts, nights and weekends too. If the period ends on an open day, my deadline is exactly the start plus the hours.
2. If it ends on a closed day, my deadline is the same clock time on the first open day after that.
3. My deadline is never on a closed day, and never earlier than the plain sum.
4. I'm shown every day that was skipped, and my calendar said that each of them was closed.
5. A deadline is never carried further than my limit. If no open day comes within it, the call fails.
6. Computing a deadline never alters my calendar.
