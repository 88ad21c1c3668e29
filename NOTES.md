# Notes

## Open questions
- **Should a set from the far future be refused?** SPEC.md gives no limit, so there is none. A
  tracker that pushes the year 9027, or a huge element number, by mistake has every later set for
  that satellite refused, and no request takes a set back.
- **May element numbers wrap?** Some catalogs start again after 999 or 9999. SPEC.md says "higher",
  so a number that has wrapped is refused, and trackers have to keep counting.
- **Who may push?** SPEC.md has no sign-in, so anyone who can reach the port may push and pull.
  They can also flood standard error, since 2 KB of bad sets are logged as 90 KB of refusals.
- **Should the relay start after a crash if the end of its log is damaged?** It can't tell that from
  a write that was cut short, so it starts, and may lack sets that it had acknowledged. Rules 4 to 6
  then don't hold (README.md, Damaged data). Refusing would need an operator after ordinary crashes.
- **Should a point say which history it's from?** After a backup is restored, or damage loses sets,
  the same points are given out again. Once the relay has passed a station's point, that station
  misses sets with no warning, against rule 5. Points could carry an id, but stations would have to
  change. Today they have to be told to start again from `SINCE 0`.
- **Should the relay refuse to start with more sets than its memory limit allows?** That happens if
  the limit is lowered. It starts, since the sets may well fit, but if they don't, it answers nobody.
- **Is a microsecond fine enough?** Epochs are compared to the microsecond, so one that's later by
  less may be refused as not advanced.

## Rules that must always hold
1. A satellite's set is only ever replaced by one with both a later epoch and a higher element
   number.
2. A push that doesn't advance both is refused, changes nothing, and is told which didn't advance.
3. A line whose check digit is wrong is never stored.
4. A pull never returns a set older than one whose push was already acknowledged.
5. A station that keeps asking what has changed never misses a satellite's freshest set.
6. After a restart the relay holds exactly the sets it held before.

## Other rules
- The first set for a satellite is stored whatever its epoch and element number.
- The sets of one push are judged one at a time, in order, so some may be stored and others refused.
- A push that's cut off, or has a line that's too long, stores none of its sets.
- Numbers are compared by value, so satellite `00005` is satellite `5`.
- Epochs are compared as instants, whatever their offsets.
- A leap second, 23:59:60 UTC, is accepted on any 30 June or 31 December, and comes before midnight.
- A set with several faults is told of one, and check digits are looked at first.
- A set whose push was cut short by a crash may be held after the restart, though nobody saw it before.
- Pulls go on while the disk is full. They get `ERROR unavailable` only while a stored set can't be
  made safe on disk.
- A request's first line may have up to 16 KB.
- A connection is closed after 10 minutes of silence, or if a request takes over a minute to arrive.
