# Notes

## Open questions
- **Should a set from the far future be refused?** SPEC.md gives no limit, so there is none. A
  tracker that pushes the year 9027, or a huge element number, by mistake has every later set for
  that satellite refused, and no request takes a set back.
- **May element numbers wrap?** Some catalogs start again after 999 or 9999. SPEC.md says "higher",
  so a number that has wrapped is refused, and trackers have to keep counting.
- **Who may push?** SPEC.md has no sign-in, so anyone who can reach the port may push and pull.

## Rules that must always hold
1. A satellite's set is only ever replaced by one with both a later epoch and a higher element
   number.
2. A push that doesn't advance both is refused, changes nothing, and is told which didn't advance.
3. A line whose check digit is wrong is never stored.
4. A pull never returns a set older than one whose push was already acknowledged.
5. A station that keeps asking what has changed never misses a satellite's freshest set.
6. After a restart the relay holds exactly the sets it held before.
