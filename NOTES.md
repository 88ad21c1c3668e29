# Notes

## Rules that must always hold
1. A satellite's set is only ever replaced by one with both a later epoch and a higher element
   number, whatever the form of either. Any other push for it is refused, changes nothing, and is told
   which didn't advance. The one exception is in a log from before runs were saved, where a start keeps
   a set that was stored by taking a leap second for the second after it.
2. No push stores a line whose check digit is wrong, or a set whose epoch is more than 14 days ahead of
   the relay's clock.
3. A station is sent only the form that it asked for, and never a set that's older than one whose push
   was already acknowledged, whatever the form of either.
4. Both forms of a standard set give the same satellite, epoch, element number and elements, and each
   has right check digits.
5. A station that follows `SINCE` either misses no satellite's freshest set or is told
   `UNKNOWN-POINT`, even if sets are lost between two pages. So does one that follows `SINCE-TLE`,
   though `NO-TLE` takes the place of a set in the relay's own form. With a list, that holds of each
   satellite in it, however the list has changed.
6. A list only narrows its own reply. That never has a satellite that isn't listed, or a satellite
   twice, and asking changes no held set and no other station's replies.
7. A restart that serves holds exactly the sets that were saved, whatever the clock or the memory
   limit. A log that held an acknowledged set is never taken for a new one, unless the whole folder is
   emptied.
8. Connections that have been idle, which is silent between requests, for over five seconds never
   keep a tracker out.

## Other rules
- The first set for a satellite is stored whatever its element number, and however old its epoch.
- The sets of one push are judged one at a time, in order, so some may be stored and others refused.
- A push that's cut off, or has a line that's too long, stores none of its sets.
- Numbers are compared by value, so satellite `00005` is satellite `5`, and `SINCE 00` is `SINCE 0`.
- Epochs are compared as instants, whatever their offsets. A leap second, 23:59:60 UTC, is accepted on
  any 30 June or 31 December, and comes before midnight.
- A standard line's columns are counted in bytes, and its check digit is its last character whatever
  its length. So a space after column 69 gets `check-digit-1` or `check-digit-2`.
- In a standard set, leading spaces come before any leading zeros, and a satellite with a letter has
  no spaces.
- Pulls go on while the disk is full. They get `ERROR unavailable` only while something in the log,
  or the empty file `has-sets`, can't be made safe on disk.
- A relay with no sets gives the point `0`, with or without a list.
- A satellite that's named twice counts twice toward the 1,000 of a pull or a list.
- No point is forgotten, however many starts follow. Each start that stores a set adds a few bytes for
  good.
- A connection that has never sent a byte counts as idle from when it was opened. It takes more than
  three such, all under five seconds old, to make a flood, and the newest is the one that may be turned
  away.
- A reply that the system has already taken for sending counts as being read only while the relay can
  see it go. After ten seconds with no sign of that, its connection may give way, and the rest of the
  reply is still delivered.
