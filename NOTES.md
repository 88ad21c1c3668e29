# Notes

## Open questions
- **Should a connection that stalls partway through a request or a reply give way to a new client?**
  The ticket only names those that are silent between requests, and a stalled push can't be told from a
  slow one. So it keeps its place until one of the one-minute limits below closes it, and enough of them
  can keep a tracker out for that long.

## Rules that must always hold
1. A satellite's set is only ever replaced by one with both a later epoch and a higher element
   number, whatever the form of either. A start keeps what an early build did, even where that took a
   leap second for the second after it.
2. A push that doesn't advance both is refused, changes nothing, and is told which didn't advance.
3. A line whose check digit is wrong is never stored.
4. A pull never returns a set older than one whose push was already acknowledged.
5. A station that follows `SINCE` either misses no satellite's freshest set or is told
   `UNKNOWN-POINT`, even if sets are lost between two pages. So does one that follows `SINCE-TLE`,
   though `NO-TLE` takes the place of a set in the relay's own form. With a list, that holds of each
   satellite in it, however the list has changed.
6. A restart that serves holds exactly the sets that were saved, whatever the clock or the memory
   limit.
7. No push stores a set whose epoch is more than 14 days ahead of the relay's clock.
8. Both forms of a standard set give the same satellite, epoch, element number and elements, and each
   has right check digits.
9. A station is sent only the form that it asked for, and never an older set because of its form.
10. A reply to a list never has a satellite that isn't in it, or a satellite twice.
11. Asking with a list changes no held set, and no other station's replies.
12. Connections that have been idle, which is silent between requests, for over five seconds never
    keep a tracker out.
13. A log that held an acknowledged set is never taken for a new one, unless the whole folder is
    emptied.

## Other rules
- The first set for a satellite is stored whatever its element number, and however old its epoch.
- The sets of one push are judged one at a time, in order, so some may be stored and others refused.
- A push that's cut off, or has a line that's too long, stores none of its sets.
- Numbers are compared by value, so satellite `00005` is satellite `5`, and `SINCE 00` is `SINCE 0`.
- Epochs are compared as instants, whatever their offsets.
- A leap second, 23:59:60 UTC, is accepted on any 30 June or 31 December, and comes before midnight.
- A set with several faults is told of one, and check digits are looked at first.
- A standard line's columns are counted in bytes, and its check digit is its last character whatever
  its length. So a space after column 69 gets `check-digit-1` or `check-digit-2`.
- In a standard set, leading spaces come before any leading zeros, and a satellite with a letter has
  no spaces.
- A set whose push was cut short by a crash may be held after the restart, though nobody saw it before.
- Pulls go on while the disk is full. They get `ERROR unavailable` only while something in the log,
  or the empty file `has-sets`, can't be made safe on disk.
- A relay with no sets gives the point `0`, with or without a list.
- A satellite that's listed twice counts twice toward a list's 1,000, as in `PULL`.
- No point is forgotten, however many starts follow. Each start that stores a set adds a few bytes for
  good.
- A request's first line may have up to 16 KB. A longer one gets `ERROR line-too-long`, whatever list
  is in it.
- A connection is closed if a request takes over a minute to arrive, or if its client reads none of a
  reply for a minute.
- A connection that has never sent a byte counts as idle from when it was opened. If the relay is full
  and more than three such are under five seconds old, the newest may get `ERROR busy` to let in a new
  client.
- A reply that the system has already taken for sending counts as being read only while the relay can
  see it go. After ten seconds with no sign of that, its connection may give way, and the rest of the
  reply is still delivered.
