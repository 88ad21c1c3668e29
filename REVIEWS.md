# Reviews

## 2027-01-07, at cc9dfa7
**No bug found.** All of this was tried on the built relay:
- 28,000 drawn steps against a model written for this review: both forms, near ties in epochs, wrong
  check digits, lists that change, old points, stops, kills and restored backups.
- Four trackers and five stations at once, three of them with lists, through 40 stops and kills and over
  a million stored sets. No station missed a set or got one twice.
- Odd requests, points and epochs, lists of 1,000 and 1,001, and lines of 255 to 257 bytes.
- After a stop, the log's files removed, emptied or halved. While running, the folder removed, moved or
  written over. A folder behind a link, two relays on one folder, and a file that can't grow.
- A million satellites, full and busy relays at 16M to 64M, 900 connections, stations that read 300
  bytes a second, and a standard error that nobody reads.

Power failures and folders from earlier builds weren't tried.

### For the owner to decide
Each of these was seen, and could hurt a user. README.md or NOTES.md allows it, so it isn't counted as
a bug. The worst come first.

1. **Acknowledged sets can be lost with no warning after a kill.** Push two sets for a satellite, kill
   the relay, and cut `sets.0` just before the second. It starts, logs nothing, and `PULL` gives the
   older set. With `sets.0` and `sets.1` both emptied it starts with no sets, if it has never been
   stopped by SIGTERM. A station that sends a lost point does get `UNKNOWN-POINT`.
2. **One wrong push can freeze a satellite, and anyone who can connect may push.** After element number
   9223372036854775807, its real sets are refused for good. After an epoch 13 days ahead, they're
   refused for 13 days. Stations are served the wrong set meanwhile, and no request takes it back.
3. **Ordinary standard feeds go stale.** A second set numbered 999, or one numbered 1 after 9999, gets
   `element-number not-advanced`. The tracker is told, but stations aren't.
4. **Idle stations can shut trackers out.** With `STET_MEMORY=256M`, 64 stations that each sent
   `SINCE 0 7` and stayed connected left a tracker with `ERROR busy`. README.md gives the number of
   satellites that a limit allows, but not the number of connections, which is one for each 4 MB.
5. **A large push never gets through a slow link.** 1,000 standard sets at 1,200 bytes a second were cut
   off after a minute, though bytes kept coming. Smaller pushes avoid the limit.
6. **A station that goes from `SINCE-TLE` to `SINCE` isn't sent the sets that got `NO-TLE`,** until they
   next change. It has to `PULL` them, or start again from 0.
7. **A station that drops a satellite fetches its whole list again.** The point from `SINCE 0 1 2`, sent
   with just `2`, gets `UNKNOWN-POINT`. This is the open question in NOTES.md.
8. **A stranger can flood the log.** `PUSH 1000` and 2,000 empty lines, 2 KB in all, logged 93 KB.
9. **A standard set with a blank column 63 is refused,** with `line-1 invalid`. Some old sets are written
   that way, such as the usual SGP4 test set for satellite 11801.

## 2027-01-07, a second review, at 42fe5ee
**Two bugs found.** This one looked where the first didn't, all on the built relay:
- Sets that are lost while a station is between two pages.
- Folders from four earlier builds (47245b9, 305e231, 5263f49 and c6601fe), stopped or killed, with
  their points. Going back to those builds, and exit code 5 followed by the memory that it asks for.
- 328 folders as a power failure could leave them, some during a checkpoint. They were made from a
  trace of the relay's writes and syncs, with unsynced pages dropped. No real power was cut.
- 490 runs with an I/O error, a full disk or a kill at a chosen write, sync or truncation. A sync that
  stalls for 35 seconds, 60 signals during a start, and 500 starts with a point from each.
- Half-closed connections, 5,000 pushes sent without waiting, pushes with a wrong count or name lines,
  and HTTP requests.

### Bug 1: after a loss, a `MORE` point can skip a held set, with no warning
On a fresh folder, with first and second sets as in TICKET.md:
1. Push first sets for 1 to 1,001, in order. Stop the relay, copy its folder, and start it.
2. Push 1's second set.
3. `SINCE 0` gives the sets of 2 to 1,001, and `MORE P`. Satellite 1 is due on the next page.
4. Stop the relay, put the copy in place of the folder, and start it.
5. Send `SINCE P`.

**The right answer** is `UNKNOWN-POINT`, or else 1's first set and `END`. That's now its freshest set,
and the station has never been sent any set for it. By rule 5 in NOTES.md, a station "either misses no
satellite's freshest set or is told `UNKNOWN-POINT`, even after the relay has lost sets".

**The relay answered** only `END P`, though `PULL 1` gives the set. So the station takes itself to be up
to date, and goes without satellite 1 until that next changes. `SINCE-TLE P` and `SINCE P 1` skip it too.
The same happens with no backup, if the relay is killed after step 3 and its log is cut at 1's second set.

It can also leave a station with stale orbits. One had followed 3,000 first sets to `END`. All got second
sets, the folder was copied, and 1 to 500 got third sets. The station read one page, the copy was
restored, and it read on to `END`. It still had first sets for those 500, where the relay held second ones.

README.md calls it tested that a point "is unknown exactly when a change up to it has been lost". That
holds here, and isn't enough for rule 5.

### Bug 2: an early build's folder may not open, after sets from around a leap second
This is rare. Push these to the build at 47245b9, which stores all three, and stop it with SIGTERM:

    PUSH 3
    1 7 2017-01-01T00:00:00.2Z 1 5
    2 7 x 9
    1 7 2016-12-31T23:59:60.5Z 2 8
    2 7 x 9
    1 8 2026-01-01T00:00:00Z 1 4
    2 8 x 0

Then start today's build on that folder.

**The right answer** is to serve 7 and 8. README.md says that "a folder from a build whose points were
numbers opens with all its sets", and names no exception. The folder isn't damaged.

**The relay exited with 4,** so no satellite is served. It said that it "can't replay its record 2", and
to start a later release if one had run on the log. The folder was unchanged, and 47245b9 still opens it.

### For the owner to decide
These were seen too, and README.md allows them. They're in addition to the first review's nine.

1. **One changed bit can undo a whole acknowledged push.** Push first sets for 1 to 1,000, then their
   second sets, and kill the relay at once. Change a bit in the first of the second sets. It starts and
   serves all 1,000 first sets. Only its log says that anything was removed.
2. **A mistyped `--data` serves an empty catalog.** The relay makes the folder, logs one line, and answers
   `NONE`.
3. **A far-future set from an early build blocks its satellite for good.** After 305e231 stored an epoch
   in 2207, today's build refused that satellite's next set with `epoch not-advanced`.
4. **Just starting today's build on a folder whose points were numbers can't be undone.** With no push
   at all, the earlier build then exits with 4. README.md doesn't say to copy the folder first.
