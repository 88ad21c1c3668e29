# Reviews

## 2027-01-07, at cc9dfa7
**No bug found.** All of this was tried on the built relay:
- 28,000 drawn steps against a model written for this review: both forms, near ties in epochs, wrong
  check digits, lists that change, old points, stops, kills and restored backups.
- Four trackers and five stations at once, three of them with lists, through 40 stops and kills and over
  a million stored sets. No station missed a set or got one twice.
- Odd requests, points and epochs, lists of 1,000 and 1,001, and lines of 255 to 257 bytes.
- After a stop, the log's files removed, emptied or halved. While running, the folder removed, moved or
  written over. A folder behind a link, two relays on one folder, and a file that can't grow.
- A million satellites, full and busy relays at 16M to 64M, 900 connections, stations that read 300
  bytes a second, and a standard error that nobody reads.

Power failures and folders from earlier builds weren't tried.

### For the owner to decide
Each of these was seen, and could hurt a user. README.md or NOTES.md allows it, so it isn't counted as
a bug. The worst come first.

1. **Acknowledged sets can be lost with no warning after a kill.** Push two sets for a satellite, kill
   the relay, and cut `sets.0` just before the second. It starts, logs nothing, and `PULL` gives the
   older set. With `sets.0` and `sets.1` both emptied it starts with no sets, if it has never been
   stopped by SIGTERM. A station that sends a lost point does get `UNKNOWN-POINT`.
2. **One wrong push can freeze a satellite, and anyone who can connect may push.** After element number
   9223372036854775807, its real sets are refused for good. After an epoch 13 days ahead, they're
   refused for 13 days. Stations are served the wrong set meanwhile, and no request takes it back.
3. **Ordinary standard feeds go stale.** A second set numbered 999, or one numbered 1 after 9999, gets
   `element-number not-advanced`. The tracker is told, but stations aren't.
4. **Idle stations can shut trackers out.** With `STET_MEMORY=256M`, 64 stations that each sent
   `SINCE 0 7` and stayed connected left a tracker with `ERROR busy`. README.md gives the number of
   satellites that a limit allows, but not the number of connections, which is one for each 4 MB.
5. **A large push never gets through a slow link.** 1,000 standard sets at 1,200 bytes a second were cut
   off after a minute, though bytes kept coming. Smaller pushes avoid the limit.
6. **A station that goes from `SINCE-TLE` to `SINCE` isn't sent the sets that got `NO-TLE`,** until they
   next change. It has to `PULL` them, or start again from 0.
7. **A station that drops a satellite fetches its whole list again.** The point from `SINCE 0 1 2`, sent
   with just `2`, gets `UNKNOWN-POINT`. This is the open question in NOTES.md.
8. **A stranger can flood the log.** `PUSH 1000` and 2,000 empty lines, 2 KB in all, logged 93 KB.
9. **A standard set with a blank column 63 is refused,** with `line-1 invalid`. Some old sets are written
   that way, such as the usual SGP4 test set for satellite 11801.
