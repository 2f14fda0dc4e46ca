# Reviews

## 2027-01-07, at ac0469a
**No bug found.**

### What I tried
- About 40,000 random requests to the built server, each checked against a model of my own, with ties, bottles that lapse within seconds, and 145 kills or stops.
- Two desks and six analysts at once, through 20 kills or stops. None of 33,000 bottles was lost, started twice, started late, or started after it was reported broken.
- 41 analysts who waited over two minutes, two of whom left. The rest were served in order, as were three behind a slow disk.
- Odd times, labels, line endings and holding times, requests that are cut off, and HTTP, through the client and without it.
- Data from three earlier builds, stopped and killed. Data files that were cut short, altered or missing, and a folder that was reached through a link, shared, or removed while in use. A full disk and a moved clock, both simulated.
- The largest racks and lists, with 40 callers who don't read, and labs that fill 48, 64 and 256 MB.

### For the owner to decide
I saw each of these. All but the last are gaps that README.md or NOTES.md names, and each could hurt a user.
1. **If the duplicated sample breaks, the rack has to be unloaded.** With B1, E1, E2 and a duplicate of E2 out, `broken E2` makes `start` give `ERR lapsed`. The ticket asks for a skip, but the batch would then have no duplicate. In a rack of 24, that's 1 sample in 22. This is the open question in NOTES.md.
2. **A bottle that has lapsed or broken can reach an analyst as `expires`.** A client that was suspended printed its batch after S1 had lapsed, and a batch that was being saved when `broken E1` came was sent with E1 unmarked. `start` skipped both. So analysts have to send `start`, and read its reply, before they run the rack.
3. **A wrong clock does lasting harm.** A clock that was a day fast for two seconds set every waiting bottle aside for good. When one was put back an hour, a sample that had lapsed in its batch left the `lapsed` list, and was recorded as started in time.
4. **Anyone can spoil a bottle or close a batch, and it can't be undone.** A mistyped `broken` costs a good bottle. A stranger who gave an analyst's name started and finished their batch. Its samples then count as run, and nobody is asked to collect them again.
5. **A blank that's about to lapse can stop a good batch.** With one blank that had 1 s left and another that had 15 minutes, `next` took the first, and `start` was then refused. And a sample whose test had no blank lapsed while an analyst waited.
6. **A server whose memory is full may not give the re-collection list.** In 256 MB, with 500,000 records and 37,000 lapsed bottles, all with the longest names, `lapsed` gave `ERR busy` both times that I asked. There's no way to ask for part of the list.
7. **After a crash, a data file that's been cut short opens with only a line in the log.** I killed the server, and cut its file in half, as a bad copy might. It started with 101 of 200 bottles, and one that had been reported broken was pending again. The storage library can't tell that from an unfinished write. After a clean stop, the same damage is refused with exit code 4. So stop the server before you copy its folder.
