# Reviews

## 2027-01-07, at 66ec8ce
**One small bug found.** It gives a wrong answer, and loses no data.

### The bug: a sample that started in time can be traced as `lapsed`
**Input.** Make each sync take a second, by running the server under `strace -f -o /dev/null -e trace=fsync,fdatasync -e inject=fsync,fdatasync:delay_exit=1000000`. Receive the samples S1 (T+4s) and S2 (T+10m) and the blank B1 (T+10m), where the time in brackets is the expiry, and send `next ecoli 24 ana`. Then send each of these on a connection of its own, without waiting for a reply:

| At | Request |
|-|-|
| T+3.4s | A delivery of any other bottle |
| T+3.5s | `trace S1`, and `show 1` |
| T+3.7s | `start 1 ana` |
| T+4.1s | `lapsed` |

**The right answer.** S1 traces as `out` or `started`, and its line in the batch reads `expires`. It was out until T+3.7s and started from then on, so it never lapsed. NOTES.md says that a holding time stops at the start, which is timed when the server reads the request. README.md says that a bottle which traces as `lapsed` is on the lapsed list.

**What the program did.** At T+4.4s, the trace was the one line `sample S1 ecoli lapsed deadline T+4s`, and `show` had `batch 1 ecoli ana lapsed T+4s` and `2 sample S1 lapsed T+4s`. But `start` succeeded with S1 in the rack, `lapsed` gave `OK 0`, and after `done`, S1 traced as `run`. Whoever asked is told that a good sample has to be collected again.

**How likely it is.** The trace, the start and the expiry have to come very close together, so it's rare unless the disk is slow. It doesn't need a slow disk, though. On an idle server, I sent `trace` and then `start` within the last millisecond. Of 154 samples that started in time, 34 traced as `lapsed`. With 10 to 200 ms to spare, none did in 60 tries, even in a busy lab of 40,000 bottles.

### What else I tried
I looked where the review below didn't, and found nothing wrong in these.
- Two desks and six analysts through 74 stops by SIGTERM, 34 of them with system calls that stalled or failed. Every `OK` had been saved, and no `unavailable` had changed anything.
- The kernel's time of arrival for 2,500 batches, while a sample lapsed every 70 ms and two callers kept listing 40,000 bottles. None arrived lapsed.
- 30 stops of a lab with about 600,000 records, half of them cut short by a kill, and ten more kills or stops during a start. Six handovers by `STET_TAKE_OVER`, other signals, a port in use, and one data folder inside another.
- A full lab worked through in 2,100 racks of 24, which took under 40 MB.
- Times a microsecond apart, the year 0 and a leap second, through restarts. Requests sent behind a `next` that waited 75 seconds.
- The client with a byte order mark, tabs, odd spaces, too much input, and output that can't be written. Labels that look like options work after `--`.

### For the owner to decide
I saw each of these, and the review below lists none of them. All but the last are gaps that README.md or NOTES.md names.
1. **Correcting a holding time doesn't reach the bottles on hand.** I entered a 20-hour-old sample under `ecoli=48h`, and restarted with `ecoli=8h`. It was dispatched and recorded as started in time, with no warning. When a test is dropped, its bottles stay `pending`, though nobody can ask for them.
2. **A sample that's lost after the start is never collected again.** `broken` is then `too_late`, and `return` is `started`. All that's left is `done`, which records it as run.
3. **A rack that's run without `start` can be run twice.** If its blank lapses during the run, `done` and `start` are both refused, and the refusal says to return it. Its good sample then went to the next analyst. Returning the wrong one of your own batches does the same.
4. **An analyst who disappears keeps the most urgent samples.** One took a batch and disconnected. The next analyst got a later sample, and the urgent one lapsed in the first batch.
5. **Waiting analysts can lock the desk out.** With 128 file descriptors, the server has 48 connections. Once analysts held them, a new client's `receive` got `ERR busy`, so nothing could end their wait. A connection that was already open still worked, and so did saving. It takes far more analysts under a usual limit.
6. **A mistyped collection time uses up the label.** A good sample that was entered with last year's date went on the lapsed list. Even once it was cleared, entering it correctly was `label_in_use`.
7. **A server with less memory than its data says that it's listening, and answers nothing.** With 113 MB of records and `STET_MEMORY` at 112M or less, `batches` got no reply, and only the log said why. At 128M, a `trace` cut the connection. Nothing was lost.

## 2027-01-07, at ac0469a
**No bug found.**

### What I tried
- About 40,000 random requests to the built server, each checked against a model of my own, with ties, bottles that lapse within seconds, and 145 kills or stops.
- Two desks and six analysts at once, through 20 kills or stops. None of 33,000 bottles was lost, started twice, started late, or started after it was reported broken.
- 41 analysts who waited over two minutes, two of whom left. The rest were served in order, as were three behind a slow disk.
- Odd times, labels, line endings and holding times, requests that are cut off, and HTTP, through the client and without it.
- Data from three earlier builds, stopped and killed. Data files that were cut short, altered or missing, and a folder that was reached through a link, shared, or removed while in use. A full disk and a moved clock, both simulated.
- The largest racks and lists, with 40 callers who don't read, and labs that fill 48, 64 and 256 MB.

### For the owner to decide
I saw each of these. All but the last are gaps that README.md or NOTES.md names, and each could hurt a user.
1. **If the duplicated sample breaks, the rack has to be unloaded.** With B1, E1, E2 and a duplicate of E2 out, `broken E2` makes `start` give `ERR lapsed`. The ticket asks for a skip, but the batch would then have no duplicate. In a rack of 24, that's 1 sample in 22. This is the open question in NOTES.md.
2. **A bottle that has lapsed or broken can reach an analyst as `expires`.** A client that was suspended printed its batch after S1 had lapsed, and a batch that was being saved when `broken E1` came was sent with E1 unmarked. `start` skipped both. So analysts have to send `start`, and read its reply, before they run the rack.
3. **A wrong clock does lasting harm.** A clock that was a day fast for two seconds set every waiting bottle aside for good. When one was put back an hour, a sample that had lapsed in its batch left the `lapsed` list, and was recorded as started in time.
4. **Anyone can spoil a bottle or close a batch, and it can't be undone.** A mistyped `broken` costs a good bottle. A stranger who gave an analyst's name started and finished their batch. Its samples then count as run, and nobody is asked to collect them again.
5. **A blank that's about to lapse can stop a good batch.** With one blank that had 1 s left and another that had 15 minutes, `next` took the first, and `start` was then refused. And a sample whose test had no blank lapsed while an analyst waited.
6. **A server whose memory is full may not give the re-collection list.** In 256 MB, with 500,000 records and 37,000 lapsed bottles, all with the longest names, `lapsed` gave `ERR busy` both times that I asked. There's no way to ask for part of the list.
7. **After a crash, a data file that's been cut short opens with only a line in the log.** I killed the server, and cut its file in half, as a bad copy might. It started with 101 of 200 bottles, and one that had been reported broken was pending again. The storage library can't tell that from an unfinished write. After a clean stop, the same damage is refused with exit code 4. So stop the server before you copy its folder.
