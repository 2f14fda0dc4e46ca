# Notes

## Open questions about the spec
None.

## Rules that must always hold
1. Every batch that I'm sent has a field blank, and a duplicate of one of its own samples.
2. A batch never has more positions than my rack.
3. I'm never sent a sample whose holding time has lapsed.
4. No sample is left waiting while one for the same test that expires later goes in a batch.
5. A sample is in at most one batch, unless that batch was returned unrun.
6. No sample that the server accepted is lost, even in a crash. It's waiting, in a batch, or reported for re-collection, until it's run or cleared.
7. Analysts who wait for the same test are served in the order that they arrived.
8. No bottle is ever recorded as started at or after the moment that it lapsed.
9. A batch only starts with its blank, and a duplicate of a sample that starts with it. A bottle that has started is never in another batch.
10. Every bottle can be traced, and a finished batch's record never changes, even through crashes and restarts. The only exception is a bottle that was finished or cleared by a build that kept no records.
11. Once a bottle is reported broken, it's never put in a batch or recorded as started.
12. A broken bottle stays on the list to collect again until it's cleared, even through crashes and restarts.
13. No bottle is dispatched or started once it's as old as the holding time that the running server has for its test. The only exception is a bottle that was entered by a build that kept no holding times.
14. Unless the clock is put back, no reply calls a bottle lapsed that's recorded as started, then or later.
15. Waiting analysts never keep a delivery out.

## Other rules
- A holding time has lapsed at the very moment that it ends. It stops when the bottle's batch starts.
- A field blank is received like a sample, has the same holding time, and goes in one batch. With no blank on hand, a test's samples wait, and may lapse. A blank isn't matched to the trip that its batch's samples came from.
- A sample is for one test. A bottle that's split between two tests gets two labels.
- No margin is kept for starting a batch, so a sample can be sent with a second to spare. A lab that needs one can set a shorter holding time. If samples lapse faster than a batch can be saved, each batch is replaced, and the analyst waits until that stops.
- A batch doesn't wait to fill its rack. One sample and one blank are enough.
- Anyone who can reach the port can do everything, and a name is all that ties a batch to an analyst. So a `return` with the wrong number frees another of that name's batches, unless it has started.
- The client doesn't check the time. One that was suspended or cut off prints its batch as the server wrote it, so a sample that has lapsed since still reads `expires`.
- The server's clock is trusted. One that's fast sets good bottles aside, and they stay so when it's put back. One that's slow dispatches and starts lapsed samples. Times are recorded as it gave them, even if that puts a `done` before its start.
- A start or a `done` is timed when the server reads the request, however long it then takes to save.
- A collection time that's later than the server's clock is refused. A bottle that has already lapsed is accepted, and goes straight on the lapsed list.
- A bottle's expiry is fixed when it's received. If several bottles keep the server from starting, its message names the one that came under the longest holding time.
- A bottle that has lapsed doesn't keep the server from starting with a shorter time, or without its test. If the clock is then put back and such a bottle is `pending` or `out` again, `start` and `done` are `unavailable` for its batch, and `next` is for its test while it's pending. That lasts until it lapses again or is reported broken.
- A label is never used twice, so a re-collected sample needs a new one. Labels and names are case-sensitive.
- A bottle can't be corrected once it's entered. A mistyped one keeps its place until it's run, lapses or is reported broken.
- Anyone can report a bottle broken while it traces as `pending` or `out`. That can't be taken back, and the bottle reads `broken` from then on, whatever the clock says.
- Bottles that expire at the same time go in the order of their labels.
- The blank is first in the rack. The duplicate is last, and is of the sample that has the most time left.
- A batch stays out until the analyst named on it sends `done` or `return`, even if the connection is lost, since it may be on the instrument.
- A bottle that lapses in an unstarted batch is on the lapsed list at once, and `batches` marks the batch as lapsed. It isn't set aside until the batch is started or returned, so until then it can't be cleared, and it leaves the list if the clock is put back.
- A bottle that breaks in an unstarted batch is treated like one that lapsed there, but the batch's first line takes no notice of it. A batch that was formed before the report is still sent as it was formed, so the analyst may first hear of it from `start` or `done`.
- A sample that was skipped at the start traces as `lapsed`, `broken` or `cleared`, without the batch. It stays on the lapsed list when that batch is done.
- `run` says that a test began in time, and not that it went well. A run that fails after its start is closed with `done`, and so is a batch that was started by mistake. Nobody is asked to collect their samples again.
- A batch that's replaced before it's sent doesn't count as dispatched. Its number is skipped, and its analyst stays first in line. If its recall can't be saved, the analyst gets `unconfirmed`, and it stays out under their name, unsent, until they close it.
- When no more analysts may wait, a `next` is only served if a batch can be formed and nobody else is waiting for that test, or being served for it. A refused analyst's connection stays open, like any other.
- An analyst loses their place in line if they close either side of the connection, the server restarts, or their batch can't be saved.
- A delivery is refused as `unavailable` if the memory that's left is needed for the records of the bottles on hand. Open connections count too, and a full line of analysts takes about 3% of the memory.
- The server won't start if its data takes over 80% of its memory.
- A connection that isn't waiting for a batch is closed after a minute of silence.
- A request, including all of a delivery's lines, has to arrive within 30 seconds of its first byte. Otherwise the connection is closed with no reply, and nothing is entered.
