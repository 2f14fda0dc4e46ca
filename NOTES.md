# Notes

## Open questions about the spec
None.

## Rules that must always hold
1. Every batch fits its analyst's rack, and has a field blank and a duplicate of one of its own samples. It only starts with that blank and that sample.
2. No bottle is dispatched, or recorded as started, once it has lapsed or been reported broken.
3. No bottle is dispatched or started once it's as old as the holding time that the running server has for its test. The only exception is a bottle that was entered by a build that kept no holding times.
4. No sample is left waiting while one for the same test that expires later goes in a batch.
5. A bottle is in at most one batch, unless that batch was returned before it started.
6. No bottle that the server accepted is lost, even in a crash. It's waiting, in a batch or on the lapsed list until it's run or cleared, and a broken one stays on that list until it's cleared.
7. Every bottle can be traced, and a finished batch's record never changes, even through crashes and restarts. The only exception is a bottle that was finished or cleared by a build that kept no records.
8. Unless the clock is put back, no reply calls a bottle lapsed that's recorded as started, then or later.
9. Analysts who wait for the same test are served in the order that they arrived.
10. Waiting analysts never keep a delivery out, with one exception that the owner accepts. A full line of them takes about 3% of the memory, so a nearly full lab refuses deliveries slightly sooner.

## Other rules
**Bottles**
- A sample is for one test. A bottle that's split between two tests gets two labels.
- A blank isn't matched to the trip that its batch's samples came from.
- Labels and names are case-sensitive.
- A bottle can't be corrected once it's entered. A mistyped one keeps its place until it's run, lapses or is reported broken.
- Bottles that expire at the same time go in the order of their labels.

**Batches**
- No margin is kept for starting a batch, so a sample can be sent with a second to spare. A lab that needs one can set a shorter holding time.
- A batch that's replaced before it's sent doesn't count as dispatched. Its number is skipped, and its analyst stays first in line, for as long as samples lapse faster than a batch can be saved. If its recall can't be saved, the analyst gets `unconfirmed`, and it stays out under their name, unsent, until they close it.
- A batch stays out until it's finished or returned, even if the connection is lost, since it may be on the instrument.
- A name is all that ties a batch to an analyst. So a `return` with the wrong number frees another of that name's batches, unless it has started.
- A sample that was skipped at the start traces as `lapsed`, `broken` or `cleared`, without the batch. It stays on the lapsed list when that batch is done.

**The clock**
- A start or a `done` is timed when the server reads the request, however long it then takes to save.
- A clock that's slow dispatches and starts lapsed samples. Times are recorded as it gave them, even if that puts a `done` before its start.
- A clock that's fast sets good bottles aside, and they stay so when it's put back. But a bottle in an unstarted batch isn't set aside until the batch is started or returned, so until then it leaves the lapsed list if the clock is put back.

**Changing a holding time**
- If several bottles keep the server from starting, its message names the one that came under the longest holding time.
- A lapsed bottle may be `pending` or `out` again because the clock was put back, after its holding time was shortened or its test dropped. Then `start` and `done` are `unavailable` for its batch, and `next` is for its test while it's pending. That lasts until it lapses again or is reported broken.

**Connections**
- When no more analysts may wait, a `next` is only served if a batch can be formed and nobody else is waiting for that test, or being served for it. A refused analyst's connection stays open, like any other.
- An analyst loses their place in line if they close either side of the connection, the server restarts, or their batch can't be saved.
- A connection that isn't waiting for a batch is closed after a minute of silence.
- A request, including all of a delivery's lines, has to arrive within 30 seconds of its first byte. Otherwise the connection is closed with no reply, and nothing is entered.

**Memory**
- A delivery is refused as `unavailable` if the memory that's left is needed for the records of the bottles on hand.
- The server won't start if its data takes over 80% of its memory.
