# Notes

## Open questions about the spec
- **Is a field blank a bottle that can run out?** Here it is. A blank is received like a sample, has the same holding time, and goes in one batch. With no blank on hand, a test's samples wait, and may lapse. A blank isn't matched to the trip that its batch's samples came from.
- **Can one sample be for several tests?** Here it can't, since a sample is in at most one batch. A bottle that's split between two tests gets two labels.
- **How long does it take to start a batch?** The spec only limits dispatch, so no margin is kept, and a sample can be sent with a second to spare. A lab that needs one can set a shorter holding time. Without a margin, if samples lapse faster than a batch can be saved, each batch is replaced and the analyst waits until that stops.
- **Should a batch wait to fill its rack?** Here it doesn't, since waiting uses up holding time. One sample and one blank are enough.
- **Who may connect?** The spec has no sign-in, so anyone who can reach the port can do everything. A name is all that ties a batch to an analyst. So a `return` with the wrong number frees another of that name's batches, even one that's on an instrument or about to be sent, and its samples can be run twice.
- **Should the client check the time too?** Here it doesn't, since an instrument's clock may be wrong. A client that was suspended or cut off prints its batch as the server wrote it, so a sample that has lapsed since still reads `expires`. It could warn by its own clock.
- **Who reports a lapsed batch that's still out?** Here nobody does until it's returned, even if its analyst never got it. `show` still lists it, and `done` is accepted, which takes its samples off the record without any re-collection. The server can't tell whether it was started in time.
- **Should the server doubt its clock?** Here it doesn't. A clock that's a day fast for a second sets good bottles aside for good. One that's slow, as after a restart, dispatches lapsed samples. The server could stop dispatching when the clock is behind the last time that it saved.
- **Can a bottle be withdrawn?** Here it can't. A broken bottle, or one whose collection time was mistyped, keeps its place until it's run or lapses. The bottles of a test that's dropped from `--test` can't be asked for, and wait until they lapse.

## Rules that must always hold
1. Every batch that I'm sent has a field blank, and a duplicate of one of its own samples.
2. A batch never has more positions than my rack.
3. I'm never sent a sample whose holding time has lapsed.
4. No sample is left waiting while one for the same test that expires later goes in a batch.
5. A sample is in at most one batch, unless that batch was returned unrun.
6. No sample that the server accepted is lost, even in a crash. It's waiting, in a batch, or reported for re-collection.
7. Analysts who wait for the same test are served in the order that they arrived.

## Other rules
- A holding time has lapsed at the very moment that it ends.
- The server's clock is trusted. A bottle that's been set aside stays so, even if the clock was wrong and is put back.
- A collection time that's later than the server's clock is refused. A bottle that has already lapsed is accepted, and goes straight on the lapsed list.
- A bottle's expiry is fixed when it's received. Changing a `--test` doesn't change the bottles on hand.
- A label is never used twice, so a re-collected sample needs a new one. Labels and names are case-sensitive.
- A bottle can't be corrected or withdrawn once it's entered.
- Bottles that expire at the same time go in the order of their labels.
- The blank is first in the rack. The duplicate is last, and is of the sample that has the most time left.
- A batch stays out until the analyst named on it sends `done` or `return`, even if the connection is lost, since it may be on the instrument. Its bottles aren't on the lapsed list meanwhile, but `batches` marks it as lapsed.
- A batch that's replaced before it's sent doesn't count as dispatched. Its number is skipped, and its analyst stays first in line. If its recall can't be saved, the analyst gets `unconfirmed`, and it stays out under their name, unsent, until they close it.
- An analyst loses their place in line if they close either side of the connection, the server restarts, or their batch can't be saved.
- A connection that isn't waiting for a batch is closed after a minute of silence.
- A request, including all of a delivery's lines, has to arrive within 30 seconds of its first byte. Otherwise the connection is closed with no reply, and nothing is entered.
