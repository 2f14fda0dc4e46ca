# Notes

## Open questions about the spec
- **Is a field blank a bottle that can run out?** Here it is. A blank is received like a sample, has the same holding time, and goes in one batch. With no blank on hand, a test's samples wait, and may lapse. A blank isn't matched to the trip that its batch's samples came from.
- **Can one sample be for several tests?** Here it can't, since a sample is in at most one batch. A bottle that's split between two tests gets two labels.
- **How long does it take to start a batch?** The spec only limits dispatch, so no margin is kept, and a sample can be sent with a second to spare. A lab that needs one can set a shorter holding time.
- **Should a batch wait to fill its rack?** Here it doesn't, since waiting uses up holding time. One sample and one blank are enough.
- **Who may connect?** The spec has no sign-in, so anyone who can reach the port can do everything.

## Rules that must always hold
1. Every batch that I'm sent has a field blank, and a duplicate of one of its own samples.
2. A batch never has more positions than my rack.
3. I'm never sent a sample whose holding time has lapsed.
4. No sample is left waiting while one for the same test that expires later goes in a batch.
5. A sample is in at most one batch, unless that batch was returned unrun.
6. No sample that the server accepted is lost, even in a crash. It's waiting, in a batch, or reported for re-collection.
7. Analysts who wait for the same test are served in the order that they arrived.
