import ./batches { Batch, BatchNumber, Heading }
import ./bottles { Bottle }
import ./traces { Trace }

// What a client is told of a request that succeeded. One that didn't fails with a Refusal.
pub type Answer =
  | done
  | bottles(List<Bottle>)
  | lapsed(List<Bottle>)
  | batch(BatchNumber, Batch)
  | started(BatchNumber, Batch)
  | trace(Trace)
  | batches(List<Heading>)
