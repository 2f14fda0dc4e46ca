import ./batches { Batch, BatchNumber, Heading }
import ./bottles { Bottle, Name }
import ./holding { Misfit }
import ./lab { ListSizes, Subject }
import ./queries { Outlook }
import ./traces { Trace }

pub type Answer =
  | done
  | bottles(List<Bottle>)
  | lapsed(List<Bottle>)
  | batch(BatchNumber, Batch)
  | started(BatchNumber, Batch)
  | no_batch(BatchNumber)
  | trace(Trace)
  | no_trace(label: Name)
  | batches(List<Heading>)
  | list_sizes(ListSizes)
  | outlook(Outlook)
  | misfit(Misfit?)
  | moved_on(List<Subject>)
