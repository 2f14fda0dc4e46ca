import ./batches { BatchNumber }
import ./bottles { Name }

// Why a request was refused. A refused request changes nothing.
pub type Refusal =
  | unknown_test(Name)
  | collected_in_future(label: Name)
  | label_in_use(label: Name)
  | too_many_on_hand
  | too_many_labels
  | out_of_memory
  | nothing_to_dispatch
  | misfit(label: Name)
  | not_open(BatchNumber)
  | not_yours(BatchNumber)
  | already_started(BatchNumber)
  | not_started(BatchNumber, Cause)  // A sample is spoiled, so `done` needs a `start` first.
  | lapsed(BatchNumber, Cause)       // Its blank or its duplicated sample is spoiled.
  | too_late_to_report(label: Name)
  | unknown_label(Name)
  | not_lapsed(label: Name)
  | still_in_batch(label: Name, BatchNumber)

// What spoiled a bottle. A client gets the same word for both, and only the explanation differs.
pub type Cause = expiry | breakage
